.      ,.      ,.      ,.      ,.      ,.      ,.      ,.      ,solar  ,solar  ,solar  ,.      ,solar  ,solar  ,solar  ,.      ,solar  ,solar  ,solar
.      ,.      ,.      ,.      ,solar  ,solar  ,solar  ,.      ,solar  ,solar  ,solar  ,.      ,solar  ,solar  ,solar  ,.      ,solar  ,solar  ,solar
wind   ,wind   ,wind   ,.      ,wind   ,wind   ,wind   ,.      ,wind   ,wind   ,wind   ,.      ,solar  ,solar  ,solar  ,.      ,solar  ,solar  ,solar
hydro  ,hydro  ,hydro  ,.      ,hydro  ,hydro  ,hydro  ,.      ,wind   ,wind   ,wind   ,.      ,wind   ,wind   ,wind   ,.      ,solar  ,solar  ,solar
hydro  ,hydro  ,hydro  ,.      ,hydro  ,hydro  ,hydro  ,.      ,wind   ,wind   ,wind   ,.      ,wind   ,wind   ,wind   ,.      ,solar  ,solar  ,solar
nuclear,nuclear,nuclear,.      ,nuclear,nuclear,nuclear,.      ,hydro  ,hydro  ,hydro  ,.      ,wind   ,wind   ,wind   ,.      ,wind   ,wind   ,wind
nuclear,nuclear,nuclear,.      ,nuclear,nuclear,nuclear,.      ,hydro  ,hydro  ,hydro  ,.      ,wind   ,wind   ,wind   ,.      ,wind   ,wind   ,wind
nuclear,nuclear,nuclear,.      ,nuclear,nuclear,nuclear,.      ,nuclear,nuclear,nuclear,.      ,wind   ,wind   ,wind   ,.      ,wind   ,wind   ,wind
gas    ,gas    ,gas    ,.      ,gas    ,gas    ,gas    ,.      ,nuclear,nuclear,nuclear,.      ,hydro  ,hydro  ,hydro  ,.      ,wind   ,wind   ,wind
gas    ,gas    ,gas    ,.      ,gas    ,gas    ,gas    ,.      ,nuclear,nuclear,nuclear,.      ,hydro  ,hydro  ,hydro  ,.      ,wind   ,wind   ,wind
gas    ,gas    ,gas    ,.      ,gas    ,gas    ,gas    ,.      ,gas    ,gas    ,gas    ,.      ,nuclear,nuclear,nuclear,.      ,wind   ,wind   ,wind
gas    ,gas    ,gas    ,.      ,gas    ,gas    ,gas    ,.      ,gas    ,gas    ,gas    ,.      ,nuclear,nuclear,nuclear,.      ,wind   ,wind   ,wind
coal   ,coal   ,coal   ,.      ,gas    ,gas    ,gas    ,.      ,gas    ,gas    ,gas    ,.      ,nuclear,nuclear,nuclear,.      ,hydro  ,hydro  ,hydro
coal   ,coal   ,coal   ,.      ,coal   ,coal   ,coal   ,.      ,gas    ,gas    ,gas    ,.      ,gas    ,gas    ,gas    ,.      ,hydro  ,hydro  ,hydro
coal   ,coal   ,coal   ,.      ,coal   ,coal   ,coal   ,.      ,gas    ,gas    ,gas    ,.      ,gas    ,gas    ,gas    ,.      ,nuclear,nuclear,nuclear
coal   ,coal   ,coal   ,.      ,coal   ,coal   ,coal   ,.      ,coal   ,coal   ,coal   ,.      ,gas    ,gas    ,gas    ,.      ,nuclear,nuclear,nuclear
coal   ,coal   ,coal   ,.      ,coal   ,coal   ,coal   ,.      ,coal   ,coal   ,coal   ,.      ,gas    ,gas    ,gas    ,.      ,gas    ,gas    ,gas
coal   ,coal   ,coal   ,.      ,coal   ,coal   ,coal   ,.      ,coal   ,coal   ,coal   ,.      ,coal   ,coal   ,coal   ,.      ,gas    ,gas    ,gas
coal   ,coal   ,coal   ,.      ,coal   ,coal   ,coal   ,.      ,coal   ,coal   ,coal   ,.      ,coal   ,coal   ,coal   ,.      ,gas    ,gas    ,gas
coal   ,coal   ,coal   ,.      ,coal   ,coal   ,coal   ,.      ,coal   ,coal   ,coal   ,.      ,coal   ,coal   ,coal   ,.      ,coal   ,coal   ,coal
