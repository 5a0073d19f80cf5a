solar,solar,hydro
wind,wind,hydro
gas,wind,.
