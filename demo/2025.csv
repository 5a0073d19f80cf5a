wind,wind,solar
gas,wind,solar
coal,gas,.
