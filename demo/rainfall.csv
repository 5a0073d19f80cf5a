.   ,.   ,.   ,.   ,.   ,low ,mid ,mid ,mid ,mid ,mid ,mid ,high,high,.   ,.   ,.   ,.   ,.   ,.
.   ,.   ,.   ,.   ,low ,low ,mid ,mid ,mid ,mid ,mid ,high,high,high,high,.   ,.   ,.   ,.   ,.
.   ,.   ,low ,low ,low ,low ,mid ,mid ,mid ,mid ,high,high,high,high,high,high,high,high,.   ,.
.   ,.   ,low ,low ,low ,low ,mid ,mid ,mid ,mid ,high,high,high,wet ,wet ,wet ,wet ,wet ,high,.
.   ,dry ,dry ,low ,low ,low ,mid ,mid ,mid ,high,high,high,wet ,wet ,wet ,wet ,wet ,wet ,high,.
dry ,dry ,dry ,low ,low ,low ,mid ,mid ,mid ,high,high,wet ,wet ,wet ,wet ,wet ,wet ,wet ,high,.
dry ,dry ,dry ,low ,low ,low ,mid ,mid ,lake,high,high,wet ,wet ,wet ,wet ,wet ,wet ,high,high,mid
dry ,dry ,dry ,low ,low ,mid ,mid ,lake,lake,lake,high,high,high,high,high,high,high,high,high,mid
dry ,dry ,low ,low ,low ,mid ,lake,lake,lake,lake,lake,high,high,high,high,high,high,high,mid ,mid
dry ,dry ,low ,low ,low ,low ,low ,lake,lake,lake,mid ,mid ,mid ,mid ,high,high,high,mid ,mid ,mid
dry ,dry ,dry ,low ,low ,low ,low ,low ,lake,mid ,mid ,mid ,city,city,city,city,mid ,mid ,mid ,mid
.   ,dry ,dry ,dry ,dry ,dry ,low ,low ,low ,low ,mid ,mid ,city,city,city,city,mid ,mid ,mid ,mid
.   ,.   ,dry ,dry ,dry ,dry ,dry ,low ,low ,low ,low ,mid ,city,city,city,city,mid ,mid ,mid ,.
.   ,.   ,dry ,dry ,dry ,dry ,dry ,low ,low ,low ,low ,mid ,mid ,mid ,mid ,mid ,low ,low ,.   ,.
.   ,.   ,.   ,dry ,dry ,dry ,dry ,low ,low ,low ,low ,low ,low ,low ,low ,low ,low ,.   ,.   ,.
.   ,.   ,.   ,.   ,.   ,.   ,.   ,dry ,dry ,low ,low ,low ,low ,.   ,.   ,.   ,.   ,.   ,.   ,.
