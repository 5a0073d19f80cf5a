// A black-and-white picture with a bit for each dot.
import ./tile { Tile }

pub const black: Tile = Tile.max_value()
pub const white: Tile = 0

pub data Rectangle { x: Int, y: Int, width: Size, height: Size }

pub fn Rectangle.right(self) -> Int { @x + @width }
pub fn Rectangle.bottom(self) -> Int { @y + @height }

pub fn Rectangle.grown(self, by: Size) -> Rectangle {
  Rectangle { x: @x - by, y: @y - by, width: @width + 2 * by, height: @height + 2 * by }
}

// Each row starts on a new byte. As in a tile, a byte's highest bit is its leftmost dot, and a set
// bit is dark, so a row of a tile can be stored just as it is.
pub type Bitmap { pub readonly width: Size, pub readonly height: Size, bytes: List<u8> }

pub fn Bitmap.new(width: Size, height: Size) -> Bitmap {
  Bitmap { width, height, bytes: List.filled(width.ceil_div(8) * height, u8(0)) }
}

pub fn Bitmap.row(self, y: Int) -> [u8] {
  stride = @width.ceil_div(8)
  @bytes[y * stride..(y + 1) * stride]
}

// Tiles are laid from the bitmap's corner and not the rectangle's, so a fill has no seams.
pub fn Bitmap.fill(edit self, area: Rectangle, tile: Tile) {
  require 0 <= area.x <= @width - area.width, 0 <= area.y <= @height - area.height

  if area.width == 0 { return }
  stride = @width.ceil_div(8)
  tile_rows = tile.be_bytes()
  for y in area.y..area.bottom() {
    fill_span(edit @bytes[y * stride..], area.x, area.right() - 1, tile_rows[y % 8])
  }
}

inline fn fill_span(edit row: [u8], first: Size, last: Size, dots: u8) {
  (first_byte, last_byte) = (first / 8, last / 8)
  from_first = u8(0xff) >> (first % 8)
  up_to_last = u8(0xff) <<% (7 - last % 8)
  if first_byte == last_byte {
    row[first_byte] = blend(row[first_byte], dots, from_first & up_to_last)
    return
  }

  row[first_byte] = blend(row[first_byte], dots, from_first)
  row[first_byte + 1..last_byte].fill(dots)
  row[last_byte] = blend(row[last_byte], dots, up_to_last)
}

inline fn blend(under: u8, over: u8, mask: u8) -> u8 { (under & ~mask) | (over & mask) }
