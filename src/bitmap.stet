// A black-and-white picture with a bit for each dot.
import ./tile { Tile, fill_is_dark, is_dark }

pub const black: Tile = Tile.max_value()
pub const white: Tile = 0

pub data Rectangle { x: Int, y: Int, width: Size, height: Size }

pub fn Rectangle.right(self) -> Int { @x + @width }
pub fn Rectangle.bottom(self) -> Int { @y + @height }

pub spec fn Rectangle.covers(self, x: Int, y: Int) -> Bool {
  @x <= x < @x + @width and @y <= y < @y + @height
}

pub fn Rectangle.grown(self, by: Size) -> Rectangle {
  Rectangle { x: @x - by, y: @y - by, width: @width + 2 * by, height: @height + 2 * by }
}

// Each row starts on a new byte. As in a tile, a byte's highest bit is its leftmost dot, and a set
// bit is dark, so a row of a tile can be stored just as it is.
pub type Bitmap { pub readonly width: Size, pub readonly height: Size, bytes: List<u8> }
  claim @bytes.size == @width.ceil_div(8) * @height

// The meaning of a row of dots.
pub spec fn has_dot(row: [u8], x: Int) -> Bool {
  0 <= x < 8 * row.size and has_bit(row[x / 8], x % 8)
}

pub spec fn has_bit(dots: u8, x: Int) -> Bool {
  require 0 <= x < 8

  (dots >> (7 - x)) & 1 == 1
}

pub spec fn Bitmap.dots(self, y: Int) -> [u8] {
  require 0 <= y < @height

  stride = @width.ceil_div(8)
  @bytes[y * stride..(y + 1) * stride]
}

pub spec fn Bitmap.is_dark(self, x: Int, y: Int) -> Bool {
  0 <= y < @height and has_dot(@dots(y), x)
}

pub fn Bitmap.new(width: Size, height: Size) -> Bitmap {
  claim result.width == width and result.height == height

  Bitmap { width, height, bytes: List.filled(width.ceil_div(8) * height, u8(0)) }
}

pub fn Bitmap.row(self, y: Int) -> [u8] {
  require 0 <= y < @height
  claim result == @dots(y)

  stride = @width.ceil_div(8)
  @bytes[y * stride..(y + 1) * stride]
}

// Tiles are laid from the bitmap's corner and not the rectangle's, so a fill has no seams.
pub fn Bitmap.fill(edit self, area: Rectangle, tile: Tile) {
  require 0 <= area.x <= @width - area.width, 0 <= area.y <= @height - area.height
  claim @width == old @width and @height == old @height
  claim every y in 0..@height {
    every x in 0..@width {
      @is_dark(x, y)
        == if area.covers(x, y) { fill_is_dark(tile, x, y) } else { (old self).is_dark(x, y) }
    }
  }

  if area.width == 0 { return }
  stride = @width.ceil_div(8)
  tile_rows = rows_of(tile)
  for y in area.y..area.bottom() {
    invariant every row in 0..@height {
      every x in 0..@width {
        @is_dark(x, row)
          == if area.covers(x, row) and row < y {
            fill_is_dark(tile, x, row)
          } else {
            (old self).is_dark(x, row)
          }
      }
    }

    fill_span(edit @bytes[y * stride..(y + 1) * stride], area.x, area.right() - 1, tile_rows[y % 8])
  }
}

// Whether the whole area is in the bitmap, and has this tile's fill.
pub spec fn Bitmap.shows(self, area: Rectangle, tile: Tile) -> Bool {
  0 <= area.x <= @width - area.width
    and 0 <= area.y <= @height - area.height
    and every y in area.y..area.y + area.height {
      every x in area.x..area.x + area.width { @is_dark(x, y) == fill_is_dark(tile, x, y) }
    }
}

// A tile's rows from the top.
pub inline fn rows_of(tile: Tile) -> [u8; 8] {
  claim every y in 0..8 {
    every x in 0..8 { has_bit(result[y], x) == is_dark(tile, x, y) }
  }

  tile.be_bytes()
}

inline fn fill_span(edit row: [u8], first: Size, last: Size, dots: u8) {
  claim every x in 0..8 * row.size {
    has_dot(row, x) == if first <= x <= last { has_bit(dots, x % 8) } else { has_dot(old row, x) }
  }

  proved require first <= last

  (first_byte, last_byte) = (first / 8, last / 8)
  from_first = u8(0xff) >> (first % 8)
  up_to_last = u8(0xff) <<% (7 - last % 8)
  if first_byte == last_byte {
    row[first_byte] = blend(row[first_byte], dots, from_first & up_to_last)
    return
  }

  row[first_byte] = blend(row[first_byte], dots, from_first)
  row[first_byte + 1..last_byte].fill(dots)
  row[last_byte] = blend(row[last_byte], dots, up_to_last)
}

inline fn blend(under: u8, over: u8, mask: u8) -> u8 {
  claim every x in 0..8 {
    has_bit(result, x) == has_bit(if has_bit(mask, x) { over } else { under }, x)
  }

  (under & ~mask) | (over & mask)
}
