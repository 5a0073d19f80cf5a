// Makes a picture's rows of dots in turn, from any row down. As in a Bitmap, a byte's highest bit
// is its leftmost dot.
//
// An outline runs along the top and the left of a cell, wherever there's something else beyond it.
// A dot is black on an outline, white next to one, and otherwise has its region's fill.
import cpu/simd512
import ./chart { Run, background }
import ./picture { Picture, margin }
import ./tile { Tile, side }

// Rows are worked on in blocks of this many bytes, so each has room for a block past its end.
pub const block_size = 64

pub type Painter {
  y: Int,
  stride: Size,

  // The outlines on the rows above, at and below y. Each row is at its number modulo 3.
  outlines: List<List<u8>>,
  plain_count: Int,    // how many rows of outlines in a row have been just the uprights
  showing: List<u8>,   // the dots that aren't on or next to an outline, so that their fill shows
  uprights: List<u8>,  // the outlines between cells, in the lowest row of cells that's been reached
  fills: List<u8>,     // eight rows of dots, for the row of cells that's numbered `filled`
  filled: Int?,
  dots: List<u8>,
}

pub fn Painter.new(picture: Picture, y: Int) -> Painter {
  stride = picture.width.ceil_div(8).round_up(block_size) + 2 * block_size
  blank = List.filled(stride, u8(0))
  var painter = Painter {
    y,
    stride,
    outlines: List.filled(3, blank),
    plain_count: 0,
    showing: blank,
    uprights: blank,
    fills: List.filled(side * stride, u8(0)),
    filled: none,
    dots: blank,
  }

  painter.draw_uprights(picture, (y - 2 - margin).floor_div(picture.cell_size))
  painter.draw_outlines(picture, y - 1)
  painter.draw_outlines(picture, y)
  painter
}

// The row that `advance` made, and then at least a block of padding.
pub fn Painter.row(self) -> [u8] { @dots }

// Makes the next row.
pub simd fn Painter.advance(edit self, picture: Picture) {
  simd512.enable()
  y = @y
  @y += 1
  @draw_outlines(picture, y + 1)
  cell_row = (y - margin).floor_div(picture.cell_size)
  if @filled != cell_row { @draw_fills(picture, cell_row) }

  chart_size = picture.legend_left / 8
  fill = @fills[y % side * @stride..][..@stride]
  outline = @outlines[y % 3][..]
  if @plain_count <= 3 {
    find_showing(edit @showing, chart_size, @outlines[(y + 2) % 3], outline, @outlines[(y + 1) % 3])
  }

  combine(edit @dots, chart_size, fill, @showing, outline)

  edit rest = @dots[chart_size..picture.width.ceil_div(8)]
  if y < picture.legend.height { rest.copy_from(picture.legend.row(y)) } else { rest.fill(0) }
}

inline fn combine(edit dots: [u8], size: Size, fill: [u8], showing: [u8], outline: [u8]) {
  require fill.size == dots.size, showing.size == dots.size, outline.size == dots.size
  require size + block_size < dots.size

  for at in 0..size by block_size {
    for k in 0..block_size {
      dots[at + k] = (fill[at + k] & showing[at + k]) | outline[at + k]
    }
  }
}

// The first byte is in the margin, so it's skipped.
inline fn find_showing(edit showing: [u8], size: Size, above: [u8], outline: [u8], below: [u8]) {
  require above.size == showing.size, outline.size == showing.size, below.size == showing.size
  require size + block_size < showing.size

  for at in 1..size by block_size {
    for k in 0..block_size {
      i = at + k
      left = above[i - 1] | outline[i - 1] | below[i - 1]
      near = above[i] | outline[i] | below[i]
      right = above[i + 1] | outline[i + 1] | below[i + 1]
      showing[i] = ~((left <<% 7) | (near >> 1) | near | (near <<% 1) | (right >> 7))
    }
  }
}

// The rows have to be drawn in turn.
fn Painter.draw_outlines(edit self, picture: Picture, y: Int) {
  slot = y.floor_mod(3)
  is_plain = (y - margin).floor_mod(picture.cell_size) != 0
  @plain_count = if is_plain { @plain_count + 1 } else { 0 }
  if @plain_count <= 3 { @outlines[slot].copy_from(@uprights) }
  if is_plain { return }

  // Two rows of cells meet here, and the uprights of both reach the line between them.
  cell_row = (y - margin).floor_div(picture.cell_size)
  @draw_uprights(picture, cell_row)
  edit outline = @outlines[slot]
  add_dots(edit outline, @uprights)

  outside = [Run { end: u32(picture.chart.width()), cell: background }]
  upper = if picture.chart.rows.get(cell_row - 1) is some(row) { row[..] } else { outside[..] }
  lower = if picture.chart.rows.get(cell_row) is some(row) { row[..] } else { outside[..] }
  var left = margin
  chart.each_overlap(upper, lower, (end, above, below) => {
    right = margin + end * picture.cell_size
    if above != below { darken(edit outline, left, right) }
    left = right
  })
}

simd fn add_dots(edit row: [u8], more: [u8]) {
  require more.size == row.size

  for i in 0..row.size { row[i] |= more[i] }
}

// Darkens the dots from first to last.
inline fn darken(edit row: [u8], first: Size, last: Size) {
  var at = first / 8, from_first = u64.max_value() >> (first % 8)
  while last >= 8 * at + 64 {
    row.store_be64(at, row.load_be64(at) | from_first)
    (at, from_first) = (at + 8, u64.max_value())
  }

  up_to_last = u64.max_value() <<% (63 - (last - 8 * at))
  row.store_be64(at, row.load_be64(at) | (from_first & up_to_last))
}

fn Painter.draw_uprights(edit self, picture: Picture, cell_row: Int) {
  @uprights.fill(0)
  row = picture.chart.rows.get(cell_row) else return
  if row[0].cell != background { darken_dot(edit @uprights, margin) }
  for run in row[..row.size - Int(row[row.size - 1].cell == background)] {
    darken_dot(edit @uprights, margin + run.end * picture.cell_size)
  }
}

inline fn darken_dot(edit row: [u8], x: Size) { row[x / 8] |= u8(0x80) >> (x % 8) }

inline fn Painter.draw_fills(edit self, picture: Picture, cell_row: Int) {
  @filled = cell_row
  row = picture.chart.rows.get(cell_row) else {
    @fills.fill(0)
    return
  }

  // Each run may spill over to its right, where the next one covers it.
  var left = margin
  for run in row {
    right = margin + run.end * picture.cell_size
    lay_tile(edit @fills, @stride, left, right, picture.tiles[run.cell])
    left = right
  }

  lay_tile(edit @fills, @stride, left, left + 8 * block_size, picture.tiles[background])
}

// Fills each of eight rows from `left` to `right`, and up to a block beyond.
inline fn lay_tile(edit rows: [u8], stride: Size, left: Size, right: Size, tile: Tile) {
  first = left / 8
  from_left = u8(0xff) >> (left % 8)
  tile_rows = tile.be_bytes()
  for y in 0..side {
    edit byte = rows[y * stride + first]
    byte = (byte & ~from_left) | (tile_rows[y] & from_left)
  }

  var at = first + 1
  while 8 * at < right {
    for y in 0..side {
      edit block = rows[y * stride + at..][..32]
      dots = tile_rows[y]
      for k in 0..32 { block[k] = dots }
    }

    at += 32
  }
}
