// Makes a picture's rows of dots in turn, from any row down. As in a Bitmap, a byte's highest bit
// is its leftmost dot.
part proofs/painter

import cpu/simd512
import ./bitmap { has_bit, has_dot, rows_of }
import ./picture { Picture, cell_number, edge, margin }
import ./png { Scale }
import ./runs { Run, background, cell_in, end_of, is_rising, start_of }
import ./stretches { Stretches }
import ./tile { Tile, fill_is_dark, side }

// Rows are worked on in blocks of this many bytes, so each has room for a block past its end.
pub const block_size = 64

pub type Painter {
  pub readonly y: Int,
  stride: Size,

  // The outlines on the rows above, at and below y. Each row is at its number modulo 3.
  outlines: List<List<u8>>,
  plain_count: Int,    // how many rows of outlines in a row have been just the uprights
  showing: List<u8>,   // the dots that aren't on or next to an outline, so that their fill shows
  uprights: List<u8>,  // the outlines between cells, in the lowest row of cells that's been reached
  fills: List<u8>,     // eight rows of dots, for the row of cells that's numbered `filled`
  filled: Int?,
  dots: List<u8>,
}

pub fn Painter.new(picture: Picture, y: Int) -> Painter {
  claim result.is_ready(picture) and result.y == y

  stride = picture.width.ceil_div(8).round_up(block_size) + 2 * block_size
  blank = List.filled(stride, u8(0))
  var painter = Painter {
    y,
    stride,
    outlines: List.filled(3, blank),
    plain_count: 0,
    showing: blank,
    uprights: blank,
    fills: List.filled(side * stride, u8(0)),
    filled: none,
    dots: blank,
  }

  draw_uprights(edit painter.uprights, picture, row_of_cells(picture, y - 2))
  painter.draw_outlines(picture, y - 1)
  painter.draw_outlines(picture, y)
  painter
}

// The row that `advance` made, and then at least a block of padding.
pub fn Painter.row(self) -> [u8] { @dots }

inline fn row_of_cells(picture: Picture, y: Int) -> Int {
  claim result == cell_number(picture.cell_size, y)

  (y - margin).floor_div(picture.cell_size)
}

inline fn left_of(picture: Picture, column: u32) -> Size {
  claim result == edge(picture.cell_size, column)

  margin + column * picture.cell_size
}

// Makes the next row.
pub simd fn Painter.advance(edit self, picture: Picture) {
  proved require @is_ready(picture) and @y >= 0
  claim @is_ready(picture) and @y == old @y + 1
  claim every x in 0..picture.width { has_dot(@row(), x) == picture.is_dark(x, old @y) }

  simd512.enable()
  y = @y
  @y += 1
  @draw_outlines(picture, y + 1)
  cell_row = row_of_cells(picture, y)
  if @filled != cell_row {
    draw_fills(edit @fills, @stride, picture, cell_row)
    @filled = cell_row
  }

  chart_size = picture.legend_left / 8
  fill = @fills[y % side * @stride..][..@stride]
  outline = @outlines[y % 3][..]
  if @plain_count <= 3 {
    find_showing(edit @showing, chart_size, @outlines[(y + 2) % 3], outline, @outlines[(y + 1) % 3])
  }

  combine(edit @dots, chart_size, fill, @showing, outline)
  prove every x in 0..picture.legend_left {
    has_dot(fill, x) == fill_is_dark(picture.tile_for(picture.cell_at(x, y)), x, y)
  } by {
    prove has_dot(fill, x) == has_fill_dot(@fills, @stride, x, y % side)
  }

  proof combined_row(
    picture,
    y,
    @dots,
    fill,
    @showing,
    @outline(y - 1),
    @outline(y),
    @outline(y + 1),
  )

  edit rest = @dots[chart_size..picture.width.ceil_div(8)]
  if y < picture.legend.height { rest.copy_from(picture.legend.row(y)) } else { rest.fill(0) }
}

inline fn combine(edit dots: [u8], size: Size, fill: [u8], showing: [u8], outline: [u8]) {
  require fill.size == dots.size, showing.size == dots.size, outline.size == dots.size
  require size + block_size < dots.size
  claim every i in 0..size { dots[i] == (fill[i] & showing[i]) | outline[i] }

  for at in 0..size by block_size {
    for k in 0..block_size {
      dots[at + k] = (fill[at + k] & showing[at + k]) | outline[at + k]
    }
  }
}

// The first byte is in the margin, so it's skipped.
inline fn find_showing(edit showing: [u8], size: Size, above: [u8], outline: [u8], below: [u8]) {
  require above.size == showing.size, outline.size == showing.size, below.size == showing.size
  require size + block_size < showing.size
  claim is_showing(showing, size, above, outline, below)

  for at in 1..size by block_size {
    for k in 0..block_size {
      i = at + k
      left = above[i - 1] | outline[i - 1] | below[i - 1]
      near = above[i] | outline[i] | below[i]
      right = above[i + 1] | outline[i + 1] | below[i + 1]
      showing[i] = ~((left <<% 7) | (near >> 1) | near | (near <<% 1) | (right >> 7))
    }
  }
}

// The rows have to be drawn in turn.
fn Painter.draw_outlines(edit self, picture: Picture, y: Int) {
  proved require @fits(picture)
    and has_uprights(@uprights, picture, cell_number(picture.cell_size, y - 1))
  proved require @has_plain_rows(y - 1)
  claim @fits(picture) and has_uprights(@uprights, picture, cell_number(picture.cell_size, y))
  claim @has_plain_rows(y)
  claim has_outlines(@outline(y), picture, y)
  claim @outline(y - 1) == (old self).outline(y - 1)
    and @outline(y - 2) == (old self).outline(y - 2)
  claim @plain_count == 0 or (@plain_count == old @plain_count + 1 and @uprights == old @uprights)
  claim self
    == Painter { ..old self, outlines: @outlines, plain_count: @plain_count, uprights: @uprights }

  proof next_dot(picture.cell_size, y)
  slot = y.floor_mod(3)
  is_plain = (y - margin).floor_mod(picture.cell_size) != 0
  @plain_count = if is_plain { @plain_count + 1 } else { 0 }
  if @plain_count <= 3 { @outlines[slot].copy_from(@uprights) }
  if is_plain { return }

  // Two rows of cells meet here, and the uprights of both reach the line between them.
  cell_row = row_of_cells(picture, y)
  draw_uprights(edit @uprights, picture, cell_row)
  edit outline = @outlines[slot]
  add_dots(edit outline, @uprights)
  draw_level_outlines(edit outline, picture, cell_row)
}

// Adds the outlines along the top of a row of cells.
inline fn draw_level_outlines(edit outline: [u8], picture: Picture, cell_row: Int) {
  claim every x in 0..8 * outline.size {
    has_dot(outline, x)
      == (has_dot(old outline, x)
        or differs_from_above(picture, cell_row, x)
        or differs_from_above(picture, cell_row, x - 1))
  }

  outside = [Run { end: u32(picture.chart.width()), cell: background }]
  upper = if picture.chart.rows.get(cell_row - 1) is some(row) { row[..] } else { outside[..] }
  lower = if picture.chart.rows.get(cell_row) is some(row) { row[..] } else { outside[..] }
  proof {
    is_along(picture, cell_row - 1, upper)
    is_along(picture, cell_row, lower)
    clear_of_margins(picture, cell_row - 1)
    clear_of_margins(picture, cell_row)
  }

  var stretches = Stretches(upper, lower)
  while stretches.next() is some(stretch) {
    spec done = edge(picture.cell_size, stretches.column)

    invariant every x in 0..8 * outline.size {
      has_dot(outline, x)
        == (has_dot(old outline, x)
          or (x < done and differs_from_above(picture, cell_row, x))
          or (x - 1 < done and differs_from_above(picture, cell_row, x - 1)))
    }

    (left, right) = (left_of(picture, stretch.start), left_of(picture, stretch.end))
    proof between_edges(picture.cell_size, stretch.start, stretch.end)
    if stretch.above != stretch.below { darken(edit outline, left, right) }
  }
}

simd fn add_dots(edit row: [u8], more: [u8]) {
  require more.size == row.size
  claim every x in 0..8 * row.size { has_dot(row, x) == (has_dot(old row, x) or has_dot(more, x)) }

  for i in 0..row.size { row[i] |= more[i] }
}

// Darkens the dots from first to last.
inline fn darken(edit row: [u8], first: Size, last: Size) {
  proved require first <= last
  claim every x in 0..8 * row.size {
    has_dot(row, x) == (has_dot(old row, x) or first <= x <= last)
  }

  var at = first / 8, from_first = u64.max_value() >> (first % 8)
  while last >= 8 * at + 64 {
    invariant every k in 0..64 { word_has_dot(from_first, k) == (first <= 8 * at + k) }
    invariant every x in 0..8 * row.size {
      has_dot(row, x) == (has_dot(old row, x) or first <= x < 8 * at)
    }

    darken_word(edit row, at, from_first)
    (at, from_first) = (at + 8, u64.max_value())
  }

  up_to_last = u64.max_value() <<% (63 - (last - 8 * at))
  darken_word(edit row, at, from_first & up_to_last)
}

inline fn darken_word(edit row: [u8], at: Size, dots: u64) {
  claim every x in 0..8 * row.size {
    has_dot(row, x) == (has_dot(old row, x) or word_has_dot(dots, x - 8 * at))
  }

  row.store_be64(at, row.load_be64(at) | dots)
  prove every k in 0..8 { row[at + k] == (old row)[at + k] | rows_of(dots)[k] }
  prove every i in 0..row.size { at <= i < at + 8 or row[i] == (old row)[i] }
  prove every x in 8 * at..8 * at + 64 {
    has_dot(row, x) == (has_dot(old row, x) or word_has_dot(dots, x - 8 * at))
  } by {
    k = x / 8 - at
    prove has_bit(rows_of(dots)[k], x % 8) == word_has_dot(dots, x - 8 * at)
    prove row[x / 8] == (old row)[x / 8] | rows_of(dots)[k]
  }
}

fn draw_uprights(edit uprights: [u8], picture: Picture, cell_row: Int) {
  claim has_uprights(uprights, picture, cell_row)

  uprights.fill(0)
  row = picture.chart.rows.get(cell_row) else return
  proof clear_of_margins(picture, cell_row)
  if row[0].cell != background { darken_dot(edit uprights, margin) }
  count = row.size - Int(row[row.size - 1].cell == background)
  for at in 0..count {
    invariant every x in 0..8 * uprights.size {
      has_dot(uprights, x)
        == (x <= edge(picture.cell_size, start_of(row, at)) and is_upright(picture, cell_row, x))
    }

    proof {
      run_is_along(picture, cell_row, at)
      if at + 1 < row.size { run_is_along(picture, cell_row, at + 1) }
    }

    darken_dot(edit uprights, left_of(picture, row[at].end))
  }

  proof run_is_along(picture, cell_row, row.size - 1)
}

inline fn darken_dot(edit row: [u8], dot: Size) {
  claim every x in 0..8 * row.size { has_dot(row, x) == (has_dot(old row, x) or x == dot) }

  row[dot / 8] |= u8(0x80) >> (dot % 8)
}

inline fn draw_fills(edit fills: [u8], stride: Size, picture: Picture, cell_row: Int) {
  proved require has_room(picture, stride) and fills.size == side * stride
  proved require has_margin(fills, stride)
  claim has_margin(fills, stride)
    and has_fills(fills, stride, picture, cell_row, picture.legend_left)

  row = picture.chart.rows.get(cell_row) else {
    fills.fill(0)
    return
  }

  // Each run may spill over to its right, where the next one covers it.
  var left = margin
  proof clear_of_margins(picture, cell_row)
  for at, run in row {
    invariant left == edge(picture.cell_size, start_of(row, at))
    invariant has_margin(fills, stride) and has_fills(fills, stride, picture, cell_row, left)

    right = left_of(picture, run.end)
    proof run_is_along(picture, cell_row, at)
    lay_tile(edit fills, stride, left, right, picture.tiles[run.cell])
    left = right
  }

  lay_tile(edit fills, stride, left, left + 8 * block_size, picture.tiles[background])
}

// Fills each of eight rows from `left` to `right`, and up to a block beyond.
inline fn lay_tile(edit rows: [u8], stride: Size, left: Size, right: Size, tile: Tile) {
  proved require rows.size == side * stride and left < right <= 8 * (stride - 32)
  claim every y in 0..side {
    every x in 0..right {
      has_fill_dot(rows, stride, x, y)
        == if x < left { has_fill_dot(old rows, stride, x, y) } else { fill_is_dark(tile, x, y) }
    }
  }

  first = left / 8
  from_left = u8(0xff) >> (left % 8)
  tile_rows = rows_of(tile)
  for y in 0..side {
    invariant every r in 0..side {
      every i in 0..stride {
        byte_at(rows, stride, i, r)
          == if i == first and r < y {
            blended(byte_at(old rows, stride, i, r), tile_rows[r], from_left)
          } else {
            byte_at(old rows, stride, i, r)
          }
      }
    }

    edit byte = rows[y * stride + first]
    byte = (byte & ~from_left) | (tile_rows[y] & from_left)
  }

  spec started = rows
  var at = first + 1
  while 8 * at < right {
    invariant first < at <= stride
    invariant every r in 0..side {
      every i in 0..stride {
        byte_at(rows, stride, i, r)
          == if first < i < at { tile_rows[r] } else { byte_at(started, stride, i, r) }
      }
    }

    for y in 0..side {
      invariant every r in 0..side {
        every i in 0..stride {
          byte_at(rows, stride, i, r)
            == if first < i < (if r < y { at + 32 } else { at }) {
              tile_rows[r]
            } else {
              byte_at(started, stride, i, r)
            }
        }
      }

      edit block = rows[y * stride + at..][..32]
      dots = tile_rows[y]
      for k in 0..32 { block[k] = dots }
    }

    at += 32
  }
}
