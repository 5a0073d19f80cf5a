// What a Painter's buffers hold, in terms of the picture's dots.
part of painter

// Whether it can make row y of this picture.
pub spec fn Painter.is_ready(self, picture: Picture) -> Bool {
  @fits(picture)
    and has_uprights(@uprights, picture, cell_number(picture.cell_size, @y))
    and has_outlines(@outline(@y - 1), picture, @y - 1)
    and has_outlines(@outline(@y), picture, @y)
    and @has_plain_rows(@y)
    and (@plain_count < 3
      or is_showing(@showing, picture.legend_left / 8, @uprights, @uprights, @uprights))
    and has_margin(@fills, @stride)
    and if @filled is some(cell_row) {
      has_fills(@fills, @stride, picture, cell_row, picture.legend_left)
    } else {
      true
    }
}

spec fn Painter.fits(self, picture: Picture) -> Bool {
  has_room(picture, @stride)
    and @outlines.size == 3
    and (every row in @outlines { row.size == @stride })
    and @showing.size == @uprights.size == @dots.size == @stride
    and @fills.size == side * @stride
}

spec fn has_room(picture: Picture, stride: Int) -> Bool {
  picture.width + 16 * block_size <= 8 * stride
}

spec fn Painter.outline(self, y: Int) -> [u8] {
  if @outlines.size == 3 { @outlines[y.floor_mod(3)] } else { [] }
}

// The last few rows of outlines, up to y, are just the uprights.
spec fn Painter.has_plain_rows(self, y: Int) -> Bool {
  @plain_count >= 0
    and (@plain_count < 1 or @outline(y) == @uprights)
    and (@plain_count < 2 or @outline(y - 1) == @uprights)
    and (@plain_count < 3 or @outline(y - 2) == @uprights)
}

spec fn is_upright(picture: Picture, cell_row: Int, x: Int) -> Bool {
  picture.cell_along(cell_row, x - 1) != picture.cell_along(cell_row, x)
}

spec fn differs_from_above(picture: Picture, cell_row: Int, x: Int) -> Bool {
  picture.cell_along(cell_row - 1, x) != picture.cell_along(cell_row, x)
}

spec fn has_uprights(row: [u8], picture: Picture, cell_row: Int) -> Bool {
  every x in 0..8 * row.size { has_dot(row, x) == is_upright(picture, cell_row, x) }
}

spec fn has_outlines(row: [u8], picture: Picture, y: Int) -> Bool {
  every x in 0..8 * row.size { has_dot(row, x) == picture.is_outline(x, y) }
}

spec fn word_has_dot(word: u64, x: Int) -> Bool { 0 <= x < 64 and (word >> (63 - x)) & 1 == 1 }

spec fn blended(under: u8, over: u8, mask: u8) -> u8 { (under & ~mask) | (over & mask) }

spec fn byte_at(rows: [u8], stride: Int, at: Int, y: Int) -> u8 { rows.get(y * stride + at) else 0 }

spec fn has_fill_dot(rows: [u8], stride: Int, x: Int, y: Int) -> Bool {
  x >= 0 and has_bit(byte_at(rows, stride, x / 8, y), x % 8)
}

spec fn has_margin(fills: [u8], stride: Int) -> Bool {
  every y in 0..side {
    every x in 0..margin { not has_fill_dot(fills, stride, x, y) }
  }
}

spec fn has_fills(fills: [u8], stride: Int, picture: Picture, cell_row: Int, end: Int) -> Bool {
  every y in 0..side {
    every x in 0..end {
      has_fill_dot(fills, stride, x, y)
        == fill_is_dark(picture.tile_for(picture.cell_along(cell_row, x)), x, y)
    }
  }
}

spec fn clear_dots(above: [u8], outline: [u8], below: [u8], i: Int) -> u8 {
  require 1 <= i < outline.size - 1, above.size == outline.size == below.size

  left = above[i - 1] | outline[i - 1] | below[i - 1]
  near = above[i] | outline[i] | below[i]
  right = above[i + 1] | outline[i + 1] | below[i + 1]
  ~((left <<% 7) | (near >> 1) | near | (near <<% 1) | (right >> 7))
}

spec fn is_showing(showing: [u8], size: Int, above: [u8], outline: [u8], below: [u8]) -> Bool {
  size < showing.size
    and showing.size == above.size == outline.size == below.size
    and every i in 1..size { showing[i] == clear_dots(above, outline, below, i) }
}

spec fn is_beside(row: [u8], x: Int) -> Bool {
  has_dot(row, x - 1) or has_dot(row, x) or has_dot(row, x + 1)
}

proof fn clear_dot(above: [u8], outline: [u8], below: [u8], x: Int) {
  require 8 <= x < 8 * (outline.size - 1), above.size == outline.size == below.size
  claim has_bit(clear_dots(above, outline, below, x / 8), x % 8)
    == not (is_beside(above, x) or is_beside(outline, x) or is_beside(below, x))
}

proof fn combined_row(
  picture: Picture,
  y: Int,
  dots: [u8],
  fill: [u8],
  showing: [u8],
  above: [u8],
  outline: [u8],
  below: [u8],
) {
  require is_showing(showing, picture.legend_left / 8, above, outline, below),
    dots.size == fill.size == showing.size
  require has_outlines(above, picture, y - 1),
    has_outlines(outline, picture, y),
    has_outlines(below, picture, y + 1)
  require every x in 0..picture.legend_left {
    has_dot(fill, x) == fill_is_dark(picture.tile_for(picture.cell_at(x, y)), x, y)
  }

  require every i in 0..picture.legend_left / 8 { dots[i] == (fill[i] & showing[i]) | outline[i] }
  claim every x in 0..picture.legend_left { has_dot(dots, x) == picture.is_dark(x, y) } by {
    prove has_dot(dots, x) == ((has_dot(fill, x) and has_dot(showing, x)) or has_dot(outline, x))
    if x >= 8 {
      clear_dot(above, outline, below, x)
      prove has_dot(showing, x) == not picture.is_near_outline(x, y)
    } else {
      clear_of_margins(picture, cell_number(picture.cell_size, y))
      prove not has_dot(fill, x)
    }
  }
}

proof fn next_dot(cell_size: Scale, dot: Int) {
  claim cell_number(cell_size, dot)
    == cell_number(cell_size, dot - 1)
      + if (dot - margin).floor_mod(cell_size) == 0 { 1 } else { 0 }
}

proof fn between_edges(cell_size: Scale, first: Int, end: Int) {
  require 0 <= first < end
  claim margin <= edge(cell_size, first) < edge(cell_size, end)
  claim every x in edge(cell_size, first)..edge(cell_size, end) {
    first <= cell_number(cell_size, x) < end
  }
}

proof fn run_is_along(picture: Picture, cell_row: Int, at: Int) {
  require 0 <= cell_row < picture.chart.rows.size, 0 <= at < picture.chart.rows[cell_row].size

  spec row = picture.chart.rows[cell_row]
  spec left = edge(picture.cell_size, start_of(row, at))
  spec right = edge(picture.cell_size, row[at].end)
  claim margin <= left < right <= edge(picture.cell_size, end_of(row))
  claim every x in left..right { picture.cell_along(cell_row, x) == row[at].cell }
}

proof fn clear_of_margins(picture: Picture, cell_row: Int) {
  spec width = end_of(picture.chart.rows[0])
  claim edge(picture.cell_size, 0) == margin
  claim every x: Int {
    margin <= x < edge(picture.cell_size, width) or picture.cell_along(cell_row, x) == background
  }
}

// A row of the grid, or the one run that stands for a row outside it.
proof fn is_along(picture: Picture, cell_row: Int, row: [Run]) {
  require if 0 <= cell_row < picture.chart.rows.size {
    row == picture.chart.rows[cell_row]
  } else {
    row.size == 1 and row[0].cell == background
  }

  claim every x: Int {
    picture.cell_along(cell_row, x) == cell_in(row, cell_number(picture.cell_size, x))
  }
}
