import ./grid_text
import ./plain_picture
import ./samples

test "a picture may have exactly the most pixels, but not one more" {
  expect check(100_000, 1_000_000, 1) succeeds
  expect check(11, 9_090_909_091, 1) fails TooLarge {}
}

test "a picture that's too large is refused before it's drawn" {
  chart = grid_text.parse("a,a")
  expect checked_frame(
    chart,
    samples.any_palette(chart, 0),
    png.max_side,
    each(1, png.max_side),
  ) fails TooLarge {}
}

type CellSize = Int where 4 <= it <= 20

test "a picture is refused just if the plain one has too many pixels" (
  seed: u16,
  cell_size: CellSize,
) {
  chart = grid_text.parse(samples.any_grid(seed))
  palette = samples.any_palette(chart, seed)
  whole = plain_picture.draw(chart, palette, cell_size)
  highest_zoom = (100_000_000_000 / (whole.width * whole.height)).isqrt()
  frame = checked_frame(chart, palette, cell_size, highest_zoom)
  expect frame.width == whole.width and frame.height == whole.height
  expect checked_frame(chart, palette, cell_size, highest_zoom + 1) fails TooLarge {}
}

test "a chart of 248 by 96 dots may have a zoom of up to 2049" {
  chart = grid_text.parse("coal,gas")
  (palette, cell_size) = (samples.any_palette(chart, 0), picture.default_cell_size(chart))
  frame = checked_frame(chart, palette, cell_size, 2049)
  expect frame.width == 248 and frame.height == 96
  expect checked_frame(chart, palette, cell_size, 2050) fails TooLarge {}
}

test "no picture is so thin that it could have few enough pixels, and be too long for a PNG" {
  chart = grid_text.parse("a")
  smallest = Frame(chart, samples.any_palette(chart, 0), 1)
  expect min(smallest.width, smallest.height) * png.max_side > max_pixels
}
