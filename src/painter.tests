import ./grid_text
import ./picture { Frame }
import ./plain_picture
import ./samples

type CellSize = Int where 1 <= it <= 40

test "from any row down, it's the plain picture" (seed: u16, cell_size: CellSize, first: u8) {
  chart = grid_text.parse(samples.any_grid(seed))
  palette = samples.any_palette(chart, seed)
  picture = Picture(Frame(chart, palette, cell_size))
  expected = plain_picture.draw(chart, palette, cell_size)
  expect picture.width == expected.width and picture.height == expected.height
  for top in [0, Int(first) % picture.height] {
    var painter = Painter(picture, top)
    for y in top..picture.height {
      painter.advance(picture)
      expect painter.row()[..picture.width.ceil_div(8)] == expected.row(y)
    }
  }
}
