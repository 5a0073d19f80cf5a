import ./catalog { Pattern }
import ./chart { Chart }
import ./grid_text
import ./inflate
import ./palette { Palette }
import ./picture { Frame }
import ./plain
import ./plain_picture
import ./plain_png
import ./samples

type Few = Int where 1 <= it <= 19

fn palette_of(tile: u64) -> Palette {
  Palette.checked([Pattern { tile, family: :dots }], []) else panic("one tile breaks no rule")
}

fn encode_chart(chart: Chart, palette: Palette, cell_size: Scale, zoom: Scale) -> List<u8> {
  picture = Picture(Frame(chart, palette, cell_size))
  image = Image(picture, zoom)
  encode(image, image.bands())
}

test "each dot reads back as a square of pixels" (cell_size: Few, zoom: Few, tile: u64) {
  (chart, palette) = (grid_text.parse("a"), palette_of(tile))
  bitmap = plain_picture.draw(chart, palette, cell_size)
  (width, height) = (bitmap.width, bitmap.height)
  file = encode_chart(chart, palette, cell_size, zoom)
  expect file[..16] == concat([[0x89], "PNG\r\n\u{1a}\n", [0, 0, 0, 13], "IHDR"])
  expect file.load_be32(16) == width * zoom and file.load_be32(20) == height * zoom
  expect file[37..41] == "IDAT".bytes
  expect file.last_items(12) == [0, 0, 0, 0, 'I', 'E', 'N', 'D', 0xae, 0x42, 0x60, 0x82]

  lines = inflate.unzlib(file[41..41 + Int(file.load_be32(33))])
  line_size = 1 + (width * zoom).ceil_div(8)
  expect lines.size == line_size * height * zoom
  for y in 0..height * zoom {
    line = lines[y * line_size..]
    expect line[0] == 0
    for x in 0..width * zoom {
      expect plain.bit(line[1..], x) != plain.bit(bitmap.row(y / zoom), x / zoom)
    }
  }
}

test "a tiled picture is a small part of its size in memory" {
  file = encode_chart(grid_text.parse("a"), palette_of(0x8040_2010_1824_4281), 800, 2)
  expect file.size < 1600 * 1600 / 8 / 50
}

test "in bands and chunks of any size, it's the plain version's file" (
  seed: u16,
  cell_size: Few,
  rows: Few,
  chunk_size: u8,
) {
  chart = grid_text.parse(samples.any_grid(seed))
  (palette, zoom) = (samples.any_palette(chart, seed), 1 + Int(seed) % 3)
  picture = Picture(Frame(chart, palette, cell_size))
  image = Image(picture, zoom)
  bitmap = plain_picture.draw(chart, palette, cell_size)
  expect encode(image, image.bands_of(rows), 1 + Int(chunk_size))
    == plain_png.encode(bitmap, zoom, 1 + Int(chunk_size))
}

// A repeat can reach back 32,768 bytes. These put a tile's height, and then a line, on either side.
test "it's the plain version's file when lines are long enough to lose a distance" {
  (cell_count, zoom) = each((2650, 1), (2750, 1), (650, 2), (700, 2), (21_800, 1), (21_900, 1))
  chart = grid_text.parse(List.filled_by(cell_count, x => "{x * x / 50 % 3}").join(","))
  palette = samples.any_palette(chart, 1)
  picture = Picture(Frame(chart, palette, 12))
  image = Image(picture, zoom)
  expect encode(image, image.bands())
    == plain_png.encode(plain_picture.draw(chart, palette, 12), zoom, default_chunk_size)
}
