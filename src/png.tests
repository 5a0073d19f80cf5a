import ./bitmap { Rectangle }
import ./inflate
import ./plain

type Few = Int where 1 <= it <= 19

test "each dot reads back as a square of pixels" (width: Few, height: Few, zoom: Few, tile: u64) {
  var bitmap = Bitmap(width, height)
  bitmap.fill(Rectangle { x: 0, y: 0, width, height }, tile)
  file = encode(bitmap, zoom)
  expect file[..16] == concat([[0x89], "PNG\r\n\u{1a}\n", [0, 0, 0, 13], "IHDR"])
  expect file.load_be32(16) == width * zoom and file.load_be32(20) == height * zoom
  expect file[37..41] == "IDAT".bytes
  expect file.last_items(12) == [0, 0, 0, 0, 'I', 'E', 'N', 'D', 0xae, 0x42, 0x60, 0x82]

  lines = inflate.unzlib(file[41..41 + Int(file.load_be32(33))])
  line_size = 1 + (width * zoom).ceil_div(8)
  expect lines.size == line_size * height * zoom
  for y in 0..height * zoom {
    line = lines[y * line_size..]
    expect line[0] == 0
    for x in 0..width * zoom {
      expect plain.bit(line[1..], x) != plain.dot(tile, x / zoom, y / zoom)
    }
  }
}

test "a tiled picture is a small part of its size in memory" {
  var bitmap = Bitmap(800, 800)
  bitmap.fill(Rectangle { x: 0, y: 0, width: 800, height: 800 }, 0x8040_2010_1824_4281)
  expect encode(bitmap, 2).size < 1600 * 1600 / 8 / 50
}
