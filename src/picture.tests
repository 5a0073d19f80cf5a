import ./bitmap { Rectangle }
import ./catalog { Pattern }
import ./grid_text
import ./painter { Painter }
import ./plain
import ./plain_picture { cell_at }

type Label = a | b | c
type CellSize = Int where 4 <= it <= 20

fn draw(chart: Chart, palette: Palette, cell_size: Scale) -> Bitmap {
  picture = Picture(Frame(chart, palette, cell_size))
  var painter = Painter(picture, 0), bitmap = Bitmap(picture.width, picture.height)
  for y in 0..picture.height {
    painter.advance(picture)
    for x in 0..picture.width {
      if plain.bit(painter.row(), x) { bitmap.fill(Rectangle { x, y, width: 1, height: 1 }, black) }
    }
  }

  bitmap
}

fn palette_of(tiles: [u64]) -> Palette? {
  Palette.checked(tiles.map(tile => Pattern { tile, family: :dots }), [])
}

// Whether a dot is where two different cells meet. An outline runs along a cell's top and left.
fn is_on_outline(chart: Chart, cell_size: Int, x: Int, y: Int) -> Bool {
  cells = [(0, 0), (1, 0), (0, 1), (1, 1)].map(((left, up)) => {
    cell_at(chart, (x - margin - left).floor_div(cell_size), (y - margin - up).floor_div(cell_size))
  })

  cells.any(cell => cell != cells[0])
}

test "each dot is an outline, the white beside one, or its region's fill" (
  cells: [[Label?; 3]; 2],
  tiles: [u64; 3],
  cell_size: CellSize,
) {
  grid = cells.map(row => row.map(cell => cell?.name else ".").join(",")).join("\n")
  chart = grid_text.parse(grid) catch :no_labels { return }
  palette = palette_of(tiles[..chart.labels.size]) else return
  bitmap = draw(chart, palette, cell_size)
  for y in 0..bitmap.height {
    for x in 0..3 * cell_size + margin + 8 {
      is_near_outline =
        [-1, 0, 1].any(i => [-1, 0, 1].any(j => is_on_outline(chart, cell_size, x + i, y + j)))
      cell = cell_at(chart, (x - margin).floor_div(cell_size), (y - margin).floor_div(cell_size))
      expect plain.bit(bitmap.row(y), x)
        == if is_near_outline {
          is_on_outline(chart, cell_size, x, y)
        } else {
          cell != background and plain.dot(tiles[cell - 1], x, y)
        }
    }
  }
}

// Reads the tile whose top left corner is at x and y.
fn tile_at(bitmap: Bitmap, x: Int, y: Int) -> u64 {
  plain.tile_of((right, down) => plain.bit(bitmap.row(y + down), x + right))
}

test "the swatch beside each caption has the very tile of that label's region" (tiles: [u64; 7]) {
  chart = grid_text.parse("a,b,c,d,e,f,g")
  palette = palette_of(tiles) else return
  bitmap = draw(chart, palette, 24)
  for at, label in chart.labels {
    var caption = Bitmap(8, 8)
    font.write(edit caption, 0, 0, label)

    // The legend has five rows, and so two columns.
    (x, y) = (200 + at / 5 * 72, 16 + at % 5 * 32)
    expect tile_at(bitmap, x + 48, y + 9) == tile_at(caption, 0, 0)
    in_region = tile_at(bitmap, margin + 24 * at + 8, margin + 8)
    expect in_region == tiles[at]
    for i in 0..15 {
      expect tile_at(bitmap, x + i % 5 * 8, y + i / 5 * 8) == in_region
    }
  }
}
