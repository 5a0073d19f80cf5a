// The picture in its plain form, for tests to compare the real one with. It's drawn whole, a
// rectangle at a time.
import ./bitmap { Bitmap, Rectangle, black, white }
import ./chart { Chart }
import ./font
import ./legend
import ./palette { Palette }
import ./png { Scale }
import ./runs { Cell, background }
import ./tile

const margin = 16
const halo = 1

pub fn draw(chart: Chart, palette: Palette, cell_size: Scale) -> Bitmap {
  legend_left = (chart.width() * cell_size + 2 * margin).round_up(tile.side)
  chart_height = chart.rows.size * cell_size
  entries = legend.lay_out(chart.labels, palette, legend_left, margin, chart_height)
  var width = legend_left, height = chart_height + 2 * margin
  for entry in entries {
    width = max(width, entry.caption_area.right() + margin)
    height = max(height, entry.swatch.bottom() + margin)
  }

  var bitmap = Bitmap(width, height)
  fill_regions(edit bitmap, chart, palette, cell_size)
  each_border(chart, cell_size, line => bitmap.fill(line.grown(halo), white))
  each_border(chart, cell_size, line => bitmap.fill(line, black))
  for entry in entries { draw_entry(edit bitmap, entry, palette) }
  bitmap
}

// A swatch is outlined as a region is, so that the two look the same.
fn draw_entry(edit bitmap: Bitmap, entry: legend.Entry, palette: Palette) {
  bitmap.fill(entry.swatch.grown(halo + 1), black)
  bitmap.fill(entry.swatch.grown(halo), white)
  bitmap.fill(entry.swatch, palette.tile(entry.category))
  font.write(edit bitmap, entry.caption_area.x, entry.caption_area.y, entry.caption)
}

fn fill_regions(edit bitmap: Bitmap, chart: Chart, palette: Palette, cell_size: Scale) {
  for y, row in chart.rows {
    var left = margin
    for run in row {
      area = Rectangle {
        x: left,
        y: margin + y * cell_size,
        width: margin + run.end * cell_size - left,
        height: cell_size,
      }

      if run.cell != background { bitmap.fill(area, palette.tile(run.cell - 1)) }
      left += area.width
    }
  }
}

// Calls visit with a line along each side of a cell that has something else beyond it.
fn each_border(chart: Chart, cell_size: Scale, visit: fn(Rectangle)) {
  for y in 0..=chart.rows.size {
    for x in 0..=chart.width() {
      cell = cell_at(chart, x, y)
      corner = Rectangle {
        x: margin + x * cell_size,
        y: margin + y * cell_size,
        width: 1,
        height: 1,
      }

      if cell != cell_at(chart, x - 1, y) { visit(Rectangle { ..corner, height: cell_size + 1 }) }
      if cell != cell_at(chart, x, y - 1) { visit(Rectangle { ..corner, width: cell_size + 1 }) }
    }
  }
}

// All that's outside the grid is background.
pub fn cell_at(chart: Chart, x: Int, y: Int) -> Cell {
  row = chart.rows.get(y) else return background
  if x < 0 {
    background
  } else {
    row.get(row.partition_point(run => run.end <= x))?.cell else background
  }
}
