// The chart with each region filled and outlined, and its legend on the right. The chart may be
// huge, so only the legend is drawn here, and a Painter makes the picture a row at a time.
import ./bitmap { Bitmap, black, white }
import ./chart { Chart }
import ./font
import ./legend
import ./palette { Palette }
import ./png { Scale }
import ./tile { Tile }

pub const margin = 16

// An outline has a white line on each side, so that it shows against any fill.
const halo = 1

// Outlines take three dots from a cell, so one of this size still shows a whole tile.
const min_default_cell = 12
const max_default_cell = 64
const default_chart_side = 384

pub data TooLarge {}

pub fn default_cell_size(chart: Chart) -> Scale {
  (default_chart_side / max(chart.width(), chart.rows.size)).clamp(
    min_default_cell, max_default_cell,
  )
}

pub type Picture {
  pub readonly chart: read Chart,
  pub readonly cell_size: Scale,
  pub readonly tiles: List<Tile>,  // by Cell, so the first is the background's
  pub readonly width: Size,
  pub readonly height: Size,
  pub readonly legend: Bitmap,     // it reaches the right edge, but maybe not the bottom
  pub readonly legend_left: Size,  // a multiple of 8
}

// Fails if the picture would have more than `max_side` dots on a side.
pub fn Picture.new(chart: Chart, palette: Palette, cell_size: Scale, max_side: Size) -> Picture {
  if max(chart.width(), chart.rows.size) > max_side / cell_size { fail TooLarge {} }

  // The legend starts one tile before its swatches, to have room for their outlines.
  legend_left = (chart.width() * cell_size + 2 * margin).round_up(tile.side) - tile.side
  chart_height = chart.rows.size * cell_size
  entries = legend.lay_out(chart.labels, palette, tile.side, margin, chart_height)
  var legend_width = tile.side, legend_height = 0
  for entry in entries {
    legend_width = max(legend_width, entry.caption_area.right() + margin)
    legend_height = max(legend_height, entry.swatch.bottom() + margin)
  }

  (width, height) = (legend_left + legend_width, max(legend_height, chart_height + 2 * margin))
  if max(width, height) > max_side { fail TooLarge {} }

  var bitmap = Bitmap(legend_width, legend_height)
  for entry in entries { draw_entry(edit bitmap, entry, palette) }
  var tiles: List<Tile> = [white]
  for pattern in palette.patterns { tiles.push(pattern.tile) }
  Picture { chart, cell_size, tiles, width, height, legend: bitmap, legend_left }
}

// A swatch is outlined as a region is, so that the two look the same.
fn draw_entry(edit bitmap: Bitmap, entry: legend.Entry, palette: Palette) {
  bitmap.fill(entry.swatch.grown(halo + 1), black)
  bitmap.fill(entry.swatch.grown(halo), white)
  bitmap.fill(entry.swatch, palette.tile(entry.category))
  font.write(edit bitmap, entry.caption_area.x, entry.caption_area.y, entry.caption)
}
