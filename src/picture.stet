// The chart with each region filled and outlined, and its legend on the right. The chart may be
// huge, so only the legend is drawn here, and a Painter makes the picture a row at a time.
import ./bitmap { Bitmap, black, white }
import ./chart { Chart }
import ./font
import ./legend { Entry }
import ./palette { Palette }
import ./png { Scale }
import ./runs { Cell, background, cell_in, end_of }
import ./tile { Tile, fill_is_dark }

pub const margin = 16

// An outline has a white line on each side, so that it shows against any fill.
const halo = 1

// Outlines take three dots from a cell, so one of this size still shows a whole tile.
const min_default_cell = 12
const max_default_cell = 64
const default_chart_side = 384

pub fn default_cell_size(chart: Chart) -> Scale {
  (default_chart_side / max(chart.width(), chart.rows.size)).clamp(
    min_default_cell, max_default_cell,
  )
}

// Where everything goes in a picture, and so how many dots it has, before any of it is drawn.
pub type Frame {
  pub readonly chart: read Chart,
  pub readonly palette: read Palette,
  pub readonly cell_size: Scale,
  pub readonly width: Size,
  pub readonly height: Size,
  legend_left: Size,
  legend_height: Size,
  entries: List<Entry>,
}
  // These are what a Picture's claims rest on.
  claim @palette.patterns.size == @chart.labels.size
  claim legend.lists_labels(@entries, @chart.labels, @palette)
  claim every category in 0..@chart.labels.size {
    any entry in @entries { entry.category == category }
  }
  claim every entry in @entries {
    entry.is_in_line() and @legend_left + entry.caption_area.x + entry.caption_area.width <= @width
  }
  claim every j in 0..@entries.size {
    every i in 0..j { @entries[i].is_before(@entries[j]) }
  }
  claim edge(@cell_size, end_of(@chart.rows[0])) + 8
    <= @legend_left
    < edge(@cell_size, end_of(@chart.rows[0])) + 24
  claim @legend_left % 8 == 0 and @legend_height <= @height

pub fn Frame.new(chart: Chart, palette: Palette, cell_size: Scale) -> Frame {
  require palette.patterns.size == chart.labels.size
  claim result.chart == chart and result.palette == palette and result.cell_size == cell_size

  // The legend starts one tile before its swatches, to have room for their outlines.
  legend_left = (chart.width() * cell_size + 2 * margin).round_up(tile.side) - tile.side
  chart_height = chart.rows.size * cell_size
  entries = legend.lay_out(chart.labels, palette, tile.side, margin, chart_height)
  var legend_width = tile.side, legend_height = 0
  for entry in entries {
    legend_width = max(legend_width, entry.caption_area.right() + margin)
    legend_height = max(legend_height, entry.swatch.bottom() + margin)
  }

  (width, height) = (legend_left + legend_width, max(legend_height, chart_height + 2 * margin))
  Frame { chart, palette, cell_size, width, height, legend_left, legend_height, entries }
}

pub type Picture {
  pub readonly chart: read Chart,
  pub readonly palette: read Palette,
  pub readonly cell_size: Scale,
  pub readonly tiles: List<Tile>,  // by Cell, so the first is the background's
  pub readonly width: Size,
  pub readonly height: Size,
  pub readonly legend: Bitmap,     // it reaches the right edge, but maybe not the bottom
  pub readonly legend_left: Size,  // a multiple of 8
  pub readonly entries: ProofOnly<List<Entry>>,
}
  // The regions are filled from the palette, which has a pattern for each label.
  claim @palette.patterns.size == @chart.labels.size
  claim @tiles == [white] + @palette.patterns.map(pattern => pattern.tile)

  // Each label's caption is beside a swatch of its tile in the same palette.
  claim legend.lists_labels(@entries, @chart.labels, @palette)
  claim every category in 0..@chart.labels.size {
    any entry in @entries { entry.category == category }
  }
  claim every entry in @entries { shows_entry(@legend, entry, @palette) }

  // The chart is clear of the legend, and their tiles are laid from the same corner.
  claim edge(@cell_size, end_of(@chart.rows[0])) + 8
    <= @legend_left
    < edge(@cell_size, end_of(@chart.rows[0])) + 24
  claim @legend_left % 8 == 0
    and @legend_left + @legend.width == @width
    and @legend.height <= @height

// The meaning of a picture, a dot at a time. A dot of the chart is black on an outline, white next
// to one, and otherwise has the fill of its cell's label.
pub spec fn Picture.is_dark(self, x: Int, y: Int) -> Bool {
  if x >= @legend_left {
    @legend.is_dark(x - @legend_left, y)
  } else {
    @is_outline(x, y)
      or (not @is_near_outline(x, y) and fill_is_dark(@tile_for(@cell_at(x, y)), x, y))
  }
}

pub spec fn Picture.tile_for(self, cell: Int) -> Tile {
  if cell == background { white } else { @palette.patterns.get(cell - 1)?.tile else white }
}

// An outline runs along the top and the left of a cell, wherever there's something else beyond it.
pub spec fn Picture.is_outline(self, x: Int, y: Int) -> Bool {
  cell = @cell_at(x, y)
  @cell_at(x - 1, y) != cell or @cell_at(x, y - 1) != cell or @cell_at(x - 1, y - 1) != cell
}

pub spec fn Picture.is_near_outline(self, x: Int, y: Int) -> Bool {
  @is_beside_outline(x, y - 1) or @is_beside_outline(x, y) or @is_beside_outline(x, y + 1)
}

spec fn Picture.is_beside_outline(self, x: Int, y: Int) -> Bool {
  @is_outline(x - 1, y) or @is_outline(x, y) or @is_outline(x + 1, y)
}

pub spec fn Picture.cell_at(self, x: Int, y: Int) -> Cell {
  @cell_along(cell_number(@cell_size, y), x)
}

// The cell that's under a column of dots, in a row of the grid.
pub spec fn Picture.cell_along(self, cell_row: Int, x: Int) -> Cell {
  if 0 <= cell_row < @chart.rows.size {
    cell_in(@chart.rows[cell_row], cell_number(@cell_size, x))
  } else {
    background
  }
}

// The column or row of cells that a dot is in, and the dot at which one starts.
pub spec fn cell_number(cell_size: Scale, dot: Int) -> Int {
  opaque
  (dot - margin).floor_div(cell_size)
}

pub spec fn edge(cell_size: Scale, number: Int) -> Int {
  opaque
  margin + number * cell_size
}

// In the finished picture, a swatch has the very dots that its label's regions would have there.
pub proof fn legend_matches_regions(picture: Picture) {
  claim every entry in picture.entries {
    every y in entry.swatch.y..entry.swatch.y + entry.swatch.height {
      every x in picture.legend_left + entry.swatch.x
          ..picture.legend_left + entry.swatch.x + entry.swatch.width {
        0 <= x < picture.width
          and 0 <= y < picture.height
          and picture.is_dark(x, y) == fill_is_dark(picture.tile_for(entry.category + 1), x, y)
      }
    }
  }
}

pub spec fn shows_entry(bitmap: Bitmap, entry: Entry, palette: Palette) -> Bool {
  area = entry.caption_area
  entry.is_in_line()
    and palette.patterns.get(entry.category) is some(pattern)
    and bitmap.shows(entry.swatch, pattern.tile)
    and area.x + area.width <= bitmap.width
    and every y in area.y..area.y + area.height {
      every x in area.x..area.x + area.width {
        bitmap.is_dark(x, y) == font.is_inked(entry.caption, x - area.x, y - area.y)
      }
    }
}

pub fn Picture.new(take frame: Frame) -> Picture {
  claim result.chart == frame.chart
    and result.palette == frame.palette
    and result.cell_size == frame.cell_size
  claim result.width == frame.width and result.height == frame.height

  (entries, palette) = (frame.entries, frame.palette)
  var bitmap = Bitmap(frame.width - frame.legend_left, frame.legend_height)
  for at, entry in entries {
    // No entry draws over an earlier one.
    invariant every i in 0..at { shows_entry(bitmap, entries[i], palette) }

    spec before = bitmap
    draw_entry(edit bitmap, entry, palette)
    prove every i in 0..at { shows_entry(bitmap, entries[i], palette) } by {
      earlier_entry_stays(before, bitmap, entries[i], entry, palette)
    }
  }

  var tiles: List<Tile> = [white]
  for pattern in palette.patterns { tiles.push(pattern.tile) }
  Picture {
    chart: frame.chart,
    palette: frame.palette,
    cell_size: frame.cell_size,
    tiles,
    width: frame.width,
    height: frame.height,
    legend: bitmap,
    legend_left: frame.legend_left,
    entries: proof_only(entries),
  }
}

// A swatch is outlined as a region is, so that the two look the same.
fn draw_entry(edit bitmap: Bitmap, entry: Entry, palette: Palette) {
  proved require entry.is_in_line()
    and entry.caption_area.x + entry.caption_area.width <= bitmap.width
  claim shows_entry(bitmap, entry, palette)
  claim differs_only_in(bitmap, old bitmap, entry)

  bitmap.fill(entry.swatch.grown(halo + 1), black)
  bitmap.fill(entry.swatch.grown(halo), white)
  bitmap.fill(entry.swatch, palette.tile(entry.category))
  font.write(edit bitmap, entry.caption_area.x, entry.caption_area.y, entry.caption)
}

spec fn differs_only_in(after: Bitmap, before: Bitmap, entry: Entry) -> Bool {
  after.width == before.width and after.height == before.height and every y in 0..after.height {
    every x in 0..after.width {
      entry.covers(x, y) or after.is_dark(x, y) == before.is_dark(x, y)
    }
  }
}

proof fn earlier_entry_stays(
  before: Bitmap,
  after: Bitmap,
  earlier: Entry,
  later: Entry,
  palette: Palette,
) {
  require shows_entry(before, earlier, palette),
    earlier.is_before(later),
    differs_only_in(after, before, later)
  claim shows_entry(after, earlier, palette)
}
