// Lays out the legend that's drawn beside the chart.
import ./bitmap { Rectangle }
import ./chart { Category }
import ./font
import ./palette { Palette }
import ./tile

// These are all whole tiles, so each swatch starts at a tile's corner.
const swatch_width = 40
const swatch_height = 24
const gap = 8
const row_height = swatch_height + gap

pub data Entry { category: Category, swatch: Rectangle, caption: Text, caption_area: Rectangle }

// A swatch's outline reaches this far beyond it.
const outline_width = 2

// All that an entry draws is in here.
pub spec fn Entry.covers(self, x: Int, y: Int) -> Bool {
  @swatch.x - outline_width <= x < @caption_area.x + @caption_area.width
    and @swatch.y - outline_width <= y < @swatch.y + @swatch.height + outline_width
}

// Its caption is just to the right of its swatch, and level with it.
pub spec fn Entry.is_in_line(self) -> Bool {
  @swatch.width == swatch_width
    and @swatch.height == swatch_height
    and @caption_area.x == @swatch.x + swatch_width + gap
    and @swatch.y <= @caption_area.y <= @swatch.y + swatch_height - font.height
    and @caption_area.width == @caption.size * font.advance
    and @caption_area.height == font.height
}

// Whether it's wholly above the other, or wholly to its left.
pub spec fn Entry.is_before(self, other: Entry) -> Bool {
  @swatch.y + swatch_height + gap <= other.swatch.y
    or @caption_area.x + @caption_area.width + gap <= other.swatch.x
}

// Each label has one entry, with the number that it has in the printed legend.
pub spec fn lists_labels(entries: [Entry], labels: [Text], palette: Palette) -> Bool {
  order = palette.legend_order()
  entries.size == order.size
    and every at, entry in entries { entry.names(labels, order[at], at + 1) }
}

spec fn Entry.names(self, labels: [Text], category: Category, number: Int) -> Bool {
  @category == category
    and category < labels.size
    and number <= 1 << 48
    and 0 < number
    and @caption == caption_for(labels[category], number)
}

// The legend starts at x and y, which are multiples of 8. It takes more columns rather than be much
// taller than the chart.
pub fn lay_out(
  labels: [Text],
  palette: Palette,
  x: Size,
  y: Size,
  chart_height: Size,
) -> List<Entry> {
  claim lists_labels(result, labels, palette)
  claim every category in 0..palette.patterns.size {
    any entry in result { entry.category == category }
  }

  claim every entry in result { entry.is_in_line() }
  claim every j in 0..result.size {
    every i in 0..j { result[i].is_before(result[j]) }
  }

  row_count = max((chart_height + gap) / row_height, (4 * labels.size + 1).isqrt())
  var entries = List<Entry>(), left = x
  order = palette.legend_order()
  for first in 0..order.size by row_count {
    var right = left
    for row, category in order[first..].first_items(row_count) {
      invariant entries.size == first + row and left <= right
      invariant every at, entry in entries { entry.names(labels, order[at], at + 1) }
      invariant every entry in entries { entry.is_in_line() }
      invariant every entry in entries {
        entry.caption_area.x + entry.caption_area.width <= right
          and (entry.caption_area.x + entry.caption_area.width + gap <= left
            or entry.swatch.y + row_height <= y + row * row_height)
      }

      invariant every j in 0..entries.size {
        every i in 0..j { entries[i].is_before(entries[j]) }
      }

      swatch = Rectangle {
        x: left,
        y: y + row * row_height,
        width: swatch_width,
        height: swatch_height,
      }

      caption = caption_for(labels[category], entries.size + 1)
      caption_area = Rectangle {
        x: left + swatch_width + gap,
        y: swatch.y + (swatch_height - font.height) / 2 + 1,
        width: caption.size * font.advance,
        height: font.height,
      }

      right = max(right, caption_area.right())
      entries.push(Entry { category, swatch, caption, caption_area })
    }

    left = (right + 2 * gap).round_up(tile.side)
  }

  entries
}

// If the font can't spell a label, its number in the printed legend says which one it is.
fn caption_for(label: Str, number: Int) -> Text {
  spelled = font.spelling(label)
  if spelled == label { spelled } else { "{spelled} (#{number})" }
}
