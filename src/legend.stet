// Lays out the legend that's drawn beside the chart.
import ./bitmap { Rectangle }
import ./chart { Category }
import ./font
import ./palette { Palette }
import ./tile

// These are all whole tiles, so each swatch starts at a tile's corner.
const swatch_width = 40
const swatch_height = 24
const gap = 8
const row_height = swatch_height + gap

pub data Entry { category: Category, swatch: Rectangle, caption: Text, caption_area: Rectangle }

// The legend starts at x and y, which are multiples of 8. It takes more columns rather than be much
// taller than the chart.
pub fn lay_out(
  labels: [Text],
  palette: Palette,
  x: Size,
  y: Size,
  chart_height: Size,
) -> List<Entry> {
  row_count = max((chart_height + gap) / row_height, (4 * labels.size + 1).isqrt())
  var entries = List<Entry>(), left = x
  for column in palette.legend_order().chunks(row_count) {
    var right = left
    for row, category in column {
      swatch = Rectangle {
        x: left,
        y: y + row * row_height,
        width: swatch_width,
        height: swatch_height,
      }

      caption = caption_for(labels[category], entries.size + 1)
      caption_area = Rectangle {
        x: left + swatch_width + gap,
        y: swatch.y + (swatch_height - font.height) / 2 + 1,
        width: caption.size * font.advance,
        height: font.height,
      }

      right = max(right, caption_area.right())
      entries.push(Entry { category, swatch, caption, caption_area })
    }

    left = (right + 2 * gap).round_up(tile.side)
  }

  entries
}

// If the font can't spell a label, its number in the printed legend says which one it is.
fn caption_for(label: Str, number: Int) -> Text {
  spelled = font.spelling(label)
  if spelled == label { spelled } else { "{spelled} (#{number})" }
}
