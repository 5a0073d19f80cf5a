// The legend as text, with each tile as a word that another program can use.
import printf
import unicode
import ./catalog
import ./chart { Category }
import ./difference { Scores }
import ./palette { Palette }
import ./tile

// The scores have to be the catalog's.
pub fn legend(
  labels: [Text],
  neighbors: [List<Category>],
  palette: Palette,
  scores: Scores,
) -> Text {
  indexes = palette.patterns.map(pattern => {
    catalog.patterns.find(pattern) else panic("each pattern is from the catalog")
  })

  var rows: List<List<Text>> = [["#", "label", "tile", "dark", "family", "most alike neighbor"]]
  for position, category in palette.legend_order() {
    pattern = palette.patterns[category]
    row = scores.row(indexes[category])
    closest = neighbors[category].min_by(other => row[indexes[other]])
    rows.push([
      "{position + 1}",
      printable(labels[category]),
      pattern.tile.hex(16),
      "{tile.darkness(pattern.tile)}",
      pattern.family.name,
      if closest is some(other) {
        "{printable(labels[other])} ({row[indexes[other]]})"
      } else {
        "-"
      },
    ])
  }

  unicode.format_table(rows, [:right, :left, :left, :right, :left, :left])
}

// A quoted label can hold anything, but it mustn't break its row or control the terminal.
fn printable(label: Str) -> Text {
  printf.replace_control_chars(label.replace("\n", " ").replace("\t", " "))
}
