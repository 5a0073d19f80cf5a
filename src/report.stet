// The legend as text, with each tile as a word that another program can use.
import printf
import unicode
import ./chart { Category }
import ./difference { Scores }
import ./palette { Palette }
import ./tile

pub fn legend(labels: [Text], neighbors: [List<Category>], palette: Palette) -> Text {
  scores = Scores(palette.patterns)
  var rows: List<List<Text>> = [["#", "label", "tile", "dark", "family", "most alike neighbor"]]
  for position, category in palette.legend_order() {
    pattern = palette.patterns[category]
    row = scores.row(category)
    closest = neighbors[category].min_by(other => row[other])
    rows.push([
      "{position + 1}",
      printable(labels[category]),
      pattern.tile.hex(16),
      "{tile.darkness(pattern.tile)}",
      pattern.family.name,
      if closest is some(other) { "{printable(labels[other])} ({row[other]})" } else { "-" },
    ])
  }

  unicode.format_table(rows, [:right, :left, :left, :right, :left, :left])
}

// A quoted label can hold anything, but it mustn't break its row or control the terminal.
fn printable(label: Str) -> Text {
  printf.replace_control_chars(label.replace("\n", " ").replace("\t", " "))
}
