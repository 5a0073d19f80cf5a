// The legend as text, with each tile as a word that another program can use.
import printf
import unicode
import ./catalog { Pattern }
import ./chart { Category }
import ./difference { Scores }
import ./palette { Palette }
import ./tile

const alignments: List<unicode.Align> = [:right, :left, :left, :right, :left, :left]

// The scores have to be those of `scored`, which has each of the palette's patterns.
pub fn legend(
  labels: [Text],
  neighbors: [List<Category>],
  palette: Palette,
  scored: [Pattern],
  scores: Scores,
) -> Text {
  // This ties the text to the rows, which have claims of their own.
  claim result
    == unicode.format_table(legend_rows(labels, neighbors, palette, scored, scores), alignments)

  unicode.format_table(legend_rows(labels, neighbors, palette, scored, scores), alignments)
}

spec fn describes(row: [Text], number: Int, label: Str, pattern: Pattern) -> Bool {
  row.size == 6
    and row[0] == "{number}"
    and row[1] == printable(label)
    and row[2] == pattern.tile.hex(16)
    and row[3] == "{pattern.tile.count_ones()}"
}

fn legend_rows(
  labels: [Text],
  neighbors: [List<Category>],
  palette: Palette,
  scored: [Pattern],
  scores: Scores,
) -> List<List<Text>> {
  require labels.size == palette.patterns.size

  // After the heading, each label has one row, with its own tile.
  claim result.size == 1 + labels.size
  claim every at, category in palette.legend_order() {
    describes(result[at + 1], at + 1, labels[category], palette.patterns[category])
  }

  indexes = palette.patterns.map(pattern => {
    scored.find(pattern) else panic("each pattern has been scored")
  })

  var rows: List<List<Text>> = [["#", "label", "tile", "dark", "family", "most alike neighbor"]]
  for position, category in palette.legend_order() {
    pattern = palette.patterns[category]
    row = scores.row(indexes[category])
    closest = neighbors[category].min_by(other => row[indexes[other]])
    rows.push([
      "{position + 1}",
      printable(labels[category]),
      pattern.tile.hex(16),
      "{tile.darkness(pattern.tile)}",
      pattern.family.name,
      if closest is some(other) {
        "{printable(labels[other])} ({row[indexes[other]]})"
      } else {
        "-"
      },
    ])
  }

  rows
}

// A quoted label can hold anything, but it mustn't break its row or control the terminal.
fn printable(label: Str) -> Text {
  printf.replace_control_chars(label.replace("\n", " ").replace("\t", " "))
}
