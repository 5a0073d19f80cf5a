// Reads a grid of region labels, and finds which categories touch.
import csv
import unicode

// A position in a chart's list of labels.
pub type Category = u32

// A cell that's none is background.
pub type Cell = Category?

pub type Chart {
  pub readonly labels: List<Text>,      // in the order that they first appear
  pub readonly rows: List<List<Cell>>,  // all of one size
}

pub type GridError =
  | not_utf8
  | not_csv(csv.ParseError)
  | ragged(line: Int, size: Int, expected: Int)
  | no_labels

pub fn GridError.message(self) -> Text {
  match self {
    :not_utf8 => "the grid isn't UTF-8 text"
    :not_csv(error) => "{error}"
    :ragged(line, size, expected) =>
      "line {line} has {size.with_noun("cell", "cells")}, but the first row has {expected}"
    :no_labels => "the grid has no labels"
  }
}

pub fn Chart.parse(bytes: [u8]) -> Chart {
  text = bytes.utf8() else fail GridError.not_utf8
  var reader = csv.reader(text, ',')
  var categories = Map<Text, Category>(), rows = List<List<Cell>>()
  while reader.next() catch error { fail GridError.not_csv(error) } {
    if rows.first() is some(first) and first.size != reader.row.size {
      fail GridError.ragged(reader.line, reader.row.size, first.size)
    }

    rows.push(parse_row(reader.row, edit categories))
  }

  if categories.is_empty() { fail GridError.no_labels }
  Chart { labels: categories.keys(), rows }
}

fn parse_row(texts: [Text], edit categories: Map<Text, Category>) -> List<Cell> {
  var row = List<Cell>(), cell: Cell = none
  for x, text in texts {
    // Most cells repeat the one before, and then there's nothing to look up.
    if x == 0 or text != texts[x - 1] {
      label = label_of(text)
      unused = Category(categories.size)
      cell = if label == "" or label == "." {
        none
      } else {
        categories.get_or_insert(label, unused)
      }
    }

    row.push(cell)
  }

  row
}

// Spaces around a label don't count, and nor does the way that its accents were typed.
fn label_of(text: Str) -> Text { unicode.nfc(unicode.trim(text)) }

pub fn Chart.find(self, text: Str) -> Category? {
  @labels.find(label_of(text)).map(at => Category(at))
}

pub fn Chart.width(self) -> Size { @rows[0].size }

// Returns, for each category, the others that share a side of a cell with it, in rising order.
pub fn Chart.neighbors(self) -> List<List<Category>> {
  var touching = List.filled_by(@labels.size, _ => Set<Category>())
  for y, row in @rows {
    for x, cell in row {
      if x > 0 { note_border(edit touching, cell, row[x - 1]) }
      if y > 0 { note_border(edit touching, cell, @rows[y - 1][x]) }
    }
  }

  touching.map(set => set.keys().sorted())
}

inline fn note_border(edit touching: [Set<Category>], one: Cell, other: Cell) {
  if one is some(first) and other is some(second) and first != second {
    touching[first].add(second)
    touching[second].add(first)
  }
}
