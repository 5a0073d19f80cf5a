// Reads any grid a cell at a time, and says what's wrong with a bad one. The tests compare the fast
// reader in grid_text.stet with this one, so the two mustn't be merged.
import csv
import ./chart { Category, Chart }
import ./runs { Run, background, end_of, is_row, width_of }
import ./spelling { byte_order_mark, cell_for, without_marks }

pub type GridError =
  | not_utf8
  | not_csv(csv.ParseError)
  | ragged(line: Int, size: Int, expected: Int)
  | no_labels
  | wrong_separator

pub fn GridError.message(self) -> Text {
  match self {
    :not_utf8 => "the grid isn't UTF-8 text"
    :not_csv(error) => "{error}"
    :ragged(line, size, expected) =>
      "line {line} has {size.with_noun("cell", "cells")}, but the first row has {expected}"
    :no_labels => "the grid has no labels"
    :wrong_separator => "cells have to be separated by commas, but the grid is one column with semicolons or tabs in it"
  }
}

pub fn parse(bytes: [u8]) -> Chart {
  // Most grids have no mark below the first row, and those needn't be copied.
  grid = without_marks(bytes)
  if not grid.contains(byte_order_mark) { return parse_unmarked(grid) }
  parse_unmarked(with_unmarked_rows(bytes))
}

fn parse_unmarked(grid: [u8]) -> Chart {
  text = grid.utf8() else fail GridError.not_utf8
  var reader = csv.reader(text, ',')
  var categories = Map<Text, Category>(), rows = List<List<Run>>()
  while reader.next() catch error { fail GridError.not_csv(error) } {
    invariant categories.is_empty() or rows.size > 0

    if rows.first() is some(first) and width_of(first) != reader.row.size {
      fail GridError.ragged(reader.line, reader.row.size, width_of(first))
    }

    rows.push(parse_row(reader.row, edit categories))
  }

  if categories.is_empty() { fail GridError.no_labels }
  Chart.checked(categories.keys(), rows) else fail GridError.wrong_separator
}

// A line that starts inside quotes is part of a label, and not a row.
fn with_unmarked_rows(grid: [u8]) -> List<u8> {
  var lines = List<[u8]>(), is_quoted = false
  for line in grid.split('\n') {
    lines.push(if is_quoted { line } else { without_marks(line) })
    if line.count(byte => byte == '"') % 2 == 1 { is_quoted = not is_quoted }
  }

  lines.join("\n")
}

fn parse_row(texts: [Text], edit categories: Map<Text, Category>) -> List<Run> {
  claim texts.is_empty() or is_row(result)
  claim end_of(result) == texts.size

  var row = List<Run>(), cell = background
  for x, text in texts {
    // Most cells repeat the one before, and then there's nothing to look up.
    if x == 0 or text != texts[x - 1] { cell = cell_for(text, edit categories) }
    if row.last()?.cell == cell { row.truncate(row.size - 1) }
    row.push(Run { end: u32(x + 1), cell })
  }

  row
}
