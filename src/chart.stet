// Reads a grid of region labels.
import csv
import unicode
import ./runs { Cell, Run, background, end_of, is_rising, is_row, width_of }
import ./scanner { Scan }

// A position in a chart's list of labels.
pub type Category = u32

pub type Chart {
  pub readonly labels: List<Text>,  // in the order that they first appear
  pub readonly rows: List<List<Run>>,
}
  // A label is one category, so it gets one pattern.
  claim @labels.all_distinct(label => label)
  claim @rows.size > 0 and every row in @rows { is_row(row) and end_of(row) == end_of(@rows[0]) }

  // No label is really a whole row whose cells weren't separated by commas.
  claim if end_of(@rows[0]) == 1 {
    every label in @labels { not label.has(';') and not label.has('\t') }
  }

pub const byte_order_mark = "\u{feff}"

// Exports that were joined leave a mark at the start of a row, and an empty one leaves another.
pub inline fn without_marks(row: [u8]) -> [u8] {
  var at: Size = 0
  while row[at..].starts_with(byte_order_mark) { at += byte_order_mark.size }
  row[at..]
}

pub type GridError =
  | not_utf8
  | not_csv(csv.ParseError)
  | ragged(line: Int, size: Int, expected: Int)
  | no_labels
  | wrong_separator

pub fn GridError.message(self) -> Text {
  match self {
    :not_utf8 => "the grid isn't UTF-8 text"
    :not_csv(error) => "{error}"
    :ragged(line, size, expected) =>
      "line {line} has {size.with_noun("cell", "cells")}, but the first row has {expected}"
    :no_labels => "the grid has no labels"
    :wrong_separator => "cells have to be separated by commas, but the grid is one column with semicolons or tabs in it"
  }
}

pub fn Chart.parse(bytes: [u8]) -> Chart {
  Chart.of_scans([scanner.scan(bytes)]) else Chart.parse_plainly(bytes)
}

// Joins the scans of a grid's parts. It returns none if the grid has a mistake or a label of
// several lines, which are left to `parse_plainly`.
pub fn Chart.of_scans(take scans: List<Scan>) -> Chart? {
  proved require every scan in scans { scan.has_rising_rows() }

  var categories = Map<Text, Category>(), known = Map<List<u8>, Cell>(), cells = List<List<Cell>>()
  for scan in scans {
    var scan_cells = List<Cell>()
    for spelling in scan.spellings {
      if not known.has(spelling) {
        known[spelling] = cell_for(try unquoted(spelling), edit categories)
      }

      scan_cells.push(try known.get(spelling))
    }

    cells.push(scan_cells)
  }

  scans.parallel_each((part, edit scan) => {
    invariant every i in 0..part {
      every row in scans[i].rows { is_row(row) }
    }

    renumber_rows(edit scan.rows, cells[part])
  })

  var rows = List<List<Run>>()
  for scan in take scans {
    invariant every row in rows { is_row(row) }

    rows.append(take scan.rows)
  }

  if categories.is_empty()
      or rows.is_empty()
      or rows.any(row => width_of(row) != width_of(rows[0])) {
    return none
  }

  labels = categories.keys()
  if has_wrong_separator(labels, width_of(rows[0])) { return none }
  Chart { labels, rows }
}

// Some spreadsheets separate cells by semicolons or tabs, and each row then reads as one label.
fn has_wrong_separator(labels: [Text], width: Size) -> Bool {
  width == 1 and labels.any(label => label.has(';') or label.has('\t'))
}

// Returns none unless the spelling is one valid cell of CSV.
fn unquoted(spelling: [u8]) -> Text? {
  if spelling.is_empty() { return "" }
  var reader = csv.reader_with_blank_lines(try spelling.utf8(), ',')
  has_row = reader.next() catch _ { false }
  if has_row and reader.row.size == 1 { reader.row[0] } else { none }
}

fn renumber_rows(edit rows: [List<Run>], cells: [Cell]) {
  proved require every row in rows { is_rising(row) }
  claim every row in rows { is_row(row) }

  for edit row in rows { renumber(edit row, cells) }
}

// Changes each number of a spelling to its cell, and joins the runs that are then alike.
fn renumber(edit row: List<Run>, cells: [Cell]) {
  proved require is_rising(row)
  claim is_row(row)

  var count = 0
  for at in 0..row.size {
    invariant at == 0 or (is_row(row[..count]) and row[count - 1].end == (old row)[at - 1].end)

    run = Run { end: row[at].end, cell: cells[row[at].cell] }
    if count == 0 or row[count - 1].cell != run.cell { count += 1 }
    row[count - 1] = run
  }

  row.truncate(count)
}

// Reads any grid a cell at a time, and says what's wrong with a bad one.
pub fn Chart.parse_plainly(bytes: [u8]) -> Chart {
  lines = without_marks(bytes)
  unmarked = with_unmarked_rows(lines)
  grid = if unmarked is some(changed) { changed[..] } else { lines }
  text = grid.utf8() else fail GridError.not_utf8
  var reader = csv.reader(text, ',')
  var categories = Map<Text, Category>(), rows = List<List<Run>>()
  while reader.next() catch error { fail GridError.not_csv(error) } {
    invariant categories.is_empty() or rows.size > 0

    if rows.first() is some(first) and width_of(first) != reader.row.size {
      fail GridError.ragged(reader.line, reader.row.size, width_of(first))
    }

    rows.push(parse_row(reader.row, edit categories))
  }

  if categories.is_empty() { fail GridError.no_labels }
  labels = categories.keys()
  if has_wrong_separator(labels, width_of(rows[0])) { fail GridError.wrong_separator }
  Chart { labels, rows }
}

// Returns none if the grid has no mark, so that it needn't be copied. A line that starts inside
// quotes is part of a label, and not a row.
fn with_unmarked_rows(grid: [u8]) -> List<u8>? {
  if not grid.contains(byte_order_mark) { return none }
  var lines = List<[u8]>(), is_quoted = false
  for line in grid.split('\n') {
    lines.push(if is_quoted { line } else { without_marks(line) })
    if line.count(byte => byte == '"') % 2 == 1 { is_quoted = not is_quoted }
  }

  lines.join("\n")
}

fn parse_row(texts: [Text], edit categories: Map<Text, Category>) -> List<Run> {
  claim texts.is_empty() or is_row(result)
  claim end_of(result) == texts.size

  var row = List<Run>(), cell = background
  for x, text in texts {
    // Most cells repeat the one before, and then there's nothing to look up.
    if x == 0 or text != texts[x - 1] { cell = cell_for(text, edit categories) }
    if row.last()?.cell == cell { row.truncate(row.size - 1) }
    row.push(Run { end: u32(x + 1), cell })
  }

  row
}

fn cell_for(text: Str, edit categories: Map<Text, Category>) -> Cell {
  label = label_of(text)
  unused = Category(categories.size)
  if is_background(label) { background } else { categories.get_or_insert(label, unused) + 1 }
}

// Spaces around a label don't count, and nor does the way that its accents were typed.
pub fn label_of(text: Str) -> Text { unicode.nfc(unicode.trim(text)) }

pub fn is_background(label: Str) -> Bool { label == "" or label == "." }

pub fn find_label(labels: [Text], text: Str) -> Category? {
  claim (result is not none) == labels.has(label_of(text))
  claim if result is some(category) { labels.get(category) == label_of(text) }

  labels.find(label_of(text)).map(at => Category(at))
}

pub fn Chart.width(self) -> Size {
  claim result == end_of(@rows[0])

  width_of(@rows[0])
}
