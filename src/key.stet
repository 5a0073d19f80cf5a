// The tiles that a series of charts shares, as a CSV file with a row for each label.
import codec
import csv
import unicode
import ./catalog { Pattern }
import ./chart { is_background, label_of }
import ./palette { Palette }
import ./tile { Tile }

const header: List<Text> = ["label", "tile"]
const digit_count = 16

// A row with no tile is waiting for the search to choose one.
pub data Row { label: Text, tile: Tile? }

pub type Key { pub readonly rows: List<Row> }
  claim @rows.all_distinct(row => row.label)

pub type Mistake =
  | not_utf8
  | not_csv(csv.ErrorKind)
  | wrong_header
  | not_two_cells(label: Text)
  | background_label(Text)
  | repeated_label(Text)
  | not_a_pattern(label: Text)
  | repeated_tile(label: Text, owner: Text)

pub data KeyError { line: Int, mistake: Mistake }

pub fn KeyError.message(self) -> Text {
  reason: Text = match @mistake {
    :not_utf8 => "it isn't UTF-8 text"
    :not_csv(kind) => "{kind.message()}"
    :wrong_header => "the header has to be label,tile"
    :not_two_cells(label) => "the row for \"{label}\" has to have two cells"
    :background_label(label) => "\"{label}\" is the background, and can't be a label"
    :repeated_label(label) => "\"{label}\" already has a row"
    :not_a_pattern(label) => "the tile for \"{label}\" isn't one of this program's patterns"
    :repeated_tile(label, owner) => "\"{label}\" has the same tile as \"{owner}\""
  }

  "line {@line} of the key: {reason}"
}

pub fn Key.new() -> Key { Key { rows: [] } }

// A file with no rows is a new key. Each tile has to be one of the patterns, and not just a shift.
pub fn Key.parse(bytes: [u8], patterns: [Pattern]) -> Key {
  text = bytes.utf8() else fail KeyError { line: first_bad_line(bytes), mistake: :not_utf8 }
  var reader = csv.reader(text, ',')
  if not next_row(edit reader) { return Key() }
  if reader.row.map(cell => label_of(cell)) != header {
    fail KeyError { line: reader.line, mistake: :wrong_header }
  }

  var tiles = Map<Text, Tile?>()
  while next_row(edit reader) {
    row = parse_row(reader.row, tiles, patterns) catch mistake {
      fail KeyError { line: reader.line, mistake }
    }

    tiles[row.label] = row.tile
  }

  Key { rows: tiles.map((label, tile) => Row { label, tile }) }
}

fn first_bad_line(bytes: [u8]) -> Int {
  1 + (bytes.split('\n').list().find_where(line => line.utf8() is none) else panic("one is bad"))
}

fn next_row(edit reader: csv.Reader) -> Bool {
  reader.next() catch error {
    fail KeyError { line: error.line, mistake: :not_csv(error.kind) }
  }
}

fn parse_row(cells: [Text], earlier: Map<Text, Tile?>, patterns: [Pattern]) -> Row {
  label = label_of(cells[0])
  if cells.size != 2 { fail Mistake.not_two_cells(label) }
  if is_background(label) { fail Mistake.background_label(label) }
  if earlier.has(label) { fail Mistake.repeated_label(label) }

  spelling = unicode.trim(cells[1])
  if spelling.is_empty() { return Row { label, tile: none } }
  tile = parse_tile(spelling) else fail Mistake.not_a_pattern(label)
  if not patterns.any(pattern => pattern.tile == tile) { fail Mistake.not_a_pattern(label) }
  for owner, taken in earlier {
    if taken == tile { fail Mistake.repeated_tile(label, owner) }
  }

  Row { label, tile }
}

fn parse_tile(spelling: Str) -> Tile? {
  digits = spelling.lower_ascii().trim_prefix("0x")
  if digits.size == digit_count { (try codec.from_hex(digits)).be64(0) } else { none }
}

pub fn Key.tile_of(self, label: Str) -> Tile? {
  (try @rows.first_where(row => row.label == label)).tile
}

// Gives each label with no tile the one that it has in the palette. A label with no row gets one at
// the end, in the order of the palette's legend.
pub fn Key.filled(self, labels: [Text], palette: Palette) -> Key {
  var rows = copy @rows
  for category in palette.legend_order() {
    (label, tile) = (labels[category], palette.tile(category))
    if rows.find_where(row => row.label == label) is some(at) {
      rows[at].tile = rows[at].tile else tile
    } else {
      rows.push(Row { label, tile })
    }
  }

  Key { rows }
}

// Without its 0x, a spreadsheet would take a tile such as 0101010101010101 for a number.
pub fn Key.text(self) -> Text {
  var writer = csv.Writer.for_programs(',', line_ending: :lf)
  writer.write_row(header)
  for row in @rows {
    writer.write_row([row.label, row.tile.map(tile => "0x{tile.hex(digit_count)}") else ""])
  }

  writer.take_text()
}
