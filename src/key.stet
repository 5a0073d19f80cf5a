// The tiles that a series of charts shares, as a CSV file with a row for each label.
import codec
import csv
import unicode
import ./catalog { Pattern }
import ./palette { Palette }
import ./spelling { is_background, label_of }
import ./tile { Tile, is_shifted_copy }

const header: List<Text> = ["label", "tile"]
const digit_count = 16

// A row with no tile is waiting for the search to choose one.
pub data Row { label: Text, tile: Tile? }

pub type Key { pub readonly rows: List<Row> }
  claim @rows.all_distinct(row => row.label)

pub type Mistake =
  | not_utf8
  | not_csv(csv.ErrorKind)
  | wrong_header
  | not_two_cells(label: Text)
  | background_label(Text)
  | repeated_label(Text)
  | not_a_pattern(label: Text)
  | repeated_tile(label: Text, owner: Text)

pub data KeyError { line: Int, mistake: Mistake }

pub fn KeyError.message(self) -> Text {
  reason: Text = match @mistake {
    :not_utf8 => "it isn't UTF-8 text"
    :not_csv(kind) => "{kind.message()}"
    :wrong_header => "the header has to be label,tile"
    :not_two_cells(label) => "the row for \"{label}\" has to have two cells"
    :background_label(label) => "\"{label}\" is the background, and can't be a label"
    :repeated_label(label) => "\"{label}\" already has a row"
    :not_a_pattern(label) => "the tile for \"{label}\" isn't one of this program's patterns"
    :repeated_tile(label, owner) => "\"{label}\" has the same tile as \"{owner}\""
  }

  "line {@line} of the key: {reason}"
}

pub fn Key.new() -> Key { Key { rows: [] } }

// A file with no rows is a new key. Each tile has to be one of the patterns, and not just a shift.
pub fn Key.parse(bytes: [u8], patterns: [Pattern]) -> Key {
  text = bytes.utf8() else fail KeyError { line: first_bad_line(bytes), mistake: :not_utf8 }
  var reader = csv.reader(text, ',')
  if not next_row(edit reader) { return Key() }
  if reader.row.map(cell => label_of(cell)) != header {
    fail KeyError { line: reader.line, mistake: :wrong_header }
  }

  var tiles = Map<Text, Tile?>()
  while next_row(edit reader) {
    row = parse_row(reader.row, tiles, patterns) catch mistake {
      fail KeyError { line: reader.line, mistake }
    }

    tiles[row.label] = row.tile
  }

  Key { rows: tiles.map((label, tile) => Row { label, tile }) }
}

fn first_bad_line(bytes: [u8]) -> Int {
  1 + (bytes.split('\n').list().find_where(line => line.utf8() is none) else panic("one is bad"))
}

fn next_row(edit reader: csv.Reader) -> Bool {
  reader.next() catch error {
    fail KeyError { line: error.line, mistake: :not_csv(error.kind) }
  }
}

fn parse_row(cells: [Text], earlier: Map<Text, Tile?>, patterns: [Pattern]) -> Row {
  label = label_of(cells[0])
  if cells.size != 2 { fail Mistake.not_two_cells(label) }
  if is_background(label) { fail Mistake.background_label(label) }
  if earlier.has(label) { fail Mistake.repeated_label(label) }

  spelling = unicode.trim(cells[1])
  if spelling.is_empty() { return Row { label, tile: none } }
  tile = parse_tile(spelling) else fail Mistake.not_a_pattern(label)
  if not patterns.any(pattern => pattern.tile == tile) { fail Mistake.not_a_pattern(label) }
  for owner, taken in earlier {
    if taken == tile { fail Mistake.repeated_tile(label, owner) }
  }

  Row { label, tile }
}

fn parse_tile(spelling: Str) -> Tile? {
  digits = spelling.lower_ascii().trim_prefix("0x")
  if digits.size == digit_count { (try codec.from_hex(digits)).be64(0) } else { none }
}

// Each earlier row is in its place, with its label and any tile that it had.
pub spec fn keeps_rows(rows: [Row], earlier: [Row]) -> Bool {
  earlier.size <= rows.size and every at, row in earlier {
    rows[at].label == row.label and (row.tile is none or rows[at].tile == row.tile)
  }
}

// Each row has a tile, and no two of those are the same fill.
pub spec fn are_distinct_fills(rows: [Row]) -> Bool {
  (every row in rows { row.tile is not none }) and every i in 0..rows.size {
    every j in 0..rows.size {
      if i != j and rows[i].tile is some(one) and rows[j].tile is some(other) {
        not is_shifted_copy(one, other)
      }
    }
  }
}

// Whether each of these labels has a row, with the tile of its pattern.
pub spec fn has_tiles(rows: [Row], labels: [Text], patterns: [Pattern]) -> Bool {
  labels.size == patterns.size and every category, label in labels {
    any row in rows { row.label == label and row.tile == patterns[category].tile }
  }
}

// Whether each row is for one of these labels, and any tile that it has is its pattern's.
pub spec fn agrees(rows: [Row], labels: [Text], patterns: [Pattern]) -> Bool {
  labels.size == patterns.size and every row in rows {
    labels.has(row.label) and every category, label in labels {
      row.label != label or row.tile is none or row.tile == patterns[category].tile
    }
  }
}

pub fn Key.tile_of(self, label: Str) -> Tile? {
  claim every row in @rows { row.label != label or result == row.tile }

  (try @rows.first_where(row => row.label == label)).tile
}

// Gives each label with no tile the one that it has in the palette. A label with no row gets one at
// the end, in the order of the palette's legend.
pub fn Key.filled(self, labels: [Text], palette: Palette) -> Key {
  proved require labels.all_distinct(label => label) and agrees(@rows, labels, palette.patterns)
  claim keeps_rows(result.rows, @rows) and has_tiles(result.rows, labels, palette.patterns)
  claim are_distinct_fills(result.rows)

  var rows = copy @rows
  order = palette.legend_order()
  for done, category in order {
    invariant every i in 0..done {
      any row in rows { row.label == labels[order[i]] and row.tile is not none }
    }

    (label, tile) = (labels[category], palette.tile(category))
    if rows.find_where(row => row.label == label) is some(at) {
      rows[at].tile = rows[at].tile else tile
    } else {
      rows.push(Row { label, tile })
    }
  }

  proof tiles_of_a_palette_differ(rows, labels, palette)
  Key { rows }
}

proof fn tiles_of_a_palette_differ(rows: [Row], labels: [Text], palette: Palette) {
  require rows.all_distinct(row => row.label),
    agrees(rows, labels, palette.patterns),
    has_tiles(rows, labels, palette.patterns)
  claim are_distinct_fills(rows)

  prove every j in 0..palette.patterns.size {
    every i in 0..j {
      not is_shifted_copy(palette.patterns[j].tile, palette.patterns[i].tile)
    }
  } by {
    if is_shifted_copy(palette.patterns[j].tile, palette.patterns[i].tile) {
      tile.being_a_copy_is_mutual(palette.patterns[j].tile, palette.patterns[i].tile)
    }
  }
}

// Without its 0x, a spreadsheet would take a tile such as 0101010101010101 for a number.
pub fn Key.text(self) -> Text {
  var writer = csv.Writer.for_programs(',', line_ending: :lf)
  writer.write_row(header)
  for row in @rows {
    writer.write_row([row.label, row.tile.map(tile => "0x{tile.hex(digit_count)}") else ""])
  }

  writer.take_text()
}
