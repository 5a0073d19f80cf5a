import ./grid_text
import ./order { Step }
import ./samples

fn parse(bytes: [u8]) -> Key { Key.parse(bytes, catalog.patterns) }

fn refusal(bytes: [u8]) -> Text {
  _ = parse(bytes) catch error { return error.message() }
  "accepted"
}

test "a tile may be in capitals, lack its 0x or be left out" {
  tile =
    each("0xaa55aa55aa55aa55", "0XAA55AA55AA55AA55", "aA55aa55aa55aa55", " 0xAA55AA55AA55AA55 ")
  expect parse("label,tile\ncoal,{tile}\ngas,\noil, ").text()
    == "label,tile\ncoal,0xaa55aa55aa55aa55\ngas,\noil,\n"
}

test "labels and blank lines are treated as in a grid" {
  key = parse("\u{feff}\r\nlabel,tile\r\n\r\n cafe\u{301} ,\r\n\"a, b\",\nA,\na,\n\n")
  expect key.rows.map(row => row.label) == ["caf\u{e9}", "a, b", "A", "a"]
}

test "a file with no rows is a new key" {
  expect parse(each("", "\n\r\n", "\u{feff}", "label,tile")) == Key()
}

test "each mistake is refused with its line and its label" {
  (rows, message) = each(
    ("coal", "the row for \"coal\" has to have two cells"),
    ("coal,,", "the row for \"coal\" has to have two cells"),
    (",", "\"\" is the background, and can't be a label"),
    (" . ,8000000000000000", "\".\" is the background, and can't be a label"),
    ("cafe\u{301},", "\"caf\u{e9}\" already has a row"),
    ("peat,AA55AA55AA55AA55", "\"peat\" has the same tile as \"caf\u{e9}\""),
  )
  expect refusal("label,tile\ncaf\u{e9},0xaa55aa55aa55aa55\n\n{rows}\nlast,\n")
    == "line 4 of the key: {message}"
}

test "a tile has to be exactly one of the patterns" {
  tile = each(
    "0x4000000000000000",  // a shifted copy of one
    "0x0000000000000000",
    "0xffffffffffffffff",
    "101010101010101",
    "00101010101010101",
    "+101010101010101",
    "0x0x0101010101010101",
    "1.0101E+14",
    "0x",
    ".",
  )
  expect refusal("label,tile\n\"two\nlines\",\nwind,{tile}")
    == "line 4 of the key: the tile for \"wind\" isn't one of this program's patterns"
}

test "a file that isn't a key is refused with its line" {
  expect refusal("\n" + each("coal,gas", "tile,label", "Label,Tile", "label", "label,tile,"))
    == "line 2 of the key: the header has to be label,tile"
  expect parse("label,tile\na,\nb\"c,") fails KeyError { line: 3, mistake: :not_csv(_) }
  expect refusal(concat(["label,tile\na,\nb", [u8(0xff)], ",\n"]))
    == "line 3 of the key: it isn't UTF-8 text"
}

test "old rows keep their places, and new ones follow with the ordered first" {
  tiles: List<Tile> = [0x01, 0x03, 0x07, 0x0f, 0x1f]
  steps = [Step { lighter: 2, darker: 3 }, Step { lighter: 3, darker: 4 }]
  fills = Palette.checked(tiles.map(tile => Pattern { tile, family: :dots }), steps)
    else panic("they get darker")
  key = Key { rows: [Row { label: "d", tile: none }, Row { label: "b", tile: 0x03 }] }
  expect key.filled(["a", "b", "c", "d", "e"], fills).rows.map(row => (row.label, row.tile else 0))
    == [("d", 0x0f), ("b", 0x03), ("c", 0x07), ("e", 0x1f), ("a", 0x01)]
}

test "every pattern reads back" {
  key = Key { rows: catalog.patterns.map(each => Row { label: "{each.tile}", tile: each.tile }) }
  expect parse(key.text()) == key
}

fn expect_reads_back(labels: [Text]) {
  key = Key { rows: labels.map(label => Row { label, tile: none }) }
  expect parse(key.text()) == key
}

test "any label that a grid can have reads back" (texts: List<Text>, seed: u16) {
  expect_reads_back(grid_text.parse(samples.any_grid(seed)).labels)
  odd: List<Text> = ["a\r\nb", "a\rb", "\"", "=1+1", "'=1", "\u{feff}", "label", " \u{301}"]
  cells = (odd + texts).map(text => "\"{text.replace("\"", "\"\"")}\"")
  expect_reads_back(grid_text.parse(cells.join(",")).labels)
}
