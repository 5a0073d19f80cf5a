import ./plain_reader { GridError }
import ./runs { background }
import ./samples
import ./spelling { byte_order_mark, find_label }

test "labels are numbered as they first appear, and an empty cell or a period is background" {
  chart = parse("sea, sea , .\nland,,sea\n")
  expect chart.labels == ["sea", "land"]
  expect chart.rows.map(row => row.map(run => (run.end, run.cell)))
    == [[(2, 1), (3, background)], [(1, 2), (2, background), (3, 1)]]
}

test "it reads what a spreadsheet exports" {
  chart = parse("\u{feff}a,\"b, c\"\r\n\r\nA,a\r\n")
  expect chart.labels == ["a", "b, c", "A"]
  expect chart.rows.size == 2
}

test "it reads two exports that were joined" {
  expect parse("\u{feff}a,b\r\n\u{feff}a,b\r\n").labels == ["a", "b"]
}

test "an accent is the same however it's typed" {
  chart = parse("caf\u{e9},cafe\u{301},cafe")
  expect chart.labels == ["caf\u{e9}", "cafe"]
  expect find_label(chart.labels, " cafe\u{301}") == 0 and find_label(chart.labels, "tea") is none
}

test "a bad grid is refused" {
  expect parse("a,b\n\nc\n") fails :ragged(3, 1, 2)
  expect parse("a,\"b") fails :not_csv(_)
  expect parse([0xff]) fails :not_utf8
  expect parse("") fails :no_labels
  expect parse(".,\n,.") fails :no_labels
}

// A cell, and whether its label has a semicolon or a tab.
table Spelling     | text: Str     | has_separator: Bool {
  plain            | "a"           | false
  period           | "."           | false
  padded           | "\ta \t"      | false
  quoted_padded    | "\"\ta,b\t\"" | false
  semicolon        | "a;b"         | true
  only_semicolon   | " ;"          | true
  tab              | "a\tb"        | true
  quoted_semicolon | "\"a,b;\""    | true
  quoted_tab       | "\"a\n\tb\""  | true
}

type Width = Int where 1 <= it <= 3

test "a semicolon or a tab in a label is refused just if the grid has one column" (
  rows: List<[Spelling; 3]>,
  width: Width,
) {
  lines = rows.map(row => row[..width].map(cell => cell.text).join(","))
  grid = "first{",.".repeat(width - 1)}\n{lines.join("\n")}"
  is_refused = outcome(() => parse(grid)).contains("separated by commas")
  expect is_refused == (width == 1 and rows.any(row => row[0].has_separator))
  expect_plain_outcome(grid)
}

test "any bytes are read or refused" (bytes: List<u8>) {
  chart = parse(bytes) catch error {
    expect not error.message().is_empty()
    return
  }

  expect chart.rows.all(row => width_of(row) == chart.width())
}

fn outcome(parse: fn() -> Chart fails GridError) -> Text {
  chart = parse() catch error { return error.message() }
  "{chart.labels} {chart.rows}"
}

fn expect_plain_outcome(bytes: [u8]) {
  expect outcome(() => parse(bytes)) == outcome(() => plain_reader.parse(bytes))
}

test "the scanner reads a grid as the plain reader does, and needs no help" (seed: u16) {
  grid = samples.any_grid(seed)
  expect_plain_outcome(grid)
  expect join_scans([scanner.scan(grid)]) is not none
}

test "a damaged grid gets the plain reader's answer" (seed: u16, at: u16, damage: u8) {
  var grid = samples.any_grid(seed)
  odd_bytes = [',', '"', '\r', '\n', ' ', 0, u8(0xff)]
  grid.insert(Int(at) % (grid.size + 1), odd_bytes[damage % odd_bytes.size])
  expect_plain_outcome(grid)
}

test "every short text gets the plain reader's answer" {
  pieces = ["", "a", ",", "\"", "\r", "\n", " ", byte_order_mark]
  for code in 0..pieces.size.pow(5) {
    text = List.filled_by(5, i => Text(pieces[(code >> (3 * i)) & 7])).join("")
    expect_plain_outcome(text)
  }
}

// The last few have to be read plainly, and some of those are mistakes.
table Row       | text: Str {
  plain         | "a,b"
  padded        | " b,a"
  quoted        | "\"a\",\"\"\"b\""
  background    | ",."
  blank         | ""
  marked_within | " \u{feff}a,\u{feff}b"
  three_lines   | "\"a\n\u{feff}\"\"\n\u{feff}b\",a"
  short         | "a"
  stray_quote   | "a\"b,c"
}

type MarkCount = Int where 0 <= it <= 2
data MarkedRow { mark_count: MarkCount, row: Row, has_return: Bool }

test "marks at the starts of rows never change a chart or a refusal" (rows: List<MarkedRow>) {
  var marked = "", unmarked = ""
  for each in rows {
    line = "{each.row.text}{if each.has_return { "\r\n" } else { "\n" }}"
    marked.add("{byte_order_mark.repeat(each.mark_count)}{line}")
    unmarked.add(line)
    expected = outcome(() => parse(unmarked))
    for grid in [marked, "{marked}{byte_order_mark}"] {
      expect outcome(() => parse(grid)) == expected
      expect outcome(() => plain_reader.parse(grid)) == expected
    }
  }
}

test "a mark anywhere else stays in its label" {
  (row, label) = each(
    (".,\u{feff}a", "\u{feff}a"),
    (" \u{feff}a,.", "\u{feff}a"),
    ("\"\u{feff}a\",.", "\u{feff}a"),
    ("a\u{feff},.", "a\u{feff}"),
    ("\"a\n\u{feff}\"\"\r\n\u{feff}b\",.", "a\n\u{feff}\"\r\n\u{feff}b"),
  )
  grid = "{row}\n\u{feff}{row}"
  expect parse(grid).labels == [label]
  expect_plain_outcome(grid)
}
