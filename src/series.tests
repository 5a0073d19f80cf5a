import ./grid_text

fn key_of(rows: Str) -> Key { Key.parse("label,tile\n{rows}", catalog.patterns) }

test "the chart's labels come first, and then the key's others, with or without a tile" {
  (chart, key) =
    (grid_text.parse("a,b,c"), key_of("x,8000000000000000\nc,0101010101010101\ny,\na,"))
  series = Series(chart, [], key)
  expect series.labels == ["a", "b", "c", "x", "y"] and series.key_order() == [3, 2, 4, 0]
  expect series.kept() == [none, none, 0x0101_0101_0101_0101, 0x8000_0000_0000_0000, none]
  expect series.neighbors(borders.neighbors(chart)) == [[1], [0, 2], [1], [], []]
}

test "another grid's labels come after the chart's, and before the key's" {
  (chart, others, key) =
    (grid_text.parse("a"), [grid_text.parse("c,a\nb,x"), grid_text.parse("d,b")], key_of("y,\nx,"))
  expect Series(chart, others, key).labels == ["a", "c", "b", "x", "d", "y"]
}

type Label = a | b | c | d | e | f

test "the borders are those of one grid that has them all, with gaps between" (
  grids: [[[Label; 2]; 2]; 3],
) {
  texts = grids.map(cells => cells.map(row => row.map(label => label.name).join(",")).join("\n"))
  (charts, key) = (texts.map(text => grid_text.parse(text)), Key())
  series = Series(charts[0], charts[1..], key)
  stacked = grid_text.parse(texts.join("\n.,.\n"))
  expect series.labels == stacked.labels
  expect series.neighbors(borders.neighbors(charts[0])) == borders.neighbors(stacked)
}

test "a conflict names its stretch, and a label that has used up a darkness within it" {
  chart = grid_text.parse("a,b,c")
  key = key_of("a,0101010101010101\nx,7fffffffffffffff\ny,aa55aa55aa55aa55")
  series = Series(chart, [], key)
  start = "with the key's tiles, can't find room for --order to get darker through"
  expect series.conflict([1, 2, 0], catalog.patterns, 63).message(63)
    == "{start} \"b\", \"c\", \"a\""
  expect series.conflict([0, 1], catalog.patterns, 63).message(63)
    == "{start} \"a\", \"b\", since \"x\" has the last tile of its darkness"
}
