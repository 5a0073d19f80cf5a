fn is_accepted(tiles: [Tile], steps: [Step]) -> Bool {
  Palette.checked(tiles.map(tile => Pattern { tile, family: :dots }), steps) is not none
}

test "a copy is refused, wherever it is and however it's shifted" (
  right: tile.Offset,
  down: tile.Offset,
) {
  expect is_accepted([0x0107, 0xff, 0x0407], [])
  expect not is_accepted([0x0107, 0xff, tile.shifted(0x0107, right, down)], [])
}

test "a step has to add dark dots, and a tie isn't enough" {
  tiles: List<Tile> = [0b1001, 0b0111, 0b0011]
  expect is_accepted(tiles, [Step { lighter: 0, darker: 1 }])
  expect not is_accepted(tiles, [Step { lighter: 1, darker: 0 }])
  expect not is_accepted(tiles, [Step { lighter: 2, darker: 0 }])
  expect not is_accepted(tiles, [Step { lighter: 0, darker: 3 }])
}

test "a chart's legend has its ordered labels first, even alone, and then follows the key" {
  patterns = [0, 100, 200, 300, 400, 500].map(index => catalog.patterns[index])
  whole = Palette.checked(patterns, [Step { lighter: 2, darker: 5 }]) else panic("it gets darker")
  drawn = whole.for_chart(4, [4, 3, 2, 0])
  expect drawn.patterns == patterns[..4] and drawn.legend_order() == [2, 3, 0, 1]
}
