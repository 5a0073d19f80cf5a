import ./catalog
import ./plain

const level: Tile = 0xff00_0000_ff00_0000
const thick_level: Tile = 0xffff_0000_ffff_0000
const upright: Tile = 0x8888_8888_8888_8888

fn between(first: Tile, second: Tile) -> Score { Scores([first, second]).row(0)[1] }

test "each part of the score counts" {
  expect between(level, upright) == 0 + 42 + 24
  expect between(level, thick_level) == 16 + 0 + 16
  expect between(0, Tile.max_value()) == 64 + 0 + 64
}

test "it agrees with counting a dot at a time" (first: Tile, second: Tile) {
  expect between(first, second) == plain.score(first, second)
  expect between(second, first) == between(first, second)
  expect (between(first, second) == 0) == tile.is_shifted_copy(first, second)
}

test "shifting a tile doesn't change its scores" (
  first: Tile,
  second: Tile,
  right: tile.Offset,
  down: tile.Offset,
) {
  expect between(first, shifted(first, right, down)) == 0
  expect between(first, shifted(second, right, down)) == between(first, second)
}

test "the whole catalog's scores are in the right places" {
  tiles = catalog.generate().map(pattern => pattern.tile)
  scores = Scores(tiles)
  for i, first in tiles {
    other = (i * 31 + 7) % tiles.size
    expect scores.row(i)[other] == plain.score(first, tiles[other])
    for j, each in scores.row(i) { expect (each == 0) == (i == j) }
  }
}
