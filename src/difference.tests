import ./plain

const level: Tile = 0xff00_0000_ff00_0000
const thick_level: Tile = 0xffff_0000_ffff_0000
const upright: Tile = 0x8888_8888_8888_8888

fn between(first: Tile, second: Tile, second_family: Family = :stripes) -> Score {
  Scores([
    Pattern { tile: first, family: :stripes },
    Pattern { tile: second, family: second_family },
  ]).row(0)[1]
}

test "each part of the score counts" {
  expect between(level, upright) == 0 + 21 + 24
  expect between(level, upright, :weave) == 0 + 21 + 24 + 24
  expect between(level, thick_level) == 16 + 0 + 16
  expect between(0, Tile.max_value()) == 64 + 0 + 64
}

test "it agrees with counting a dot at a time" (one: Pattern, other: Pattern) {
  expect Scores([one, other]).row(0)[1] == plain.score(one, other)
  (first, second) = (one.tile, other.tile)
  expect between(second, first) == between(first, second)
  expect (between(first, second) == 0) == tile.is_shifted_copy(first, second)
}

test "shifting a tile doesn't change its scores" (
  first: Tile,
  second: Tile,
  right: tile.Offset,
  down: tile.Offset,
) {
  expect between(first, shifted(first, right, down)) == 0
  expect between(first, shifted(second, right, down)) == between(first, second)
}

test "the whole catalog's scores are in the right places" {
  patterns = catalog.patterns
  scores = Scores(patterns)
  for i, first in patterns {
    other = (i * 31 + 7) % patterns.size
    expect scores.row(i)[other] == plain.score(first, patterns[other])
    for j, each in scores.row(i) { expect (each == 0) == (i == j) }
  }
}
