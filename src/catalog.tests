import ./plain

fn family_of(wanted: Tile) -> Family? {
  generate().first_where(pattern => tile.is_shifted_copy(pattern.tile, wanted))?.family
}

test "it has the classic fills, each in its family" {
  expect family_of(plain.tile_of((_, y) => y % 2 == 0)) == :stripes
  expect family_of(plain.tile_of((x, _) => x % 4 < 2)) == :stripes
  expect family_of(plain.tile_of((x, y) => (x + y) % 4 == 0)) == :stripes
  expect family_of(plain.tile_of((x, y) => x % 4 < 2 and y % 4 < 2)) == :dots
  expect family_of(plain.tile_of((x, y) => x == 0 or y == 0)) == :weave
  expect family_of(plain.tile_of((x, y) => (x < 4) == (y < 4))) == :weave
}

test "no pattern is a shifted copy of another" {
  var seen = Set<Tile>()
  for pattern in generate() {
    expect not seen.has(pattern.tile)
    seen.extend(plain.shifts(pattern.tile))
  }
}

test "it runs from light to dark through every darkness, with no blank or solid tile" {
  var levels = generate().map(pattern => plain.darkness(pattern.tile))
  levels.dedup()
  expect levels == List.filled_by(63, i => i + 1)
}

test "only one pattern is so fine that it looks gray" {
  expect generate().filter(pattern => looks_gray(pattern.tile))
    == [Pattern { tile: gray, family: :weave }]
}
