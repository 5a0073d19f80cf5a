import ./plain

fn new_labels(count: Size) -> List<Tile?> { List<Tile?>.filled(count, none) }

test "at each limit, just the light enough patterns are usable, for up to that many labels" {
  max_dark = MaxDark(each(1..=63))
  light = catalog.patterns.filter(pattern => plain.darkness(pattern.tile) <= max_dark)
  expect usable(catalog.patterns, ["a"], new_labels(light.size), max_dark) == light
}

test "a shortage has the numbers of patterns that are needed and that are light enough" {
  expect usable(catalog.patterns, ["a"], new_labels(5), 2) fails :too_few(5, 4)
  expect usable(catalog.patterns, ["a"], new_labels(342), 32) fails :too_few(342, 341)
  expect usable(catalog.patterns, ["a"], new_labels(700), 62) fails :too_few(700, 589)
}

const speck: Tile = 0x8000_0000_0000_0000
const gray: Tile = 0xaa55_aa55_aa55_aa55

test "a darker kept tile stays if its label isn't drawn, and needs no light pattern" {
  kept: List<Tile?> = [none, speck, gray, none, none]
  expect usable(catalog.patterns, ["a", "b"], kept, 2).map(pattern => pattern.tile)
    == catalog.patterns[..4].map(pattern => pattern.tile) + [gray]
  expect usable(catalog.patterns, ["a", "b"], kept + new_labels(1), 2) fails :too_few(5, 4)
}

test "a drawn label's kept tile may be at the limit, but not over it" {
  expect usable(catalog.patterns, ["a", "b"], [none, gray], 32).size == 341
  expect usable(catalog.patterns, ["a", "b"], [none, gray], 31) fails :kept_too_dark(["b"])
}
