// The patterns that a chart's categories were given. The picture and both legends are made from
// one Palette, and there's no way to make one that breaks a rule.
import ./catalog { Pattern }
import ./chart { Category }
import ./order { Step }
import ./tile { Tile, darkness, is_shifted_copy }

pub type Palette {
  pub readonly patterns: List<Pattern>,
  pub readonly steps: List<Step>,
  listed_first: List<Category>,  // in the legend, which leaves out any repeats
}
  claim every category in @listed_first { category < @patterns.size }
  claim has_no_copies(@patterns)
  claim gets_darker(@patterns, @steps)

// No two categories have patterns that are shifted copies of each other.
pub spec fn has_no_copies(patterns: [Pattern]) -> Bool {
  every i in 0..patterns.size {
    every j in 0..i { not is_shifted_copy(patterns[j].tile, patterns[i].tile) }
  }
}

// Each step of an order leads to strictly more dark dots.
spec fn gets_darker(patterns: [Pattern], steps: [Step]) -> Bool {
  every step in steps {
    step.lighter < patterns.size
      and step.darker < patterns.size
      and patterns[step.lighter].tile.count_ones() < patterns[step.darker].tile.count_ones()
  }
}

// Takes a pattern for each category, and returns none if they break a rule.
pub fn Palette.checked(patterns: [Pattern], steps: [Step]) -> Palette? {
  claim (result is not none) == (has_no_copies(patterns) and gets_darker(patterns, steps))
  claim if result is some(palette) { palette.patterns == patterns and palette.steps == steps }

  for i, pattern in patterns {
    if patterns[..i].any(earlier => is_shifted_copy(earlier.tile, pattern.tile)) { return none }
  }

  for step in steps {
    lighter = try patterns.get(step.lighter)
    darker = try patterns.get(step.darker)
    if darkness(lighter.tile) >= darkness(darker.tile) { return none }
  }

  Palette { patterns, steps, listed_first: steps.flat_map(step => [step.lighter, step.darker]) }
}

// The part of a series' palette that's drawn, which is its first `count` categories. One that's
// ordered keeps its place in the legend even if the rest of its order isn't drawn.
pub fn Palette.for_chart(self, count: Size, key_order: [Category]) -> Palette {
  require count <= @patterns.size
  claim result.patterns == @patterns[..count]

  Palette {
    patterns: @patterns[..count],
    steps: @steps.filter(step => step.lighter < count and step.darker < count),
    listed_first: (@listed_first + key_order).filter(category => category < count),
  }
}

pub fn Palette.tile(self, category: Category) -> Tile { @patterns[category].tile }

// Whether each category that had a tile to keep has that one.
pub fn Palette.keeps(self, kept: [Tile?]) -> Bool {
  kept.size == @patterns.size and every category in 0..kept.size {
    kept[category] is none or kept[category] == @patterns[category].tile
  }
}

// The ordered categories come first, as they were declared, then any in the key's order, and then
// the rest.
pub fn Palette.legend_order(self) -> List<Category> {
  // Each category is listed just once.
  claim result.size == @patterns.size and result.all_distinct(category => category)
  claim every category in result { category < @patterns.size }
  claim every category in 0..@patterns.size {
    any listed in result { listed == category }
  }

  var listed = Set.of(@listed_first)
  for category in 0..@patterns.size { listed.add(Category(category)) }

  proof pigeonhole_in_range(listed.keys(), category => category, 0, @patterns.size)
  proof pigeonhole(
    range_list(0, @patterns.size),
    n => n,
    listed.keys().map(category => Int(category)),
  )
  listed.keys()
}

// The catalog is checked when the program is built.
const whole_catalog: Palette =
  Palette.checked(catalog.patterns, []) else panic("the catalog has no copies")

pub proof fn catalog_has_no_copies() {
  claim has_no_copies(catalog.patterns)

  prove whole_catalog.patterns == catalog.patterns
}
