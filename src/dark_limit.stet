// Which patterns a run may use, when no fill in its picture may have more than so many dark dots.
import ./catalog { Pattern }
import ./palette { Palette, has_no_copies }
import ./tile { Tile, darkness }

pub type MaxDark = Int where catalog.lightest <= it <= catalog.darkest

pub type LimitError = kept_too_dark(labels: List<Text>) | too_few(needed: Int, light_enough: Int)

pub fn LimitError.message(self, max_dark: MaxDark, has_key: Bool) -> Text {
  match self {
    :kept_too_dark(labels) => {
      names = labels.map(label => "\"{label}\"").join(", ")
      "--max-dark {max_dark} rules out the key's tile for {names}: empty a tile to have it chosen again"
    }
    :too_few(needed, light_enough) => {
      subject = if has_key { "the key and the grids need" } else { "the grid needs" }
      supply = "only {light_enough.with_noun("is", "are")} light enough"
      "{subject} {needed} patterns, but {supply} for --max-dark {max_dark}"
    }
  }
}

// Returns the patterns for the search. `kept` is for each label of the series, and the drawn ones
// come first. A darker tile that's kept for any other label is still there, for the new tiles to
// differ from and for an order to pass through, and the search can't give it away.
pub fn usable(
  patterns: [Pattern],
  drawn: [Text],
  kept: [Tile?],
  max_dark: MaxDark,
) -> List<Pattern> {
  require drawn.size <= kept.size
  claim if succeeds and has_no_copies(patterns) { has_no_copies(result) }

  // Just the patterns that are too dark and aren't kept are left out.
  claim if succeeds {
    every pattern in result {
      patterns.has(pattern) and is_allowed(pattern, kept, max_dark)
    }
  }

  claim if succeeds {
    every pattern in patterns {
      result.has(pattern) or not is_allowed(pattern, kept, max_dark)
    }
  }

  // No drawn label keeps a tile that's too dark.
  claim if succeeds {
    every category in 0..drawn.size {
      if kept[category] is some(tile) { tile.count_ones() <= max_dark }
    }
  }

  var too_dark = List<Text>()
  for category, label in drawn {
    if is_too_dark(kept[category], max_dark) { too_dark.push(label) }
  }

  if not too_dark.is_empty() { fail LimitError.kept_too_dark(too_dark) }

  // A limit that rules nothing out isn't to blame for a shortage.
  needed = kept.count(own => not is_too_dark(own, max_dark))
  light_enough = patterns.count(pattern => not is_too_dark(pattern.tile, max_dark))
  if light_enough < needed and light_enough < patterns.size {
    fail LimitError.too_few(needed, light_enough)
  }

  patterns.filter(pattern => not is_too_dark(pattern.tile, max_dark) or kept.has(pattern.tile))
}

spec fn is_allowed(pattern: Pattern, kept: [Tile?], max_dark: Int) -> Bool {
  pattern.tile.count_ones() <= max_dark or kept.has(pattern.tile)
}

// A darker tile is some label's to keep, and no two labels have one tile.
pub proof fn only_its_keeper_has_a_darker_tile(palette: Palette, kept: [Tile?], max_dark: Int) {
  require palette.keeps(kept),
    every pattern in palette.patterns { is_allowed(pattern, kept, max_dark) }
  claim every category, pattern in palette.patterns {
    pattern.tile.count_ones() <= max_dark or kept[category] == pattern.tile
  }

  prove every pattern in palette.patterns { tile.is_shifted_copy(pattern.tile, pattern.tile) } by {
    prove tile.shifted(pattern.tile, 0, 0) == pattern.tile by bits
  }
}

fn is_too_dark(own: Tile?, max_dark: MaxDark) -> Bool {
  own is some(tile) and darkness(tile) > max_dark
}
