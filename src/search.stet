// Chooses each category's pattern, so that those that touch are as different as it can make them.
import random
import ./assignment { is_valid }
import ./catalog { Pattern }
import ./chart { Category }
import ./dark_limit { MaxDark }
import ./difference { Scores, TileIndex }
import ./first_fit
import ./large_layout { LargeLayout }
import ./layout { Layout }
import ./order { Orders, Step }
import ./palette { Palette }
import ./problem { Problem }
import ./rounds
import ./small_layout { SmallLayout }
import ./tile { Tile }

// A small chart needs few rounds, and a large one's rounds are slow. A limit on time in place of
// this would make the picture depend on the machine.
fn round_count(movable_count: Int) -> Int {
  if movable_count == 0 { 0 } else { min(100 * movable_count.pow(2), 20_000 / movable_count) }
}

// Up to this many categories get a random tile at the start of each round.
const max_shaken = 4

// The rounds are handed to the cores in about this many jobs.
const job_count = 128

pub type SearchError = too_many_categories(count: Int, limit: Int) | orders_too_long

pub fn SearchError.message(self, max_dark: MaxDark, has_key: Bool) -> Text {
  match self {
    :too_many_categories(count, limit) if has_key =>
      "the key and the grids have {count} labels in all, but there are only {limit} patterns"
    :too_many_categories(count, limit) =>
      "the grid has {count} labels, but there are only {limit} patterns"
    :orders_too_long if max_dark < catalog.darkest =>
      "can't find room for these orders to get darker at each step, within --max-dark {max_dark}"
    :orders_too_long =>
      "can't find enough patterns for these orders, with {catalog.darkest} levels of darkness"
  }
}

// This comes before `choose`, and before the neighbors are found, since the memory for that grows
// with the square of the number of labels.
pub fn check_count(category_count: Int, pattern_count: Int) {
  if category_count > pattern_count {
    fail SearchError.too_many_categories(category_count, pattern_count)
  }
}

// The patterns have to run from light to dark, and the scores have to be theirs. A category may
// have one of their tiles to keep, and if any does, orders that don't fit fail with
// `first_fit.NoRoom`. Only a pattern that's kept may be darker than `max_dark`.
pub fn choose(
  patterns: [Pattern],
  scores: Scores,
  neighbors: [List<Category>],
  orders: Orders,
  kept: [Tile?],
  max_dark: MaxDark,
  seed: Int,
) -> Palette {
  require neighbors.size <= patterns.size
  proved require palette.has_no_copies(patterns) and orders.headroom.size == neighbors.size
  claim if succeeds { result.steps == orders.steps and result.keeps(kept) }
  claim if succeeds {
    every pattern in result.patterns { patterns.has(pattern) }
  }

  // A limit on time, or a fresh seed, would give another picture each time.
  claim never uses Clock
  claim never uses Random

  levels = patterns.map(pattern => tile.darkness(pattern.tile))
  kept_indexes = kept.map(own => own.map(wanted => index_of(wanted, patterns)))
  start = first_fit.assign(levels, orders, kept_indexes, max_dark) catch no_room {
    if kept.all(own => own is none) { fail SearchError.orders_too_long }
    fail no_room
  }

  problem = Problem(levels, scores, neighbors, orders, kept_indexes)
  choices =
    improve(problem, start.map(index => TileIndex(index)), seed, round_count(problem.movable.size))

  // Each part of the search is proved to keep its choices valid, but see `rounds.is_sound_agenda`.
  chosen = palette_for(choices, patterns, orders.steps)
    else panic("the search keeps tiles apart and in order")
  if not chosen.keeps(kept) { panic("the search leaves kept tiles alone") }
  chosen
}

fn index_of(wanted: Tile, patterns: [Pattern]) -> Int {
  patterns.find_where(pattern => pattern.tile == wanted) else panic("a kept tile is a pattern's")
}

fn palette_for(choices: [TileIndex], patterns: [Pattern], steps: [Step]) -> Palette? {
  proved require palette.has_no_copies(patterns)
  claim if is_valid(choices, patterns.map(pattern => tile.darkness(pattern.tile)), steps) {
    result is not none
  }

  claim if result is some(made) { made.steps == steps and made.patterns.size == choices.size }
  claim if result is some(made) {
    every pattern in made.patterns { patterns.has(pattern) }
  }

  prove every j in 0..patterns.size {
    every i in 0..j { not tile.is_shifted_copy(patterns[j].tile, patterns[i].tile) }
  } by {
    if tile.is_shifted_copy(patterns[j].tile, patterns[i].tile) {
      tile.being_a_copy_is_mutual(patterns[j].tile, patterns[i].tile)
    }
  }

  Palette.checked(choices.map(index => patterns[index]), steps)
}

// Settles into the best layout nearby, and then keeps shaking the best so far to find a better one.
fn improve(problem: Problem, start: [TileIndex], seed: Int, count: Int) -> List<TileIndex> {
  proved require problem.allows(start)

  shakes = draw_shakes(problem.movable, problem.scores.tile_count(), seed, count)
  if problem.is_small {
    improve_by<SmallLayout>(problem, start, shakes)
  } else {
    improve_by<LargeLayout>(problem, start, shakes)
  }
}

fn improve_by<L: Layout + Owned>(
  problem: Problem,
  start: [TileIndex],
  shakes: [Shake],
) -> List<TileIndex> {
  proved require problem.allows(start)

  var first = L.start(problem, start)
  settle(problem, edit first, none)
  rounds.best_of(
    problem,
    first,
    shakes.size,
    shakes.size.ceil_div(job_count),
    (given, edit layout, home, round) => play(given, edit layout, home, shakes[round]),
  )
}

fn play<L: Layout>(problem: Problem, edit layout: L, home: L.Snapshot, shake: Shake) {
  require shake.changes.all(
    change => change.0 < problem.partners.size and change.1 < problem.scores.tile_count()
  )
  claim if (old layout).is_sound(problem) { layout.is_sound(problem) }

  for (category, to) in shake.changes[..shake.count] {
    if layout.price(problem, category, to) is some(price) {
      layout.give(problem, category, to, price)
    }
  }

  settle(problem, edit layout, home)
}

// The categories that a round starts by changing, and the tile for each.
type Shake { count: u8, changes: [(u16, u16); max_shaken] }

// They don't depend on the layout, so they can all be drawn before the search.
fn draw_shakes(movable: [Category], tile_count: Int, seed: Int, count: Int) -> List<Shake> {
  var rng = random.new(seed)
  List.filled_by(count, _ => {
    var shake = Shake { count: u8(rng.between(1, max_shaken)), changes: [(0, 0); max_shaken] }
    for i in 0..shake.count {
      shake.changes[i] = (u16(movable[rng.below(movable.size)]), u16(rng.below(tile_count)))
    }

    shake
  })
}

// Gives each movable category its best tile in turn, until none has a better one. That's known to
// be so for the layout at `home`, where a round often ends up.
simd fn settle<L: Layout>(problem: Problem, edit layout: L, home: read L.Snapshot?) {
  claim if (old layout).is_sound(problem) { layout.is_sound(problem) }

  count = problem.movable.size
  var turn = 0, unchanged = 0
  while unchanged < count {
    if home is some(settled) and layout.is_at(settled) { return }
    category = problem.movable[turn]
    if layout.best_change(problem, category) is some(change) {
      layout.give(problem, category, change.to, change.price)
      unchanged = 0
    } else {
      unchanged += 1
    }

    turn = if turn + 1 == count { 0 } else { turn + 1 }
  }
}
