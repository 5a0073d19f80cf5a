// A bound that's too high seldom changes the best tile, so comparing answers can miss it. These
// tests ask about one tile at a time, with the best price so far set to just what that tile costs.
// Its bound then has no slack to hide in.
import random
import ./samples { Sample }

fn expect_bounds_let_through(
  layout: LargeLayout,
  problem: Problem,
  category: Category,
  tiles: [Int],
) {
  var asked = copy layout
  asked.unsettled = asked.taken  // A trade that gains nothing is otherwise skipped.
  asked.bound_borders(problem, category)
  var borders = [max_rough; padded_count]
  for to in tiles {
    price = asked.exact_price(problem, category, to) else continue
    if to == asked.now.choices[category] { continue }

    var best = Change { price }
    borders[to] = asked.bounds[to]
    if asked.owners[to] == nobody {
      asked.try_free_tiles(problem, category, borders, edit best)
    } else if problem.is_dense {
      asked.try_dense_trades(problem, category, borders, edit best)
    } else {
      asked.try_sparse_trades(problem, category, borders, edit best)
    }

    borders[to] = max_rough
    expect best.if_any() is not none
  }
}

// The totals that it has kept up to date are those of a layout that starts with these tiles.
fn expect_fresh_totals(layout: LargeLayout, problem: Problem) {
  fresh = LargeLayout(problem, layout.now.choices)
  expect layout.now.crowding == fresh.now.crowding
    and layout.now.local_costs == fresh.now.local_costs
  expect layout.pressure == fresh.pressure and layout.free_crowding == fresh.free_crowding
  expect layout.capped_crowding == fresh.capped_crowding and layout.taken == fresh.taken
  if problem.is_dense { return }
  for category, index in layout.now.choices {
    ceiling = layout.now.ceilings[index]
    expect ceiling == max_rough
      or layout.now.local_costs[category] < Int(ceiling) << unit_shift(problem)
    expect every zone in 0..zone_count {
      layout.now.floors[zone][index] == fresh.now.floors[zone][index]
    }
  }
}

// Checks some categories while the layout improves, after it has been shaken, and after it has been
// put back, since each keeps the running totals in its own way.
fn expect_low_bounds(sample: Sample, seed: Int, turns: Int, tile_count: Int) {
  (count, problem) = (sample.chart.labels.size, sample.problem(may_be_small: false))
  var layout = LargeLayout(problem, sample.shuffled(seed)), rng = random.new(seed)
  var home = layout.snapshot()
  for turn in 0..turns {
    category = Category(rng.below(count))
    to = match turn % 4 {
      0 => rng.below(sample.tiles.size)
      else => layout.best_change(problem, category)?.to else layout.now.choices[category]
    }

    if layout.price(problem, category, to) is some(price) {
      layout.give(problem, category, to, price)
    }

    if turn % 16 == 7 { home = layout.snapshot() }
    if turn % 16 == 11 { layout.restore(problem, home) }

    // What's most likely to be stale belongs to a partner of the one that moved.
    asked = rng.choice(problem.partners[category] + [category]) else category
    tiles = List.filled_by(tile_count, _ => rng.below(sample.tiles.size))
    expect_bounds_let_through(layout, problem, asked, tiles)
  }

  expect_fresh_totals(layout, problem)
}

type Count = Int where 2 <= it <= 60
type Percent = Int where 0 <= it <= 100

test "no bound is above its tile's price" (count: Count, percent: Percent, seed: u8) {
  expect_low_bounds(Sample.with_any_stride(count, percent, seed), seed, 32, 30)
}

test "no bound is above its tile's price, up to the most labels there can be" {
  set_time_limit(120s)
  (count, percent) = each((300, 2), (300, 60), (560, 1), (560, 45), (560, 55), (590, 1), (590, 100))
  expect_low_bounds(Sample.scattered(count, percent, 1, 1), 1, 48, 30)
}
