// As in large_layout.tests, these ask about one tile at a time, with the best price so far set to
// just what that tile costs.
import ./samples { Sample }

fn expect_bounds_let_through(
  layout: SmallLayout,
  problem: Problem,
  category: Category,
  to: TileIndex,
) {
  price = layout.price(problem, category, to) else return
  var best = Change { price }
  other = layout.owner(to)
  if other == category { return }

  // No other tile is free.
  var asked = copy layout
  asked.taken.fill(max_rough)
  asked.taken[to] = layout.taken[to]
  if layout.is_restricted(category) {
    // It looks only at the darknesses that could lower the cost.
    if price >= 0 { return }
    asked.try_restricted(problem, category, edit best)
    expect best.if_any() is not none
  } else if other is some(rival) {
    expect (u32(asked.promising_trades(category, best) | layout.restricted) >> rival) & 1 == 1
  } else {
    asked.try_free_tiles<block_count>(
      problem,
      category,
      0,
      asked.held(problem, category),
      none,
      edit best,
    )
    expect best.if_any() is not none
  }
}

type Count = Int where 2 <= it <= max_few
type Percent = Int where 0 <= it <= 100

test "no bound is above its tile's price" (count: Count, percent: Percent, seed: u8) {
  sample = Sample.with_any_stride(count, percent, seed)
  problem = sample.problem()
  var layout = SmallLayout(problem, sample.shuffled(seed))
  for turn in 0..2 * count {
    category = Category(turn % count)
    some_tiles = List.filled_by(12, i => TileIndex((53 * i + 7 * turn) % sample.tiles.size))
    for to in layout.choices() + some_tiles {
      expect_bounds_let_through(layout, problem, category, to)
    }

    if layout.best_change(problem, category) is some(change) {
      layout.give(problem, category, change.to, change.price)
    }
  }
}
