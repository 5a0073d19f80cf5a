import random
import ./plain_search
import ./samples { Cells, Sample }

type Few = Int where 0 <= it <= 4

test "each price and running cost agrees with adding up every pair" (
  cells: Cells,
  ordered_count: Few,
  changes: List<(u8, u8)>,
) {
  sample = Sample(cells, ordered_count)
  problem = sample.problem()
  var layout = Layout(problem, sample.start())
  first_cost = sample.plain_cost(layout.exact.choices) else panic("the start obeys the orders")
  start = copy layout.exact
  for (who, what) in changes {
    category = Category(Int(who) % layout.exact.choices.size)
    to = TileIndex(Int(what) % sample.tiles.size)
    var expected = copy layout.exact.choices
    if expected.find(to) is some(other) { expected[other] = expected[category] }
    expected[category] = to

    cost = sample.plain_cost(expected)
    expect layout.price(problem, category, to).map(price => first_cost + layout.exact.cost + price)
      == cost
    price = layout.price(problem, category, to) else continue
    layout.give(problem, category, to, price)
    expect layout.exact.choices == expected and cost == first_cost + layout.exact.cost
  }

  layout.restore(problem, start)
  fresh = Layout(problem, sample.start())
  expect layout.exact == fresh.exact and layout.exact.cost == 0 and layout.owners == fresh.owners
  expect layout.rough_crowding == fresh.rough_crowding and layout.pressure == fresh.pressure
  expect layout.free_crowding == fresh.free_crowding
  expect layout.capped_crowding == fresh.capped_crowding
}

type Count = Int where 1 <= it <= 50
type Percent = Int where 0 <= it <= 100

// The layouts start with the most alike tiles that there are, so totals are cut off and wrap.
test "the best change is the one that pricing every tile finds" (
  count: Count,
  percent: Percent,
  seed: u8,
) {
  sample = Sample.scattered(count, percent, 1 + seed % 8, seed)
  (problem, plain_problem) = (sample.problem(), sample.plain_problem())
  var layout = Layout(problem, sample.start()), rng = random.new(seed)
  var plain = plain_search.Layout(plain_problem, sample.start().map(index => Int(index)))
  for turn in 0..8 * count {
    category = Category(turn % count)
    best = layout.best_change(problem, category)
    expect best?.to == plain.best_change(category)
    to = if rng.below(count + 3) == 0 {
      rng.below(sample.tiles.size)
    } else {
      best?.to else continue
    }

    price = layout.price(problem, category, to) else continue
    layout.give(problem, category, to, price)
    plain.give(category, to)
    expect layout.exact.cost == plain.cost
  }
}
