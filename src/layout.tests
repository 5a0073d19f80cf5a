import random
import ./large_layout { LargeLayout }
import ./plain_search
import ./samples { Cells, Sample }
import ./small_layout { SmallLayout }

type Few = Int where 0 <= it <= 4

fn expect_plain_prices<L: Layout + Equal>(sample: Sample, problem: Problem, changes: [(u8, u8)]) {
  var layout = L.start(problem, sample.start())
  first_cost = sample.plain_cost(layout.choices()) else panic("the start obeys the orders")
  start = layout.snapshot()
  for (who, what) in changes {
    var expected = layout.choices()
    category = Category(Int(who) % expected.size)
    to = TileIndex(Int(what) % sample.tiles.size)
    if expected.find(to) is some(other) { expected[other] = expected[category] }
    expected[category] = to

    cost = sample.plain_cost(expected)
    expect layout.price(problem, category, to).map(price => first_cost + layout.cost() + price)
      == cost
    price = layout.price(problem, category, to) else continue
    layout.give(problem, category, to, price)
    expect layout.choices() == expected and cost == first_cost + layout.cost()
  }

  var fresh = L.start(problem, sample.start())
  fresh.restore(problem, start)
  layout.restore(problem, start)
  expect layout.is_at(start) and layout.cost() == 0 and layout == fresh
}

test "each price and running cost agrees with adding up every pair" (
  cells: Cells,
  ordered_count: Few,
  changes: List<(u8, u8)>,
  seed: u8,
) {
  for sample in [Sample(cells, ordered_count), Sample(cells, ordered_count).keeping(50, seed)] {
    expect_plain_prices<SmallLayout>(sample, sample.problem(), changes)
    expect_plain_prices<LargeLayout>(sample, sample.problem(may_be_small: false), changes)
  }
}

// The layouts start with the most alike tiles that there are, so totals are cut off and wrap.
fn expect_plain_changes<L: Layout>(sample: Sample, problem: Problem, seed: Int) {
  (count, plain_problem) = (sample.chart.labels.size, sample.plain_problem())
  var layout = L.start(problem, sample.start()), rng = random.new(seed)
  var plain = plain_search.Layout(plain_problem, sample.start().map(index => Int(index)))
  for turn in 0..8 * count {
    category = Category(turn % count)
    best = layout.best_change(problem, category)
    expect best?.to == plain.best_change(category)
    is_shaken = rng.below(count + 3) == 0
    to = if is_shaken { rng.below(sample.tiles.size) } else { best?.to else continue }
    price = layout.price(problem, category, to) else continue
    expect is_shaken or best?.price == price
    layout.give(problem, category, to, price)
    plain.give(category, to)
    expect layout.cost() == plain.cost
  }
}

type SmallCount = Int where 1 <= it <= 16
type Count = Int where 1 <= it <= 50
type Percent = Int where 0 <= it <= 100

test "a small layout's best change is the one that pricing every tile finds" (
  count: SmallCount,
  percent: Percent,
  seed: u8,
) {
  sample = Sample.with_any_stride(count, percent, seed)
  expect_plain_changes<SmallLayout>(sample, sample.problem(), seed)
}

test "a large layout's best change is the one that pricing every tile finds" (
  count: Count,
  percent: Percent,
  seed: u8,
) {
  sample = Sample.with_any_stride(count, percent, seed)
  expect_plain_changes<LargeLayout>(sample, sample.problem(may_be_small: false), seed)
}

test "a tile is priced if its bound is just low enough, however far that is above the least" {
  least = each(0, 1, 300, Int(max_rough) - 700)
  for bound in least..=least + 700 {
    var best = Change {}
    try_lowest<1>(
      block_size,
      at => u16(if at == 7 { bound } else { least }),
      u16(least),
      edit best,
      _ => bound,
      to => if to == block_size + 7 { -5 } else { none },
    )

    expect best == Change { to: block_size + 7, price: -5 }
  }
}
