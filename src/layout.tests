import ./samples { Cells, Sample }

type Few = Int where 0 <= it <= 4

test "each price and running cost agrees with adding up every pair" (
  cells: Cells,
  ordered_count: Few,
  changes: List<(u8, u8)>,
) {
  sample = Sample(cells, ordered_count)
  problem = sample.problem()
  var layout = Layout(problem, sample.start())
  first_cost = sample.plain_cost(layout.choices) else panic("the start obeys the orders")
  start = layout.snapshot()
  for (who, what) in changes {
    category = Category(Int(who) % layout.choices.size)
    to = Int(what) % sample.tiles.size
    var expected = copy layout.choices
    if expected.find(to) is some(other) { expected[other] = expected[category] }
    expected[category] = to

    cost = sample.plain_cost(expected)
    expect layout.price(category, to).map(price => first_cost + layout.cost + price) == cost
    if cost is none { continue }
    layout.give(category, to)
    expect layout.choices == expected and cost == first_cost + layout.cost
  }

  layout.restore(start)
  fresh = Layout(problem, sample.start())
  expect layout.choices == fresh.choices and layout.cost == 0 and layout.owners == fresh.owners
  expect layout.crowding == fresh.crowding and layout.pressure == fresh.pressure
}
