import ./samples { Cells, Sample }

type Few = Int where 0 <= it <= 4

test "each price and running cost agrees with adding up every pair" (
  cells: Cells,
  ordered_count: Few,
  changes: List<(u8, u8)>,
) {
  sample = Sample(cells, ordered_count)
  problem = sample.problem()
  var layout = Layout(problem, sample.start())
  first_cost = sample.plain_cost(layout.choices) else panic("the start obeys the orders")
  for (who, what) in changes {
    category = Category(Int(who) % layout.choices.size)
    to = Int(what) % sample.tiles.size
    var expected = copy layout.choices
    if expected.find(to) is some(other) { expected[other] = expected[category] }
    expected[category] = to

    cost = sample.plain_cost(expected)
    expect layout.price(category, to).map(price => first_cost + layout.cost + price) == cost
    if cost is none { continue }
    layout.give(category, to)
    expect layout.choices == expected and cost == first_cost + layout.cost
  }
}
