import ./chart { Chart }

// Makes separate orders of these lengths. One of length 1 is a category that isn't ordered.
fn chains(lengths: [Int]) -> Orders {
  lists = List.filled_by(lengths.size, chain => {
    List.filled_by(lengths[chain], i => "{chain}-{i}").join(",")
  })

  Orders.parse(Chart.parse(lists.join(",")), lists.filter(list => list.has(',')))
}

fn fits(levels: [Darkness], orders: Orders) -> Bool {
  choices = assign(levels, orders) else return false
  expect choices.size == orders.headroom.size and Set.of(choices).size == choices.size
  expect orders.steps.all(step => levels[choices[step.lighter]] < levels[choices[step.darker]])
  true
}

fn catalog_levels() -> List<Darkness> { catalog.patterns.map(each => tile.darkness(each.tile)) }

test "given enough tiles, each order starts out in even steps from the lightest to the darkest" {
  levels = List.filled_by(2 * 63, i => Darkness(1 + i / 2))
  (first, second) = (each(2..=63), each(2, 20, 63))
  choices = assign(levels, chains([first, second])) else panic("it fits")
  for chain in [choices[..first], choices[first..]] {
    steps = List.filled_by(chain.size - 1, i => levels[chain[i + 1]] - levels[chain[i]]).sorted()
    expect steps.sum() == 62 and steps[steps.size - 1] - steps[0] <= 1
  }
}

test "an order starts out spread from light to dark" {
  levels = catalog_levels()
  choices = assign(levels, chains([4])) else panic("it fits")
  expect choices.map(index => levels[index]) == [1, 21, 42, 63]
}

test "the catalog can be used up, but no more than that" {
  levels = catalog_levels()
  expect fits(levels, chains([63])) and not fits(levels, chains([64]))
  expect fits(levels, chains(List.filled(levels.size - 63, 1) + [63]))
  expect not fits(levels, chains(List.filled(levels.size + 1, 1)))
}

type Few = Int where 0 <= it <= 3

// By the Gale-Ryser theorem, they can fit just when the k longest can, for every k, given that
// each level has only so many tiles and gives at most one to each order.
test "separate orders are refused only if nothing could fit" (supply: [Few; 5], extra: [Few; 3]) {
  levels = [0, 1, 2, 3, 4].flat_map(i => List.filled(supply[i], Darkness(10 * i + 1)))
  lengths = extra.map(n => n + 1)
  can_fit = [1, 2, 3].all(k => lengths.sorted().last_items(k).sum() <= supply.sum(n => min(n, k)))
  expect fits(levels, chains(lengths)) == can_fit
}
