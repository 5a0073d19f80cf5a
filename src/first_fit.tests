import random
import ./grid_text

// Makes separate orders of these lengths. One of length 1 is a category that isn't ordered.
fn chains(lengths: [Int]) -> Orders {
  lists = List.filled_by(lengths.size, chain => {
    List.filled_by(lengths[chain], i => "{chain}-{i}").join(",")
  })

  Orders.parse(grid_text.parse(lists.join(",")).labels, lists.filter(list => list.has(',')))
}

fn assign_all(levels: [Darkness], orders: Orders) -> List<Int> {
  assign(levels, orders, List<Int?>.filled(orders.headroom.size, none), 63)
}

fn fits(levels: [Darkness], orders: Orders) -> Bool {
  fits_around(levels, orders, List<Int?>.filled(orders.headroom.size, none))
}

fn fits_around(levels: [Darkness], orders: Orders, kept: [Int?], max_dark: Darkness = 63) -> Bool {
  choices = assign(levels, orders, kept, max_dark) catch _ { return false }
  expect every category, choice in kept { choice is none or choice == choices[category] }
  expect choices.size == orders.headroom.size and Set.of(choices).size == choices.size
  expect orders.steps.all(step => levels[choices[step.lighter]] < levels[choices[step.darker]])
  true
}

fn catalog_levels() -> List<Darkness> { catalog.patterns.map(each => tile.darkness(each.tile)) }

test "given enough tiles, each order starts out in even steps from the lightest to the darkest" {
  levels = List.filled_by(2 * 63, i => Darkness(1 + i / 2))
  (first, second) = (each(2..=63), each(2, 20, 63))
  choices = assign_all(levels, chains([first, second]))
  for chain in [choices[..first], choices[first..]] {
    steps = List.filled_by(chain.size - 1, i => levels[chain[i + 1]] - levels[chain[i]]).sorted()
    expect steps.sum() == 62 and steps[steps.size - 1] - steps[0] <= 1
  }
}

test "an order starts out spread from light to dark" {
  levels = catalog_levels()
  choices = assign_all(levels, chains([4]))
  expect choices.map(index => levels[index]) == [1, 21, 42, 63]
}

test "the catalog can be used up, but no more than that" {
  levels = catalog_levels()
  expect fits(levels, chains([63])) and not fits(levels, chains([64]))
  expect fits(levels, chains(List.filled(levels.size - 63, 1) + [63]))
  expect not fits(levels, chains(List.filled(levels.size + 1, 1)))
}

type Few = Int where 0 <= it <= 3

// By the Gale-Ryser theorem, they can fit just when the k longest can, for every k, given that
// each level has only so many tiles and gives at most one to each order.
test "separate orders are refused only if nothing could fit" (supply: [Few; 5], extra: [Few; 3]) {
  levels = [0, 1, 2, 3, 4].flat_map(i => List.filled(supply[i], Darkness(10 * i + 1)))
  lengths = extra.map(n => n + 1)
  can_fit = [1, 2, 3].all(k => lengths.sorted().last_items(k).sum() <= supply.sum(n => min(n, k)))
  expect fits(levels, chains(lengths)) == can_fit
}

// There's one tile of each darkness that's light enough or kept. The kept ones are given by their
// darkness, with 0 for none.
fn darknesses_around(lengths: [Int], kept: [Int], max_dark: Darkness = 63) -> List<Int> {
  levels =
    List.filled_by(63, i => Darkness(i + 1)).filter(each => each <= max_dark or kept.has(each))
  indexes: List<Int?> = kept.map(level => levels.find_where(each => each == level))
  assign(levels, chains(lengths), indexes, max_dark).map(index => Int(levels[index]))
}

test "new labels start out spread over the darkness between kept ones" {
  expect darknesses_around([9], [0, 0, 11, 0, 0, 0, 51, 0, 0]) == [1, 6, 11, 21, 31, 41, 51, 57, 63]
}

test "an order starts out spread up to the limit, even if it ends at a kept tile beyond that" {
  expect darknesses_around([4], [0, 0, 0, 0], max_dark: 31) == [1, 11, 21, 31]
  expect darknesses_around([4], [0, 19, 0, 0], max_dark: 31) == [1, 19, 25, 31]
  expect darknesses_around([6], [0, 0, 0, 0, 61, 63], max_dark: 31) == [1, 11, 21, 31, 61, 63]
  expect darknesses_around([5], [0, 0, 0, 0, 33], max_dark: 31) == [1, 9, 17, 25, 33]
}

test "a tight stretch doesn't bunch up the rest of its order" {
  expect darknesses_around([6, 1, 1, 1], [1, 0, 0, 7, 0, 0, 4, 5, 6])
    == [1, 2, 3, 7, 35, 63, 4, 5, 6]
}

fn step_sizes(levels: [Darkness], steps: [Step], choices: [Int]) -> List<Int> {
  steps.map(step => levels[choices[step.darker]] - levels[choices[step.lighter]])
}

// Adds separate orders to a key one at a time, so that each is alone among the tiles that are left.
fn one_at_a_time(levels: [Darkness], key: [Int], lengths: [Int], max_dark: Darkness) -> List<Int> {
  var choices = key.list()
  for length in lengths {
    kept = List<Int?>.filled_by(choices.size + length, category => choices.get(category))
    choices = assign(levels, chains(List.filled(choices.size, 1) + [length]), kept, max_dark)
  }

  choices
}

// Counts the steps that add a single dot, or less than an even share of their order's range.
fn narrow_steps(sizes: [Int], lengths: [Int], max_dark: Darkness) -> Int {
  shares = lengths.flat_map(length => List.filled(length - 1, (max_dark - 1) / (length - 1)))
  List.filled_by(sizes.size, i => i).count(i => sizes[i] < max(shares[i], 2))
}

test "orders start out about as well spread together as one at a time" {
  (max_dark, order_count) = (Darkness(each(16..=63)), each(2..=4))
  levels = catalog_levels().filter(level => level <= max_dark)
  var rng = random.new(8 * max_dark + order_count)
  for dots in [2, 2, 3, 5] {
    key = rng.sample(List.filled_by(levels.size, i => i), rng.below(levels.size / 10))
    lengths = List.filled_by(order_count, _ => max_dark / dots + rng.between(-1, 3))

    // The earlier orders may leave a later one no room, and then there's nothing to compare with.
    apart = one_at_a_time(levels, key, lengths, max_dark) catch _ { continue }
    orders = chains(List.filled(key.size, 1) + lengths + List.filled(rng.below(20), 1))
    kept = List<Int?>.filled_by(orders.headroom.size, category => key.get(category))
    together = assign(levels, orders, kept, max_dark)
    expect narrow_steps(step_sizes(levels, orders.steps, together), lengths, max_dark)
      <= narrow_steps(step_sizes(levels, orders.steps, apart), lengths, max_dark) + 2 * order_count
  }
}

test "short orders that compete for the darkest tiles don't narrow another order's steps" {
  (count, rival_count) = (each(2..=58), each(2..=4))
  levels = catalog_levels()
  labels = List.filled_by(count + 1 + rival_count, i => "{i}")
  rivals = labels[count + 1..].map(label => "{count},{label}")
  orders = Orders.parse(labels, [labels[..count].join(",")] + rivals)
  var kept = List<Int?>.filled(labels.size, none)
  kept[count] = levels.find(61)
  sizes = step_sizes(levels, orders.steps[..count - 1], assign(levels, orders, kept, 63)).sorted()
  expect sizes.sum() >= 60 and sizes[sizes.size - 1] - sizes[0] <= 1
}

// They aim for the same darknesses, and some of those have only two tiles.
test "orders that share a label start out spread too" {
  (count, order_count) = (each(5, 16, 24, 31, 32), each(2, 3))
  joint = each(0, count / 3, count / 2, count - 1)
  lists = List.filled_by(order_count, chain => {
    List.filled_by(count, i => if i == joint { "joint" } else { "{chain}-{i}" }).join(",")
  })

  (levels, orders) =
    (catalog_levels(), Orders.parse(grid_text.parse(lists.join(",")).labels, lists))
  sizes = step_sizes(levels, orders.steps, assign_all(levels, orders))
  expect sizes.count(dots => dots < 60 / (count - 1) or dots == 1) <= 4 * order_count
}

test "an order that leads off to a kept tile doesn't crowd the rest of a long one" {
  (joint, level) = (each(0..24), each(2..=63))
  levels = catalog_levels()
  labels = List.filled_by(25, i => "{i}")
  orders = Orders.parse(labels, [labels[..24].join(","), "{joint},24"])
  var kept = List<Int?>.filled(labels.size, none)
  kept[24] = levels.find(level)

  // The kept tile leaves room for two dots at each step below it.
  if level > 2 * (joint + 1) {
    sizes = step_sizes(levels, orders.steps, assign(levels, orders, kept, 63))
    expect sizes.all(dots => dots > 1)
  }
}

test "a refusal has just the stretch of the order that's at fault" {
  expect darknesses_around([4], [5, 40, 30, 50]) fails NoRoom { stretch: [1, 2] }
  expect darknesses_around([6], [0, 10, 0, 0, 12, 0]) fails NoRoom { stretch: [1, 2, 3, 4] }
  expect darknesses_around([3], [0, 63, 0]) fails NoRoom { stretch: [1, 2] }
  expect darknesses_around([3], [0, 1, 0]) fails NoRoom { stretch: [0, 1] }
  expect darknesses_around([3, 1], [10, 0, 12, 11]) fails NoRoom { stretch: [0, 1, 2] }
}

// Tries every tile for each label of the order in turn.
fn can_finish(levels: [Darkness], kept: [Int?], order: [Int], below: Int) -> Bool {
  category = order.first() else return true
  List.filled_by(levels.size, index => index).any(index => {
    is_open = if kept[category] is some(own) { own == index } else { not kept.has(index) }
    is_open and levels[index] > below and can_finish(levels, kept, order[1..], levels[index])
  })
}

test "around kept tiles, a single order is refused only if nothing could fit" (seed: u16) {
  var rng = random.new(seed)
  for _ in 0..30 {
    levels = List.filled_by(rng.between(2, 12), _ => Darkness(7 * rng.between(1, 9))).sorted()
    labels = List.filled_by(rng.between(2, levels.size), i => i)
    order = rng.sample(labels, rng.between(2, min(labels.size, 6)))
    tiles = rng.sample(List.filled_by(levels.size, i => i), labels.size)
    kept: List<Int?> = tiles.map(index => if rng.chance(0.3) { index } else { none })
    [grid, list] = [labels, order].map(row => row.map(label => "{label}").join(",")) else return
    expect fits_around(levels, Orders.parse(grid_text.parse(grid).labels, [list]), kept)
      == can_finish(levels, kept, order, 0)
  }
}

test "with kept tiles beyond the limit, a single order is refused only if nothing could fit" (
  seed: u16,
) {
  var rng = random.new(seed)
  for _ in 0..30 {
    max_dark = Darkness(rng.between(1, 6))
    light = List.filled_by(rng.between(2, 8), _ => Darkness(rng.between(1, max_dark)))
    dark = List.filled_by(rng.below(3), _ => Darkness(max_dark + rng.between(1, 3)))
    levels = (light + dark).sorted()
    tiles = rng.sample(List.filled_by(light.size, i => i), rng.between(2, light.size))
      + List.filled_by(dark.size, i => light.size + i)
    kept: List<Int?> =
      tiles.map(index => if index >= light.size or rng.chance(0.3) { index } else { none })
    labels = List.filled_by(kept.size, i => i)
    order = rng.sample(labels, rng.between(2, min(labels.size, 5))).sorted()
    orders = Orders.parse(labels.map(i => "{i}"), [order.map(i => "{i}").join(",")])
    expect fits_around(levels, orders, kept, max_dark) == can_finish(levels, kept, order, 0)
  }
}

// With a tile of each darkness for each order, none has to compete. Then they can fit just when
// each can alone, once each label is as light as the labels below it allow.
test "several orders that have tiles enough are refused only if nothing could fit" (seed: u16) {
  var rng = random.new(seed)
  labels = List.filled_by(7, i => i)
  for _ in 0..30 {
    wanted: List<Int?> = labels.map(i => if rng.chance(0.3) { rng.between(1, i + 1) } else { none })
    levels = (List.filled_by(18, i => 1 + i / 3) + wanted.filter_map(own => own)).sorted()
      .map(level => Darkness(level))
    var kept = List<Int?>()
    for own in wanted {
      kept.push(
        own.map(
          level => levels.partition_point(other => other < level)
            + wanted[..kept.size].count(other => other == level)
        )
      )
    }

    lists = List.filled_by(
      3,
      _ => rng.sample(labels, rng.between(2, 5)).sorted().map(i => "{i}").join(","),
    )
    orders = Orders.parse(labels.map(i => "{i}"), lists)
    var lightest = List<Int>(), can_fit = true
    for label, own in wanted {
      below = orders.steps.filter(step => step.darker == label).map(step => lightest[step.lighter])
      least = (below.max() else 0) + 1
      if least > (own else 6) { can_fit = false }
      lightest.push(own else least)
    }

    expect fits_around(levels, orders, kept) == can_fit
  }
}

// Spreading them again would panic if it lost the fit.
test "orders that fit among scarce tiles still do once they're spread" (seed: u16) {
  var rng = random.new(seed), fit_count = 0
  for _ in 0..100 {
    levels = List.filled_by(rng.between(4, 16), _ => Darkness(7 * rng.between(1, 9))).sorted()
    labels = List.filled_by(rng.between(4, levels.size), i => i)
    tiles = rng.sample(List.filled_by(levels.size, i => i), labels.size).sorted()
    kept: List<Int?> = tiles.map(index => if rng.chance(0.2) { index } else { none })
    lists = List.filled_by(
      rng.between(2, 4),
      _ => rng.sample(labels, rng.between(2, 4)).sorted().map(i => "{i}").join(","),
    )
    fit_count += Int(fits_around(levels, Orders.parse(labels.map(i => "{i}"), lists), kept))
  }

  expect fit_count > 0
}
