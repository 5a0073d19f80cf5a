// The search in its plain form, for tests to compare the real one with. It keeps exact running
// totals, prices every tile for every category, and runs its rounds in turn.
import random
import ./chart { Category }
import ./difference { Scores }
import ./order { Step }
import ./tile { Darkness }

// At this weight, touching tiles need about twice the score of others to cost as little.
const touching_weight = 16

// A step of an order is priced like a touching pair that scores this much for each dot it adds.
const score_per_dot = 5

fn penalty(score: Int) -> Int { (1 << 44) / (score + 8).pow(4) }

// All that stays the same during a search. Tiles are named by their index in the catalog.
pub type Problem {
  pub readonly levels: List<Darkness>,
  penalties: List<List<Int>>,  // for each pair of tiles, and 0 for a tile with itself
  step_costs: List<Int>,       // by the number of dots that a step adds
  neighbors: List<List<Category>>,
  touches: List<List<Bool>>,
  just_lighter: List<List<Category>>,
  just_darker: List<List<Category>>,
  is_kept: List<Bool>,
}

pub fn Problem.new(
  take levels: List<Darkness>,
  scores: Scores,
  take neighbors: List<List<Category>>,
  steps: [Step],
  take is_kept: List<Bool>,
) -> Problem {
  require scores.tile_count() == levels.size

  var penalties = List.filled_by(levels.size, i => scores.row(i).map(score => penalty(score)))
  for i, edit row in penalties { row[i] = 0 }

  var touches = List.filled(neighbors.size, List.filled(neighbors.size, false))
  for category, others in neighbors {
    for other in others { touches[category][other] = true }
  }

  var just_lighter = List.filled(neighbors.size, List<Category>())
  var just_darker = List.filled(neighbors.size, List<Category>())
  for step in steps {
    just_lighter[step.darker].push(step.lighter)
    just_darker[step.lighter].push(step.darker)
  }

  step_costs =
    List.filled_by(tile.dot_count + 1, dots => touching_weight * penalty(score_per_dot * dots))
  Problem { levels, penalties, step_costs, neighbors, touches, just_lighter, just_darker, is_kept }
}

pub type Layout {
  problem: read Problem,
  pub readonly choices: List<Int>,  // each category's tile
  pub readonly cost: Int,  // less what it cost at the start
  owners: List<Category?>,  // each tile's category
  crowding: List<Int>,  // for each tile, its penalties with all of the chosen ones
  pressure: List<List<Int>>,  // for each category and tile, the same with just its neighbors' tiles
}

// The choices have to be different tiles, and to obey the orders.
pub fn Layout.new(problem: Problem, choices: [Int]) -> Layout {
  zeros = List.filled(problem.levels.size, 0)
  var owners = List<Category?>.filled(zeros.size, none)
  var crowding = zeros, pressure = List.filled(choices.size, zeros)
  for category, index in choices {
    owners[index] = Category(category)
    replace_terms(edit crowding, zeros, problem.penalties[index])
    for other in problem.neighbors[category] {
      replace_terms(edit pressure[other], zeros, problem.penalties[index])
    }
  }

  Layout { problem, choices, cost: 0, owners, crowding, pressure }
}

// Returns what `give` would add to the cost, or none if it would break an order or move a kept
// tile.
pub fn Layout.price(self, category: Category, to: Int) -> Int? {
  from = @choices[category]
  between = @problem.penalties[from][to]
  own = try @own_price(category, from, to)
  other = @owners[to] else return own + @crowding[to] - between - @crowding[from]

  // A trade leaves the same tiles in use. If the two touch, each one's price counted their border
  // as gone, but it's still there.
  border = if @problem.touches[category][other] { touching_weight * between } else { 0 }
  own + (try @own_price(other, to, from)) + 2 * border
}

// The change in a category's borders and steps, if it alone moves from one tile to another.
fn Layout.own_price(self, category: Category, from: Int, to: Int) -> Int? {
  if @problem.is_kept[category] and to != from { return none }
  (old_level, new_level) = (@problem.levels[from], @problem.levels[to])
  var price = touching_weight * (@pressure[category][to] - @pressure[category][from])
  for lighter in @problem.just_lighter[category] {
    level = @problem.levels[@choices[lighter]]
    if new_level <= level { return none }
    price += @problem.step_costs[new_level - level] - @problem.step_costs[old_level - level]
  }

  for darker in @problem.just_darker[category] {
    level = @problem.levels[@choices[darker]]
    if new_level >= level { return none }
    price += @problem.step_costs[level - new_level] - @problem.step_costs[level - old_level]
  }

  price
}

// Returns the tile that would lower the cost most if this category had it, if any would.
pub fn Layout.best_change(self, category: Category) -> Int? {
  var best: Int? = none, best_price = 0
  for to in 0..@owners.size {
    if @price(category, to) is some(price) and price < best_price {
      (best, best_price) = (to, price)
    }
  }

  best
}

// Gives a tile to a category. If another category had it, the two trade tiles.
pub fn Layout.give(edit self, category: Category, to: Int) {
  @cost += @price(category, to) else panic("the caller has checked the orders")
  from = @choices[category]
  displaced = @owners[to]
  @retile(category, to)
  if displaced is some(other) { @retile(other, from) }
  @owners[from] = displaced
  @owners[to] = category
}

pub type Snapshot { pub readonly choices: List<Int>, pub readonly cost: Int }

pub fn Layout.snapshot(self) -> Snapshot { Snapshot { choices: @choices, cost: @cost } }

pub fn Layout.restore(edit self, snapshot: Snapshot) {
  for index in @choices { @owners[index] = none }
  for category, index in snapshot.choices {
    if @choices[category] != index { @retile(Category(category), index) }
    @owners[index] = Category(category)
  }

  @cost = snapshot.cost
}

fn Layout.retile(edit self, category: Category, to: Int) {
  before = @problem.penalties[@choices[category]][..]
  after = @problem.penalties[to][..]
  replace_terms(edit @crowding, before, after)
  for other in @problem.neighbors[category] { replace_terms(edit @pressure[other], before, after) }
  @choices[category] = to
}

fn replace_terms(edit totals: [Int], before: [Int], after: [Int]) {
  require before.size == totals.size, after.size == totals.size

  for i in 0..totals.size { totals[i] += after[i] - before[i] }
}

// Settles into the best layout nearby, and then keeps shaking the best so far to find a better one.
pub fn improve(problem: Problem, start: [Int], seed: Int, rounds: Int) -> List<Int> {
  var rng = random.new(seed), layout = Layout(problem, start)
  settle(edit layout)
  var best = layout.snapshot()
  rest = List.filled_by(start.size, i => Category(i)).filter(each => not problem.is_kept[each])
  for _ in 0..rounds {
    for _ in 0..rng.between(1, 4) {
      (category, to) = (rest[rng.below(rest.size)], rng.below(problem.levels.size))
      if layout.price(category, to) is not none { layout.give(category, to) }
    }

    settle(edit layout)
    if layout.cost < best.cost { best = layout.snapshot() } else { layout.restore(best) }
  }

  best.choices
}

// Gives each category its best tile in turn, until none has a better one.
fn settle(edit layout: Layout) {
  count = layout.choices.size
  var category = 0, unchanged = 0
  while unchanged < count {
    if layout.best_change(Category(category)) is some(to) {
      layout.give(Category(category), to)
      unchanged = 0
    } else {
      unchanged += 1
    }

    category = (category + 1) % count
  }
}
