// A layout for a few categories. It adds up their rough penalties afresh for each question, so a
// change of tile, of which a small chart makes very many, has almost nothing to update.
import masks
import ./assignment { is_after_giving }
import ./chart { Category }
import ./difference { TileIndex, block_count, block_size, padded_count }
import ./layout { Change, Layout, least_of, try_lowest }
import ./problem {
  Problem, Rough, RoughSteps, giving_keeps_it_valid, max_few, max_rough, penalties, touching_shift,
  touching_weight,
}

// An ordered category can often take only the tiles in this many blocks.
const few_blocks = 4

// Trades are estimated from penalties that are shifted by this, so that their sums fit 32 bits.
const trade_shift = 6

// A number for each category.
type Lanes = [i32; max_few]

pub type Snapshot {
  choices: [u16; max_few],
  cost: Int,
  pairs: [Lanes; max_few],  // the penalty of each two categories' tiles
}

pub type SmallLayout {
  count: Int where 1 <= it <= max_few,
  now: Snapshot,
  taken: Rough,  // `max_rough` for a tile that's in use or is padding, and otherwise 0

  // These stay the same.
  weights: [Lanes; max_few],         // what each pair's penalty is multiplied by
  others: [[u8; max_few]; max_few],  // for each category, its neighbors and then all the rest
  restricted: u16,                   // a bit for each category that's in an order or is kept

  // For a trade between c and o, `signs[c][k][o]` is 1 if k touches only c, and -1 if only o.
  signs: List<[Lanes; max_few]>,
}

spec fn SmallLayout.chosen(self) -> [Int] { @now.choices[..@count] }

// Whether it has marked just these tiles as taken, and the padding.
spec fn are_taken(taken: Rough, choices: [Int], tile_count: Int) -> Bool {
  every index in 0..padded_count {
    (taken[index] != 0) == (index >= tile_count or choices.has(index))
  }
}

// Whether each of the first few categories has its bit if it's in a step or is kept.
spec fn are_restricted(restricted: u16, count: Int, problem: Problem) -> Bool {
  count <= max_few and every category in 0..count {
    (restricted >> category) & 1 == 1
      or (category < problem.kept.size
        and problem.kept[category] is none
        and every step in problem.steps { step.lighter != category and step.darker != category })
  }
}

spec fn SmallLayout.is_valid(self, problem: Problem) -> Bool {
  problem.allows(@chosen())
    and are_taken(@taken, @chosen(), problem.darknesses.size)
    and are_restricted(@restricted, @count, problem)
}

spec fn SmallLayout.stays_allowed(
  self,
  problem: Problem,
  category: Category,
  before: Change,
  after: Change,
) -> Bool {
  if @is_valid(problem) and category < @count and before.is_allowed(problem, @chosen(), category) {
    after.is_allowed(problem, @chosen(), category)
  }
}

pub SmallLayout is Layout {
  Snapshot = Snapshot

  spec fn tiles(self) -> [Int] { @chosen() }
  spec fn is_sound(self, problem: Problem) -> Bool { @is_valid(problem) }

  spec fn is_sound_snapshot(snapshot: Snapshot, problem: Problem) -> Bool {
    problem.partners.size <= max_few and problem.allows(snapshot.choices[..problem.partners.size])
  }

  fn start(problem: Problem, choices: [TileIndex]) -> SmallLayout { SmallLayout(problem, choices) }

  fn choices(self) -> List<TileIndex> { @now.choices[..@count].map(index => TileIndex(index)) }

  fn cost(self) -> Int { @now.cost }

  fn price(self, problem: Problem, category: Category, to: TileIndex) -> Int? {
    if @owner(to) is some(other) { return @trade_price(problem, category, other) }
    (try @cost_at(problem, category, to)) - @held(problem, category)
  }

  inline fn give(edit self, problem: Problem, category: Category, to: TileIndex, price: Int) {
    from = @now.choices[category]
    @now.cost += price
    if @owner(to) is some(other) {
      @retile(problem, other, from)
    } else {
      (@taken[from], @taken[to]) = (0, max_rough)
    }

    @retile(problem, category, u16(to))
    prove if (old self).is_valid(problem) and problem.can_give((old self).chosen(), category, to) {
      is_after_giving(@chosen(), (old self).chosen(), category, to)
    }

    proof giving_keeps_it_valid(problem, (old self).chosen(), @chosen(), category, to)
  }

  inline fn best_change(edit self, problem: Problem, category: Category) -> Change? {
    var best = Change {}
    if @is_restricted(category) {
      @try_restricted(problem, category, edit best)
    } else {
      @try_free_tiles<block_count>(problem, category, 0, @held(problem, category), none, edit best)
      @try_trades(problem, category, @promising_trades(category, best) | @restricted, edit best)
    }

    best.if_any()
  }

  fn snapshot(self) -> Snapshot { @now }

  inline fn is_at(self, snapshot: Snapshot) -> Bool {
    @now.cost == snapshot.cost and @now.choices == snapshot.choices
  }

  fn restore(edit self, _problem: Problem, snapshot: Snapshot) {
    mark(edit @taken, @now.choices[..@count], 0)
    mark(edit @taken, snapshot.choices[..@count], max_rough)
    @now = snapshot
  }
}

inline fn mark(edit taken: Rough, tiles: [u16], value: u16) {
  claim every index in 0..padded_count {
    taken[index] == if tiles.has(u16(index)) { value } else { (old taken)[index] }
  }

  for each in tiles { taken[each] = value }
}

fn SmallLayout.new(problem: Problem, choices: [TileIndex]) -> SmallLayout {
  claim if problem.allows(choices) { result.is_valid(problem) }

  count = choices.size
  blank = [[i32(0); max_few]; max_few]
  var layout = SmallLayout {
    count,
    now: Snapshot { choices: [0; max_few], cost: 0, pairs: blank },
    taken: [0; padded_count],
    weights: blank,
    others: [[0; max_few]; max_few],
    restricted: 0,
    signs: List.filled(count, blank),
  }

  layout.taken[problem.scores.tile_count()..].fill(max_rough)
  touches = problem.are_partners
  for category, index in choices {
    invariant layout.count == count
      and every i in 0..category { layout.now.choices[i] == choices[i] }
    invariant are_taken(layout.taken, choices[..category], problem.darknesses.size)
    invariant are_restricted(layout.restricted, category, problem)

    layout.taken[index] = max_rough
    layout.retile(problem, Category(category), u16(index))
    if problem.is_ordered(Category(category)) or problem.kept[category] is not none {
      layout.restricted |= u16(1) << category
    }

    others = List.filled_by(count, other => other).filter(other => other != category)
    for at, other in others.sorted_by(other => not touches[category][other]) {
      layout.others[category][at] = u8(other)
      layout.weights[category][other] = if touches[category][other] {
        1 + touching_weight
      } else {
        1
      }

      for third in others {
        sign = Int(touches[category][third]) - Int(touches[other][third])
        if third != other { layout.signs[category][third][other] = i32(sign) }
      }
    }
  }

  layout
}

inline fn SmallLayout.is_restricted(self, category: Category) -> Bool {
  (@restricted >> category) & 1 == 1
}

inline fn SmallLayout.everyone(self) -> u16 { u16((1 << @count) - 1) }

inline fn SmallLayout.owner(self, index: TileIndex) -> Category? {
  claim (result is none) == (@taken[index] == 0)
  claim if result is some(found) {
    (found == max_few or (found < max_few and @now.choices[found] == index))
      and every k in 0..found { @now.choices[k] != index }
  }

  if @taken[index] == 0 { return none }
  owners = masks.bitmask_x16(k => @now.choices[k] == u16(index))
  Category(owners.trailing_zeros())
}

inline fn SmallLayout.retile(edit self, problem: Problem, category: Category, to: u16) {
  claim category < max_few and @now.choices == (old @now.choices).with_item_at(category, to)

  @now.choices[category] = to
  scores = problem.scores.padded_row(to)
  for other in 0..@count {
    penalty = i32(penalties[scores[@now.choices[other]]])
    @now.pairs[category][other] = penalty
    @now.pairs[other][category] = penalty
  }
}

inline fn SmallLayout.steps_at(self, problem: Problem, category: Category, to: Int) -> Int? {
  claim if @is_valid(problem) and category < @count and result is not none {
    problem.can_move(@chosen(), category, to)
  }

  if not @is_restricted(category) { return 0 }
  problem.steps_cost(category, to, other => @now.choices[other])
}

inline fn SmallLayout.own_steps(self, problem: Problem, category: Category) -> Int {
  @steps_at(problem, category, @now.choices[category]) else panic("the choices obey the orders")
}

// What a category's pairs and steps cost now.
inline fn SmallLayout.held(self, problem: Problem, category: Category) -> Int {
  (weights, pairs) = (@weights[category], @now.pairs[category])
  var total = 0
  for k in 0..max_few { total +%= Int(weights[k]) * pairs[k] }
  total + @own_steps(problem, category)
}

// What they would cost on a free tile.
inline fn SmallLayout.cost_at(self, problem: Problem, category: Category, to: TileIndex) -> Int? {
  claim if @is_valid(problem) and category < @count and @taken[to] == 0 and result is not none {
    problem.can_give(@chosen(), category, to)
  }

  var total = try @steps_at(problem, category, to)
  (weights, scores) = (@weights[category], problem.scores.padded_row(to))
  for k in 0..@count {
    total += Int(weights[k]) * penalties[scores[@now.choices[k]]]
  }

  total
}

inline fn SmallLayout.trade_price(self, problem: Problem, one: Category, other: Category) -> Int? {
  claim other < max_few
  claim if @is_valid(problem) and one < @count and other < @count and result is not none {
    problem.can_give(@chosen(), one, @now.choices[other])
  }

  steps = (try @steps_at(problem, one, @now.choices[other]))
    - @own_steps(problem, one)
    + (try @steps_at(problem, other, @now.choices[one]))
    - @own_steps(problem, other)
  (signs, ones, others) = (@signs[one], @now.pairs[one], @now.pairs[other])
  var total = 0
  for k in 0..@count { total += Int(signs[k][other]) * (Int(others[k]) - ones[k]) }
  steps + touching_weight * total
}

// Tries the free tiles in n blocks.
inline fn SmallLayout.try_free_tiles<n>(
  self,
  problem: Problem,
  category: Category,
  first_block: Int,
  held: Int,
  steps: read RoughSteps?,
  edit best: Change,
) {
  require 0 <= first_block <= block_count - n
  claim @stays_allowed(problem, category, old best, best)

  first = block_size * first_block
  var totals = [[u16(0); block_size]; n]
  each_lane(edit totals, (_, at) => @taken[first + at])
  others = @others[category][..@count - 1]
  neighbor_count = problem.partners[category].size
  for other in others[..neighbor_count] {
    row = problem.rough_row(@now.choices[other])
    each_lane(edit totals, (total, at) => total.saturating_add(row[first + at]))
  }

  weight = u16(1 + touching_weight)
  each_lane(edit totals, (total, _) => min(total, max_rough / weight) *% weight)
  for other in others[neighbor_count..] {
    row = problem.rough_row(@now.choices[other])
    each_lane(edit totals, (total, at) => total.saturating_add(row[first + at]))
  }

  if steps is some(rough) {
    extra = rough.extra
    each_lane(edit totals, (total, at) => total.saturating_add(extra[problem.level(first + at)]))
  }

  var least = [max_rough; block_size], bounds = [u16(0); block_size * n]
  for block in 0..n {
    for k in 0..block_size { least[k] = min(least[k], totals[block][k]) }
    for k in 0..block_size { bounds[block_size * block + k] = totals[block][k] }
  }

  room = held - (steps?.least else 0)
  try_lowest<n>(
    first,
    at => bounds[at],
    least_of(least),
    edit best,
    price => (room + price) >> problem.shift,
    to => if @taken[to] == 0 { (try @cost_at(problem, category, to)) - held } else { none },
  )
}

inline fn each_lane<n>(edit totals: [[u16; block_size]; n], update: fn(u16, Int) -> u16) {
  for block in 0..n {
    for k in 0..block_size {
      totals[block][k] = update(totals[block][k], block_size * block + k)
    }
  }
}

// For a category that's in an order or is kept. Steps cost so much that an ordered one usually has
// just a few darknesses to choose from, and a kept one is offered no price for any other tile.
inline fn SmallLayout.try_restricted(
  self,
  problem: Problem,
  category: Category,
  edit best: Change,
) {
  claim @stays_allowed(problem, category, old best, best)

  held = @held(problem, category)
  steps = problem.rough_steps(category, problem.shift, other => @now.choices[other])
  (from, to) =
    problem.tiles_within(steps, u16(min((held - steps.least) >> problem.shift, max_rough)))
  first_block = min(from / block_size, block_count - few_blocks)
  if to <= block_size * (first_block + few_blocks) {
    @try_free_tiles<few_blocks>(problem, category, first_block, held, steps, edit best)
  } else {
    @try_free_tiles<block_count>(problem, category, 0, held, steps, edit best)
  }

  (first, end) = problem.tiles_in_order(category, other => @now.choices[other])
  (low, high) = (u16(first), u16(end))
  between = masks.bitmask_x16(k => (low <= @now.choices[k]) & (@now.choices[k] < high))
  @try_trades(problem, category, between, edit best)
}

// Returns a bit for each category that a trade with might beat the best, leaving steps aside.
inline fn SmallLayout.promising_trades(self, category: Category, best: Change) -> u16 {
  signs = @signs[category]
  var estimates: Lanes = [0; max_few]
  for third in 0..@count {
    own = @now.pairs[third][category]
    for k in 0..max_few {
      estimates[k] +%= signs[third][k] *% ((@now.pairs[third][k] -% own) >> trade_shift)
    }
  }

  // Each term is out by less than 1.
  limit = i32((best.price >> (touching_shift + trade_shift)) + max_few)
  masks.bitmask_x16(k => estimates[k] <= limit)
}

inline fn SmallLayout.try_trades(
  self,
  problem: Problem,
  category: Category,
  candidates: u16,
  edit best: Change,
) {
  claim @stays_allowed(problem, category, old best, best)

  var others = candidates & @everyone() & ~(u16(1) << category)
  while others != 0 {
    invariant @stays_allowed(problem, category, old best, best) and u32(others) >> @count == 0

    other = Category(others.trailing_zeros())
    best.consider(@now.choices[other], @trade_price(problem, category, other))
    others &= others - 1
  }
}
