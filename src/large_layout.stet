// A layout for many categories. It keeps running totals of their rough penalties, so that asking
// for a category's best tile doesn't visit the others.
import masks
import ./chart { Category }
import ./difference { TileIndex, block_count, block_size, padded_count }
import ./layout { Change, Layout, least_of, try_lowest }
import ./problem { Problem, Rough, most, penalties, touching_shift, touching_weight }

// A total of rough penalties wraps around if it's too large, which leaves it a lower bound, but a
// poor one. Cutting each term off at this makes that rare.
const sparse_cap: u16 = 0x1fff
const dense_cap: u16 = 0x3fff

const nobody = Category.max_value()

// All that's exact about a layout. It's enough to restore one.
pub type Snapshot {
  choices: List<TileIndex>,  // each category's tile
  cost: Int,                 // less what it cost at the start
  crowding: List<Int>,       // for each category, its penalties with all of the others
  local_costs: List<Int>,    // for each category, what its partners and its steps add
}

pub type LargeLayout {
  exact: Snapshot,
  owners: [Category; padded_count],
  rough_crowding: [u32; padded_count],  // for each tile, its penalties with all of the chosen ones
  free_crowding: Rough,  // that over the touching weight, or the most for a tile that's taken
  capped_crowding: Rough,  // the same total of capped terms, kept only if the problem is dense
  pressure: List<Rough>,  // for each category, the capped total for just its partners' tiles
  bounds: Rough,  // scratch space for `best_change`
  free_bounds: Rough,  // and so is this

  // A category is unsettled if it may have a good trade that hasn't been looked at. Two that are
  // both settled have nothing to gain by trading.
  unsettled: [u64; padded_count / 64 + 1],
}

pub LargeLayout is Layout {
  Snapshot = Snapshot

  fn start(problem: Problem, choices: [TileIndex]) -> LargeLayout { LargeLayout(problem, choices) }

  fn choices(self) -> List<TileIndex> { @exact.choices }

  fn cost(self) -> Int { @exact.cost }

  fn price(self, problem: Problem, category: Category, to: TileIndex) -> Int? {
    @exact_price(problem, category, to)
  }

  inline fn give(edit self, problem: Problem, category: Category, to: TileIndex, price: Int) {
    @exact.cost += price
    @move(problem, category, to)
  }

  inline fn best_change(edit self, problem: Problem, category: Category) -> Change? {
    @bound_borders(problem, category)
    var best = Change {}
    @try_free_tiles(problem, category, edit best)
    @try_trades(problem, category, edit best)
    if best.if_any() is none { @unsettled[category / 64] &= ~(u64(1) << (category % 64)) }
    best.if_any()
  }

  fn snapshot(self) -> Snapshot { @exact }

  inline fn is_at(self, snapshot: Snapshot) -> Bool {
    @exact.cost == snapshot.cost and @exact.choices == snapshot.choices
  }

  fn restore(edit self, problem: Problem, snapshot: Snapshot) {
    @take_back(problem, snapshot.choices)
    @exact.cost = snapshot.cost
    @exact.crowding.copy_from(snapshot.crowding)
    @exact.local_costs.copy_from(snapshot.local_costs)
    @unsettled.fill(0)
  }
}

fn LargeLayout.new(problem: Problem, choices: [TileIndex]) -> LargeLayout {
  zeros: Rough = [0; padded_count]
  var layout = LargeLayout {
    exact: Snapshot { choices, cost: 0, crowding: [], local_costs: [] },
    owners: [nobody; padded_count],
    rough_crowding: [0; padded_count],
    free_crowding: zeros,
    capped_crowding: zeros,
    pressure: List.filled(choices.size, zeros),
    bounds: zeros,
    free_bounds: zeros,
    unsettled: [0; padded_count / 64 + 1],
  }

  layout.owners[problem.scores.tile_count()..].fill(0)  // Padding is never free.
  layout.add_everyone(problem)
  layout
}

simd fn LargeLayout.add_everyone(edit self, problem: Problem) {
  zeros: Rough = [0; padded_count]
  for category in 0..@exact.choices.size {
    index = @exact.choices[category]
    @owners[index] = Category(category)
    @move_pressure(problem, Category(category), zeros, problem.rough_pairs[index])
    @move_crowding(problem, zeros, problem.rough_pairs[index])
    @exact.crowding.push(@crowding_at(problem, index))
    local_cost = @local_cost_at(problem, Category(category), index)
    @exact.local_costs.push(local_cost else panic("the choices obey the orders"))
    @unsettle(Category(category))
  }
}

inline fn LargeLayout.exact_price(
  self,
  problem: Problem,
  category: Category,
  to: TileIndex,
) -> Int? {
  from = @exact.choices[category]
  own = (try @local_cost_at(problem, category, to)) - @exact.local_costs[category]
  between = problem.penalty(from, to)
  other = @owners[to]
  if other == nobody {
    crowding = @crowding_at(problem, to) - between - @exact.crowding[category]
    return own + problem.pair_weight() * crowding
  }

  // A trade leaves the same tiles in use. If the two are partners, each one's price counted their
  // pair as gone, but it's still there.
  theirs = (try @local_cost_at(problem, other, from)) - @exact.local_costs[other]
  own + theirs + 2 * Int(problem.are_partners[category][other]) * problem.partner_weight() * between
}

inline fn LargeLayout.crowding_at(self, problem: Problem, index: TileIndex) -> Int {
  scores = problem.scores.rows[index]
  var total = 0
  for chosen in @exact.choices { total += penalties[scores[chosen]] }
  total
}

// What a category's partners and steps would add if it alone moved to this tile.
inline fn LargeLayout.local_cost_at(
  self,
  problem: Problem,
  category: Category,
  to: TileIndex,
) -> Int? {
  cost = try problem.steps_cost(category, to, other => @exact.choices[other])
  scores = problem.scores.rows[to]
  var total = 0
  for partner in problem.partners[category] { total += penalties[scores[@exact.choices[partner]]] }
  cost + problem.partner_weight() * total
}

// Sets `bounds` to a category's rough penalties on each tile, for its borders and its steps.
inline fn LargeLayout.bound_borders(edit self, problem: Problem, category: Category) {
  pressure = @pressure[category]
  if problem.is_dense {
    own = problem.rough_pairs[@exact.choices[category]]
    each_lane(i => {
      @bounds[i] = @capped_crowding[i] -% min(own[i], dense_cap) -% pressure[i]
    })
  } else {
    each_lane(i => { @bounds[i] = pressure[i] })
  }

  problem.each_step(
    category,
    other => @exact.choices[other],
    step => {
      each_lane(i => { @bounds[i] = step.add_to(@bounds[i], i) })
    },
  )
}

inline fn each_lane(visit: fn(TileIndex)) {
  for block in 0..block_count {
    for k in 0..block_size { visit(block_size * block + k) }
  }
}

inline fn LargeLayout.try_free_tiles(
  edit self,
  problem: Problem,
  category: Category,
  edit best: Change,
) {
  own = problem.rough_pairs[@exact.choices[category]]
  var least_in_lane = [most; block_size]
  for block in 0..block_count {
    var bounds = [u16(0); block_size]
    for k in 0..block_size {
      i = block_size * block + k
      bounds[k] =
        @bounds[i].saturating_add(@free_crowding[i].saturating_sub(own[i] >> touching_shift))
    }

    for k in 0..block_size { @free_bounds[block_size * block + k] = bounds[k] }
    for k in 0..block_size { least_in_lane[k] = min(least_in_lane[k], bounds[k]) }
  }

  // The 1 is for rounding `own` down, which took too little off.
  held = problem.pair_weight() * @exact.crowding[category] + @exact.local_costs[category]
  try_lowest<block_count>(
    @free_bounds,
    least_of(least_in_lane),
    edit best,
    price => ((held + price) >> (problem.shift + touching_shift)) + 1,
    (to, edit change) => {
      if @owners[to] == nobody { change.consider(to, @exact_price(problem, category, to)) }
    },
  )
}

inline fn LargeLayout.try_trades(self, problem: Problem, category: Category, edit best: Change) {
  if problem.is_dense {
    @try_trades_if(true, problem, category, edit best)
  } else {
    @try_trades_if(false, problem, category, edit best)
  }
}

inline fn LargeLayout.try_trades_if(
  self,
  is_dense: Bool,
  problem: Problem,
  category: Category,
  edit best: Change,
) {
  from = @exact.choices[category]
  own = problem.rough_pairs[from]
  are_partners = problem.are_partners[category][..]
  held = @border_cost(is_dense, category)
  shift = problem.shift + touching_shift
  @each_rival(category, other => {
    to = @exact.choices[other]
    var bound = Int(@bounds[to])
    if is_dense {
      between = min(own[to], dense_cap)
      bound += @capped_crowding[from] -% between -% @pressure[other][from]
      bound += 2 * Int(not are_partners[other]) * between
    } else {
      bound += @pressure[other][from]
    }

    if bound <= (held + @border_cost(is_dense, other) + best.price) >> shift and other != category {
      best.consider(to, @exact_price(problem, category, to))
    }
  })
}

// What a category's borders and steps cost now.
inline fn LargeLayout.border_cost(self, is_dense: Bool, category: Category) -> Int {
  local_cost = @exact.local_costs[category]
  if is_dense { local_cost + touching_weight * @exact.crowding[category] } else { local_cost }
}

// Visits the categories that this one might gain by trading with.
inline fn LargeLayout.each_rival(self, category: Category, visit: fn(Category)) {
  count = @exact.choices.size
  if @is_unsettled(category) {
    for other in 0..count { visit(Category(other)) }
    return
  }

  for word in 0..count.ceil_div(64) {
    var others = @unsettled[word]
    while others != 0 {
      visit(Category(64 * word + masks.first_set_bit(others)))
      others = masks.clear_first_set_bit(others)
    }
  }
}

inline fn LargeLayout.is_unsettled(self, category: Category) -> Bool {
  (@unsettled[category / 64] >> (category % 64)) & 1 == 1
}

inline fn LargeLayout.unsettle(edit self, category: Category) {
  @unsettled[category / 64] |= u64(1) << (category % 64)
}

simd fn LargeLayout.move(edit self, problem: Problem, category: Category, to: TileIndex) {
  from = @exact.choices[category]
  displaced = @owners[to]
  if displaced == category { return }
  @owners[from] = displaced
  @owners[to] = category
  @retile(problem, category, to)
  if displaced != nobody {
    @retile(problem, displaced, from)
    @exact.crowding.swap(category, displaced)
    @reprice(problem, displaced)
  } else {
    @move_crowding(problem, problem.rough_pairs[from], problem.rough_pairs[to])
    (before, after) = (problem.scores.rows[from][..], problem.scores.rows[to][..])
    var total = 0
    for other, chosen in @exact.choices {
      added = Int(penalties[after[chosen]])
      @exact.crowding[other] += added - penalties[before[chosen]]
      total += added
    }

    @exact.crowding[category] = total
  }

  @reprice(problem, category)
}

inline fn LargeLayout.retile(edit self, problem: Problem, category: Category, to: TileIndex) {
  from = @exact.choices[category]
  @exact.choices[category] = to
  @move_pressure(problem, category, problem.rough_pairs[from], problem.rough_pairs[to])
  for partner in problem.partners[category] {
    chosen = @exact.choices[partner]
    added = problem.penalty(to, chosen) - problem.penalty(from, chosen)
    @exact.local_costs[partner] += problem.partner_weight() * added
    @unsettle(partner)
  }
}

// Works out the local cost afresh for a category that has moved, and for the ends of its steps.
inline fn LargeLayout.reprice(edit self, problem: Problem, category: Category) {
  @reprice_one(problem, category)
  for lighter in problem.just_lighter[category] { @reprice_one(problem, lighter) }
  for darker in problem.just_darker[category] { @reprice_one(problem, darker) }
}

inline fn LargeLayout.reprice_one(edit self, problem: Problem, category: Category) {
  @exact.local_costs[category] = @local_cost_at(problem, category, @exact.choices[category])
    else panic("the caller has checked the orders")
  @unsettle(category)
}

inline fn LargeLayout.move_pressure(
  edit self,
  problem: Problem,
  category: Category,
  before: Rough,
  after: Rough,
) {
  cap = if problem.is_dense { dense_cap } else { sparse_cap }
  var added = [[u16(0); block_size]; block_count]
  for block in 0..block_count {
    for k in 0..block_size {
      i = block_size * block + k
      added[block][k] = min(after[i], cap) -% min(before[i], cap)
    }
  }

  for partner in problem.partners[category] {
    edit pressure = @pressure[partner]
    for block in 0..block_count {
      for k in 0..block_size { pressure[block_size * block + k] +%= added[block][k] }
    }
  }
}

// The owners have to be up to date.
inline fn LargeLayout.move_crowding(edit self, problem: Problem, before: Rough, after: Rough) {
  each_lane(i => {
    total = @rough_crowding[i] +% u32(after[i]) -% u32(before[i])
    @rough_crowding[i] = total
    shifted = if @owners[i] == nobody { min(total >> touching_shift, most) } else { most }
    @free_crowding[i] = u16.wrap(shifted)
  })

  if problem.is_dense {
    each_lane(i => {
      @capped_crowding[i] +%= min(after[i], dense_cap) -% min(before[i], dense_cap)
    })
  }
}

// Each category in turn takes its tile back, as a trade if it's in use. This leaves the costs
// alone.
simd fn LargeLayout.take_back(edit self, problem: Problem, choices: [TileIndex]) {
  for category, to in choices {
    from = @exact.choices[category]
    if from == to { continue }
    displaced = @owners[to]
    @owners[from] = displaced
    @owners[to] = Category(category)
    @exact.choices[category] = to
    (before, after) = (problem.rough_pairs[from], problem.rough_pairs[to])
    @move_pressure(problem, Category(category), before, after)
    if displaced == nobody {
      @move_crowding(problem, before, after)
    } else {
      @exact.choices[displaced] = from
      @move_pressure(problem, displaced, after, before)
    }
  }
}
