// A layout for many categories. It keeps running totals of their rough penalties, so that asking
// for a category's best tile doesn't visit the others.
//
// A category's borders are its penalties with the ones that it touches, and with its steps.
import masks
import ./assignment { are_apart, is_after_giving }
import ./chart { Category }
import ./difference { TileIndex, block_count, block_size, padded_count }
import ./layout { Change, Layout, each_bit, least_of, try_lowest }
import ./problem {
  Problem, Rough, max_rough, giving_keeps_it_valid, penalties, touching_shift, touching_weight,
}

// A total of rough penalties wraps around if it's too large, which leaves it a lower bound, but a
// poor one. Cutting each term off at this makes that rare.
const sparse_cap: u16 = 0x1fff
const dense_cap: u16 = 0x3fff

// A zone is this many blocks of tiles. Its tiles are alike in darkness, and so in what they cost.
const zone_blocks = 4
const zone_count = 5

const nobody = Category.max_value()

// A bit for each tile.
type TileSet = [u32; block_count]

// The part of a layout that's quicker to copy than to work out again.
pub type Snapshot {
  choices: List<TileIndex>,  // each category's tile
  cost: Int,                 // less what it cost at the start
  crowding: List<Int>,       // for each category, its penalties with all of the others
  local_costs: List<Int>,    // for each category, what its partners and its steps add

  // These are for the owner of each tile that's taken, in the units of a bound: at least its local
  // cost, and its least pressure in each zone. A dense problem doesn't use them.
  ceilings: Rough,
  floors: [Rough; zone_count],
}

pub type LargeLayout {
  now: Snapshot,
  owners: [Category; padded_count],
  taken: TileSet,

  // For each tile, its rough penalties with all of the chosen ones.
  rough_crowding: [u32; padded_count],
  free_crowding: Rough,    // that over the touching weight, or `max_rough` for a tile that's taken
  capped_crowding: Rough,  // the same total of capped terms, kept only if the problem is dense
  pressure: List<Rough>,   // for each category, the capped total for just its partners' tiles
  bounds: Rough,           // scratch space for `best_change`

  // A tile is unsettled if its owner may have a good trade that hasn't been looked at. Two that are
  // both settled have nothing to gain by trading.
  unsettled: TileSet,
}

// Whether each real tile's owner is the category that has it, if any does.
spec fn are_owners(owners: [Category], choices: [Int], tile_count: Int) -> Bool {
  tile_count <= owners.size
    and choices.size < nobody
    and (every category, index in choices { 0 <= index < tile_count and owners[index] == category })
    and every index in 0..tile_count {
      owners[index] == nobody or choices.get(owners[index]) == index
    }
}

spec fn LargeLayout.is_valid(self, problem: Problem) -> Bool {
  problem.allows(@now.choices) and are_owners(@owners, @now.choices, problem.darknesses.size)
}

pub LargeLayout is Layout {
  Snapshot = Snapshot

  spec fn tiles(self) -> [Int] { @now.choices }
  spec fn is_sound(self, problem: Problem) -> Bool { @is_valid(problem) }

  spec fn is_sound_snapshot(snapshot: Snapshot, problem: Problem) -> Bool {
    problem.allows(snapshot.choices)
  }

  fn start(problem: Problem, choices: [TileIndex]) -> LargeLayout { LargeLayout(problem, choices) }

  fn choices(self) -> List<TileIndex> { @now.choices }

  fn cost(self) -> Int { @now.cost }

  fn price(self, problem: Problem, category: Category, to: TileIndex) -> Int? {
    @exact_price(problem, category, to)
  }

  inline fn give(edit self, problem: Problem, category: Category, to: TileIndex, price: Int) {
    @now.cost += price
    @move(problem, category, to)

    // A price was found only if the steps of both categories would hold.
    proof giving_keeps_it_valid(problem, old @now.choices, @now.choices, category, to)
  }

  inline fn best_change(edit self, problem: Problem, category: Category) -> Change? {
    is_just_pressure = not problem.is_dense and not problem.is_ordered(category)
    if not is_just_pressure { @bound_borders(problem, category) }
    borders = if is_just_pressure { @pressure[category][..] } else { @bounds[..] }
    var best = Change {}
    @try_free_tiles(problem, category, borders, edit best)
    if problem.is_dense {
      @try_dense_trades(problem, category, borders, edit best)
    } else {
      @try_sparse_trades(problem, category, borders, edit best)
    }

    if best.if_any() is none { remove(edit @unsettled, @now.choices[category]) }
    best.if_any()
  }

  fn snapshot(self) -> Snapshot { @now }

  inline fn is_at(self, snapshot: Snapshot) -> Bool {
    @now.cost == snapshot.cost and @now.choices == snapshot.choices
  }

  fn restore(edit self, problem: Problem, snapshot: Snapshot) {
    @take_back(problem, snapshot.choices)
    @now.cost = snapshot.cost
    @now.crowding.copy_from(snapshot.crowding)
    @now.local_costs.copy_from(snapshot.local_costs)
    @now.ceilings = snapshot.ceilings
    @now.floors = snapshot.floors
    @unsettled.fill(0)
  }
}

fn LargeLayout.new(problem: Problem, choices: [TileIndex]) -> LargeLayout {
  claim if problem.allows(choices) { result.is_valid(problem) }

  proof if problem.allows(choices) {
    pigeonhole_in_range(choices, index => index, 0, padded_count)
  }

  zeros: Rough = [0; padded_count]
  var layout = LargeLayout {
    now: Snapshot {
      choices,
      cost: 0,
      crowding: [],
      local_costs: [],
      ceilings: zeros,
      floors: [zeros; zone_count],
    },
    owners: [nobody; padded_count],
    rough_crowding: [0; padded_count],
    free_crowding: zeros,
    capped_crowding: zeros,
    pressure: List.filled(choices.size, zeros),
    bounds: zeros,
    taken: [0; block_count],
    unsettled: [0; block_count],
  }

  layout.owners[problem.scores.tile_count()..].fill(0)  // Padding is never free.
  layout.add_everyone(problem)
  layout
}

simd fn LargeLayout.add_everyone(edit self, problem: Problem) {
  proved require every index in 0..problem.darknesses.size { @owners[index] == nobody }
  claim @now.choices == old @now.choices
  claim if are_apart(@now.choices, problem.darknesses.size) and @now.choices.size < nobody {
    are_owners(@owners, @now.choices, problem.darknesses.size)
  }

  zeros: Rough = [0; padded_count]
  for category in 0..@now.choices.size {
    index = @now.choices[category]
    @owners[index] = Category(category)
    add(edit @taken, index)
    @move_pressure(problem, Category(category), zeros, problem.rough_row(index))
    @move_crowding(problem, zeros, problem.rough_row(index))
    @now.crowding.push(@crowding_at(problem, index))
    local_cost = @local_cost_at(problem, Category(category), index)
    @now.local_costs.push(local_cost else panic("the choices obey the orders"))
    @unsettle(problem, Category(category))
  }

  for category in 0..@now.choices.size { @find_floors(Category(category)) }
}

inline fn LargeLayout.exact_price(
  self,
  problem: Problem,
  category: Category,
  to: TileIndex,
) -> Int? {
  claim if @is_valid(problem) and result is not none {
    problem.can_give(@now.choices, category, to)
  }

  from = @now.choices[category]
  own = (try @local_cost_at(problem, category, to)) - @now.local_costs[category]
  between = problem.penalty(from, to)
  other = @owners[to]
  if other == nobody {
    crowding = @crowding_at(problem, to) - between - @now.crowding[category]
    return own + problem.pair_weight() * crowding
  }

  // A trade leaves the same tiles in use. If the two are partners, each one's price counted their
  // pair as gone, but it's still there.
  theirs = (try @local_cost_at(problem, other, from)) - @now.local_costs[other]
  own + theirs + 2 * Int(problem.are_partners[category][other]) * problem.partner_weight() * between
}

inline fn LargeLayout.crowding_at(self, problem: Problem, index: TileIndex) -> Int {
  scores = problem.scores.padded_row(index)
  var total = 0
  for chosen in @now.choices { total += penalties[scores[chosen]] }
  total
}

// What a category's partners and steps would add if it alone moved to this tile.
inline fn LargeLayout.local_cost_at(
  self,
  problem: Problem,
  category: Category,
  to: TileIndex,
) -> Int? {
  claim if result is not none {
    to < problem.darknesses.size and problem.can_move(@now.choices, category, to)
  }

  cost = try problem.steps_cost(category, to, other => @now.choices[other])
  scores = problem.scores.padded_row(to)
  var total = 0
  for partner in problem.partners[category] { total += penalties[scores[@now.choices[partner]]] }
  cost + problem.partner_weight() * total
}

// Sets `bounds` to a category's rough penalties on each tile, for its borders and its steps.
inline fn LargeLayout.bound_borders(edit self, problem: Problem, category: Category) {
  pressure = @pressure[category]
  if problem.is_dense {
    own = problem.rough_row(@now.choices[category])
    each_lane(i => {
      @bounds[i] = @capped_crowding[i] -% min(own[i], dense_cap) -% pressure[i]
    })
  } else {
    each_lane(i => { @bounds[i] = pressure[i] })
  }

  if problem.is_ordered(category) {
    steps = problem.rough_steps(category, unit_shift(problem), other => @now.choices[other])
    (extra, least) = (steps.extra, u16(min(steps.least >> unit_shift(problem), max_rough)))
    each_lane(i => {
      @bounds[i] = @bounds[i].saturating_add(least).saturating_add(extra[problem.level(i)])
    })
  }
}

// Bounds leave out the touching weight.
inline fn unit_shift(problem: Problem) -> Int { problem.shift + touching_shift }

inline fn each_lane(visit: fn(TileIndex)) {
  for block in 0..block_count {
    for k in 0..block_size { visit(block_size * block + k) }
  }
}

spec fn LargeLayout.stays_allowed(
  self,
  problem: Problem,
  category: Category,
  before: Change,
  after: Change,
) -> Bool {
  if @is_valid(problem) and before.is_allowed(problem, @now.choices, category) {
    after.is_allowed(problem, @now.choices, category)
  }
}

inline fn LargeLayout.try_free_tiles(
  self,
  problem: Problem,
  category: Category,
  borders: [u16],
  edit best: Change,
) {
  require borders.size == padded_count
  claim @stays_allowed(problem, category, old best, best)

  own = problem.rough_row(@now.choices[category])
  var least = [max_rough; block_size]
  for block in 0..block_count {
    for k in 0..block_size {
      i = block_size * block + k
      least[k] = min(least[k], free_bound(borders[i], @free_crowding[i], own[i]))
    }
  }

  // The 1 is for rounding `own` down, which took too little off.
  held = problem.pair_weight() * @now.crowding[category] + @now.local_costs[category]
  try_lowest<block_count>(
    0,
    i => free_bound(borders[i], @free_crowding[i], own[i]),
    least_of(least),
    edit best,
    price => ((held + price) >> unit_shift(problem)) + 1,
    to => if @owners[to] == nobody { @exact_price(problem, category, to) } else { none },
  )
}

// A category that moves no longer crowds the other tiles from where it was.
inline fn free_bound(borders: u16, crowding: u16, own: u16) -> u16 {
  borders.saturating_add(crowding.saturating_sub(own >> touching_shift))
}

inline fn LargeLayout.try_sparse_trades(
  self,
  problem: Problem,
  category: Category,
  borders: [u16],
  edit best: Change,
) {
  require borders.size == padded_count
  claim @stays_allowed(problem, category, old best, best)

  (from, held) = (@now.choices[category], @now.local_costs[category])
  limit = u16(((held + best.price) >> unit_shift(problem)).clamp(0, max_rough))
  worth_trying = if has(@unsettled, from) { @taken[..] } else { @unsettled[..] }
  floors = @now.floors[from / (zone_blocks * block_size)]
  var rivals: TileSet = [0; block_count]
  for block in 0..block_count {
    rivals[block] = worth_trying[block] & masks.bitmask_x32(k => {
      i = block_size * block + k
      borders[i].saturating_add(floors[i]).saturating_sub(@now.ceilings[i]) <= limit
    })
  }

  each_bit(rivals, to => {
    other = @owners[to]
    bound = Int(borders[to]) + @pressure[other][from]
    if bound <= (held + @now.local_costs[other] + best.price) >> unit_shift(problem)
        and to != from {
      best.consider(to, @exact_price(problem, category, to))
    }
  })
}

inline fn LargeLayout.try_dense_trades(
  self,
  problem: Problem,
  category: Category,
  borders: [u16],
  edit best: Change,
) {
  require borders.size == padded_count
  claim @stays_allowed(problem, category, old best, best)

  from = @now.choices[category]
  (own, are_partners) = (problem.rough_row(from), problem.are_partners[category][..])
  held = @dense_borders(category)
  @each_rival(from, (other, to) => {
    between = min(own[to], dense_cap)
    theirs = @capped_crowding[from] -% between -% @pressure[other][from]
    bound = Int(borders[to]) + theirs + 2 * Int(not are_partners[other]) * between
    if bound <= (held + @dense_borders(other) + best.price) >> unit_shift(problem) and to != from {
      best.consider(to, @exact_price(problem, category, to))
    }
  })
}

// What a category's borders and steps cost now.
inline fn LargeLayout.dense_borders(self, category: Category) -> Int {
  @now.local_costs[category] + touching_weight * @now.crowding[category]
}

// Visits the categories that the owner of this tile might gain by trading with, and their tiles.
inline fn LargeLayout.each_rival(self, index: TileIndex, visit: fn(Category, TileIndex)) {
  if has(@unsettled, index) {
    for other, to in @now.choices { visit(Category(other), to) }
  } else {
    each_bit(@unsettled, to => visit(@owners[to], to))
  }
}

inline fn LargeLayout.unsettle(edit self, problem: Problem, category: Category) {
  index = @now.choices[category]
  add(edit @unsettled, index)
  ceiling = (@now.local_costs[category] >> unit_shift(problem)) + 1
  @now.ceilings[index] = u16(ceiling.clamp(0, max_rough))
}

inline fn LargeLayout.find_floors(edit self, category: Category) {
  (pressure, index) = (@pressure[category], @now.choices[category])
  for zone in 0..zone_count {
    var least = [max_rough; block_size]
    for block in zone_blocks * zone..min(zone_blocks * (zone + 1), block_count) {
      for k in 0..block_size { least[k] = min(least[k], pressure[block_size * block + k]) }
    }

    @now.floors[zone][index] = least_of(least)
  }
}

inline fn has(set: TileSet, index: TileIndex) -> Bool { (set[index / 32] >> (index % 32)) & 1 == 1 }
inline fn add(edit set: TileSet, index: TileIndex) { set[index / 32] |= u32(1) << (index % 32) }

inline fn remove(edit set: TileSet, index: TileIndex) {
  set[index / 32] &= ~(u32(1) << (index % 32))
}

// Swaps the owners of a tile that's taken and of any other, and returns who had the other.
inline fn LargeLayout.exchange(edit self, from: TileIndex, to: TileIndex) -> Category {
  claim every tile_count in to + 1..=padded_count {
    if are_owners(old @owners, old @now.choices, tile_count) and from < tile_count {
      are_owners(@owners, @now.choices, tile_count)
        and is_after_giving(@now.choices, old @now.choices, (old @owners)[from], to)
    }
  }

  displaced = @owners[to]
  @now.choices[@owners[from]] = to
  @owners.swap(from, to)
  if displaced == nobody {
    remove(edit @taken, from)
    remove(edit @unsettled, from)
    add(edit @taken, to)
  } else {
    @now.choices[displaced] = from
  }

  displaced
}

simd fn LargeLayout.move(edit self, problem: Problem, category: Category, to: TileIndex) {
  claim if (old self).is_valid(problem) and to < problem.darknesses.size {
    are_owners(@owners, @now.choices, problem.darknesses.size)
      and is_after_giving(@now.choices, old @now.choices, category, to)
  }

  from = @now.choices[category]
  if from == to { return }
  displaced = @exchange(from, to)
  for edit floors in @now.floors { floors.swap(from, to) }
  @tell_partners(problem, category, from, to)
  if displaced != nobody {
    @tell_partners(problem, displaced, to, from)
    @now.crowding.swap(category, displaced)
    @reprice(problem, displaced)
  } else {
    @move_crowding(problem, problem.rough_row(from), problem.rough_row(to))
    (before, after) = (problem.scores.padded_row(from)[..], problem.scores.padded_row(to)[..])
    var total = 0
    for other, chosen in @now.choices {
      added = Int(penalties[after[chosen]])
      @now.crowding[other] += added - penalties[before[chosen]]
      total += added
    }

    @now.crowding[category] = total
  }

  @reprice(problem, category)
}

inline fn LargeLayout.tell_partners(
  edit self,
  problem: Problem,
  category: Category,
  from: TileIndex,
  to: TileIndex,
) {
  @move_pressure(problem, category, problem.rough_row(from), problem.rough_row(to))
  for partner in problem.partners[category] {
    chosen = @now.choices[partner]
    added = problem.penalty(to, chosen) - problem.penalty(from, chosen)
    @now.local_costs[partner] += problem.partner_weight() * added
    @unsettle(problem, partner)
    if not problem.is_dense { @find_floors(partner) }
  }
}

// Works out the local cost afresh for a category that has moved, and for the ends of its steps.
inline fn LargeLayout.reprice(edit self, problem: Problem, category: Category) {
  @reprice_one(problem, category)
  for lighter in problem.just_lighter[category] { @reprice_one(problem, lighter) }
  for darker in problem.just_darker[category] { @reprice_one(problem, darker) }
}

inline fn LargeLayout.reprice_one(edit self, problem: Problem, category: Category) {
  @now.local_costs[category] = @local_cost_at(problem, category, @now.choices[category])
    else panic("the caller has checked the orders")
  @unsettle(problem, category)
}

inline fn LargeLayout.move_pressure(
  edit self,
  problem: Problem,
  category: Category,
  before: Rough,
  after: Rough,
) {
  cap = if problem.is_dense { dense_cap } else { sparse_cap }
  var added = [[u16(0); block_size]; block_count]
  for block in 0..block_count {
    for k in 0..block_size {
      i = block_size * block + k
      added[block][k] = min(after[i], cap) -% min(before[i], cap)
    }
  }

  for partner in problem.partners[category] {
    edit pressure = @pressure[partner]
    for block in 0..block_count {
      for k in 0..block_size { pressure[block_size * block + k] +%= added[block][k] }
    }
  }
}

// The owners have to be up to date.
inline fn LargeLayout.move_crowding(edit self, problem: Problem, before: Rough, after: Rough) {
  each_lane(i => {
    total = @rough_crowding[i] +% u32(after[i]) -% u32(before[i])
    @rough_crowding[i] = total
    shifted = if @owners[i] == nobody { min(total >> touching_shift, max_rough) } else { max_rough }
    @free_crowding[i] = u16.wrap(shifted)
  })

  if problem.is_dense {
    each_lane(i => {
      @capped_crowding[i] +%= min(after[i], dense_cap) -% min(before[i], dense_cap)
    })
  }
}

// Each category in turn takes its tile back, as a trade if it's in use. This leaves the costs
// alone.
simd fn LargeLayout.take_back(edit self, problem: Problem, choices: [TileIndex]) {
  spec are_valid = (old self).is_valid(problem) and problem.allows(choices)
  claim if are_valid {
    @now.choices == choices and are_owners(@owners, choices, problem.darknesses.size)
  }

  for category, to in choices {
    invariant if are_valid {
      are_owners(@owners, @now.choices, problem.darknesses.size)
        and @now.choices.size == choices.size
        and every i in 0..category { @now.choices[i] == choices[i] }
    }

    from = @now.choices[category]
    if from == to { continue }
    displaced = @exchange(from, to)
    (before, after) = (problem.rough_row(from), problem.rough_row(to))
    @move_pressure(problem, Category(category), before, after)
    if displaced == nobody {
      @move_crowding(problem, before, after)
    } else {
      @move_pressure(problem, displaced, after, before)
    }
  }
}
