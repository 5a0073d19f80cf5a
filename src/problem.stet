// What a chart's tiles cost, which stays the same during a search.
//
// Every pair of categories costs a penalty that rises steeply as their tiles get more alike, so
// the worst pair matters most. A pair that touches costs many times more, and so does a step of an
// order that adds few dark dots.
import masks
import parallel
import cpu/simd512
import ./assignment { is_after_giving, is_valid, keeps }
import ./chart { Category }
import ./difference { ScoreRow, Scores, TileIndex, block_count, block_size, padded_count }
import ./order { Orders, Step, is_listed }
import ./tile { Darkness, dot_count }

// At this weight, touching tiles need about twice the score of others to cost as little.
pub const touching_shift = 4
pub const touching_weight = 1 << touching_shift

// A step of an order is priced like a touching pair that scores this much for each dot it adds.
const score_per_dot = 5

fn penalty(score: Int) -> u32 { u32((1 << 44) / (score + 8).pow(4)) }

// Only a tile with itself scores 0, and that costs nothing.
pub const penalties: [u32; 256] = penalties_by_score()

fn penalties_by_score() -> [u32; 256] {
  var by_score = [u32(0); 256]
  for score in 1..256 { by_score[score] = penalty(score) }
  by_score
}

// By the number of dots that a step adds.
const step_costs: List<Int> =
  List.filled_by(dot_count + 1, dots => touching_weight * Int(step_penalty(dots)))

fn step_penalty(dots: Int) -> Int { (1 << 44) / (score_per_dot * dots + 8).pow(4) }

// No tile is solid, so there are this many darknesses.
const level_count = dot_count

// More than any step's penalty, and little enough that two can be added.
const broken: u32 = 0x7fff_ffff

// A step's penalty as its darker or its lighter end moves, with the other held at the middle.
const rising_penalties: List<u32> =
  List.filled_by(2 * level_count, at => bound_for(at - level_count))

const falling_penalties: List<u32> =
  List.filled_by(2 * level_count, at => bound_for(level_count - at))

fn bound_for(dots: Int) -> u32 {
  if dots > 0 { u32(step_penalty(dots)) } else { broken }
}

// A penalty for each tile, in units of `1 << Problem.shift`. Each is rounded down, and cut off at
// `max_rough`, so it's a lower bound.
pub type Rough = [u16; padded_count]

// The highest rough penalty that fits.
pub const max_rough = u16.max_value()

// A problem with up to this many categories is for a SmallLayout, and any other for a LargeLayout.
pub const max_few = 16

// Each tile's darkness.
type Levels = [u16; padded_count]

type Shift = Int where 0 <= it <= 20

pub type Problem {
  pub readonly scores: read Scores,
  pub readonly is_small: Bool,
  levels: Levels,
  level_starts: List<Int>,  // for each darkness, the number of tiles that are lighter

  // A category's partners are the ones that it touches. But where most pairs touch, it's quicker to
  // count them all as touching and then take off the rest, so those are the partners instead.
  pub readonly is_dense: Bool,
  pub readonly partners: List<List<Category>>,
  pub readonly are_partners: List<List<Bool>>,
  pub readonly just_lighter: List<List<Category>>,
  pub readonly just_darker: List<List<Category>>,

  pub readonly kept: List<Int?>,         // for each category, any tile that it has to keep
  pub readonly movable: List<Category>,  // the ones that have none

  pub readonly shift: Shift,
  rough_pairs: List<Box<Rough>>,  // for each tile, its penalty with every other

  // What it was made from.
  pub readonly darknesses: ProofOnly<List<Darkness>>,
  pub readonly steps: ProofOnly<List<Step>>,
}
  claim @darknesses.size == @scores.tile_count() <= padded_count
  claim every index, darkness in @darknesses { @levels[index] == darkness }
  claim @just_lighter.size == @just_darker.size == @partners.size == @kept.size
  claim every category in @movable { category < @partners.size }
  claim every step in @steps { is_listed(step, @just_lighter, @just_darker) }

pub spec fn Problem.allows(self, choices: [Int]) -> Bool {
  choices.size == @partners.size
    and keeps(choices, @kept)
    and is_valid(choices, @darknesses, @steps)
}

pub spec fn Problem.is_lighter(self, one: Int, other: Int) -> Bool {
  0 <= one < padded_count and 0 <= other < padded_count and @levels[one] < @levels[other]
}

// Whether the category has no other tile to keep.
pub spec fn Problem.may_have(self, category: Int, index: Int) -> Bool {
  0 <= category < @kept.size and (@kept[category] is none or @kept[category] == index)
}

// Whether a category may have this tile, and its steps would hold if it alone moved there.
pub spec fn Problem.can_move(self, choices: [Int], category: Int, to: Int) -> Bool {
  @may_have(category, to) and every step in @steps {
    (step.darker != category or @is_lighter(choices.get(step.lighter) else -1, to))
      and (step.lighter != category or @is_lighter(to, choices.get(step.darker) else -1))
  }
}

// The same, for it and for any category that it would trade with.
pub spec fn Problem.can_give(self, choices: [Int], category: Int, to: Int) -> Bool {
  0 <= category < choices.size
    and 0 <= to < @darknesses.size
    and @can_move(choices, category, to)
    and every other in 0..choices.size {
      choices[other] != to or @can_move(choices, other, choices[category])
    }
}

pub proof fn giving_keeps_it_valid(
  problem: Problem,
  before: [Int],
  after: [Int],
  category: Int,
  to: Int,
) {
  claim if problem.allows(before)
      and problem.can_give(before, category, to)
      and is_after_giving(after, before, category, to) {
    problem.allows(after)
  }
}

pub fn Problem.new(
  levels: [Darkness],
  scores: Scores,
  neighbors: [List<Category>],
  orders: Orders,
  kept: [Int?],
  may_be_small: Bool = true,
) -> Problem {
  require scores.tile_count() == levels.size,
    kept.size == neighbors.size == orders.headroom.size,
    levels.is_sorted(),
    levels.all(level => level < level_count)
  claim result.darknesses == levels
    and result.steps == orders.steps
    and result.kept == kept
    and result.partners.size == neighbors.size

  count = neighbors.size
  touch_count = neighbors.sum(others => others.size)
  is_small = may_be_small and count <= max_few
  is_dense = not is_small and 2 * touch_count > count * (count - 1)
  var are_partners = List.filled(count, List.filled(count, is_dense))
  for category, others in neighbors {
    are_partners[category][category] = false
    for other in others { are_partners[category][other] = not is_dense }
  }

  everyone = List.filled_by(count, category => Category(category))
  partners = if is_dense {
    are_partners.map(row => everyone.filter(other => row[other]))
  } else {
    neighbors.list()
  }

  var padded_levels = [u16(0); padded_count]
  for index, level in levels { padded_levels[index] = u16(level) }

  shift = choose_shift(is_small, count, touch_count, orders.steps.size)
  var rough_by_score = [u16(0); 256]
  for score, exact in penalties { rough_by_score[score] = roughly(exact, shift) }
  rough_pairs = parallel.filled_by(levels.size, index => {
    var row = Box.of([u16(0); padded_count])
    look_up(scores.padded_row(index), rough_by_score, edit row.value)
    row
  })

  Problem {
    scores,
    is_small,
    levels: padded_levels,
    level_starts: List.filled_by(
      dot_count + 2,
      level => levels.partition_point(other => other < level),
    ),
    is_dense,
    partners,
    are_partners,
    just_lighter: orders.just_lighter,
    just_darker: orders.just_darker,
    kept,
    movable: everyone.filter(category => kept[category] is none),
    shift,
    rough_pairs,
    darknesses: proof_only(levels),
    steps: proof_only(orders.steps),
  }
}

// Any shift gives the same answers. But one that's too high makes the bounds loose, and one that's
// too low cuts them off. These numbers come from timing charts of each kind.
fn choose_shift(is_small: Bool, count: Int, touch_count: Int, step_count: Int) -> Shift {
  // An order forces alike tiles together.
  if is_small {
    return Shift(count.bit_width() + if step_count > 0 { 9 } else { 6 })
  }

  // As the catalog is used up, neighbors have to settle for tiles that are more alike.
  usual_border = 600_000 + count.pow(3) / 100
  usual_total = 100_000 * count + usual_border * touch_count / count
  Shift(min(usual_total.bit_width() - 13, 17))
}

fn roughly(exact: Int, shift: Shift) -> u16 { u16(min(exact >> shift, max_rough)) }

// A vector can look up 64 entries at once, so this tries each quarter of the table.
simd fn look_up(scores: ScoreRow, by_score: [u16; 256], edit row: Rough) {
  simd512.enable()
  var quarters = [[u16(0); 64]; 4]
  for q in 0..4 {
    for k in 0..64 { quarters[q][k] = by_score[64 * q + k] }
  }

  for block in 0..block_count {
    for k in 0..block_size {
      score = u16(scores[block_size * block + k])
      at = score & 63
      low = if score < 64 { quarters[0][at] } else { quarters[1][at] }
      high = if score < 192 { quarters[2][at] } else { quarters[3][at] }
      row[block_size * block + k] = if score < 128 { low } else { high }
    }
  }
}

pub inline fn Problem.rough_row(self, index: Int) -> read Rough { @rough_pairs[index].value }

pub inline fn Problem.penalty(self, one: TileIndex, other: TileIndex) -> Int {
  penalties[@scores.padded_row(one)[other]]
}

// What any pair's penalty is multiplied by, and what's added to that for partners.
pub inline fn Problem.pair_weight(self) -> Int {
  if @is_dense { 1 + touching_weight } else { 1 }
}

pub inline fn Problem.partner_weight(self) -> Int {
  if @is_dense { -touching_weight } else { touching_weight }
}

pub fn Problem.is_ordered(self, category: Category) -> Bool {
  claim result or every step in @steps { step.lighter != category and step.darker != category }

  not (@just_lighter[category].is_empty() and @just_darker[category].is_empty())
}

// What a category's steps would cost if it alone moved to this tile, or none if that would break
// one or give up a kept tile.
pub inline fn Problem.steps_cost(
  self,
  category: Category,
  to: TileIndex,
  tile_of: fn(Category) -> Int,
) -> Int? {
  claim if result is not none {
    @may_have(category, to) and every step in @steps {
      (step.darker != category or @is_lighter(tile_of(step.lighter), to))
        and (step.lighter != category or @is_lighter(to, tile_of(step.darker)))
    }
  }

  if @kept[category] is some(own) and own != to { return none }

  var cost = 0
  for lighter in @just_lighter[category] {
    dots = Int(@levels[to]) - @levels[tile_of(lighter)]
    if dots <= 0 { return none }
    cost += step_costs[dots]
  }

  for darker in @just_darker[category] {
    dots = Int(@levels[tile_of(darker)]) - @levels[to]
    if dots <= 0 { return none }
    cost += step_costs[dots]
  }

  cost
}

// Returns the start and the end of the tiles that a category could move to.
pub inline fn Problem.tiles_in_order(
  self,
  category: Category,
  tile_of: fn(Category) -> Int,
) -> (Int, Int) {
  var first = 0, end = padded_count
  for lighter in @just_lighter[category] {
    first = max(first, @level_starts[Int(@levels[tile_of(lighter)]) + 1])
  }

  for darker in @just_darker[category] { end = min(end, @level_starts[@levels[tile_of(darker)]]) }
  (first, end)
}

// A category's steps at each darkness. The least that they can cost is exact, and the rest is
// rough.
pub data RoughSteps { least: Int, extra: [u16; level_count] }

// The unit is `1 << shift`. A darkness that would break a step only looks very costly.
pub inline fn Problem.rough_steps(
  self,
  category: Category,
  shift: Int,
  tile_of: fn(Category) -> Int,
) -> RoughSteps {
  require touching_shift <= shift < 32

  var totals = [u32(0); level_count]
  for lighter in @just_lighter[category] {
    step = rising_penalties[level_count - @levels[tile_of(lighter)]..][..level_count]
    for level in 0..level_count { totals[level] = min(totals[level] +% step[level], broken) }
  }

  for darker in @just_darker[category] {
    step = falling_penalties[level_count - @levels[tile_of(darker)]..][..level_count]
    for level in 0..level_count { totals[level] = min(totals[level] +% step[level], broken) }
  }

  var least = broken, extra = [u16(0); level_count]
  for level in 0..level_count { least = min(least, totals[level]) }
  for level in 0..level_count {
    extra[level] = u16.wrap(min((totals[level] -% least) >> (shift - touching_shift), max_rough))
  }

  RoughSteps { least: touching_weight * Int(least), extra }
}

pub inline fn Problem.level(self, index: TileIndex) -> u16 { @levels[index] & (level_count - 1) }

// Returns the start and the end of the tiles whose rough steps are at most the limit.
pub inline fn Problem.tiles_within(self, steps: RoughSteps, limit: u16) -> (Int, Int) {
  within = masks.bitmask_x64(level => steps.extra[level] <= limit)
  (@level_starts[within.trailing_zeros()], @level_starts[level_count - within.leading_zeros()])
}
