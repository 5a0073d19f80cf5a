// What a chart's tiles cost, which stays the same during a search.
//
// Every pair of categories costs a penalty that rises steeply as their tiles get more alike, so
// the worst pair matters most. A pair that touches costs many times more, and so does a step of an
// order that adds few dark dots.
import parallel
import ./chart { Category }
import ./difference { Score, Scores, TileIndex, padded_count }
import ./order { Step }
import ./tile { Darkness, dot_count }

// At this weight, touching tiles need about twice the score of others to cost as little.
pub const touching_shift = 4
pub const touching_weight = 1 << touching_shift

// A step of an order is priced like a touching pair that scores this much for each dot it adds.
const score_per_dot = 5

fn penalty(score: Int) -> u32 { u32((1 << 44) / (score + 8).pow(4)) }

// Only a tile with itself scores 0, and that costs nothing.
pub const penalties: [u32; 256] = penalties_by_score()

fn penalties_by_score() -> [u32; 256] {
  var by_score = [u32(0); 256]
  for score in 1..256 { by_score[score] = penalty(score) }
  by_score
}

// By the number of dots that a step adds.
pub const step_costs: List<Int> =
  List.filled_by(dot_count + 1, dots => touching_weight * Int(step_penalty(dots)))

fn step_penalty(dots: Int) -> Int { (1 << 44) / (score_per_dot * dots + 8).pow(4) }

// A penalty for each tile, in units of `1 << Problem.shift`. Each is rounded down, and cut off at
// the most that fits, so it's a lower bound.
pub type Rough = [u16; padded_count]

type Shift = Int where 0 <= it <= 20

pub type Problem {
  pub readonly scores: read Scores,
  pub readonly levels: [u16; padded_count],  // each tile's darkness

  // A category's partners are the ones that it touches. But where most pairs touch, it's quicker to
  // count them all as touching and then take off the rest, so those are the partners instead.
  pub readonly is_dense: Bool,
  pub readonly partners: List<List<Category>>,
  pub readonly are_partners: List<List<Bool>>,
  pub readonly just_lighter: List<List<Category>>,
  pub readonly just_darker: List<List<Category>>,

  pub readonly shift: Shift,
  pub readonly rough_pairs: List<Rough>,  // for each tile, its penalty with every other
  pub readonly rough_steps: List<Rough>,  // for each darkness, the penalty of a step from or to it
}

pub fn Problem.new(
  levels: [Darkness],
  scores: Scores,
  neighbors: [List<Category>],
  steps: [Step],
) -> Problem {
  require scores.tile_count() == levels.size

  count = neighbors.size
  is_dense = 2 * neighbors.sum(others => others.size) > count * (count - 1)
  var are_partners = List.filled(count, List.filled(count, is_dense))
  for category, others in neighbors {
    are_partners[category][category] = false
    for other in others { are_partners[category][other] = not is_dense }
  }

  everyone = List.filled_by(count, category => Category(category))
  partners = if is_dense {
    are_partners.map(row => everyone.filter(other => row[other]))
  } else {
    neighbors.list()
  }

  var just_lighter = List.filled(count, List<Category>())
  var just_darker = List.filled(count, List<Category>())
  for step in steps {
    just_lighter[step.darker].push(step.lighter)
    just_darker[step.lighter].push(step.darker)
  }

  var padded_levels = [u16(0); padded_count]
  for index, level in levels { padded_levels[index] = u16(level) }

  // More categories make for larger totals. Any shift would give the same answers.
  shift = Shift(count.bit_width() + 6)
  var rough_by_score = [u16(0); 256]
  for score, exact in penalties { rough_by_score[score] = roughly(exact, shift) }
  Problem {
    scores,
    levels: padded_levels,
    is_dense,
    partners,
    are_partners,
    just_lighter,
    just_darker,
    shift,
    rough_pairs: parallel.map(scores.rows, row => rough_row(row, rough_by_score)),
    rough_steps: if steps.is_empty() { [] } else { rough_steps(padded_levels, shift) },
  }
}

fn roughly(exact: Int, shift: Shift) -> u16 { u16(min(exact >> shift, u16.max_value())) }

fn rough_row(scores: [Score; padded_count], by_score: [u16; 256]) -> Rough {
  var row: Rough = [0; padded_count]
  for index, score in scores { row[index] = by_score[score] }
  row
}

fn rough_steps(levels: [u16; padded_count], shift: Shift) -> List<Rough> {
  by_dots = step_costs.map(cost => roughly(cost / touching_weight, shift))
  List.filled_by(dot_count + 1, level => {
    var row: Rough = [0; padded_count]
    for index, other in levels { row[index] = by_dots[(level - other).abs()] }
    row
  })
}

pub inline fn Problem.penalty(self, one: TileIndex, other: TileIndex) -> Int {
  penalties[@scores.rows[one][other]]
}

// What any pair's penalty is multiplied by, and what's added to that for partners.
pub inline fn Problem.pair_weight(self) -> Int {
  if @is_dense { 1 + touching_weight } else { 1 }
}

pub inline fn Problem.partner_weight(self) -> Int {
  if @is_dense { -touching_weight } else { touching_weight }
}
