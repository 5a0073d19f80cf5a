// Scores how different two tiles look, by counting bits.
import ./catalog { Family, Pattern }
import ./tile { Darkness, Tile, darkness, dot_count, shifted, side }

// Counting bits alone would fill a chart with nothing but stripes, since only they have strong
// directions. But the eye tells stripes from dots at least as easily as it tells two slopes apart.
const family_bonus = 24

// The sum of four parts, which `score` describes. Only shifted copies can score 0.
pub type Score = u16

// A tile's edges are the places where a step goes from light to dark, or from dark to light. This
// holds the share of them, in 64ths, that are met by a step right, down and along each diagonal.
// Stripes have none along their own direction, however thick they are.
type Direction = [u8; 4]

// What scoring needs to know about a tile, worked out once for all the pairs that it's in.
type Profile { tile: Tile, darkness: Darkness, direction: Direction, family: Family }

fn Profile.new(pattern: Pattern) -> Profile {
  Pattern { tile, family } = pattern
  steps = [shifted(tile, 1, 0), shifted(tile, 0, 1), shifted(tile, 1, 1), shifted(tile, 7, 1)]
  edges = steps.map(moved => (tile ^ moved).count_ones())
  total = edges.sum()
  var direction: Direction = [0; 4]
  if total > 0 {  // A blank or solid tile has no edges.
    for i, count in edges { direction[i] = u8(dot_count * count / total) }
  }

  Profile { tile, darkness: darkness(tile), direction, family }
}

// The score of every pair of patterns in a list.
pub type Scores { pub readonly tile_count: Size, rows: List<List<Score>> }

pub fn Scores.new(patterns: [Pattern]) -> Scores {
  profiles = patterns.map(each => Profile(each))
  Scores {
    tile_count: patterns.size,
    rows: profiles.map(profile => score_against(profile, profiles)),
  }
}

// Returns the scores of one tile against each tile in the list, in order.
pub fn Scores.row(self, index: Int) -> [Score] { @rows[index] }

simd fn score_against(first: Profile, others: [Profile]) -> List<Score> {
  var shifts: [Tile; dot_count] = [0; dot_count]
  for i in 0..dot_count { shifts[i] = shifted(first.tile, i % side, i / side) }

  var scores = List.filled(others.size, Score(0))
  for i, second in others { scores[i] = score(first, shifts, second) }
  scores
}

inline fn score(first: Profile, first_shifts: [Tile; dot_count], second: Profile) -> Score {
  darkness_gap = (first.darkness - second.darkness).abs()

  var direction_gap = 0
  for i in 0..4 {
    direction_gap += (Int(first.direction[i]) - second.direction[i]).abs()
  }

  // The eye doesn't know where a tile starts, so this counts the dots that still disagree when one
  // tile is slid to where it overlaps the other best.
  var overlap_gap: u32 = dot_count
  for moved in first_shifts {
    overlap_gap = min(overlap_gap, u32((moved ^ second.tile).count_ones()))
  }

  family_gap = if first.family == second.family { 0 } else { family_bonus }
  Score(darkness_gap + direction_gap / 2 + overlap_gap + family_gap)
}
