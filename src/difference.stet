// Scores how different two tiles look, by counting bits.
import parallel
import ./catalog { Family, Pattern }
import ./tile { Darkness, Tile, darkness, dot_count, shifted, side }

// Counting bits alone would fill a chart with nothing but stripes, since only they have strong
// directions. But the eye tells stripes from dots at least as easily as it tells two slopes apart.
const family_bonus = 24

// The sum of four parts, which `score` describes. Only shifted copies can score 0.
pub type Score = u8

// A table with an entry for each pattern is padded to a whole number of blocks, for vector code.
pub const block_size = 32
pub const block_count = 19
pub const padded_count = block_count * block_size

expect catalog.patterns.size.ceil_div(block_size) == block_count

// A pattern's position in a list of them, such as the catalog.
pub type TileIndex = Int where 0 <= it < padded_count

// A tile's edges are the places where a step goes from light to dark, or from dark to light. This
// holds the share of them, in 64ths, that are met by a step right, down and along each diagonal.
// Stripes have none along their own direction, however thick they are.
type Direction = [u8; 4]

// What scoring needs to know about a tile, worked out once for all the pairs that it's in.
type Profile { tile: Tile, darkness: Darkness, direction: Direction, family: Family }

fn Profile.new(pattern: Pattern) -> Profile {
  Pattern { tile, family } = pattern
  steps = [shifted(tile, 1, 0), shifted(tile, 0, 1), shifted(tile, 1, 1), shifted(tile, 7, 1)]
  edges = steps.map(moved => (tile ^ moved).count_ones())
  total = edges.sum()
  var direction: Direction = [0; 4]
  if total > 0 {  // A blank or solid tile has no edges.
    for i, count in edges { direction[i] = u8(dot_count * count / total) }
  }

  Profile { tile, darkness: darkness(tile), direction, family }
}

// The profiles of a block of patterns, with a column for each field.
type Block {
  tiles: [Tile; block_size] = [0; block_size],
  darkness: [u8; block_size] = [0; block_size],
  direction: [[u8; block_size]; 4] = [[0; block_size]; 4],
  family: [u8; block_size] = [0; block_size],
}

fn Block.new(profiles: [Profile]) -> Block {
  var block = Block {}
  for k, profile in profiles {
    block.tiles[k] = profile.tile
    block.darkness[k] = u8(profile.darkness)
    for step in 0..4 { block.direction[step][k] = profile.direction[step] }
    block.family[k] = u8(Int(profile.family))
  }

  block
}

pub type ScoreRow = [Score; padded_count]

// The score of every pair of patterns in a list. Touching new memory takes as long as scoring does,
// so each row is allocated by the core that fills it.
pub type Scores { rows: List<Box<ScoreRow>> }

pub fn Scores.new(patterns: [Pattern]) -> Scores {
  require patterns.size <= padded_count

  profiles = patterns.map(each => Profile(each))
  blocks = profiles.chunks(block_size).map(some_profiles => Block(some_profiles))
  rows = parallel.map(profiles, profile => {
    var row = Box.of([Score(0); padded_count])
    score_against(profile, blocks, edit row.value)
    row
  })

  Scores { rows }
}

// A tile's scores, with padding that means nothing.
pub inline fn Scores.padded_row(self, index: Int) -> read ScoreRow {
  claim 0 <= index < @tile_count()

  @rows[index].value
}

pub fn Scores.tile_count(self) -> Size { @rows.size }

// Returns the scores of one tile against each tile in the list, in order.
pub fn Scores.row(self, index: Int) -> [Score] { @rows[index].value[..@rows.size] }

simd fn score_against(first: Profile, blocks: [Block], edit scores: ScoreRow) {
  require blocks.size <= block_count

  var shifts: [Tile; dot_count] = [0; dot_count]
  shift_count = list_shifts(first.tile, edit shifts)

  for b, block in blocks {
    var sums = overlap_gaps(shifts[..shift_count], block.tiles)
    var direction_gaps = [u8(0); block_size]
    for step in 0..4 {
      share = first.direction[step]
      for k in 0..block_size { direction_gaps[k] +%= gap(share, block.direction[step][k]) }
    }

    // No part is over 64, so the sum fits in a byte.
    (dots, family) = (u8(first.darkness), u8(Int(first.family)))
    for k in 0..block_size {
      family_gap: u8 = if family == block.family[k] { 0 } else { family_bonus }
      sums[k] +%= gap(dots, block.darkness[k]) +% (direction_gaps[k] >> 1) +% family_gap
    }

    for k in 0..block_size { scores[block_size * b + k] = sums[k] }
  }
}

inline fn gap(one: u8, other: u8) -> u8 { max(one, other) - min(one, other) }

// Lists each different shift of a tile once, and returns how many there are. Most tiles repeat
// within their eight rows or columns, and so have far fewer than 64.
inline fn list_shifts(tile: Tile, edit shifts: [Tile; dot_count]) -> Int {
  var count = 0
  for right in 0..side {
    first_in_column = shifted(tile, right, 0)
    if shifts[..count].has(first_in_column) { break }
    for down in 0..side {
      moved = shifted(first_in_column, 0, down)
      if down > 0 and moved == first_in_column { break }
      shifts[count] = moved
      count += 1
    }
  }

  count
}

// The eye doesn't know where a tile starts, so this counts the dots that still disagree when one
// tile is slid to where it overlaps each of the others best.
inline fn overlap_gaps(shifts: [Tile], others: [Tile; block_size]) -> [u8; block_size] {
  var least = [[u64(dot_count); 8]; 4], tiles = [[Tile(0); 8]; 4]
  for r in 0..4 {
    for k in 0..8 { tiles[r][k] = others[8 * r + k] }
  }

  for moved in shifts {
    for r in 0..4 {
      for k in 0..8 {
        least[r][k] = min(least[r][k], u64((tiles[r][k] ^ moved).count_ones()))
      }
    }
  }

  var gaps = [u8(0); block_size]
  for r in 0..4 {
    for k in 0..8 { gaps[8 * r + k] = u8.wrap(least[r][k]) }
  }

  gaps
}
