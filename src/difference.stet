// Scores how different two tiles look, by counting bits.
part proofs/difference

import parallel
import ./catalog { Family, Pattern }
import ./tile {
  Darkness, Offset, Tile, count_dots, darkness, dot_count, fill_is_dark, is_dark, shifted, side,
}

// Counting bits alone would fill a chart with nothing but stripes, since only they have strong
// directions. But the eye tells stripes from dots at least as easily as it tells two slopes apart.
const family_bonus = 24

// The sum of four parts, which `score` describes. Only shifted copies can score 0.
pub type Score = u8

// The meaning of a score, a dot at a time, as README.md words it.
pub spec fn score(one: Pattern, other: Pattern) -> Int {
  opaque

  (first, second) = (one.tile, other.tile)
  (dark_count(first) - dark_count(second)).abs()
    + direction_gap(first, second) / 2
    + least_disagreement(first, second, dot_count)
    + if one.family == other.family { 0 } else { 24 }
}

spec fn dark_count(tile: Tile) -> Int {
  opaque
  count_dots((x, y) => is_dark(tile, x, y))
}

spec fn direction_gap(first: Tile, second: Tile) -> Int {
  (share(first, 1, 0) - share(second, 1, 0)).abs()
    + (share(first, 0, 1) - share(second, 0, 1)).abs()
    + (share(first, 1, 1) - share(second, 1, 1)).abs()
    + (share(first, 7, 1) - share(second, 7, 1)).abs()
}

// The share of a tile's edges that one step meets, in 64ths. Seven to the right is one to the left.
spec fn share(tile: Tile, right: Offset, down: Offset) -> Int {
  opaque
  total = disagreement(tile, 1, 0, tile)
    + disagreement(tile, 0, 1, tile)
    + disagreement(tile, 1, 1, tile)
    + disagreement(tile, 7, 1, tile)
  if total == 0 { 0 } else { 64 * disagreement(tile, right, down, tile) / total }
}

// The dots of the second tile that differ from the first's, once that has been moved.
spec fn disagreement(first: Tile, right: Offset, down: Offset, second: Tile) -> Int {
  opaque
  count_dots((x, y) => fill_is_dark(first, x + 8 - right, y + 8 - down) != is_dark(second, x, y))
}

// The least of those, for the first `count` of the 64 moves.
spec fn least_disagreement(first: Tile, second: Tile, count: Int) -> Int {
  require 1 <= count <= dot_count
  claim every move in 0..count { result <= disagreement(first, move / 8, move % 8, second) }
  claim any move in 0..count { result == disagreement(first, move / 8, move % 8, second) }

  last = disagreement(first, (count - 1) / 8, (count - 1) % 8, second)
  if count == 1 { last } else { min(last, least_disagreement(first, second, count - 1)) }
}

// A table with an entry for each pattern is padded to a whole number of blocks, for vector code.
pub const block_size = 32
pub const block_count = 19
pub const padded_count = block_count * block_size

expect catalog.patterns.size.ceil_div(block_size) == block_count

// A pattern's position in a list of them, such as the catalog.
pub type TileIndex = Int where 0 <= it < padded_count

// A tile's edges are the places where a step goes from light to dark, or from dark to light. This
// holds the share of them, in 64ths, that are met by a step right, down and along each diagonal.
// Stripes have none along their own direction, however thick they are.
type Direction = [u8; 4]

// What scoring needs to know about a tile, worked out once for all the pairs that it's in.
type Profile { tile: Tile, darkness: Darkness, direction: Direction, family: Family }

fn Profile.new(pattern: Pattern) -> Profile {
  claim result.describes(pattern)

  Pattern { tile, family } = pattern
  edges = [
    edge_count(tile, 1, 0),
    edge_count(tile, 0, 1),
    edge_count(tile, 1, 1),
    edge_count(tile, 7, 1),
  ]
  total = edges[0] + edges[1] + edges[2] + edges[3]
  proof {
    bits_are_dark_count(tile)
    if total > 0 { shares_fit(edges[0], edges[1], edges[2], edges[3]) }
  }

  var direction: Direction = [0; 4]
  if total > 0 {  // A blank or solid tile has no edges.
    for i, count in edges { direction[i] = u8(dot_count * count / total) }
  }

  Profile { tile, darkness: darkness(tile), direction, family }
}

fn edge_count(tile: Tile, right: Offset, down: Offset) -> Size {
  claim result == disagreement(tile, right, down, tile)

  proof bits_are_disagreement(tile, right, down, tile)
  (tile ^ shifted(tile, right, down)).count_ones()
}

// The profiles of a block of patterns, with a column for each field.
type Block {
  tiles: [Tile; block_size] = [0; block_size],
  darkness: [u8; block_size] = [0; block_size],
  direction: [[u8; block_size]; 4] = [[0; block_size]; 4],
  family: [u8; block_size] = [0; block_size],
}

fn Block.new(profiles: [Profile]) -> Block {
  claim every k, profile in profiles { result.holds(k, profile) }

  var block = Block {}
  for k, profile in profiles {
    block.tiles[k] = profile.tile
    block.darkness[k] = u8(profile.darkness)
    for step in 0..4 { block.direction[step][k] = profile.direction[step] }
    block.family[k] = u8(Int(profile.family))
  }

  block
}

pub type ScoreRow = [Score; padded_count]

// The score of every pair of patterns in a list. Touching new memory takes as long as scoring does,
// so each row is allocated by the core that fills it.
pub type Scores { rows: List<Box<ScoreRow>> }

pub fn Scores.new(patterns: [Pattern]) -> Scores {
  require patterns.size <= padded_count
  claim result.tile_count() == patterns.size
  claim every i, one in patterns {
    every j, other in patterns { result.row(i)[j] == score(one, other) }
  }

  profiles = patterns.map(each => Profile(each))
  blocks = List.filled_by(
    profiles.size.ceil_div(block_size),
    b => Block(profiles[block_size * b..].first_items(block_size)),
  )
  rows = parallel.map(profiles, profile => row_of_scores(profile, blocks))
  prove every i in 0..patterns.size {
    every j in 0..patterns.size { rows[i].value[j] == score(patterns[i], patterns[j]) }
  } by {
    lane_has_score(
      profiles[i],
      patterns[i],
      profiles[j],
      patterns[j],
      blocks[j / block_size],
      j % block_size,
    )
  }

  Scores { rows }
}

inline fn row_of_scores(first: Profile, blocks: [Block]) -> Box<ScoreRow> {
  claim has_scores(result.value, first, blocks, block_size * blocks.size)

  var row = Box.of([Score(0); padded_count])
  score_against(first, blocks, edit row.value)
  row
}

// A tile's scores, with padding that means nothing.
pub inline fn Scores.padded_row(self, index: Int) -> read ScoreRow {
  claim 0 <= index < @tile_count()

  @rows[index].value
}

pub fn Scores.tile_count(self) -> Size { @rows.size }

// Returns the scores of one tile against each tile in the list, in order.
pub fn Scores.row(self, index: Int) -> [Score] { @rows[index].value[..@rows.size] }

simd fn score_against(first: Profile, blocks: [Block], edit scores: ScoreRow) {
  require blocks.size <= block_count
  claim has_scores(scores, first, blocks, block_size * blocks.size)

  var shifts: [Tile; dot_count] = [0; dot_count]
  shift_count = list_shifts(first.tile, edit shifts)

  for b, block in blocks {
    sums = score_block(first, shifts[..shift_count], block)
    for k in 0..block_size { scores[block_size * b + k] = sums[k] }
  }
}

inline fn score_block(first: Profile, shifts: [Tile], block: Block) -> [Score; block_size] {
  proved require are_shifts(shifts, first.tile)
  claim every k in 0..block_size { result[k] == lane_score(first, block, k) }

  var sums = overlap_gaps(shifts, block.tiles)
  prove every k in 0..block_size {
    sums[k] == least_disagreement(first.tile, block.tiles[k], dot_count)
  } by {
    least_is_of_all_moves(shifts, first.tile, block.tiles[k], sums[k])
  }

  var direction_gaps = [u8(0); block_size]
  for step in 0..4 {
    invariant every j in 0..block_size { direction_gaps[j] == lane_gaps(first, block, j, step) }

    own = first.direction[step]
    for k in 0..block_size { direction_gaps[k] +%= gap(own, block.direction[step][k]) }
  }

  // No part is over 64, so the sum fits in a byte.
  (dots, family) = (u8(first.darkness), u8(Int(first.family)))
  for k in 0..block_size {
    family_gap: u8 = if family == block.family[k] { 0 } else { family_bonus }
    sums[k] +%= gap(dots, block.darkness[k]) +% (direction_gaps[k] >> 1) +% family_gap
  }

  sums
}

inline fn gap(one: u8, other: u8) -> u8 { max(one, other) - min(one, other) }

// Lists each different shift of a tile once, and returns how many there are. Most tiles repeat
// within their eight rows or columns, and so have far fewer than 64.
inline fn list_shifts(tile: Tile, edit shifts: [Tile; dot_count]) -> Int {
  claim 0 <= result <= dot_count and are_shifts(shifts[..result], tile)

  // The list has what the moves so far make of the tile, and each break skips only repeats.
  var count = 0
  for right in 0..side {
    invariant 0 <= count <= side * right and are_some_shifts(shifts[..count], tile, side * right)

    first_in_column = shifted(tile, right, 0)
    if shifts[..count].has(first_in_column) {
      proof columns_repeat(shifts[..count], tile, right)
      break
    }

    spec start = count
    for down in 0..side {
      invariant count == start + down
        and are_some_shifts(shifts[..count], tile, side * right + down)

      moved = shifted(first_in_column, 0, down)
      proof moving_down(tile, right, down)
      if down > 0 and moved == first_in_column {
        proof rows_repeat(shifts[..count], tile, right, down)
        break
      }

      shifts[count] = moved
      count += 1
    }
  }

  count
}

// The eye doesn't know where a tile starts, so this counts the dots that still disagree when one
// tile is slid to where it overlaps each of the others best.
inline fn overlap_gaps(shifts: [Tile], others: [Tile; block_size]) -> [u8; block_size] {
  claim every k in 0..block_size { result[k] == least_unequal(shifts, others[k]) }

  var least = [[u64(dot_count); 8]; 4], tiles = [[Tile(0); 8]; 4]
  for r in 0..4 {
    for k in 0..8 { tiles[r][k] = others[8 * r + k] }
  }

  prove every i in 0..4 {
    every j in 0..8 { tiles[i][j] == others[8 * i + j] }
  }

  for done, moved in shifts {
    invariant every i in 0..4 {
      every j in 0..8 { least[i][j] == least_unequal(shifts[..done], tiles[i][j]) }
    }

    spec before = least
    for r in 0..4 {
      invariant every i in 0..4 {
        every j in 0..8 {
          least[i][j]
            == if i < r {
              min(before[i][j], u64((tiles[i][j] ^ moved).count_ones()))
            } else {
              before[i][j]
            }
        }
      }

      for k in 0..8 {
        invariant every i in 0..4 {
          every j in 0..8 {
            least[i][j]
              == if i < r or (i == r and j < k) {
                min(before[i][j], u64((tiles[i][j] ^ moved).count_ones()))
              } else {
                before[i][j]
              }
          }
        }

        least[r][k] = min(least[r][k], u64((tiles[r][k] ^ moved).count_ones()))
      }
    }
  }

  var gaps = [u8(0); block_size]
  for r in 0..4 {
    for k in 0..8 {
      invariant every j in 0..8 * r + k { gaps[j] == least[j / 8][j % 8] }

      gaps[8 * r + k] = u8.wrap(least[r][k])
    }
  }

  gaps
}
