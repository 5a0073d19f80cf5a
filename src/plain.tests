// Tiles worked out a dot at a time, with no masks, for tests to compare the real code with.
import ./catalog { Pattern }

// Reads a dot of the endless fill that the tile makes.
pub fn dot(tile: u64, x: Int, y: Int) -> Bool {
  (tile >> (63 - 8 * y.floor_mod(8) - x.floor_mod(8))) & 1 == 1
}

pub fn tile_of(is_dark: fn(Int, Int) -> Bool) -> u64 {
  var tile: u64 = 0
  for y in 0..8 {
    for x in 0..8 {
      tile = 2 * tile + if is_dark(x, y) { 1 } else { 0 }
    }
  }

  tile
}

pub fn count_dots(counts: fn(Int, Int) -> Bool) -> Int {
  var count = 0
  for y in 0..8 {
    for x in 0..8 {
      if counts(x, y) { count += 1 }
    }
  }

  count
}

pub fn darkness(tile: u64) -> Int { count_dots((x, y) => dot(tile, x, y)) }

pub fn shifts(tile: u64) -> List<u64> {
  List.filled_by(64, i => tile_of((x, y) => dot(tile, x - i % 8, y - i / 8)))
}

fn edge_shares(tile: u64) -> List<Int> {
  edges = [(1, 0), (0, 1), (1, 1), (-1, 1)].map(((right, down)) => {
    count_dots((x, y) => dot(tile, x, y) != dot(tile, x + right, y + down))
  })

  edges.map(count => if count == 0 { 0 } else { 64 * count / edges.sum() })
}

// The difference between two patterns, as README.md words it.
pub fn score(one: Pattern, other: Pattern) -> Int {
  (first, second) = (one.tile, other.tile)
  (first_shares, second_shares) = (edge_shares(first), edge_shares(second))
  direction = [0, 1, 2, 3].sum(i => (first_shares[i] - second_shares[i]).abs())
  disagreements =
    shifts(first).map(moved => count_dots((x, y) => dot(moved, x, y) != dot(second, x, y)))
  family = if one.family == other.family { 0 } else { 24 }
  (darkness(first) - darkness(second)).abs() + direction / 2 + disagreements.sorted()[0] + family
}

// Reads a bit from a row of a picture, whose leftmost is the highest of its first byte.
pub fn bit(row: [u8], x: Int) -> Bool { (row[x / 8] >> (7 - x % 8)) & 1 == 1 }
