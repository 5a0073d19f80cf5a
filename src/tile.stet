// An 8 by 8 fill pattern in one word, and the ways to move it.

pub const side = 8
pub const dot_count = side * side

// Each byte is a row, and a set bit is a dark dot. The highest bit is the top left dot, so a tile
// in hex reads like the picture does: 0xff00_0000_0000_0000 is a line along the top.
pub type Tile = u64

// A column, a row or a distance within a tile.
pub type Offset = Int where 0 <= it < side

// A number of dark dots.
pub type Darkness = Int where 0 <= it <= dot_count

// Multiplying a byte by this repeats it in all eight rows.
pub const every_row: u64 = 0x0101_0101_0101_0101

// The meaning of a tile, a dot at a time. The claims below say that the masks agree with it.
pub spec fn is_dark(tile: Tile, x: Int, y: Int) -> Bool {
  0 <= x < 8 and 0 <= y < 8 and (tile >> (63 - 8 * y - x)) & 1 == 1
}

// A dot of the endless fill that the tile makes, when it's laid from the picture's corner.
pub spec fn fill_is_dark(tile: Tile, x: Int, y: Int) -> Bool { is_dark(tile, x % 8, y % 8) }

pub inline fn darkness(tile: Tile) -> Darkness { tile.count_ones() }

// Counts the places in a tile where something is true.
pub spec fn count_dots(counts: fn(Int, Int) -> Bool) -> Int {
  range_list(0, dot_count).count(at => counts(at % 8, at / 8))
}

pub proof fn bits_are_dots(tile: Tile) {
  claim tile.count_ones() == count_dots((x, y) => is_dark(tile, x, y))

  prove every n in 1..=64 {
    (tile >> (64 - n)).count_ones() == range_list(0, n).count(at => is_dark(tile, at % 8, at / 8))
  } by {
    if n > 1 {
      one_more_bit(tile >> (64 - n))
      prove tile >> (64 - n) >> 1 == tile >> (65 - n)
    }
  }
}

proof fn one_more_bit(word: u64) {
  claim word.count_ones() == (word >> 1).count_ones() + Int(word & 1) by bits
}

// Moves the pattern right and down. What leaves by one edge comes back by the opposite one.
pub inline fn shifted(tile: Tile, right: Offset, down: Offset) -> Tile {
  claim every x in 0..8 {
    every y in 0..8 {
      is_dark(result, (x + right) % 8, (y + down) % 8) == is_dark(tile, x, y)
    }
  } by bits

  claim result.count_ones() == tile.count_ones() by bits

  staying = every_row * (u64(0xff) >> right)
  moved = ((tile >> right) & staying) | ((tile <<% (side - right)) & ~staying)
  moved.rotate_right(side * down)
}

// Swaps left and right.
pub fn mirrored(tile: Tile) -> Tile {
  claim every x in 0..8 {
    every y in 0..8 { is_dark(result, 7 - x, y) == is_dark(tile, x, y) }
  } by bits

  tile.reverse_bits().swap_bytes()
}

// Turns the pattern a quarter turn clockwise.
pub fn rotated(tile: Tile) -> Tile {
  claim every x in 0..8 {
    every y in 0..8 { is_dark(result, 7 - y, x) == is_dark(tile, x, y) }
  } by bits

  // Turning it upside down and then swapping rows with columns comes to the same thing. The swap
  // trades single dots across the diagonal, then blocks of 2 by 2, and then blocks of 4 by 4.
  dots = trade_bits(tile.swap_bytes(), 0x00aa_00aa_00aa_00aa, 7)
  blocks = trade_bits(dots, 0x0000_cccc_0000_cccc, 14)
  trade_bits(blocks, 0x0000_0000_f0f0_f0f0, 28)
}

// Swaps each bit in the mask with the one that's `distance` above it.
inline fn trade_bits(word: u64, mask: u64, distance: Int) -> u64 {
  require 0 <= distance < 64

  unequal = (word ^ (word >> distance)) & mask
  word ^ unequal ^ (unequal <<% distance)
}

// Whether the two tiles make the same fill, apart from where it starts.
pub fn is_shifted_copy(first: Tile, second: Tile) -> Bool {
  claim result == any right in 0..8 {
    any down in 0..8 { shifted(first, right, down) == second }
  }

  if darkness(first) != darkness(second) { return false }
  for right in 0..side {
    for down in 0..side {
      if shifted(first, right, down) == second { return true }
    }
  }

  false
}

pub proof fn being_a_copy_is_mutual(first: Tile, second: Tile) {
  require is_shifted_copy(first, second)
  claim is_shifted_copy(second, first)

  prove every right in 0..8 {
    every down in 0..8 {
      shifted(shifted(first, right, down), (8 - right) % 8, (8 - down) % 8) == first
    }
  } by bits
}

// Returns the one shift of this tile that stands for all of them, which is the greatest.
pub fn canonical(tile: Tile) -> Tile {
  var greatest = tile
  for right in 0..side {
    for down in 0..side { greatest = max(greatest, shifted(tile, right, down)) }
  }

  greatest
}
