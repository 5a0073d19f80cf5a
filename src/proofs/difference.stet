// Why scoring a block at a time, by masks and with only some of the shifts, gives `score`.
part of difference

proof fn bits_are_dark_count(fill: Tile) {
  claim dark_count(fill) == fill.count_ones()

  tile.bits_are_dots(fill)
}

proof fn bits_are_disagreement(first: Tile, right: Offset, down: Offset, second: Tile) {
  claim disagreement(first, right, down, second)
    == (second ^ shifted(first, right, down)).count_ones()

  unequal = second ^ shifted(first, right, down)
  tile.bits_are_dots(unequal)
  prove every at in 0..dot_count {
    is_dark(unequal, at % 8, at / 8)
      == (fill_is_dark(first, at % 8 + 8 - right, at / 8 + 8 - down)
        != is_dark(second, at % 8, at / 8))
  } by {
    dot_of_difference(first, right, down, second, at % 8, at / 8)
  }
}

proof fn dot_of_difference(
  first: Tile,
  right: Offset,
  down: Offset,
  second: Tile,
  x: Offset,
  y: Offset,
) {
  claim is_dark(second ^ shifted(first, right, down), x, y)
    == (fill_is_dark(first, x + 8 - right, y + 8 - down) != is_dark(second, x, y)) by bits
}

spec fn Profile.describes(self, pattern: Pattern) -> Bool {
  @tile == pattern.tile
    and @family == pattern.family
    and @darkness == dark_count(@tile)
    and @direction[0] == share(@tile, 1, 0)
    and @direction[1] == share(@tile, 0, 1)
    and @direction[2] == share(@tile, 1, 1)
    and @direction[3] == share(@tile, 7, 1)
    and @direction[0] + @direction[1] + @direction[2] + @direction[3] <= dot_count
}

proof fn shares_fit(a: Size, b: Size, c: Size, d: Size) {
  spec total = a + b + c + d

  require total > 0

  claim 64 * a / total + 64 * b / total + 64 * c / total + 64 * d / total <= 64
}

spec fn Block.holds(self, k: Int, profile: Profile) -> Bool {
  0 <= k < block_size
    and @tiles[k] == profile.tile
    and @darkness[k] == profile.darkness
    and @family[k] == Int(profile.family)
    and every step in 0..4 { @direction[step][k] == profile.direction[step] }
}

// What a lane works out, in bytes that wrap. This is its total gap for the first few directions.
spec fn lane_gaps(first: Profile, block: Block, k: Int, count: Int) -> u8 {
  require 0 <= k < block_size, 0 <= count <= 4

  if count == 0 { return 0 }
  lane_gaps(first, block, k, count - 1)
    +% gap(first.direction[count - 1], block.direction[count - 1][k])
}

spec fn lane_score(first: Profile, block: Block, k: Int) -> u8 {
  opaque

  require 0 <= k < block_size

  family_gap: u8 = if Int(first.family) == block.family[k] { 0 } else { family_bonus }
  u8(least_disagreement(first.tile, block.tiles[k], dot_count).clamp(0, 255)) +% (
    gap(u8(first.darkness), block.darkness[k]) +% (lane_gaps(first, block, k, 4) >> 1) +% family_gap
  )
}

spec fn has_scores(scores: ScoreRow, first: Profile, blocks: [Block], count: Int) -> Bool {
  count <= padded_count and count <= block_size * blocks.size and every j in 0..count {
    scores[j] == lane_score(first, blocks[j / block_size], j % block_size)
  }
}

// No byte wraps.
proof fn lane_has_score(
  first: Profile,
  one: Pattern,
  second: Profile,
  other: Pattern,
  block: Block,
  k: Int,
) {
  require first.describes(one), second.describes(other), block.holds(k, second)
  claim lane_score(first, block, k) == score(one, other)

  prove lane_gaps(first, block, k, 4) == direction_gap(one.tile, other.tile) <= 128

  prove every move in 0..dot_count {
    0 <= disagreement(one.tile, move / 8, move % 8, other.tile) <= 64
  }
}

// The 64 moves are numbered down each column in turn.
spec fn moved_by(fill: Tile, move: Int) -> Tile {
  opaque
  if 0 <= move < dot_count { shifted(fill, move / 8, move % 8) } else { fill }
}

// Whether the list has just what the first few moves make of a tile.
spec fn are_some_shifts(shifts: [Tile], fill: Tile, count: Int) -> Bool {
  (every move in 0..count { shifts.has(moved_by(fill, move)) }) and every each in shifts {
    any move in 0..count { each == moved_by(fill, move) }
  }
}

spec fn are_shifts(shifts: [Tile], fill: Tile) -> Bool { are_some_shifts(shifts, fill, dot_count) }

proof fn shifts_add_up(
  fill: Tile,
  right: Offset,
  down: Offset,
  more_right: Offset,
  more_down: Offset,
) {
  claim shifted(shifted(fill, right, down), more_right, more_down)
    == shifted(fill, (right + more_right) % 8, (down + more_down) % 8) by bits
}

proof fn moving_down(fill: Tile, right: Offset, down: Offset) {
  claim shifted(moved_by(fill, side * right), 0, down) == moved_by(fill, side * right + down)
}

// If two moves make the same tile, they still do when both go further.
proof fn equal_moves_stay_equal(fill: Tile, one: Int, other: Int, right: Offset, down: Offset) {
  require 0 <= one < dot_count, 0 <= other < dot_count, moved_by(fill, one) == moved_by(fill, other)
  claim moved_by(fill, 8 * ((one / 8 + right) % 8) + (one % 8 + down) % 8)
    == moved_by(fill, 8 * ((other / 8 + right) % 8) + (other % 8 + down) % 8)

  shifts_add_up(fill, one / 8, one % 8, right, down)
  shifts_add_up(fill, other / 8, other % 8, right, down)
}

// Once a column comes back to its first tile, the rest of it has nothing new.
proof fn rows_repeat(shifts: [Tile], fill: Tile, right: Offset, down: Offset) {
  require down > 0,
    are_some_shifts(shifts, fill, side * right + down),
    moved_by(fill, side * right + down) == moved_by(fill, side * right)
  claim are_some_shifts(shifts, fill, side * right + side)

  prove every later in 0..side { shifts.has(moved_by(fill, side * right + later)) } by {
    row_is_listed(shifts, fill, right, down, later)
  }
}

proof fn row_is_listed(shifts: [Tile], fill: Tile, right: Offset, down: Offset, later: Offset) {
  require down > 0,
    are_some_shifts(shifts, fill, side * right + down),
    moved_by(fill, side * right + down) == moved_by(fill, side * right)
  decreases later
  claim shifts.has(moved_by(fill, side * right + later))

  if later >= down {
    equal_moves_stay_equal(fill, side * right + down, side * right, 0, later - down)
    row_is_listed(shifts, fill, right, down, later - down)
  }
}

// Once a column starts with a tile that's listed, neither it nor a later one has anything new.
proof fn columns_repeat(shifts: [Tile], fill: Tile, right: Offset) {
  require are_some_shifts(shifts, fill, side * right), shifts.has(moved_by(fill, side * right))
  claim are_shifts(shifts, fill)

  prove every earlier in 0..side * right {
    if moved_by(fill, earlier) == moved_by(fill, side * right) {
      every move in 0..dot_count { shifts.has(moved_by(fill, move)) }
    }
  } by {
    prove every move in 0..dot_count { shifts.has(moved_by(fill, move)) } by {
      move_is_listed(shifts, fill, right, earlier, move)
    }
  }
}

proof fn move_is_listed(shifts: [Tile], fill: Tile, right: Offset, earlier: Int, move: Int) {
  require are_some_shifts(shifts, fill, side * right),
    0 <= earlier < side * right,
    0 <= move < dot_count
  require moved_by(fill, earlier) == moved_by(fill, side * right)
  decreases move
  claim shifts.has(moved_by(fill, move))

  if move >= side * right {
    equal_moves_stay_equal(fill, side * right, earlier, move / 8 - right, move % 8)
    move_is_listed(
      shifts,
      fill,
      right,
      earlier,
      8 * (earlier / 8 + move / 8 - right) + (earlier % 8 + move % 8) % 8,
    )
  }
}

spec fn least_unequal(shifts: [Tile], other: Tile) -> Int {
  claim 0 <= result <= dot_count and every each in shifts { result <= (other ^ each).count_ones() }
  claim shifts.is_empty() or any each in shifts { result == (other ^ each).count_ones() }

  last = shifts.last() else return dot_count
  min(least_unequal(shifts[..shifts.size - 1], other), (other ^ last).count_ones())
}

proof fn least_is_of_all_moves(shifts: [Tile], first: Tile, second: Tile, least: Int) {
  require are_shifts(shifts, first), least == least_unequal(shifts, second)
  claim least == least_disagreement(first, second, dot_count)

  prove every move in 0..dot_count {
    disagreement(first, move / 8, move % 8, second) == (second ^ moved_by(first, move)).count_ones()
  } by {
    bits_are_disagreement(first, move / 8, move % 8, second)
  }
}
