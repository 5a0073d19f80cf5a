// An assignment of tiles to categories, and what it costs. The search tries to lower that cost.
// There's one kind for a few categories and another for many, and they give the same answers.
//
// Prices are exact, but few are worked out. Rough totals of 16 bits give a lower bound on the price
// of every tile at once, and only a tile whose bound could beat the best so far is priced. A bound
// that's too low costs time, and never changes an answer.
import masks
import ./chart { Category }
import ./difference { TileIndex, block_size, padded_count }
import ./problem { Problem, Rough, max_rough }

pub trait Layout {
  // Enough to restore it.
  type Snapshot: Owned + Copy

  // Each category's tile.
  spec tiles(self) -> [Int]

  // Whether its tiles are valid for the problem, and its records of them agree.
  spec is_sound(self, problem: Problem) -> Bool
  spec is_sound_snapshot(snapshot: Self.Snapshot, problem: Problem) -> Bool

  // The choices are each category's tile. They have to be ones that the problem allows.
  start(problem: Problem, choices: [TileIndex]) -> Self
    claim if problem.allows(choices) { result.is_sound(problem) }

  choices(self) -> List<TileIndex>
    claim every problem: Problem {
      if @is_sound(problem) { problem.allows(result) }
    }

  // This is less what it cost at the start.
  cost(self) -> Int

  // Returns what `give` would add to the cost, or none if it would break an order or move a kept
  // tile.
  price(self, problem: Problem, category: Category, to: TileIndex) -> Int?
    claim if @is_sound(problem)
        and category < problem.partners.size
        and to < problem.darknesses.size
        and result is not none {
          problem.can_give(@tiles(), category, to)
        }

  // Gives a tile to a category, at the price that was found for that. If another category had it,
  // the two trade tiles.
  give(edit self, problem: Problem, category: Category, to: TileIndex, price: Int)
    claim if (old self).is_sound(problem) and problem.can_give((old self).tiles(), category, to) {
      @is_sound(problem)
    }

  // Returns the tile that would lower the cost most if this category had it, if any would.
  best_change(edit self, problem: Problem, category: Category) -> Change?
    claim if (old self).is_sound(problem) { @is_sound(problem) }
    claim if (old self).is_sound(problem)
        and category < problem.partners.size
        and result is some(change) {
          problem.can_give(@tiles(), category, change.to)
        }

  snapshot(self) -> Self.Snapshot
    claim every problem: Problem {
      if @is_sound(problem) { Self.is_sound_snapshot(result, problem) }
    }

  is_at(self, snapshot: Self.Snapshot) -> Bool

  // The snapshot has to be of a layout in which no category had a better tile.
  restore(edit self, problem: Problem, snapshot: Self.Snapshot)
    claim if (old self).is_sound(problem) and Self.is_sound_snapshot(snapshot, problem) {
      @is_sound(problem)
    }
}

// The best change so far. The default is beaten by any that lowers the cost.
pub data Change { to: Int = padded_count, price: Int = -1 }

// Whether it's the default, or else would keep the choices valid.
pub spec fn Change.is_allowed(self, problem: Problem, choices: [Int], category: Category) -> Bool {
  @to >= padded_count or problem.can_give(choices, category, @to)
}

// Of two changes with one price, the earlier tile is the better.
pub inline fn Change.consider(edit self, to: TileIndex, offer: Int?) {
  price = offer else return
  if price < @price or (price == @price and to < @to) { (@to, @price) = (to, price) }
}

pub inline fn Change.if_any(self) -> Change? {
  if @to < padded_count { self } else { none }
}

// Of the n blocks of tiles from `first_tile` on, prices those whose bounds could beat the best
// change. The lowest go first, since their prices usually rule out all the rest. `highest_useful`
// turns a price into a bound.
pub inline fn try_lowest<n>(
  first_tile: Int,
  bound_at: fn(Int) -> u16,
  least: u16,
  edit best: Change,
  highest_useful: fn(Int) -> Int,
  price_of: fn(TileIndex) -> Int?,
) {
  claim best.to == old best.to or (0 <= best.to < padded_count and price_of(best.to) is not none)

  var low = Int(least), width = 4 + (Int(least) >> 7)
  loop {
    high = min(min(low + width, highest_useful(best.price)), max_rough)
    if low > high { return }
    (first, span) = (u16(low), u16(high - low))
    each_where<n>(
      at => bound_at(at) -% first <= span,
      at => best.consider(first_tile + at, price_of(first_tile + at)),
    )

    (low, width) = (high + 1, 4 * width)
  }
}

// Tests each lane of n blocks, and then visits those that passed.
pub inline fn each_where<n>(passes: fn(Int) -> Bool, visit: fn(Int)) {
  var found = [u32(0); n]
  for block in 0..n {
    found[block] = masks.bitmask_x32(k => passes(block_size * block + k))
  }

  each_bit(found, visit)
}

// Visits each set bit. The only branch that's hard to predict ends the loop.
pub inline fn each_bit<n>(set: [u32; n], visit: fn(Int)) {
  var words = set, left: u32 = 0
  for word in 0..n { left |= u32(words[word] != 0) << word }
  while left != 0 {
    word = left.trailing_zeros()
    bits = words[word]
    rest = bits & (bits -% 1)
    words[word] = rest
    left &= left -% u32(rest == 0)
    visit(32 * word + bits.trailing_zeros())
  }
}

pub inline fn least_of(lanes: [u16; block_size]) -> u16 {
  var least = max_rough
  for k in 0..block_size { least = min(least, lanes[k]) }
  least
}
