// Gives each category its own tile in a way that obeys the orders, for the search to start from.
//
// `hand_out` gives the tiles away from light to dark, and spreads each step by the Room above it.
// The first pass finds whether the orders fit, and measures each Room as if no other order wanted
// the dark tiles. For several orders, a second pass shares those tiles out, and measures again.
import ./assignment { is_valid, keeps }
import ./catalog
import ./order { Orders, Step }
import ./tile { Darkness }

// Some categories of the orders, each a step darker than the last, that it found no tiles for.
pub data NoRoom { stretch: List<Int> }

// Takes the darkness of each tile, in rising order, and the index of any tile that a category has
// to keep. Only a kept tile may be darker than `max_dark`, which orders are spread up to. Returns
// the index of each category's tile.
pub fn assign(levels: [Darkness], orders: Orders, kept: [Int?], max_dark: Darkness) -> List<Int> {
  require levels.is_sorted(), kept.size == orders.headroom.size
  claim if succeeds {
    keeps(result, kept) and is_valid(result, levels, orders.steps)
  }

  request = Request { levels, orders, kept, max_dark }
  fitted = request.fit()
  if orders.are_several() { request.spread_again(fitted) } else { fitted }
}

// What `assign` was given.
type Request { levels: [Darkness], orders: read Orders, kept: [Int?], max_dark: Darkness }
  claim @levels.is_sorted()

spec fn Request.is_met_by(self, choices: [Int]) -> Bool {
  keeps(choices, @kept) and is_valid(choices, @levels, @orders.steps)
}

// The search is slow to spread out a long order that starts bunched up, so try wide gaps first.
fn Request.fit(self) -> List<Int> {
  claim if succeeds { @is_met_by(result) }

  rooms = @rooms_if_alone()
  for max_gap in reverse 2..=catalog.darkest - catalog.lightest {
    return @hand_out(rooms, max_gap) catch _ { continue }
  }

  @hand_out(rooms, max_gap: 1)
}

// Several orders may have counted on the same dark tiles, and so fitted only with narrow gaps.
fn Request.spread_again(self, fitted: [Int]) -> List<Int> {
  claim @is_met_by(result)

  rooms = @rooms_up_to(@reserve_dark_tiles(fitted))
  @hand_out(rooms) catch _ { panic("each category has its reserved tile to fall back on") }
}

// How dark a category may get. It counts on a tile at the level `limit`, which leaves a darker one
// for each category above it. A step to it is spread evenly along the tightest of its climbs.
type Room { limit: Int, climbs: List<Climb> }

// A way up an order, which has `step_count` more steps and ends no darker than `top`.
type Climb { top: Int, step_count: Size }

// The same climbs, for a category that's one step lighter.
fn Room.climbs_from_below(self) -> List<Climb> {
  @climbs.map(climb => Climb { ..climb, step_count: climb.step_count + 1 })
}

// The dots that a step from this level to the room's category should add.
fn Room.even_gap(self, level: Darkness, max_dark: Darkness) -> Int {
  var gap = @limit - level
  for climb in @climbs {
    gap = min(gap, (climb.top - level) / (climb.step_count + 1))

    // A climb may end at a kept tile that's beyond `max_dark`, but only its last step can go there.
    if climb.top > max_dark and climb.step_count > 0 {
      gap = min(gap, (max_dark - level) / climb.step_count)
    }
  }

  gap
}

// The room that each category would have with nothing above it. A kept one never has any other.
fn Request.rooms_without_orders(self) -> List<Room> {
  limit = darkest_below(@max_dark + 1, @free_levels())
  @kept.map(own => match own {
    some(index) => Room {
      limit: @levels[index],
      climbs: [Climb { top: @levels[index], step_count: 0 }],
    }
    none => Room { limit, climbs: [Climb { top: @max_dark, step_count: 0 }] }
  })
}

// Each category counts on the darkest free tile that its steps allow, whoever else does too. It
// climbs only by way of the category above it that has the lowest limit.
fn Request.rooms_if_alone(self) -> List<Room> {
  claim result.size == @kept.size

  var rooms = @rooms_without_orders()
  free_levels = @free_levels()
  for category in @to_place_darkest_first() {
    next = @orders.just_darker[category].min_by(darker => rooms[darker].limit) else continue
    rooms[category] = Room {
      limit: darkest_below(rooms[next].limit, free_levels),
      climbs: rooms[next].climbs_from_below(),
    }
  }

  rooms
}

// Each ordered category counts on its reserved tile. Orders may branch, so it has a climb to the
// reserved tile of every category above it.
fn Request.rooms_up_to(self, reserved: [Int]) -> List<Room> {
  var rooms = @rooms_without_orders()
  for category in @to_place_darkest_first() {
    limit = @levels[reserved[category]]
    var climbs: List<Climb> = [Climb { top: limit, step_count: 0 }]
    for darker in @orders.just_darker[category] { climbs.append(rooms[darker].climbs_from_below()) }

    // Of the climbs of one length, only the one that ends lightest matters.
    climbs.sort_by(climb => (climb.step_count, climb.top))
    climbs.dedup_by(climb => climb.step_count)
    rooms[category] = Room { limit, climbs }
  }

  rooms
}

// From the darkest down, each ordered category trades its tile in `fitted` for the darkest that its
// steps allow, and that no other has kept or reserved. One that isn't ordered reserves nothing.
fn Request.reserve_dark_tiles(self, fitted: [Int]) -> List<Int> {
  var reserved = fitted.list(), is_free = List.filled(@levels.size, true)
  for category, index in fitted {
    is_free[index] = @kept[category] is none and not @orders.has(category)
  }

  in_turn = @to_place_darkest_first().sorted_by(each => (@orders.headroom[each], -fitted[each]))
  for category in in_turn {
    ceiling = @orders.just_darker[category].map(darker => @levels[reserved[darker]]).min()
    end = ceiling.map(above => @levels.partition_point(level => level < above)) else @levels.size
    is_free[fitted[category]] = true
    index = is_free[..end].find_last_where(free => free) else panic("its own tile is light enough")
    is_free[index] = false
    reserved[category] = index
  }

  reserved
}

// The ordered categories that have no tile to keep. Each comes after all those above it.
fn Request.to_place_darkest_first(self) -> List<Int> {
  List
    .filled_by(@kept.size, category => category)
    .filter(category => @kept[category] is none and @orders.has(category))
    .sorted_by(category => @orders.headroom[category])
}

// For each tile, any category that keeps it.
fn Request.keepers(self) -> List<Int?> {
  var keepers = List<Int?>.filled(@levels.size, none)
  for category, own in @kept {
    if own is some(index) { keepers[index] = category }
  }

  keepers
}

// The darkness of each tile that nobody keeps, in rising order.
fn Request.free_levels(self) -> List<Int> {
  var free = List<Int>()
  for index, keeper in @keepers() {
    if keeper is none { free.push(@levels[index]) }
  }

  free
}

// If no level is light enough, the answer is below them all.
fn darkest_below(ceiling: Int, levels: [Int]) -> Int {
  levels[..levels.partition_point(level => level < ceiling)].last() else -1
}

// Hands out the tiles from lightest to darkest. A kept tile goes to its keeper. Of the categories
// that can take any other, it goes to the one with the lowest limit. A step gets its room's even
// gap, but at least one dot, and no more than any `max_gap` that's given.
fn Request.hand_out(self, rooms: [Room], max_gap: Int = Int.max_value()) -> List<Int> {
  proved require max_gap > 0
  claim if succeeds { @is_met_by(result) }

  (levels, steps, kept) = (@levels, @orders.steps[..], @kept)
  keepers = @keepers()
  count = kept.size
  var waiting = List.filled_by(count, category => category)
  waiting.sort_by(category => rooms[category].limit)

  var choices = List<Int?>.filled(count, none)
  var unassigned_below = List.filled(count, 0), least_level = List.filled(count, 0)
  for done, step in steps {
    invariant unassigned_below.size == count
      and every other in steps[..done] { other.darker < count }
    invariant every each in 0..count {
      unassigned_below[each] == steps[..done].count(other => other.darker == each)
    }

    unassigned_below[step.darker] += 1
  }

  for index, level in levels {
    invariant are_waiting(waiting, choices) and is_valid_so_far(choices, levels[..index], steps)
    invariant every each in 0..count {
      kept[each] is none or choices[each] is none or choices[each] == kept[each]
    }

    invariant every each in 0..count {
      unassigned_below[each]
        == steps.count(step => step.darker == each and is_waiting(choices, step.lighter))
    }

    invariant every step in steps {
      is_clear_of(choices, step.lighter, levels, least_level.get(step.darker) else 0)
    }

    keeper = keepers[index]
    at = waiting.find_where(each => {
      unassigned_below[each] == 0
        and least_level[each] <= level
        and if kept[each] is some(own) { own == index } else { keeper is none }
    }) else {
      if keeper is some(stuck) { fail no_room_for(stuck, steps, kept, choices) }
      continue
    }

    category = waiting.remove(at)
    spec counts = unassigned_below
    choices[category] = index
    for done, step in steps {
      invariant unassigned_below.size == least_level.size == count
      invariant every each in 0..count {
        unassigned_below[each]
          == counts[each]
            - steps[..done].count(other => other.darker == each and other.lighter == category)
      }

      invariant every i, other in steps {
        (other.lighter == category and i >= done)
          or is_clear_of(choices, other.lighter, levels, least_level.get(other.darker) else 0)
      }

      if step.lighter != category { continue }
      unassigned_below[step.darker] -= 1
      even_gap = rooms[step.darker].even_gap(level, @max_dark)
      least_level[step.darker] = level + even_gap.clamp(1, max_gap)
    }
  }

  if waiting.last() is some(stuck) { fail no_room_for(stuck, steps, kept, choices) }

  // So the panic can't happen.
  prove every category in 0..count { choices[category] is not none }
  choices.map(choice => choice else panic("nobody is waiting"))
}

// Follows the steps that held a category back, down to a kept tile or the start of an order.
fn no_room_for(stuck: Int, steps: [Step], kept: [Int?], choices: [Int?]) -> NoRoom {
  var stretch: List<Int> = [stuck]
  loop {
    into = steps.filter(step => step.darker == stretch[0])
    latest = into.max_by(step => choices[step.lighter] else Int.max_value()) else break
    stretch.insert(0, latest.lighter)
    if kept[latest.lighter] is not none { break }
  }

  NoRoom { stretch }
}

spec fn is_waiting(choices: [Int?], category: Int) -> Bool {
  not 0 <= category < choices.size or choices[category] is none
}

// The list has just the categories that have no tile yet, once each.
spec fn are_waiting(waiting: [Int], choices: [Int?]) -> Bool {
  waiting.all_distinct(category => category)
    and every category in waiting { is_waiting(choices, category) }
    and every category in 0..choices.size { choices[category] is not none or waiting.has(category) }
}

// The tiles that have been given are all different, and a category has one only if those just below
// it have lighter ones.
spec fn is_valid_so_far(choices: [Int?], levels: [Int], steps: [Step]) -> Bool {
  (every choice in choices {
    if choice is some(index) { 0 <= index < levels.size }
  })
    and (every j in 0..choices.size {
      every i in 0..j { choices[i] is none or choices[i] != choices[j] }
    })
    and every step in steps {
      step.darker < choices.size
        and if choices[step.darker] is some(index) {
          not is_waiting(choices, step.lighter)
            and is_clear_of(choices, step.lighter, levels, levels[index])
        } else {
          true
        }
    }
}

// Whether the category's tile, if it has one, is lighter than this level.
spec fn is_clear_of(choices: [Int?], category: Int, levels: [Int], level: Int) -> Bool {
  if 0 <= category < choices.size and choices[category] is some(index) {
    0 <= index < levels.size and levels[index] < level
  } else {
    true
  }
}
