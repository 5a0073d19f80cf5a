// Gives each category its own tile in a way that obeys the orders, for the search to start from.
import ./assignment { is_valid, keeps }
import ./catalog
import ./order { Orders, Step }
import ./tile { Darkness }

// Some categories of the orders, each a step darker than the last, that it found no tiles for.
pub data NoRoom { stretch: List<Int> }

// Takes the darkness of each tile, in rising order, and the index of any tile that a category has
// to keep. Only a kept tile may be darker than `max_dark`, which orders are spread up to. Returns
// the index of each category's tile.
pub fn assign(levels: [Darkness], orders: Orders, kept: [Int?], max_dark: Darkness) -> List<Int> {
  require levels.is_sorted(), kept.size == orders.headroom.size
  claim if succeeds {
    keeps(result, kept) and is_valid(result, levels, orders.steps)
  }

  var keepers = List<Int?>.filled(levels.size, none)
  for category, choice in kept {
    if choice is some(index) { keepers[index] = category }
  }

  rooms = rooms_for(levels, orders, keepers, max_dark)
  fitted = assign_widely(levels, orders.steps, kept, keepers, rooms, max_dark)
  if not orders.are_several() { return fitted }

  // Several orders may have counted on the same dark tiles, and fitted only with narrow gaps.
  own_rooms = share_out(rooms, levels, orders, kept, fitted)
  assign_with_gap(
    levels, orders.steps, kept, keepers, own_rooms, max_dark, catalog.darkest,
  ) catch _ {
    panic("each category has a tile at its limit to fall back on")
  }
}

// The search is slow to spread out a long order that starts bunched up, so try wide gaps first.
fn assign_widely(
  levels: [Darkness],
  steps: [Step],
  kept: [Int?],
  keepers: [Int?],
  rooms: [Room],
  max_dark: Darkness,
) -> List<Int> {
  proved require levels.is_sorted()
  claim if succeeds { keeps(result, kept) and is_valid(result, levels, steps) }

  for max_gap in reverse 2..=catalog.darkest {
    return assign_with_gap(levels, steps, kept, keepers, rooms, max_dark, max_gap) catch _ {
      continue
    }
  }

  assign_with_gap(levels, steps, kept, keepers, rooms, max_dark, 1)
}

// The darkest level at which a category leaves tiles for those above it, and the runs above it that
// it's spread toward.
type Room { limit: Int, runs: List<Run> }

// It has `step_count` more steps, and ends no darker than `top`.
type Run { top: Int, step_count: Int }

fn Run.extended(self) -> Run { Run { ..self, step_count: @step_count + 1 } }

// The even share of what's left for its tightest run that a step from this level to the category
// gets.
fn Room.even_gap(self, level: Darkness, max_dark: Darkness) -> Int {
  var gap = @limit - level
  for run in @runs {
    gap = min(gap, (run.top - level) / (run.step_count + 1))

    // A run may end at a kept tile that's beyond `max_dark`, but only its last step can go there.
    if run.top > max_dark and run.step_count > 0 {
      gap = min(gap, (max_dark - level) / run.step_count)
    }
  }

  gap
}

// Each category is taken to have the free tiles to itself, and gets just the run that limits it.
fn rooms_for(
  levels: [Darkness],
  orders: Orders,
  keepers: [Int?],
  max_dark: Darkness,
) -> List<Room> {
  claim result.size == orders.headroom.size

  var rooms = List<Room?>.filled(orders.headroom.size, none), free_levels = List<Int>()
  for index, level in levels {
    if keepers[index] is some(category) {
      rooms[category] = Room { limit: level, runs: [Run { top: level, step_count: 0 }] }
    } else {
      free_levels.push(level)
    }
  }

  beyond_the_darkest = Room { limit: max_dark + 1, runs: [Run { top: max_dark, step_count: -1 }] }
  darkest_first = List.filled_by(rooms.size, i => i).sorted_by(each => orders.headroom[each])
  for category in darkest_first.filter(each => rooms[each] is none) {
    above =
      orders.just_darker[category].map(darker => rooms[darker] else panic("darker ones come first"))
    next = above.min_by(room => room.limit) else beyond_the_darkest

    // If no tile is light enough, the limit is below them all.
    lighter = free_levels[..free_levels.partition_point(level => level < next.limit)]
    rooms[category] = Room {
      limit: lighter.last() else -1,
      runs: next.runs.map(run => run.extended()),
    }
  }

  rooms.map(room => room else panic("each category was kept or visited"))
}

// Lowers the ordered categories' limits until each has a tile of its own at its limit. From the
// darkest down, each trades its tile in `fitted` for the darkest free one that its steps allow.
// Orders may branch, so it gets a run to every category above it.
fn share_out(
  take rooms: List<Room>,
  levels: [Darkness],
  orders: Orders,
  kept: [Int?],
  fitted: [Int],
) -> List<Room> {
  ordered = Set.of(orders.steps.flat_map(step => [Int(step.lighter), Int(step.darker)]))
  var is_free = List.filled(levels.size, true)
  for category, index in fitted {
    is_free[index] = kept[category] is none and not ordered.has(category)
  }

  darkest_first = ordered.keys().sorted_by(each => (orders.headroom[each], -fitted[each]))
  for category in darkest_first.filter(each => kept[each] is none) {
    above = orders.just_darker[category]
    ceiling = above.map(darker => rooms[darker].limit).min() else catalog.darkest + 1
    end = levels.partition_point(level => level < ceiling)
    is_free[fitted[category]] = true
    index = is_free[..end].find_last_where(free => free) else panic("its own tile is light enough")
    is_free[index] = false

    // Of the runs of one length, only the one that ends lightest matters.
    var runs: List<Run> = [Run { top: levels[index], step_count: 0 }]
    for darker in above { runs.extend(rooms[darker].runs.map(run => run.extended())) }
    runs.sort_by(run => (run.step_count, run.top))
    runs.dedup_by(run => run.step_count)
    rooms[category] = Room { limit: levels[index], runs }
  }

  rooms
}

// Hands out the tiles from lightest to darkest. A kept tile goes to its keeper. Of the categories
// that can take any other, it goes to the one with the least room above it. A step gets an even
// share of the darkness that's left for its run, up to `max_gap` dots.
fn assign_with_gap(
  levels: [Darkness],
  steps: [Step],
  kept: [Int?],
  keepers: [Int?],
  rooms: [Room],
  max_dark: Darkness,
  max_gap: Int,
) -> List<Int> {
  proved require levels.is_sorted() and max_gap > 0
  claim if succeeds { keeps(result, kept) and is_valid(result, levels, steps) }

  count = kept.size
  var waiting = List.filled_by(count, category => category)
  waiting.sort_by(category => rooms[category].limit)

  var choices = List<Int?>.filled(count, none)
  var unassigned_below = List.filled(count, 0), least_level = List.filled(count, 0)
  for done, step in steps {
    invariant unassigned_below.size == count
      and every other in steps[..done] { other.darker < count }
    invariant every each in 0..count {
      unassigned_below[each] == steps[..done].count(other => other.darker == each)
    }

    unassigned_below[step.darker] += 1
  }

  for index, level in levels {
    invariant are_waiting(waiting, choices) and is_valid_so_far(choices, levels[..index], steps)
    invariant every each in 0..count {
      kept[each] is none or choices[each] is none or choices[each] == kept[each]
    }

    invariant every each in 0..count {
      unassigned_below[each]
        == steps.count(step => step.darker == each and is_waiting(choices, step.lighter))
    }

    invariant every step in steps {
      is_clear_of(choices, step.lighter, levels, least_level.get(step.darker) else 0)
    }

    keeper = keepers[index]
    at = waiting.find_where(each => {
      unassigned_below[each] == 0
        and least_level[each] <= level
        and if kept[each] is some(own) { own == index } else { keeper is none }
    }) else {
      if keeper is some(stuck) { fail no_room_for(stuck, steps, kept, choices) }
      continue
    }

    category = waiting.remove(at)
    spec counts = unassigned_below
    choices[category] = index
    for done, step in steps {
      invariant unassigned_below.size == least_level.size == count
      invariant every each in 0..count {
        unassigned_below[each]
          == counts[each]
            - steps[..done].count(other => other.darker == each and other.lighter == category)
      }

      invariant every i, other in steps {
        (other.lighter == category and i >= done)
          or is_clear_of(choices, other.lighter, levels, least_level.get(other.darker) else 0)
      }

      if step.lighter != category { continue }
      unassigned_below[step.darker] -= 1
      even_gap = rooms[step.darker].even_gap(level, max_dark)
      least_level[step.darker] = level + even_gap.clamp(1, max_gap)
    }
  }

  if waiting.last() is some(stuck) { fail no_room_for(stuck, steps, kept, choices) }

  // So the panic can't happen.
  prove every category in 0..count { choices[category] is not none }
  choices.map(choice => choice else panic("nobody is waiting"))
}

// Follows the steps that held a category back, down to a kept tile or the start of an order.
fn no_room_for(stuck: Int, steps: [Step], kept: [Int?], choices: [Int?]) -> NoRoom {
  var stretch: List<Int> = [stuck]
  loop {
    into = steps.filter(step => step.darker == stretch[0])
    latest = into.max_by(step => choices[step.lighter] else Int.max_value()) else break
    stretch.insert(0, latest.lighter)
    if kept[latest.lighter] is not none { break }
  }

  NoRoom { stretch }
}

spec fn is_waiting(choices: [Int?], category: Int) -> Bool {
  not 0 <= category < choices.size or choices[category] is none
}

// The list has just the categories that have no tile yet, once each.
spec fn are_waiting(waiting: [Int], choices: [Int?]) -> Bool {
  waiting.all_distinct(category => category)
    and every category in waiting { is_waiting(choices, category) }
    and every category in 0..choices.size { choices[category] is not none or waiting.has(category) }
}

// The tiles that have been given are all different, and a category has one only if those just below
// it have lighter ones.
spec fn is_valid_so_far(choices: [Int?], levels: [Int], steps: [Step]) -> Bool {
  (every choice in choices {
    if choice is some(index) { 0 <= index < levels.size }
  })
    and (every j in 0..choices.size {
      every i in 0..j { choices[i] is none or choices[i] != choices[j] }
    })
    and every step in steps {
      step.darker < choices.size
        and if choices[step.darker] is some(index) {
          not is_waiting(choices, step.lighter)
            and is_clear_of(choices, step.lighter, levels, levels[index])
        } else {
          true
        }
    }
}

// Whether the category's tile, if it has one, is lighter than this level.
spec fn is_clear_of(choices: [Int?], category: Int, levels: [Int], level: Int) -> Bool {
  if 0 <= category < choices.size and choices[category] is some(index) {
    0 <= index < levels.size and levels[index] < level
  } else {
    true
  }
}
