// Gives each category its own tile in a way that obeys the orders, for the search to start from.
import ./assignment { is_valid }
import ./catalog
import ./order { Orders, Step }
import ./tile { Darkness }

// Takes the darkness of each tile, in rising order, and returns the index of each category's tile.
// It returns none if the tiles run out.
pub fn assign(levels: [Darkness], orders: Orders) -> List<Int>? {
  require levels.is_sorted()
  claim if result is some(choices) {
    choices.size == orders.headroom.size and is_valid(choices, levels, orders.steps)
  }

  // The search is slow to spread out a long order that starts bunched up, so try wide gaps first.
  for max_gap in reverse 1..=catalog.darkest {
    if assign_with_gap(levels, orders, max_gap) is some(choices) { return choices }
  }

  none
}

// Hands out the tiles from lightest to darkest. Of the categories that can take a tile, it goes to
// the one with the longest run still to come above it. A step gets an even share of the darkness
// that's left for its run, up to `max_gap` dots.
fn assign_with_gap(levels: [Darkness], orders: Orders, max_gap: Int) -> List<Int>? {
  proved require levels.is_sorted() and max_gap > 0
  claim if result is some(choices) {
    choices.size == orders.headroom.size and is_valid(choices, levels, orders.steps)
  }

  (count, steps) = (orders.headroom.size, orders.steps[..])
  var waiting = List.filled_by(count, category => category)
  waiting.sort_by(category => -orders.headroom[category])

  var choices = List<Int?>.filled(count, none)
  var unassigned_below = List.filled(count, 0), least_level = List.filled(count, 0)
  for done, step in steps {
    invariant unassigned_below.size == count
      and every other in steps[..done] { other.darker < count }
    invariant every each in 0..count {
      unassigned_below[each] == steps[..done].count(other => other.darker == each)
    }

    unassigned_below[step.darker] += 1
  }

  for index, level in levels {
    invariant are_waiting(waiting, choices) and is_valid_so_far(choices, levels[..index], steps)
    invariant every each in 0..count {
      unassigned_below[each]
        == steps.count(step => step.darker == each and is_waiting(choices, step.lighter))
    }

    invariant every step in steps {
      is_clear_of(choices, step.lighter, levels, least_level.get(step.darker) else 0)
    }

    at = waiting.find_where(each => unassigned_below[each] == 0 and least_level[each] <= level)
      else continue
    category = waiting.remove(at)
    spec counts = unassigned_below
    choices[category] = index
    for done, step in steps {
      invariant unassigned_below.size == least_level.size == count
      invariant every each in 0..count {
        unassigned_below[each]
          == counts[each]
            - steps[..done].count(other => other.darker == each and other.lighter == category)
      }

      invariant every i, other in steps {
        (other.lighter == category and i >= done)
          or is_clear_of(choices, other.lighter, levels, least_level.get(other.darker) else 0)
      }

      if step.lighter != category { continue }
      unassigned_below[step.darker] -= 1
      even_gap = (catalog.darkest - level) / (orders.headroom[step.darker] + 1)
      least_level[step.darker] = level + even_gap.clamp(1, max_gap)
    }
  }

  if not waiting.is_empty() { return none }

  // So the panic can't happen.
  prove every category in 0..count { choices[category] is not none }
  choices.map(choice => choice else panic("nobody is waiting"))
}

spec fn is_waiting(choices: [Int?], category: Int) -> Bool {
  not 0 <= category < choices.size or choices[category] is none
}

// The list has just the categories that have no tile yet, once each.
spec fn are_waiting(waiting: [Int], choices: [Int?]) -> Bool {
  waiting.all_distinct(category => category)
    and every category in waiting { is_waiting(choices, category) }
    and every category in 0..choices.size { choices[category] is not none or waiting.has(category) }
}

// The tiles that have been given are all different, and a category has one only if those just below
// it have lighter ones.
spec fn is_valid_so_far(choices: [Int?], levels: [Int], steps: [Step]) -> Bool {
  (every choice in choices {
    if choice is some(index) { 0 <= index < levels.size }
  })
    and (every j in 0..choices.size {
      every i in 0..j { choices[i] is none or choices[i] != choices[j] }
    })
    and every step in steps {
      step.darker < choices.size
        and if choices[step.darker] is some(index) {
          not is_waiting(choices, step.lighter)
            and is_clear_of(choices, step.lighter, levels, levels[index])
        } else {
          true
        }
    }
}

// Whether the category's tile, if it has one, is lighter than this level.
spec fn is_clear_of(choices: [Int?], category: Int, levels: [Int], level: Int) -> Bool {
  if 0 <= category < choices.size and choices[category] is some(index) {
    0 <= index < levels.size and levels[index] < level
  } else {
    true
  }
}
