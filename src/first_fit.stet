// Gives each category its own tile in a way that obeys the orders, for the search to start from.
import ./catalog
import ./order { Orders }
import ./tile { Darkness }

// Takes the darkness of each tile, in rising order, and returns the index of each category's tile.
// It returns none if the tiles run out.
pub fn assign(levels: [Darkness], orders: Orders) -> List<Int>? {
  // The search is slow to spread out a long order that starts bunched up, so try wide gaps first.
  longest = orders.headroom.max() else 0
  for gap in reverse 1..=max(1, catalog.darkest / (longest + 1)) {
    if assign_with_gap(levels, orders, gap) is some(choices) { return choices }
  }

  none
}

// Hands out the tiles from lightest to darkest. Of the categories that can take a tile, it goes to
// the one with the longest run still to come above it.
fn assign_with_gap(levels: [Darkness], orders: Orders, gap: Int) -> List<Int>? {
  count = orders.headroom.size
  var waiting = List.filled_by(count, category => category)
  waiting.sort_by(category => -orders.headroom[category])

  var choices = List<Int?>.filled(count, none)
  var unassigned_below = List.filled(count, 0), least_level = List.filled(count, 0)
  for step in orders.steps { unassigned_below[step.darker] += 1 }

  for index, level in levels {
    at = waiting.find_where(each => unassigned_below[each] == 0 and least_level[each] <= level)
      else continue
    category = waiting.remove(at)
    choices[category] = index
    for step in orders.steps {
      if step.lighter != category { continue }
      unassigned_below[step.darker] -= 1
      least_level[step.darker] = level + gap
    }
  }

  if waiting.is_empty() { choices.filter_map(choice => choice) } else { none }
}
