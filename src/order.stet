// The orders that the user declares, such as "low,middle,high", from lightest to darkest.
import csv
import ./chart { Category, find_label }

// Two categories that are next to each other in an order.
pub data Step { lighter: Category, darker: Category }

// All of a chart's orders together. They may share categories, but they have no loop.
pub type Orders {
  pub readonly steps: List<Step>,
  // For each category, the number of steps in the longest run that leads darker from it.
  pub readonly headroom: List<Int>,
}

pub type OrderError = not_a_list(Text) | unknown_label(Text) | loops_through(Text)

pub fn OrderError.message(self, has_key: Bool) -> Text {
  match self {
    :not_a_list(text) => "--order needs two or more labels with commas between them, not \"{text}\""
    :unknown_label(label) if has_key =>
      "--order names \"{label}\", which isn't in the key or any grid"
    :unknown_label(label) => "--order names \"{label}\", which isn't in the grid"
    :loops_through(label) => "--order asks for \"{label}\" to be darker than itself"
  }
}

// Whether the step leads from one of these labels to the next.
spec fn joins(step: Step, labels: [Text], lighter: Str, darker: Str) -> Bool {
  find_label(labels, lighter) == step.lighter and find_label(labels, darker) == step.darker
}

// Whether the list is one row of labels, with a step from each to the next.
pub spec fn has_order(steps: [Step], labels: [Text], list: Str) -> Bool {
  opaque
  csv.rows(list, ',') returns rows and rows.size == 1 and every i in 1..rows[0].size {
    any step in steps { joins(step, labels, rows[0][i - 1], rows[0][i]) }
  }
}

spec fn is_in_order(step: Step, labels: [Text], list: Str) -> Bool {
  opaque
  csv.rows(list, ',') returns rows
    and rows.size == 1
    and any i in 1..rows[0].size { joins(step, labels, rows[0][i - 1], rows[0][i]) }
}

// Each list is a row of CSV, so a label is written just as it is in the grid.
pub fn Orders.parse(labels: [Text], lists: [Text]) -> Orders {
  // No step is lost, and none is made up.
  claim if succeeds {
    every list in lists { has_order(result.steps, labels, list) }
  }

  claim if succeeds {
    every step in result.steps {
      any list in lists { is_in_order(step, labels, list) }
    }
  }

  claim if succeeds { result.headroom.size == labels.size }

  var steps = Set<Step>()
  for at, list in lists {
    invariant every i in 0..at { has_order(steps.keys(), labels, lists[i]) }
    invariant every step in steps.keys() {
      any i in 0..at { is_in_order(step, labels, lists[i]) }
    }

    spec before = steps.keys()
    more = steps_of(labels, list)
    steps.extend(more)
    prove every i in 0..at { has_order(steps.keys(), labels, lists[i]) } by {
      more_steps_keep_order(before, steps.keys(), labels, lists[i])
    }

    proof more_steps_keep_order(more, steps.keys(), labels, list)
  }

  Orders { steps: steps.keys(), headroom: headroom(labels, steps.keys()) }
}

// Orders that only join end to end count as one.
pub fn Orders.are_several(self) -> Bool { @steps.size > (@headroom.max() else 0) }

// For each category, those that are one step darker.
pub fn Orders.just_darker(self) -> List<List<Category>> {
  var above = List.filled(@headroom.size, List<Category>())
  for step in @steps { above[step.lighter].push(step.darker) }
  above
}

fn steps_of(labels: [Text], list: Str) -> List<Step> {
  claim if succeeds { has_order(result, labels, list) }
  claim if succeeds {
    every step in result { is_in_order(step, labels, list) }
  }

  rows = csv.rows(list, ',') catch _ { fail OrderError.not_a_list(list) }
  if rows.size != 1 or rows[0].size < 2 { fail OrderError.not_a_list(list) }
  categories =
    rows[0].map(label => find_label(labels, label) else fail OrderError.unknown_label(label))
  List.filled_by(categories.size - 1, i => Step {
    lighter: categories[i],
    darker: categories[i + 1],
  })
}

proof fn more_steps_keep_order(few: [Step], many: [Step], labels: [Text], list: Str) {
  require has_order(few, labels, list), every step in few { many.has(step) }
  claim has_order(many, labels, list)
}

// Works down from the darkest categories, and settles each once all those above it are settled.
fn headroom(labels: [Text], steps: [Step]) -> List<Int> {
  var below = List.filled_by(labels.size, _ => List<Category>())
  var unsettled_above = List.filled(labels.size, 0), room = List.filled(labels.size, 0)
  for step in steps {
    below[step.darker].push(step.lighter)
    unsettled_above[step.lighter] += 1
  }

  var ready =
    List.filled_by(labels.size, i => Category(i)).filter(each => unsettled_above[each] == 0)
  while ready.pop() is some(darker) {
    for lighter in below[darker] {
      room[lighter] = max(room[lighter], room[darker] + 1)
      unsettled_above[lighter] -= 1
      if unsettled_above[lighter] == 0 { ready.push(lighter) }
    }
  }

  stuck = steps.filter(step => unsettled_above[step.darker] > 0)
  if not stuck.is_empty() {
    fail OrderError.loops_through(labels[category_in_loop(stuck)])
  }

  room
}

// Each of these steps leads to another, so following them has to come back to some category.
fn category_in_loop(stuck: [Step]) -> Category {
  next = Map.of(stuck, step => (step.lighter, step.darker))
  var seen = Set<Category>(), at = stuck[0].lighter
  while seen.add(at) {
    at = next.get(at) else panic("a stuck step leads to another")
  }

  at
}
