// The orders that the user declares, such as "low,middle,high", from lightest to darkest.
import csv
import ./chart { Category }
import ./spelling { find_label }

// Two categories that are next to each other in an order.
pub data Step { lighter: Category, darker: Category }

// All of a chart's orders together. They may share categories, but they have no loop.
pub type Orders {
  pub readonly steps: List<Step>,

  // For each category, those that are one step lighter, and those that are one step darker.
  pub readonly just_lighter: List<List<Category>>,
  pub readonly just_darker: List<List<Category>>,

  // For each category, the most steps that lead darker from it, one after another.
  pub readonly headroom: List<Int>,
}
  claim @just_lighter.size == @just_darker.size == @headroom.size
  claim every step in @steps { is_listed(step, @just_lighter, @just_darker) }

pub spec fn is_listed(
  step: Step,
  just_lighter: [List<Category>],
  just_darker: [List<Category>],
) -> Bool {
  step.darker < just_lighter.size
    and just_lighter[step.darker].has(step.lighter)
    and step.lighter < just_darker.size
    and just_darker[step.lighter].has(step.darker)
}

pub type OrderError = not_a_list(Text) | unknown_label(Text) | loops_through(Text)

pub fn OrderError.message(self, has_key: Bool) -> Text {
  match self {
    :not_a_list(text) => "--order needs two or more labels with commas between them, not \"{text}\""
    :unknown_label(label) if has_key =>
      "--order names \"{label}\", which isn't in the key or any grid"
    :unknown_label(label) => "--order names \"{label}\", which isn't in the grid"
    :loops_through(label) => "--order asks for \"{label}\" to be darker than itself"
  }
}

// Whether the step leads from one of these labels to the next.
spec fn joins(step: Step, labels: [Text], lighter: Str, darker: Str) -> Bool {
  find_label(labels, lighter) == step.lighter and find_label(labels, darker) == step.darker
}

// Whether the list is one row of labels, with a step from each to the next.
pub spec fn has_order(steps: [Step], labels: [Text], list: Str) -> Bool {
  opaque
  csv.rows(list, ',') returns rows and rows.size == 1 and every i in 1..rows[0].size {
    any step in steps { joins(step, labels, rows[0][i - 1], rows[0][i]) }
  }
}

spec fn is_in_order(step: Step, labels: [Text], list: Str) -> Bool {
  opaque
  csv.rows(list, ',') returns rows
    and rows.size == 1
    and any i in 1..rows[0].size { joins(step, labels, rows[0][i - 1], rows[0][i]) }
}

// Each list is a row of CSV, so a label is written just as it is in the grid.
pub fn Orders.parse(labels: [Text], lists: [Text]) -> Orders {
  // No step is lost, and none is made up.
  claim if succeeds {
    every list in lists { has_order(result.steps, labels, list) }
  }

  claim if succeeds {
    every step in result.steps {
      any list in lists { is_in_order(step, labels, list) }
    }
  }

  claim if succeeds { result.headroom.size == labels.size }

  var steps = Set<Step>()
  for at, list in lists {
    invariant every i in 0..at { has_order(steps.keys(), labels, lists[i]) }
    invariant every step in steps.keys() {
      any i in 0..at { is_in_order(step, labels, lists[i]) }
    }

    spec before = steps.keys()
    more = steps_of(labels, list)
    steps.extend(more)
    prove every i in 0..at { has_order(steps.keys(), labels, lists[i]) } by {
      more_steps_keep_order(before, steps.keys(), labels, lists[i])
    }

    proof more_steps_keep_order(more, steps.keys(), labels, list)
  }

  Orders.of_steps(labels, steps.keys())
}

// Fails if the steps have a loop.
fn Orders.of_steps(labels: [Text], steps: [Step]) -> Orders {
  claim if succeeds {
    result.steps == steps and result.headroom.size == labels.size
  }

  var just_lighter = List.filled(labels.size, List<Category>())
  var just_darker = List.filled(labels.size, List<Category>())
  for step in steps {
    just_lighter[step.darker].push(step.lighter)
    just_darker[step.lighter].push(step.darker)
  }

  Orders { steps, headroom: headroom(labels, steps, just_lighter), just_lighter, just_darker }
}

// Orders that only join end to end count as one.
pub fn Orders.are_several(self) -> Bool { @steps.size > (@headroom.max() else 0) }

// Whether the category is in any order.
pub fn Orders.has(self, category: Int) -> Bool {
  not (@just_lighter[category].is_empty() and @just_darker[category].is_empty())
}

fn steps_of(labels: [Text], list: Str) -> List<Step> {
  claim if succeeds { has_order(result, labels, list) }
  claim if succeeds {
    every step in result { is_in_order(step, labels, list) }
  }

  rows = csv.rows(list, ',') catch _ { fail OrderError.not_a_list(list) }
  if rows.size != 1 or rows[0].size < 2 { fail OrderError.not_a_list(list) }
  categories =
    rows[0].map(label => find_label(labels, label) else fail OrderError.unknown_label(label))
  List.filled_by(categories.size - 1, i => Step {
    lighter: categories[i],
    darker: categories[i + 1],
  })
}

proof fn more_steps_keep_order(few: [Step], many: [Step], labels: [Text], list: Str) {
  require has_order(few, labels, list), every step in few { many.has(step) }
  claim has_order(many, labels, list)
}

// Works down from the darkest categories, and settles each once all those above it are settled.
fn headroom(labels: [Text], steps: [Step], just_lighter: [List<Category>]) -> List<Int> {
  var unsettled_above = List.filled(labels.size, 0), room = List.filled(labels.size, 0)
  for step in steps { unsettled_above[step.lighter] += 1 }

  var ready =
    List.filled_by(labels.size, i => Category(i)).filter(each => unsettled_above[each] == 0)
  while ready.pop() is some(darker) {
    for lighter in just_lighter[darker] {
      room[lighter] = max(room[lighter], room[darker] + 1)
      unsettled_above[lighter] -= 1
      if unsettled_above[lighter] == 0 { ready.push(lighter) }
    }
  }

  stuck = steps.filter(step => unsettled_above[step.darker] > 0)
  if not stuck.is_empty() {
    fail OrderError.loops_through(labels[category_in_loop(stuck)])
  }

  room
}

// Each of these steps leads to another, so following them has to come back to some category.
fn category_in_loop(stuck: [Step]) -> Category {
  next = Map.of(stuck, step => (step.lighter, step.darker))
  var seen = Set<Category>(), at = stuck[0].lighter
  while seen.add(at) {
    at = next.get(at) else panic("a stuck step leads to another")
  }

  at
}
