// Runs the search's rounds on several cores, with the result of running them in turn.
//
// Each round starts from the best layout so far, and few rounds find a better one. So later rounds
// start at once from the best that's known, and are run again if an earlier one improves on it.
import parallel
import ./difference { TileIndex }
import ./layout { Layout }
import ./problem { Problem }

// A round's result, if it was better than the layout that it started from.
type Find<S: Owned> { round: Int, serial: Int, snapshot: Frozen<S> }

// There's no layout if all that have been made so far are in use.
type Job<L, S: Owned> { first: Int, end: Int, start: Find<S>, layout: L? }

type Outcome<L> { start_serial: Int, found: Int?, layout: L }

type Agenda<L, S: Owned> {
  finds: List<Find<S>>,  // each came from the one before, in a later round
  find_count: Int,
  next_round: Int,
  idle_layouts: List<L>,
}

// A proof can't follow `work_through`. So each function that it calls, and those on either side of
// it, claim that what's sound going in is sound coming out.
spec fn is_sound_agenda<L: Layout + Owned>(
  agenda: Agenda<L, L.Snapshot>,
  problem: Problem,
) -> Bool {
  (every find in agenda.finds { L.is_sound_snapshot(find.snapshot, problem) })
    and every layout in agenda.idle_layouts { layout.is_sound(problem) }
}

spec fn is_sound_job<L: Layout + Owned>(job: Job<L, L.Snapshot>, problem: Problem) -> Bool {
  L.is_sound_snapshot(job.start.snapshot, problem)
    and if job.layout is some(layout) { layout.is_sound(problem) }
}

// Each better layout wastes the jobs that are running, so more cores than this would gain little.
const max_jobs = 4

// Returns the best choices. `first` has to be settled. `play` runs a round, on a layout that's at
// the snapshot.
pub fn best_of<L: Layout + Owned>(
  problem: Problem,
  take first: L,
  round_count: Int,
  rounds_per_job: Int,
  play: pure fn(Problem, edit L, L.Snapshot, Int),
) -> List<TileIndex> {
  proved require first.is_sound(problem)

  choices = first.choices()
  prove problem.allows(choices)  // `run_job` may start a new layout from these.
  agenda = parallel.work_through(
    agenda_for(first),
    at_once: max_jobs,
    next: (edit agenda) => next_job(edit agenda, round_count, rounds_per_job),
    run: (take job) => run_job(problem, choices, job, play),
    finish: (edit agenda, take outcome) => record(edit agenda, outcome),
  )

  best_choices(problem, agenda)
}

fn best_choices<L: Layout + Owned>(
  problem: Problem,
  take agenda: Agenda<L, L.Snapshot>,
) -> List<TileIndex> {
  claim if is_sound_agenda(agenda, problem) { problem.allows(result) }

  var layout = agenda.idle_layouts.swap_remove(0)
  layout.restore(problem, agenda.finds[agenda.finds.size - 1].snapshot)
  layout.choices()
}

fn agenda_for<L: Layout + Owned>(take first: L) -> Agenda<L, L.Snapshot> {
  claim every problem: Problem {
    if first.is_sound(problem) { is_sound_agenda(result, problem) }
  }

  start = Find { round: -1, serial: 0, snapshot: Frozen.of(first.snapshot()) }
  Agenda { finds: [start], find_count: 1, next_round: 0, idle_layouts: [first] }
}

fn next_job<L: Layout + Owned>(
  edit agenda: Agenda<L, L.Snapshot>,
  round_count: Int,
  rounds_per_job: Int,
) -> Job<L, L.Snapshot>? {
  claim every problem: Problem {
    if is_sound_agenda(old agenda, problem) {
      is_sound_agenda(agenda, problem) and if result is some(job) { is_sound_job(job, problem) }
    }
  }

  first = agenda.next_round
  if first == round_count { return none }
  agenda.next_round = min(first + rounds_per_job, round_count)
  start = agenda.finds[agenda.finds.size - 1]
  Job { first, end: agenda.next_round, start, layout: agenda.idle_layouts.pop() }
}

// It stops at the first round that finds a better layout, and leaves the layout there. A new layout
// starts with the given choices.
fn run_job<L: Layout + Owned>(
  problem: Problem,
  choices: [TileIndex],
  take job: Job<L, L.Snapshot>,
  play: pure fn(Problem, edit L, L.Snapshot, Int),
) -> Outcome<L> {
  spec is_sound = problem.allows(choices) and is_sound_job(old job, problem)
  claim if is_sound { result.layout.is_sound(problem) }

  var layout = take job.layout else L.start(problem, choices)
  for round in job.first..job.end {
    layout.restore(problem, job.start.snapshot)
    start_cost = layout.cost()
    play(problem, edit layout, job.start.snapshot, round)
    if layout.cost() < start_cost {
      return Outcome { start_serial: job.start.serial, found: round, layout }
    }
  }

  Outcome { start_serial: job.start.serial, found: none, layout }
}

fn record<L: Layout + Owned>(edit agenda: Agenda<L, L.Snapshot>, take outcome: Outcome<L>) {
  claim every problem: Problem {
    if is_sound_agenda(old agenda, problem) and outcome.layout.is_sound(problem) {
      is_sound_agenda(agenda, problem)
    }
  }

  if outcome.found is some(round) {
    // The find counts only if its round started from the best before it. Then all the rounds after
    // it started from the wrong layout.
    earlier = agenda.finds.partition_point(find => find.round < round)
    if agenda.finds[earlier - 1].serial == outcome.start_serial {
      snapshot = Frozen.of(outcome.layout.snapshot())
      agenda.finds.truncate(earlier)
      agenda.finds.push(Find { round, serial: agenda.find_count, snapshot })
      agenda.find_count += 1
      agenda.next_round = round + 1
    }
  }

  agenda.idle_layouts.push(take outcome.layout)
}
