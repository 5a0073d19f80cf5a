// Runs the search's rounds on several cores, with the result of running them in turn.
//
// Each round starts from the best layout so far, and few rounds find a better one. So later rounds
// start at once from the best that's known, and are run again if an earlier one improves on it.
import parallel
import ./layout { Layout, Snapshot }
import ./problem { Problem }

// A round's result if it's better than the layout that it started from.
type Find { round: Int, serial: Int, snapshot: Frozen<Snapshot> }

type Job { first: Int, end: Int, start: Find, layout: Layout? }
type Outcome { start_serial: Int, found: Int?, layout: Layout }

type Agenda {
  finds: List<Find>,  // each came from the one before, in a later round
  find_count: Int,
  next_round: Int,
  idle_layouts: List<Layout>,
}

const max_jobs = 4

// The layout has to be settled. `play` runs one round, on a layout that's at the snapshot.
// `rounds_per_job` should make a job long enough to be worth handing out.
pub fn best_of(
  problem: Problem,
  take first: Layout,
  round_count: Int,
  rounds_per_job: Int,
  play: pure fn(edit Layout, Snapshot, Int),
) -> Snapshot {
  finished = parallel.work_through(
    Agenda.starting_at(first),
    at_once: max_jobs,
    next: (edit agenda) => agenda.next_job(round_count, rounds_per_job),
    run: (take job) => run_job(problem, job, play),
    finish: (edit agenda, take outcome) => agenda.record(outcome),
  )

  finished.best()
}

fn Agenda.starting_at(take first: Layout) -> Agenda {
  start = Find { round: -1, serial: 0, snapshot: Frozen.of(copy first.exact) }
  Agenda { finds: [start], find_count: 1, next_round: 0, idle_layouts: [first] }
}

fn Agenda.best(self) -> Snapshot { @finds[@finds.size - 1].snapshot }

fn Agenda.next_job(edit self, round_count: Int, rounds_per_job: Int) -> Job? {
  first = @next_round
  if first == round_count { return none }
  @next_round = min(first + rounds_per_job, round_count)
  Job { first, end: @next_round, start: @finds[@finds.size - 1], layout: @idle_layouts.pop() }
}

// It stops at the first round that finds a better layout, and leaves the layout there.
fn run_job(problem: Problem, take job: Job, play: pure fn(edit Layout, Snapshot, Int)) -> Outcome {
  start = job.start.snapshot
  var layout = take job.layout else Layout(problem, start.choices)
  for round in job.first..job.end {
    layout.restore(problem, start)
    play(edit layout, start, round)
    if layout.exact.cost < start.cost {
      return Outcome { start_serial: job.start.serial, found: round, layout }
    }
  }

  Outcome { start_serial: job.start.serial, found: none, layout }
}

fn Agenda.record(edit self, take outcome: Outcome) {
  if outcome.found is some(round) {
    // The find counts only if its round started from the best before it. Then it comes first, and
    // all the rounds after it started from the wrong layout.
    earlier = @finds.partition_point(find => find.round < round)
    if @finds[earlier - 1].serial == outcome.start_serial {
      @finds.truncate(earlier)
      @finds.push(Find {
        round,
        serial: @find_count,
        snapshot: Frozen.of(copy outcome.layout.exact),
      })

      (@find_count, @next_round) = (@find_count + 1, round + 1)
    }
  }

  @idle_layouts.push(take outcome.layout)
}
