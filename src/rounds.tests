import ./samples { Sample }
import ./small_layout { SmallLayout, Snapshot }

// A made-up round, which finds a better layout by a rule that depends on where it starts.
fn found_cost(cost: Int, round: Int) -> Int? {
  if (round * 7 - cost) % 5 == 0 { cost - 1 - round } else { none }
}

type Few = Int where 1 <= it <= 4

test "however the jobs overlap, the finds are those of running the rounds in turn" (
  turns: List<u8>,
  rounds_per_job: Few,
) {
  sample = Sample([[:a; 3]; 2], 0)
  problem = sample.problem()
  var agenda = agenda_for(SmallLayout.start(problem, sample.start()))
  var running = List<Job<SmallLayout, Snapshot>>()
  var turn = 0
  loop {
    while running.size < max_jobs and next_job(edit agenda, 40, rounds_per_job) is some(job) {
      running.push(job)
    }

    if running.is_empty() { break }
    job = running.remove(Int(turns.get(turn) else 0) % running.size)
    turn += 1
    outcome = run_job(problem, sample.start(), job, (_, edit layout, _, round) => {
      if found_cost(layout.cost(), round) is some(cost) {
        layout.give(problem, 0, (layout.choices()[0] + 1) % 11, cost - layout.cost())
      }
    })

    record(edit agenda, outcome)
  }

  var expected = 0
  for round in 0..40 { expected = found_cost(expected, round) else expected }
  edit layout = agenda.idle_layouts[0]
  layout.restore(problem, agenda.finds[agenda.finds.size - 1].snapshot)
  expect layout.cost() == expected
}
