import tasks

// A write that comes some seconds after the start, and runs for some more.
data Planned { turn: Turn, after: u8, lasts: u8 }
data Run { began: MonotonicTime, ended: MonotonicTime }

fn run(planned: Planned) -> Run {
  _ = tasks.sleep(1s * Int(planned.after))
  in_turn(planned.turn, () => {
    began = Clock.monotonic()
    _ = tasks.sleep(1s * (Int(planned.lasts) + 1))
    Run { began, ended: Clock.monotonic() }
  })
}

fn overlap(one: Run, other: Run) -> Bool { one.began < other.ended and other.began < one.ended }

type Plan = List<Planned> where it.size <= 12

test "every write gets its turn, and none runs during a manager's" (plan: Plan) {
  runs = tasks.map(plan, planned => run(planned))
  for i in 0..plan.size {
    for j in 0..i {
      if plan[i].turn is :alone or plan[j].turn is :alone { expect not overlap(runs[i], runs[j]) }
    }
  }
}

test "clerks don't wait for each other" {
  runs = tasks.map_index(600, _ => run(Planned { turn: :shared, after: 0, lasts: 5 }))
  expect runs.all(it => overlap(it, runs[0]))
}

test "clerks who never pause don't keep a manager waiting" {
  start = Clock.monotonic()
  (_, own) = tasks.all(
    () => tasks.map_index(200, at => run(Planned { turn: :shared, after: u8(at), lasts: 3 })),
    () => run(Planned { turn: :alone, after: 10, lasts: 0 }),
  )

  expect own.began - start < 20s
}
