import ../core/declarations { Need }
import ../core/ticks { max_ticks }
import ../test/helpers/fixtures { log, motor, motor_and_log, next_fault }

const slow = JobId(0)
const fast = JobId(1)
const bus = ResourceId(0)

fn two_jobs(arrivals: [Arrival]) -> Simulation {
  var declared = Declarations.new()
  needs = [Need { resource: declared.add_resource("bus") }]
  _ = declared.add_job("slow", 20, 16, needs)
  _ = declared.add_job("fast", 4, 8, needs)
  Simulation.new(declared, arrivals)
}

// Each run's job, start, finish and blocking time.
fn outline(arrivals: [Arrival], scripts: [List<Action>]) -> List<(JobId, Int, Int, Int)> {
  var simulation = two_jobs(arrivals), runs = List<(JobId, Int, Int, Int)>()
  while simulation.next_run((job, step, edit _) => scripts[Int(job)].get(step) else :finish)
      is some(run) {
    runs.push((run.job, run.started, run.finished, run.blocked))
  }

  runs
}

test "a release interrupts a computation, which then carries on" {
  arrivals = [Arrival.once(slow, 1), Arrival.periodic(fast, 4, until: 12, first: 2)]
  expect outline(arrivals, [[:compute(4)], [:compute(2)]])
    == [(fast, 2, 4, 0), (fast, 6, 8, 0), (slow, 1, 9, 0), (fast, 10, 12, 0)]
}

test "a critical section blocks a start until it's unlocked" {
  section: List<Action> = [:lock(bus, 1), :compute(3), :unlock, :compute(1)]
  expect outline([Arrival.once(slow, 0), Arrival.once(fast, 1)], [section, section])
    == [(fast, 3, 7, 2), (slow, 0, 8, 0)]
}

test "a job whose work ends on a tick finishes before that tick's release" {
  scripts: List<List<Action>> = [[:lock(bus, 1), :compute(3), :unlock], [:compute(1)]]
  expect outline([Arrival.once(slow, 0), Arrival.once(fast, 3)], scripts)
    == [(slow, 0, 3, 0), (fast, 3, 4, 0)]
}

test "computing for no ticks doesn't let that tick's release in" {
  scripts: List<List<Action>> = [[:compute(3), :compute(0)], [:compute(1)]]
  expect outline([Arrival.once(slow, 0), Arrival.once(fast, 3)], scripts)
    == [(slow, 0, 3, 0), (fast, 3, 4, 0)]
}

test "all of a tick's releases are seen before any job starts" {
  arrivals = [Arrival.once(fast, 0), Arrival.once(slow, each(1, 2)), Arrival.once(fast, 2)]
  expect outline(arrivals, [[:compute(1)], [:compute(2)]])
    == [(fast, 0, 2, 0), (fast, 2, 4, 0), (slow, 4, 5, 0)]
}

test "a job keeps its own state in its frame, across preemptions" {
  var simulation = two_jobs([Arrival.once(slow, 0), Arrival.periodic(fast, 2, until: 9, first: 1)])
  var seen = List<u8>()
  while simulation.next_run((job, step, edit frame) => {
    if step == 0 {
      frame.fill(if job == slow { 1 } else { 0xff })
    }

    if job == fast {
      return if step == 0 { :compute(1) } else { :finish }
    }

    seen.push(frame[15])
    frame[15] *= 2
    if step < 4 { :compute(1) } else { :finish }
  }) is not none {}

  expect seen == [1, 2, 4, 8, 16]
}

test "a job that breaks its declaration stops the simulation, which says where" {
  arrivals = [Arrival.once(slow, 5)]
  expect outline(arrivals, [[:compute(2), :lock(bus, 2)]]) fails Fault {
    time: 7,
    job: some(_),
    reason: :beyond_need,
  }

  expect outline(arrivals, [[:lock(bus, 1)]]) fails Fault { time: 5, reason: :still_locked, .. }
  expect outline([Arrival.once(JobId(2), 1)], []) fails Fault { reason: :unknown_job, .. }
  expect "{Fault { time: 7, job: fast, reason: :nothing_locked }}"
    == "at tick 7, in job 1: the job has nothing to unlock"
}

test "running out of clock is a fault, whether busy or idle" {
  last = Arrival { job: slow, first: max_ticks, period: max_ticks, count: 2 }
  expect outline([last], [[:compute(1)]]) fails Fault { job: some(_), reason: :clock_overflow, .. }
  expect outline([last], [[]]) fails Fault { job: none, reason: :clock_overflow, .. }
}

test "after a fault, a job is asked again for the action that was refused" {
  var simulation = two_jobs([Arrival.once(slow, 0)])
  script: List<Action> = [:compute(2), :unlock]
  for _ in 0..2 {
    expect simulation.run((_, step, edit _) => script[step]) fails Fault {
      time: 2,
      reason: :nothing_locked,
      ..,
    }
  }

  expect simulation.run((_, _, edit _) => :finish).job(slow).worst_response == 2
}

test "a refused action keeps what the job wrote to its frame" {
  var declared = Declarations.new()
  a = declared.add_job("a", 10, 1)
  var simulation = Simulation.new(declared, [Arrival.once(a, 5)])
  for _ in 0..3 {
    outcome = simulation
        .run((_, step, edit frame) => {
          frame[0] = if step == 0 { 4 } else { frame[0] + 1 }
          if step == 0 { :compute(1) } else { :unlock }
        })
        .text() catch fault {
      "{fault}"
    }

    expect outcome == "at tick 6, in job 0: the job has nothing to unlock"
  }

  report = simulation.run((_, step, edit frame) => {
    expect step == 1 and frame[0] == 7
    :finish
  })

  job = report.job(a)
  expect (job.runs, job.late_runs, job.worst_response, job.refused_releases) == (1, 0, 1, 0)
}

test "the release of an undeclared job is a fault once, and the others still run after it" {
  arrivals = [Arrival.once(slow, 1), Arrival.once(JobId(2), 1), Arrival.once(fast, 1)]
  var simulation = two_jobs(arrivals)
  expect simulation.run((_, _, edit _) => :finish) fails Fault { time: 1, reason: :unknown_job, .. }
  expect simulation.run((_, _, edit _) => :finish).jobs.map(job => job.runs) == [1, 1]
}

test "an overrun is a fault when the job asks to compute, even if a release would split it" {
  interruption = Arrival { job: motor, first: 8, period: 0, count: each(0, 1) }
  var simulation = Simulation.new(motor_and_log(), [Arrival.once(log, 0), interruption])

  // Each time that the caller carries on, log is asked for its third action again.
  for (ticks, reason) in [
    (6, Refusal.beyond_hold),
    (9, :beyond_work),
    (max_ticks, :clock_overflow),
  ] {
    expect next_fault(edit simulation, [:compute(6), :lock(bus, 1), :compute(ticks)])
      == Fault { time: 6, job: log, reason }
  }
}

test "a job without timing only runs out of clock after the releases that come first" {
  var simulation = two_jobs([Arrival.once(slow, 0), Arrival.once(slow, 8)])
  for _ in 0..2 {
    expect next_fault(edit simulation, [:compute(1), :compute(max_ticks)])
      == Fault { time: 8, job: slow, reason: :clock_overflow }
  }
}
