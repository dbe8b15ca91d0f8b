// What a report says of the releases that haven't become runs.

import onestack {
  Action, Arrival, Declarations, Fault, JobId, Report, ResourceId, Run, Simulation, Timing,
  max_ticks,
}
import random
import ./helpers/fixtures { next_fault }
import ./helpers/policy_model { declarations_for }
import ./helpers/random_models { random_model }

const a = JobId(0)
const b = JobId(1)

// The lines that follow the stack's, which list the overdue and refused releases.
fn lines_after_stack(report: Report) -> List<Text> {
  text = "{report}"
  text.lines()[report.jobs.size + 2..].map(line => "{line}")
}

fn runs_and_late(report: Report) -> List<(Int, Int)> {
  report.jobs.map(job => (job.runs, job.late_runs))
}

test "releases that are past their deadlines are overdue until they finish, and then they're late" {
  var declared = Declarations.new()
  _ = declared.add_job("a", 10, 0, timing: Timing { gap: 10, work: 50 })
  _ = declared.add_job("b", 20, 0)
  var simulation =
    Simulation.new(declared, [Arrival.once(a, 0), Arrival.periodic(b, 10, until: 50)])

  // The release of b that's due at 50 isn't overdue yet.
  expect next_fault(edit simulation, [:compute(50), :compute(1)])
    == Fault { time: 50, job: a, reason: :beyond_work }
  expect "{simulation.report()}" == """
    job  deadline  runs  late  worst response  worst blocking  total blocking
    a          10     0     0               0               0               0
    b          20     0     0               0               0               0
    deepest stack use: 0 bytes, of a bound of 0
    a: 1 overdue, 0 refused
    b: 3 overdue, 0 refused
    """

  expect simulation.next_run((_, _, edit _) => :finish)?.job == a
  expect runs_and_late(simulation.report()) == [(1, 1), (0, 0)]
  expect lines_after_stack(simulation.report()) == ["b: 3 overdue, 0 refused"]

  expect next_fault(edit simulation, []) is none
  expect runs_and_late(simulation.report()) == [(1, 1), (5, 3)]
  expect lines_after_stack(simulation.report()).is_empty()
}

// The first of a burst of releases computes past their deadline, and is the only one to have run.
fn after_first_of_burst(name: Str, count: Int) -> Simulation {
  var declared = Declarations.new()
  _ = declared.add_job(name, 1, 0)
  var simulation = Simulation.new(declared, [Arrival { job: a, first: 0, period: 0, count }])
  _ = simulation.next_run((_, step, edit _) => if step == 0 { :compute(2) } else { :finish })
  simulation
}

test "a newline in a job's name can't break its line of overdue releases" {
  expect lines_after_stack(after_first_of_burst("x\ny", 3).report())
    == ["x\u{fffd}y: 2 overdue, 0 refused"]
}

// To visit the backlog for each report would take 5 billion steps.
test "a report after every run stays cheap when the backlog is long" {
  var simulation = after_first_of_burst("a", 100_001)
  for left in reverse 0..=100_000 {
    expect simulation.report().job(a).overdue_releases == left
    _ = simulation.next_run((_, _, edit _) => :finish)
  }
}

fn only_a(arrivals: [Arrival]) -> Simulation {
  var declared = Declarations.new()
  _ = declared.add_job("a", 10, 0, timing: Timing { gap: 10, work: 2 })
  Simulation.new(declared, arrivals)
}

test "a release that's too soon is a fault at its tick, and is skipped and counted as refused" {
  var simulation = only_a([Arrival.periodic(a, 9, until: 82)])
  for i, time in [9, 27, 45, 63, 81] {
    expect next_fault(edit simulation, [:compute(2)]) == Fault { time, job: a, reason: :too_soon }
    expect runs_and_late(simulation.report()) == [(i + 1, 0)]
    expect lines_after_stack(simulation.report()) == ["a: 0 overdue, {i + 1} refused"]
  }

  expect next_fault(edit simulation, [:compute(2)]) is none
  expect runs_and_late(simulation.report()) == [(5, 0)]
  expect lines_after_stack(simulation.report()) == ["a: 0 overdue, 5 refused"]
}

test "a release at the tick on which a run finishes is only refused by the next call" {
  var simulation = only_a([Arrival.once(a, 0), Arrival.once(a, 2)])
  script: List<Action> = [:compute(2)]
  expect simulation.next_run((_, step, edit _) => script.get(step) else :finish)?.finished == 2
  expect lines_after_stack(simulation.report()).is_empty()

  expect next_fault(edit simulation, script).map(fault => "{fault}")
    == "at tick 2, in job 0: the job was last released less than its gap ago"
  expect lines_after_stack(simulation.report()) == ["a: 0 overdue, 1 refused"]
}

test "a release that's past the clock's limit never arrives, and isn't counted" {
  var declared = Declarations.new()
  _ = declared.add_job("a", 10, 0)
  var simulation =
    Simulation.new(declared, [Arrival { job: a, first: max_ticks, period: 1, count: 2 }])
  for _ in 0..2 {
    expect next_fault(edit simulation, []).map(fault => "{fault}")
      == "at tick 4611686018427387903: the clock can't count that far"
  }

  expect runs_and_late(simulation.report()) == [(1, 0)]
  expect lines_after_stack(simulation.report()).is_empty()
}

test "the releases of undeclared jobs are counted in one total" {
  var simulation =
    only_a([Arrival.once(a, 0), Arrival.once(JobId(1), 3), Arrival.once(JobId(each(1, 7, -1)), 4)])
  for time in [3, 4] {
    expect next_fault(edit simulation, [:compute(2)])?.time == time
  }

  expect next_fault(edit simulation, [:compute(2)]) is none
  expect runs_and_late(simulation.report()) == [(1, 0)]
  expect lines_after_stack(simulation.report()) == ["undeclared jobs: 2 refused"]
}

// What a call of `next_run` returned or failed with, and the report just after it.
data Stop { time: Int, run: Run? = none, refused: JobId? = none, report: Report }

// Many of these break the job's declaration.
fn random_action(edit rng: random.Rng) -> Action {
  match rng.below(6) {
    0 => :lock(ResourceId(rng.below(3)), rng.below(2))
    1 => :unlock
    2 => :finish
    else => :compute(rng.below(8))
  }
}

// Carries on after every fault, until there's nothing left to run.
fn stops_of(edit simulation: Simulation, edit rng: random.Rng) -> List<Stop> {
  var stops = List<Stop>()
  loop {
    next = simulation.next_run((_, _, edit _) => random_action(edit rng)) catch fault {
      refused = if fault.reason is :too_soon | :unknown_job { fault.job } else { none }
      stops.push(Stop { time: fault.time, refused, report: simulation.report() })
      continue
    }

    run = next else return stops
    stops.push(Stop { time: run.finished, run, report: simulation.report() })
  }
}

// This needs no model. By the end, each release has been seen to run or to be refused, and that
// says what it was at each earlier stop.
test "every report counts each release once, unless it's unfinished and not yet overdue" (
  seed: u64,
) {
  var rng = random.new(seed)
  model = random_model(edit rng, each(:timed, :timed_and_marked))
  arrivals = List.filled_by(rng.below(9), _ => Arrival {
    job: JobId(rng.below(model.jobs.size + 2) - 1),
    first: rng.below(30),
    period: rng.below(15),
    count: rng.below(6),
  })

  var simulation = Simulation.new(declarations_for(model), arrivals)
  stops = stops_of(edit simulation, edit rng)

  arrived = arrivals.flat_map(arrival => {
    List.filled_by(arrival.count, i => (Int(arrival.job), arrival.first + i * arrival.period))
  })

  ran = stops.filter_map(stop => stop.run.map(run => (Int(run.job), run.released)))
  skipped = stops.filter_map(stop => stop.refused.map(job => (Int(job), stop.time)))
  expect (ran + skipped).sorted() == arrived.sorted()

  for i, stop in stops {
    finished = stops[..i + 1].filter_map(past => past.run)
    refused = stops[..i + 1].filter_map(past => past.refused)
    unfinished = stops[i + 1..].filter_map(later => later.run)
    expect stop.report.undeclared_releases
      == refused.count(id => not 0 <= Int(id) < model.jobs.size)
    for j, job in stop.report.jobs {
      expect job.runs == finished.count(run => Int(run.job) == j)
      expect job.refused_releases == refused.count(id => Int(id) == j)
      expect job.overdue_releases
        == unfinished.count(run => Int(run.job) == j and run.deadline < stop.time)
    }
  }
}

test "overdue and refused releases are listed in order of declaration, with undeclared jobs last" {
  var declared = Declarations.new()
  for name in ["a", "b", "c"] {
    _ = declared.add_job(name, 1, 0, timing: Timing { gap: 9, work: 2 })
  }

  jobs = [3, 2, 2, 0, 0, 0]
  var simulation = Simulation.new(declared, jobs.map(job => Arrival.once(JobId(job), 0)))
  for _ in 0..5 {
    expect next_fault(edit simulation, [:compute(2), :unlock]) is not none
  }

  expect lines_after_stack(simulation.report())
    == ["a: 1 overdue, 2 refused", "c: 1 overdue, 1 refused", "undeclared jobs: 1 refused"]
}
