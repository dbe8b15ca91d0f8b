// Systems and steps that the tests in several files share.

import onestack {
  Action, Declarations, Fault, HoldLimit, JobId, Need, ResourceId, Simulation, Timing,
}

pub const motor = JobId(0)
pub const log = JobId(1)
pub const bus = ResourceId(0)

// Jobs that share no resources. Each is a deadline, a gap and a work.
pub fn independent_jobs(jobs: [(Int, Int, Int)]) -> Declarations {
  var declared = Declarations.new()
  for (deadline, gap, work) in jobs {
    _ = declared.add_job("job", deadline, 0, timing: Timing { gap, work })
  }

  declared
}

// A fast job and a slow one that share a bus, with the timing that README.md gives them.
pub fn motor_and_log(log_hold: Int? = 5) -> Declarations {
  var declared = Declarations.new()
  needs = [Need { resource: declared.add_resource("bus") }]
  var log_timing = Timing { gap: 1000, work: 14 }
  if log_hold is some(ticks) { log_timing.holds.push(HoldLimit { resource: bus, ticks }) }
  _ = declared.add_job("motor", 10, 8, needs, Timing { gap: 10, work: 2 })
  _ = declared.add_job("log", 100, 8, needs, log_timing)
  declared
}

// Carries on with every job following one script, and returns the fault that stops it.
pub fn next_fault(edit simulation: Simulation, script: [Action]) -> Fault? {
  _ = simulation.run((_, step, edit _) => script.get(step) else :finish) catch fault {
    return fault
  }

  none
}
