// A caller that uses every public function, and prints every type that can be printed.

import onestack {
  Action, Analysis, Arrival, Declarations, HoldLimit, JobId, Kernel, Need, ResourceId, Simulation,
  Timing,
}

const bus = ResourceId(0)
const motor = JobId(0)
const log = JobId(1)

fn declare() -> Declarations {
  var declared = Declarations.new()
  needs = [Need { resource: declared.add_resource("bus") }]
  timing = Timing { gap: 10, work: 2, holds: [HoldLimit { resource: bus, ticks: 1 }] }
  _ = declared.add_job("motor", 10, 32, needs, timing)
  _ = declared.add_job("log", 100, 160, needs, Timing { gap: 100, work: 5 }, never_preempted: true)
  _ = declared.add_job("huge", 1, 1 << 50) catch refusal { Console.print("{refusal}") }
  for job in declared.jobs {
    Console.print("{job.need(bus)} {job.hold(bus)} {job.has_timing()}")
  }

  declared
}

fn check(declared: Declarations) {
  analysis = Analysis.of(declared, max_steps: 1_000_000) catch missing { panic("{missing}") }
  Console.print("{analysis}\n{analysis.job(motor)?.response_bound else 0}")
}

fn drive(declared: Declarations) {
  var kernel = Kernel.new(declared)
  kernel.release(log)
  if kernel.is_start_due() { kernel.dispatch() }
  kernel.frame().fill(1)
  kernel.lock(bus)
  if kernel.overrun(6) is some(refusal) { Console.print("{refusal}") }
  kernel.advance(5)
  Console.print("{kernel.running() == log} {kernel.depth()} {kernel.free_units(bus)}")
  Console.print("{kernel.stack_used()} {kernel.deepest_stack()}")
  kernel.unlock()
  run = kernel.finish()
  Console.print("{run.response_time()} {run.is_late()}")
}

fn simulate_workload(declared: Declarations) {
  script: List<Action> = [:lock(bus, 1), :compute(1), :unlock]
  arrivals = [Arrival.periodic(motor, 9, until: 10), Arrival.once(log, at: 20)]
  var simulation = Simulation.new(declared, arrivals)
  _ = simulation.next_run((_, step, edit _) => script.get(step) else :finish)
  _ = simulation.run((_, _, edit _) => :finish) catch fault { Console.print("{fault}") }
  Console.print("{simulation.report()}\n{simulation.report().job(motor).runs}")
}

fn main() {
  declared = declare()
  check(declared)
  drive(declared)
  simulate_workload(declared)
}
