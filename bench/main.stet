// Times the kernel on systems of several sizes. Only an optimized build gives useful numbers.

import onestack { Action, Arrival, Declarations, JobId, Kernel, Need, ResourceId, Simulation }

const resource_count = 8
const runs = 4_000_000

fn resource_of(job: Int) -> ResourceId { ResourceId(job % resource_count) }

// No two jobs share a deadline.
fn declare(job_count: Size) -> Declarations {
  var declared = Declarations.new()
  for _ in 0..resource_count { _ = declared.add_resource("resource") }
  for job in 0..job_count {
    _ = declared.add_job("job", 8 * job_count - job, 64, [Need { resource: resource_of(job) }])
  }

  declared
}

// Times each start by itself, while all the other jobs wait. That includes a reading of the clock.
fn time_starts(job_count: Size) -> Duration {
  var kernel = Kernel.new(declare(job_count)), spent = 0s
  for job in 0..job_count { kernel.release(JobId(job)) }
  for _ in 0..runs {
    start = Clock.monotonic()
    kernel.dispatch()
    spent += Clock.monotonic() - start

    kernel.advance(8)
    kernel.release(kernel.finish().job)
  }

  spent
}

// Simulates periodic jobs that each lock a resource, and that keep the processor about 80% busy.
fn time_simulation(job_count: Size) -> Duration {
  arrivals = List.filled_by(job_count, job => Arrival {
    job: JobId(job),
    first: job,
    period: 8 * job_count - job,
    count: runs / job_count,
  })

  var simulation = Simulation.new(declare(job_count), arrivals)
  start = Clock.monotonic()
  report = simulation.run((job, step, edit frame) => {
    frame[step] = 1
    action(job, step)
  })

  spent = Clock.monotonic() - start
  if report.jobs.sum(job => job.runs) != runs { panic("some runs were lost") }
  spent
}

fn action(job: JobId, step: Int) -> Action {
  match step {
    0 => :lock(resource_of(Int(job)), 1)
    1 => :compute(6)
    2 => :unlock
    else => :finish
  }
}

fn each_run(spent: Duration) -> Text { (spent.float_seconds() * 1e9 / F64(runs)).to_fixed(0) }

fn main() {
  for job_count in [10, 1000, 100_000] {
    starts = each_run(time_starts(job_count))
    simulated = each_run(time_simulation(job_count))
    Console.print("{job_count} jobs: {starts} ns to start, {simulated} ns to simulate a run")
  }
}
