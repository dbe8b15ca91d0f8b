// A kernel takes its memory when it's made. These tests go right up to the limits in README.md.

import onestack { Declarations, JobId, Kernel, Need, ResourceId, Timing }
import sim

// Each job can preempt those before it, and needs a unit of every resource.
fn nesting_jobs(job_count: Size, resource_count: Size, timing: Timing? = none) -> Declarations {
  var declared = Declarations.new()
  needs = List.filled_by(resource_count, _ => Need {
    resource: declared.add_resource("resource", job_count),
  })

  for job in 0..job_count {
    _ = declared.add_job("job", job_count - job, 8, needs, timing)
  }

  declared
}

test "no memory is asked for while there are as many waiting releases as jobs" {
  job_count: Size = each(1, 9, 1025)
  var kernel = Kernel.new(nesting_jobs(job_count, 0))
  allocated = sim.bytes_allocated(() => {
    for job in 0..job_count { kernel.release(JobId(job)) }
    for _ in 0..2 * job_count {
      // The request that has just started mustn't take up the room that the next one needs.
      kernel.dispatch()
      kernel.release(JobId(0))
      kernel.advance(1)
      kernel.finish()
    }
  })

  expect allocated == 0
}

test "no memory is asked for while every job has started and holds all that it declared" {
  job_count: Size = each(1, 9, 129)
  resource_count: Size = each(1, 5)
  timing: Timing? = if each(false, true) { Timing { gap: 1, work: 1 } } else { none }
  var kernel = Kernel.new(nesting_jobs(job_count, resource_count, timing))
  allocated = sim.bytes_allocated(() => {
    for job in 0..job_count {
      kernel.release(JobId(job))
      kernel.dispatch()
      kernel.frame().fill(1)
      for resource in 0..resource_count { kernel.lock(ResourceId(resource)) }
    }

    for _ in 0..job_count {
      for _ in 0..resource_count { kernel.unlock() }
      kernel.finish()
    }
  })

  expect allocated == 0 and kernel.deepest_stack() == 8 * job_count
}

test "no memory is asked for while each marked job blocks the next" {
  job_count: Size = each(1, 9, 1025)
  var declared = Declarations.new()
  for job in 0..job_count {
    _ = declared.add_job("job", job_count - job, 8, never_preempted: true)
  }

  var kernel = Kernel.new(declared)
  allocated = sim.bytes_allocated(() => {
    kernel.release(JobId(0))
    for run in 1..=3 * job_count {
      kernel.dispatch()
      kernel.release(JobId(run % job_count))
      kernel.finish()
    }
  })

  expect allocated == 0
}

test "a kernel that outgrows its room for releases and locks allocates, and loses nothing" {
  var kernel = Kernel.new(nesting_jobs(1, 1))
  expect sim.bytes_allocated(() => {
    for _ in 0..100 { kernel.release(JobId(0)) }
  }) > 0

  kernel.dispatch()
  expect sim.bytes_allocated(() => {
    for _ in 0..100 { kernel.lock(ResourceId(0), 0) }
  }) > 0

  for _ in 0..100 { kernel.unlock() }
  var runs = 0
  while kernel.dispatch() is not none {
    kernel.finish()
    runs += 1
  }

  expect runs == 100
}
