import ../test/helpers/fixtures { log, motor, motor_and_log }
import ./declarations { HoldLimit, Need, Timing }

const slow = JobId(0)
const medium = JobId(1)
const fast = JobId(2)
const bus = ResourceId(0)
const buffers = ResourceId(1)

fn three_jobs() -> Kernel {
  var declared = Declarations.new()
  _ = declared.add_resource("bus")
  _ = declared.add_resource("buffers", 3)
  _ = declared.add_job("slow", 100, 40, [
    Need { resource: bus },
    Need { resource: buffers, units: 3 },
  ])
  _ = declared.add_job("medium", 50, 20, [Need { resource: buffers, units: 2 }])
  _ = declared.add_job("fast", 10, 4, [Need { resource: bus }])
  Kernel.new(declared)
}

fn Kernel.start(edit self, job: JobId) {
  @release(job)
  expect @dispatch() == job
}

test "the earliest deadline runs first" {
  var kernel = three_jobs()
  for job in [medium, slow, fast] { kernel.release(job) }
  for job in [fast, medium, slow] {
    expect kernel.dispatch() == job
    expect kernel.finish().job == job
  }

  expect kernel.dispatch() is none and kernel.deepest_stack() == 40
}

test "a short deadline only preempts if it falls strictly earlier" {
  var kernel = three_jobs()
  kernel.start(slow)
  delay = each(89, 90, 91)
  kernel.advance(delay)
  kernel.release(fast)
  expect kernel.dispatch() == if delay == 89 { fast } else { slow }
}

test "preempted jobs resume in reverse order, with their frames as they left them" {
  var kernel = three_jobs()
  for job in [slow, medium, fast] {
    kernel.start(job)
    kernel.frame().fill(u8(Int(job) + 1))
  }

  expect kernel.stack_used() == 64 and kernel.declared.stack_bound == 64
  for (job, size) in [(fast, 4), (medium, 20), (slow, 40)] {
    expect kernel.dispatch() == job
    expect kernel.frame() == List.filled(size, u8(Int(job) + 1))
    kernel.finish()
  }

  expect kernel.stack_used() == 0 and kernel.deepest_stack() == 64
}

test "a new frame holds whatever an earlier job left there" {
  var declared = Declarations.new()
  a = declared.add_job("a", 10, 2)
  b = declared.add_job("b", 20, 2)
  var kernel = Kernel.new(declared)
  kernel.start(a)
  kernel.frame().fill(7)
  kernel.finish()

  kernel.start(b)
  expect kernel.frame() == [7, 7]
  expect kernel.deepest_stack() == 2 and kernel.declared.stack_bound == 4
}

test "a job that overruns is run again for each release, and reported as late" {
  var kernel = three_jobs()
  kernel.start(fast)
  kernel.advance(5)
  for _ in 0..20 { kernel.release(fast) }
  kernel.advance(5)
  expect not kernel.finish().is_late()

  for count in 0..20 {
    expect kernel.dispatch() == fast
    kernel.advance(6)
    run = kernel.finish()
    started = 10 + 6 * count
    finished = started + 6
    expect run == Run { job: fast, released: 5, started, finished, deadline: 15, blocked: 0 }
    expect run.is_late()
  }

  expect kernel.dispatch() is none and kernel.deepest_stack() == 4
}

test "nothing goes on while a start is due" {
  var kernel = three_jobs()
  kernel.start(slow)
  kernel.release(fast)
  expect kernel.advance(1) fails :start_due
  expect kernel.lock(bus) fails :start_due
  expect kernel.unlock() fails :start_due
  expect kernel.finish() fails :start_due
  expect kernel.now == 0 and kernel.running() == slow
}

test "calls that make no sense are refused" {
  var kernel = three_jobs()
  expect kernel.release(JobId(each(-1, 3))) fails :unknown_job
  expect kernel.lock(bus) fails :idle
  expect kernel.unlock() fails :idle
  expect kernel.finish() fails :idle
  expect kernel.frame() fails :idle
}

test "the clock stops at its limit, where jobs still run" {
  var kernel = three_jobs()
  kernel.advance(max_ticks)
  expect kernel.advance(1) fails :clock_overflow
  kernel.start(slow)
  expect kernel.finish().deadline == max_ticks + 100
}

test "a start is delayed until the job's needs can be met" {
  var kernel = three_jobs()
  kernel.start(slow)
  kernel.lock(buffers)
  kernel.lock(buffers)
  kernel.release(medium)
  expect kernel.dispatch() == slow

  kernel.unlock()
  expect kernel.dispatch() == medium
  kernel.lock(buffers, 2)
  expect kernel.free_units(buffers) == 0
}

test "a job above the ceiling preempts a critical section" {
  var kernel = three_jobs()
  kernel.start(slow)
  kernel.lock(buffers, 3)
  kernel.start(fast)
  kernel.lock(bus)
}

test "a job can't slip in ahead of an earlier deadline that's held back" {
  var kernel = three_jobs()
  kernel.start(slow)
  kernel.lock(buffers, 3)
  kernel.release(medium)
  kernel.advance(45)
  kernel.release(fast)  // This would pass the ceiling test, but its deadline is 55, and not 50.
  expect kernel.dispatch() == slow
}

test "a job can't take more than it declared, even a unit at a time" {
  var kernel = three_jobs()
  kernel.start(medium)
  expect kernel.lock(ResourceId(each(-1, 2))) fails :unknown_resource
  expect kernel.lock(bus) fails :beyond_need
  expect kernel.lock(buffers, 3) fails :beyond_need
  kernel.lock(buffers)
  kernel.lock(buffers)
  expect kernel.lock(buffers) fails :beyond_need
  expect kernel.free_units(buffers) == 1
}

test "a job has to give back its own locks, and can't give back another's" {
  var kernel = three_jobs()
  kernel.start(slow)
  kernel.lock(buffers)
  expect kernel.finish() fails :still_locked
  kernel.start(medium)
  expect kernel.unlock() fails :nothing_locked
  expect kernel.finish().job == medium and kernel.free_units(buffers) == 2
}

test "a lock of 0 units still has to be unlocked, and takes its turn among the others" {
  var kernel = three_jobs()
  kernel.start(medium)
  kernel.lock(buffers, 2)
  kernel.lock(each(bus, buffers), 0)  // medium hasn't declared bus, and has all of its buffers.
  kernel.unlock()
  expect kernel.free_units(buffers) == 1
  kernel.unlock()

  kernel.lock(buffers, 0)
  expect kernel.finish() fails :still_locked
  kernel.unlock()
  expect kernel.unlock() fails :nothing_locked
  expect kernel.finish().job == medium
}

test "blocking counts the time that a later deadline runs, and no other waiting" {
  var kernel = three_jobs()
  kernel.start(slow)
  kernel.lock(buffers, 3)
  kernel.advance(2)
  kernel.start(fast)
  kernel.release(medium)
  kernel.advance(4)  // This isn't blocking, since fast's deadline is earlier.
  expect kernel.finish().blocked == 0

  expect kernel.dispatch() == slow
  kernel.advance(7)
  kernel.unlock()
  expect kernel.dispatch() == medium
  run = kernel.finish()
  expect run.blocked == 7 and run.response_time() == 11
}

test "a job that needs nothing that's held can still be blocked" {
  var kernel = three_jobs()
  kernel.start(slow)
  kernel.lock(bus)
  kernel.release(medium)
  expect kernel.dispatch() == slow
  kernel.advance(3)
  kernel.unlock()
  expect kernel.dispatch() == medium and kernel.finish().blocked == 3
}

test "an inner lock doesn't relax the ceiling of an outer one" {
  var kernel = three_jobs()
  kernel.start(slow)
  kernel.lock(bus)
  kernel.lock(buffers)
  kernel.release(fast)
  expect kernel.dispatch() == slow
  kernel.unlock()
  expect kernel.dispatch() == slow
  kernel.unlock()
  expect kernel.dispatch() == fast
}

test "thousands of jobs can nest, each with a share of a huge pool" {
  count = 5000
  share = 1 << 40
  var declared = Declarations.new()
  pool = declared.add_resource("pool", count * share)
  for job in 0..count {
    _ = declared.add_job("job", count - job, 3, [Need { resource: pool, units: share }])
  }

  var kernel = Kernel.new(declared)
  for job in 0..count {
    kernel.start(JobId(job))
    kernel.lock(pool, share)
    kernel.frame().fill(u8(job % 251))
  }

  expect kernel.depth() == count and kernel.free_units(pool) == 0
  expect kernel.stack_used() == kernel.declared.stack_bound
  for job in reverse 0..count {
    expect kernel.frame() == [u8(job % 251); 3]
    kernel.unlock()
    expect kernel.finish().job == JobId(job)
  }
}

test "a release has to come a gap after the last one that was accepted" {
  var kernel = Kernel.new(motor_and_log())
  kernel.advance(14)
  kernel.start(motor)
  expect kernel.release(motor) fails :too_soon
  kernel.finish()
  kernel.advance(9)
  expect kernel.release(motor) fails :too_soon
  expect kernel.dispatch() is none

  kernel.advance(1)
  kernel.start(motor)
  expect kernel.now == 24
}

test "the longest gap can be counted from the clock's last tick" {
  var declared = Declarations.new()
  job = declared.add_job("rare", 1, 0, timing: Timing { gap: max_ticks, work: 0 })
  var kernel = Kernel.new(declared)
  kernel.release(job)
  kernel.dispatch()
  kernel.finish()
  kernel.advance(max_ticks)
  kernel.release(job)
  expect kernel.release(job) fails :too_soon
}

test "time can't pass beyond a hold or the work, and a new lock starts a new stretch" {
  var kernel = Kernel.new(motor_and_log())
  kernel.start(log)
  kernel.lock(bus)
  expect kernel.advance(6) fails :beyond_hold
  expect kernel.now == 0
  kernel.advance(5)
  kernel.unlock()
  kernel.lock(bus)
  kernel.advance(5)
  kernel.unlock()
  expect kernel.advance(5) fails :beyond_work
  kernel.advance(4)
  expect kernel.finish().finished == 14
}

test "advance reports a start that's due or the clock's limit first, then work, then hold" {
  var kernel = Kernel.new(motor_and_log())
  kernel.advance(1)
  kernel.start(log)
  kernel.lock(bus)
  expect kernel.advance(max_ticks) fails :clock_overflow
  expect kernel.advance(15) fails :beyond_work
  expect kernel.advance(14) fails :beyond_hold
  kernel.unlock()
  kernel.release(motor)
  expect kernel.advance(15) fails :start_due
}

// slow may hold the bus for 2 ticks and the buffers for 5, and medium, which has no timing, can
// preempt it.
fn timed_holder() -> Kernel {
  var declared = Declarations.new()
  _ = declared.add_resource("bus")
  _ = declared.add_resource("buffers", 3)
  needs = [Need { resource: bus }, Need { resource: buffers, units: 3 }]
  holds: List<HoldLimit> = [
    HoldLimit { resource: bus, ticks: 2 },
    HoldLimit { resource: buffers, ticks: 5 },
  ]
  _ = declared.add_job("slow", 100, 0, needs, Timing { gap: 100, work: 10, holds })
  _ = declared.add_job("medium", 50, 0)
  var kernel = Kernel.new(declared)
  kernel.start(slow)
  kernel
}

test "a hold runs from the first unit to the last, through any nested locks" {
  var kernel = timed_holder()
  kernel.lock(buffers, 0)  // This holds nothing, so it doesn't start the stretch.
  kernel.advance(2)
  kernel.lock(buffers)
  kernel.lock(bus)
  expect kernel.advance(3) fails :beyond_hold
  kernel.advance(2)
  kernel.unlock()
  kernel.advance(2)
  kernel.lock(each(bus, buffers), each(0, 1))
  expect kernel.advance(2) fails :beyond_hold
  kernel.advance(1)
  kernel.unlock()
  expect kernel.advance(1) fails :beyond_hold
  kernel.unlock()
  kernel.advance(3)
}

test "time spent preempted counts toward neither work nor holds" {
  var kernel = timed_holder()
  kernel.lock(bus)
  kernel.advance(1)
  kernel.start(medium)
  kernel.advance(1000)
  kernel.finish()
  expect kernel.advance(2) fails :beyond_hold
  kernel.advance(1)
  kernel.unlock()
  expect kernel.advance(9) fails :beyond_work
  kernel.advance(8)
}

test "nothing starts until a marked job finishes, and the wait counts as blocking" {
  var declared = Declarations.new()
  marked = declared.add_job("slow", 100, 4, never_preempted: true)
  urgent = declared.add_job("fast", 10, 2)
  var kernel = Kernel.new(declared)
  kernel.start(marked)
  kernel.advance(1)
  kernel.release(urgent)
  expect not kernel.is_start_due() and kernel.dispatch() == marked
  expect kernel.unlock() fails :nothing_locked
  kernel.advance(5)
  expect kernel.finish().finished == 6

  expect kernel.dispatch() == urgent
  kernel.advance(2)
  expect kernel.finish()
    == Run { job: urgent, released: 1, started: 6, finished: 8, deadline: 11, blocked: 5 }
  expect kernel.deepest_stack() == 4 and kernel.declared.stack_bound == 4
}

test "a marked job's unlock lets nobody in" {
  var declared = Declarations.new()
  needs = [Need { resource: declared.add_resource("bus") }]
  marked = declared.add_job("marked", 100, 4, needs, never_preempted: true)
  urgent = declared.add_job("urgent", 10, 2, needs)
  var kernel = Kernel.new(declared)
  kernel.start(marked)
  kernel.lock(bus)
  kernel.release(urgent)
  kernel.advance(2)
  kernel.unlock()
  expect kernel.dispatch() == marked
  kernel.advance(3)
  kernel.finish()
  expect kernel.dispatch() == urgent and kernel.finish().blocked == 5
}

test "a marked job is kept to its timing" {
  var declared = Declarations.new()
  job = declared.add_job("only", 10, 0, timing: Timing { gap: 10, work: 4 }, never_preempted: true)
  var kernel = Kernel.new(declared)
  kernel.start(job)
  expect kernel.advance(5) fails :beyond_work
  kernel.advance(4)
  expect kernel.release(job) fails :too_soon
}

test "a release's blocking outlasts the marked jobs that run ahead of it" {
  var declared = Declarations.new()
  for deadline in [100, 50, 10] {
    _ = declared.add_job("job", deadline, 0, never_preempted: true)
  }

  urgent = declared.add_job("urgent", 1, 0)
  var kernel = Kernel.new(declared)
  kernel.start(slow)
  kernel.release(medium)
  kernel.advance(3)
  kernel.release(fast)
  kernel.advance(4)
  kernel.finish()

  expect kernel.dispatch() == fast
  kernel.release(urgent)
  kernel.release(medium)
  kernel.advance(2)
  expect kernel.finish().blocked == 4
  for (job, blocked) in [(urgent, 2), (medium, 7), (medium, 0)] {
    expect kernel.dispatch() == job
    kernel.advance(1)
    expect kernel.finish().blocked == blocked
  }
}
