// Takes `advance` down each of its paths, for a job with timing that's on top of many others and
// holds many locks. test/constant_time.sh counts the instructions that run inside `counted_calls`.

import onestack { Declarations, HoldLimit, Kernel, Need, Refusal, ResourceId, Timing }

fn expect_advance(edit kernel: Kernel, ticks: Size, expected: Refusal?) {
  var refusal: Refusal? = none
  kernel.advance(ticks) catch reason { refusal = reason }
  if refusal != expected { panic("advance took another path") }
}

fn counted_calls(edit kernel: Kernel, resource: ResourceId) {
  kernel.lock(resource)
  expect_advance(edit kernel, 11, :beyond_work)
  expect_advance(edit kernel, 6, :beyond_hold)
  expect_advance(edit kernel, 5, none)
  kernel.unlock()
}

fn main() {
  [argument] = Env.args() else panic("give a size")
  size = Size(argument.to_int() else panic("the size has to be a number"))

  // Each job can preempt those before it, and the last needs every mutex.
  var declared = Declarations.new()
  mutexes = List.filled_by(size, _ => declared.add_resource("mutex"))
  timing = Timing { gap: 1, work: 10 }
  var jobs = List.filled_by(size, i => declared.add_job("nested", 1 + size - i, 0, [], timing))
  needs = mutexes.map(resource => Need { resource })
  holds = mutexes.map(resource => HoldLimit { resource, ticks: 5 })
  jobs.push(declared.add_job("holder", 1, 0, needs, Timing { ..timing, holds }))

  var kernel = Kernel.new(declared)
  for job in jobs {
    kernel.release(job)
    kernel.dispatch()
  }

  for mutex in mutexes[1..] { kernel.lock(mutex) }
  counted_calls(edit kernel, mutexes[0])
}
