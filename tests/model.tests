// The kernel against a slow model of the stack resource policy, which shares no code with it. The
// model works everything out again each time, and gives each job a frame of its own.

import onestack { Declarations, JobId, Kernel, Need, Refusal, ResourceId, Run }
import random

data ModelJob { deadline: Int, frame_size: Size, needs: List<Size> }

data Instance {
  job: Int,
  released: Int,
  deadline: Int,
  started: Int = 0,
  blocked: Int = 0,
  // The numbers of the outermost critical sections that have blocked it.
  blocked_by: Set<Int> = Set(),
  section: Int = 0,
  locks: List<(Int, Int)> = [],
  frame: List<u8> = [],
}

data Model {
  units: List<Size>,
  jobs: List<ModelJob>,
  now: Int = 0,
  waiting: List<Instance> = [],
  started: List<Instance> = [],
  section_count: Int = 0,
  deepest: Int = 0,
}

fn Instance.held(self, resource: Int) -> Int {
  @locks.sum(((locked, units)) => if locked == resource { units } else { 0 })
}

fn Model.free(self, resource: Int) -> Int {
  @units[resource] - @started.sum(instance => instance.held(resource))
}

fn Model.stack_used(self) -> Int { @started.sum(instance => @jobs[instance.job].frame_size) }

// A job may start if its needs can be met, and so can those of any job with a deadline as short.
fn Model.passes_ceiling_test(self, job: Int) -> Bool {
  for other in @jobs {
    for resource, need in other.needs {
      if other.deadline <= @jobs[job].deadline and need > @free(resource) { return false }
    }
  }

  true
}

// The position in `waiting` of the instance that should start.
fn Model.due(self) -> Int? {
  at = try @waiting.find_min_by(instance => instance.deadline)
  is_earliest = @started.all(instance => @waiting[at].deadline < instance.deadline)
  if is_earliest and @passes_ceiling_test(@waiting[at].job) { at } else { none }
}

fn Model.refusal_to_act(self) -> Refusal? {
  if @due() is not none { :start_due } else if @started.is_empty() { :idle } else { none }
}

// Few deadlines and units, so that ties and shortages are common.
fn random_model(edit rng: random.Rng) -> Model {
  units = List<Size>.filled_by(rng.below(4), _ => rng.below(5))
  jobs = List.filled_by(1 + rng.below(7), _ => ModelJob {
    deadline: 5 * rng.below(8),
    frame_size: rng.below(6),
    needs: units.map(total => if rng.below(2) == 0 { Size(0) } else { rng.below(total + 1) }),
  })

  Model { units, jobs }
}

fn kernel_for(model: Model) -> Kernel {
  var declared = Declarations.new()
  for units in model.units { _ = declared.add_resource("resource", units) }
  for job in model.jobs {
    needs =
      List.filled_by(job.needs.size, i => Need { resource: ResourceId(i), units: job.needs[i] })
    _ = declared.add_job("job", job.deadline, job.frame_size, needs)
  }

  Kernel.new(declared)
}

fn release(edit model: Model, edit kernel: Kernel, job: Int) {
  if not 0 <= job < model.jobs.size {
    expect kernel.release(JobId(job)) fails :unknown_job
    return
  }

  kernel.release(JobId(job))
  deadline = model.now + model.jobs[job].deadline
  model.waiting.push(Instance { job, released: model.now, deadline })
}

fn dispatch(edit model: Model, edit kernel: Kernel) {
  running = kernel.dispatch()
  if model.due() is some(at) {
    instance = model.waiting.remove(at)
    expect kernel.frame().size == model.jobs[instance.job].frame_size
    model.started.push(Instance { ..instance, started: model.now, frame: copy kernel.frame() })
    model.deepest = max(model.deepest, model.stack_used())
  }

  expect running == model.started.last().map(instance => JobId(instance.job))
}

fn advance(edit model: Model, edit kernel: Kernel, ticks: Size) {
  if model.due() is not none {
    expect kernel.advance(ticks) fails :start_due
    return
  }

  kernel.advance(ticks)
  model.now += ticks
  running = model.started.last() else return
  for edit instance in model.waiting {
    if instance.deadline < running.deadline {
      instance.blocked += ticks
      instance.blocked_by.add(running.section)

      // Nobody is blocked outside a critical section, or by more than one.
      expect not running.locks.is_empty() and instance.blocked_by.size == 1
    }
  }
}

fn lock(edit model: Model, edit kernel: Kernel, resource: Int, units: Size) {
  refusal = refusal_of(() => kernel.lock(ResourceId(resource), units))
  if model.refusal_to_act() is some(reason) {
    expect refusal == reason
    return
  }

  if not 0 <= resource < model.units.size {
    expect refusal == :unknown_resource
    return
  }

  free = model.free(resource)
  edit running = model.started[model.started.size - 1]
  if running.held(resource) + units > model.jobs[running.job].needs[resource] {
    expect refusal == :beyond_need
    return
  }

  expect refusal is none and units <= free
  if running.locks.is_empty() {
    model.section_count += 1
    running.section = model.section_count
  }

  running.locks.push((resource, units))
}

fn unlock(edit model: Model, edit kernel: Kernel) {
  refusal = refusal_of(() => kernel.unlock())
  if model.refusal_to_act() is some(reason) {
    expect refusal == reason
  } else if model.started[model.started.size - 1].locks.pop() is none {
    expect refusal == :nothing_locked
  } else {
    expect refusal is none
  }
}

fn finish(edit model: Model, edit kernel: Kernel) {
  if model.refusal_to_act() is some(reason) {
    expect refusal_of(() => { kernel.finish() }) == reason
  } else if not model.started[model.started.size - 1].locks.is_empty() {
    expect kernel.finish() fails :still_locked
  } else {
    done = model.started.remove(model.started.size - 1)
    expect kernel.finish() == Run {
      job: JobId(done.job),
      released: done.released,
      started: done.started,
      finished: model.now,
      deadline: done.deadline,
      blocked: done.blocked,
    }
  }
}

fn scribble(edit model: Model, edit kernel: Kernel, edit rng: random.Rng) {
  edit running = model.started.last() else return
  for edit byte in running.frame { byte = u8(rng.below(256)) }
  kernel.frame().copy_from(running.frame)
}

fn refusal_of(call: fn() fails Refusal) -> Refusal? {
  call() catch refusal { return refusal }
  none
}

fn expect_same_state(model: Model, kernel: Kernel) {
  expect kernel.now == model.now and kernel.is_start_due() == (model.due() is not none)
  expect kernel.stack_used() == model.stack_used() and kernel.deepest_stack() == model.deepest
  expect model.deepest <= kernel.declared.stack_bound
  for resource in 0..model.units.size {
    expect kernel.free_units(ResourceId(resource)) == model.free(resource)
  }

  if model.started.last() is some(running) { expect kernel.frame() == running.frame }
}

// One of `count` ids, or now and then one that's just out of range.
fn random_id(edit rng: random.Rng, count: Int) -> Int {
  if count == 0 or rng.below(16) == 0 { [-1, count][rng.below(2)] } else { rng.below(count) }
}

test "the kernel agrees with the model, call by call" (seed: u64) {
  var rng = random.new(seed)
  var model = random_model(edit rng)
  var kernel = kernel_for(model)
  for _ in 0..600 {
    match rng.below(16) {
      // A long backlog of late jobs would leave nothing to preempt.
      0..=2 => if model.waiting.size < 4 {
        release(edit model, edit kernel, random_id(edit rng, model.jobs.size))
      }
      3..=5 => dispatch(edit model, edit kernel)
      6..=7 => advance(edit model, edit kernel, rng.below(3))
      8..=10 => {
        units: Size = [0, 1, 1, 1, 1, 2, 2, 3][rng.below(8)]
        lock(edit model, edit kernel, random_id(edit rng, model.units.size), units)
      }
      11..=12 => unlock(edit model, edit kernel)
      13..=14 => finish(edit model, edit kernel)
      else => scribble(edit model, edit kernel, edit rng)
    }

    expect_same_state(model, kernel)
  }
}
