// The kernel against a slow model of the stack resource policy.

import onestack { JobId, Kernel, Refusal, ResourceId }
import random
import ./helpers/policy_model { Instance, Model, declarations_for }
import ./helpers/random_models { Mix, random_model }

fn release(edit model: Model, edit kernel: Kernel, job: Int) {
  expect refusal_of(() => kernel.release(JobId(job))) == model.release(job)
}

fn dispatch(edit model: Model, edit kernel: Kernel) {
  running = kernel.dispatch()
  if model.due() is some(at) {
    instance = model.waiting.remove(at)
    expect kernel.frame().size == model.jobs[instance.job].frame_size
    model.started.push(Instance { ..instance, started: model.now, frame: copy kernel.frame() })
    model.deepest = max(model.deepest, model.stack_used())

    // The whole of a marked job's run counts as one critical section.
    if model.jobs[instance.job].never_preempted {
      model.section_count += 1
      model.started[model.started.size - 1].section = model.section_count
    }
  }

  expect running == model.started.last().map(instance => JobId(instance.job))
}

fn advance(edit model: Model, edit kernel: Kernel, ticks: Size) {
  if model.due() is not none {
    expect kernel.advance(ticks) fails :start_due
    return
  }

  if model.overrun(ticks) is some(reason) {
    expect refusal_of(() => kernel.advance(ticks)) == reason
    return
  }

  kernel.advance(ticks)
  model.now += ticks
  edit running = model.started.last() else return
  running.compute(ticks)
  for edit instance in model.waiting {
    if instance.deadline < running.deadline {
      instance.blocked += ticks
      instance.blocked_by.add(running.section)

      // Nobody is blocked outside a critical section, or by more than one.
      expect model.jobs[running.job].never_preempted or not running.locks.is_empty()
      expect instance.blocked_by.size == 1
    }
  }
}

fn lock(edit model: Model, edit kernel: Kernel, resource: Int, units: Size) {
  refusal = refusal_of(() => kernel.lock(ResourceId(resource), units))
  if model.refusal_to_act() is some(reason) {
    expect refusal == reason
    return
  }

  if not 0 <= resource < model.units.size {
    expect refusal == :unknown_resource
    return
  }

  free = model.free(resource)
  edit running = model.started[model.started.size - 1]
  if running.held(resource) + units > model.jobs[running.job].needs[resource] {
    expect refusal == :beyond_need
    return
  }

  expect refusal is none and units <= free
  if running.locks.is_empty() and not model.jobs[running.job].never_preempted {
    model.section_count += 1
    running.section = model.section_count
  }

  running.locks.push((resource, units))
}

fn unlock(edit model: Model, edit kernel: Kernel) {
  refusal = refusal_of(() => kernel.unlock())
  if model.refusal_to_act() is some(reason) {
    expect refusal == reason
  } else if not model.started[model.started.size - 1].unlock() {
    expect refusal == :nothing_locked
  } else {
    expect refusal is none
  }
}

fn finish(edit model: Model, edit kernel: Kernel) {
  if model.refusal_to_act() is some(reason) {
    expect refusal_of(() => { kernel.finish() }) == reason
  } else if not model.started[model.started.size - 1].locks.is_empty() {
    expect kernel.finish() fails :still_locked
  } else {
    done = model.started.remove(model.started.size - 1)
    expect kernel.finish() == done.run(finished: model.now)
  }
}

fn scribble(edit model: Model, edit kernel: Kernel, edit rng: random.Rng) {
  edit running = model.started.last() else return
  for edit byte in running.frame { byte = u8(rng.below(256)) }
  kernel.frame().copy_from(running.frame)
}

fn refusal_of(call: fn() fails Refusal) -> Refusal? {
  call() catch refusal { return refusal }
  none
}

fn expect_same_state(model: Model, kernel: Kernel) {
  expect kernel.now == model.now and kernel.is_start_due() == (model.due() is not none)
  expect kernel.depth() == model.started.size
  expect kernel.stack_used() == model.stack_used() and kernel.deepest_stack() == model.deepest
  expect model.deepest <= kernel.declared.stack_bound
  for resource in 0..model.units.size {
    expect kernel.free_units(ResourceId(resource)) == model.free(resource)
  }

  if model.started.last() is some(running) { expect kernel.frame() == running.frame }
}

// One of `count` ids, or now and then one that's just out of range.
fn random_id(edit rng: random.Rng, count: Int) -> Int {
  if count == 0 or rng.below(16) == 0 { [-1, count][rng.below(2)] } else { rng.below(count) }
}

fn expect_agreement(edit rng: random.Rng, take start: Model) {
  var model = start
  var kernel = Kernel.new(declarations_for(model))
  for _ in 0..600 {
    match rng.below(16) {
      // A long backlog of late jobs would leave nothing to preempt.
      0..=2 => if model.waiting.size < 4 {
        release(edit model, edit kernel, random_id(edit rng, model.jobs.size))
      }
      3..=5 => dispatch(edit model, edit kernel)
      6..=7 => advance(edit model, edit kernel, rng.below(3))
      8..=10 => {
        units: Size = [0, 1, 1, 1, 1, 2, 2, 3][rng.below(8)]
        lock(edit model, edit kernel, random_id(edit rng, model.units.size), units)
      }
      11..=12 => unlock(edit model, edit kernel)
      13..=14 => finish(edit model, edit kernel)
      else => scribble(edit model, edit kernel, edit rng)
    }

    expect_same_state(model, kernel)
  }
}

test "the kernel agrees with the model, call by call" (seed: u64) {
  var rng = random.new(seed)
  for mix in Mix.all {
    for _ in 0..20 {
      model = random_model(edit rng, mix)
      expect_agreement(edit rng, model)
    }
  }
}
