// The check against kernels that try to be late.

import onestack { Analysis, JobId, Kernel, ResourceId }
import random
import ./helpers/policy_model { Model, ModelJob, declarations_for }
import ./helpers/random_models { hyperperiod, random_set, random_timing, timed_mixes }

// Drives a kernel by any calls at all, and leaves it to refuse those that break the timing. Jobs
// mostly compute for as long as they're allowed, and are released in bursts as soon as they may be,
// often just after a lock.
fn expect_bounds_are_kept(edit rng: random.Rng, model: Model, analysis: Analysis) {
  var kernel = Kernel.new(declarations_for(model))
  lull = [1, 4, 30][rng.below(3)]
  for _ in 0..1500 {
    if rng.below(lull) == 0 {
      for job in 0..model.jobs.size {
        if rng.below(4) > 0 {
          kernel.release(JobId(job)) catch _ {}
        }
      }
    }

    kernel.dispatch()
    if rng.below(3) == 0 {
      kernel.lock(ResourceId(rng.below(3)), rng.below(3)) catch _ {}
      continue
    }

    if kernel.overrun(1) is none and rng.below(20) > 0 {
      kernel.advance(1)
      continue
    }

    kernel.unlock() catch _ {
      run = kernel.finish() catch _ { continue }
      expect run.response_time() <= analysis.jobs[Int(run.job)].response_bound
      expect not (analysis.verdict is :safe and run.is_late())
    }
  }
}

test "however a kernel is driven, no response exceeds its bound" (seed: u64) {
  var rng = random.new(seed)
  for mix in timed_mixes {
    for _ in 0..50 {
      model = random_set(edit rng, mix)
      analysis = Analysis.of(declarations_for(model))
      if not analysis.jobs.is_empty() { expect_bounds_are_kept(edit rng, model, analysis) }
    }
  }
}

// The jobs need one unit of a pool or none, and each has a shorter deadline than the one before.
// For such a set the definition of blocking has no need to be cautious.
fn random_pool(edit rng: random.Rng) -> Model {
  jobs = List.filled_by(2 + rng.below(5), i => {
    work = 1 + rng.below(9)
    ModelJob {
      deadline: 100 - 15 * i,
      frame_size: 0,
      needs: [min(rng.below(4), 1)],
      timing: random_timing(edit rng, 1, hyperperiod, work),
      never_preempted: rng.below(4) == 0,
    }
  })

  Model { units: [1 + rng.below(4)], jobs }
}

// Starts any choice of the jobs from `next` on, and has each lock what it needs. Returns the
// longest that one whose deadline exceeds the window can then run, while one whose deadline doesn't
// waits.
fn longest_real_blocking(kernel: Kernel, next: Int, window: Int) -> Int {
  job = kernel.declared.jobs.get(next) else return 0
  var longest = longest_real_blocking(kernel, next + 1, window), released = copy kernel
  released.release(JobId(next))
  if job.deadline <= window { return max(longest, ticks_until_start(released)) }
  if released.dispatch() == JobId(next) {
    released.lock(ResourceId(0), job.need(ResourceId(0)))
    longest = max(longest, longest_real_blocking(released, next + 1, window))
  }

  longest
}

// The running job computes for as long as it's allowed to, and only unlocks when it has to.
fn ticks_until_start(take kernel: Kernel) -> Int {
  loop {
    kernel.advance(1) catch _ {
      kernel.unlock() catch _ { return kernel.now }
    }
  }
}

test "with needs of one unit, the check's blocking is just what a kernel can be driven to" (
  seed: u64,
) {
  var rng = random.new(seed)
  for _ in 0..5 {
    declared = declarations_for(random_pool(edit rng))
    analysis = Analysis.of(declared)
    expect analysis.jobs.size == declared.jobs.size
    for job in analysis.jobs {
      expect job.blocking == longest_real_blocking(Kernel.new(declared), 0, job.window)
    }
  }
}
