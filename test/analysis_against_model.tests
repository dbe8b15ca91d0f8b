// The check against a model that tries every window, and against kernels that try to be late.

import onestack { Analysis, Blocker, JobAnalysis, JobId, Kernel, MarkedBlocker, ResourceId, Timing }
import random
import ./helpers/policy_model {
  Model, ModelJob, declarations_for, hold_of, random_timing, with_random_marks,
}

// Every gap divides this.
const hyperperiod = 120

const gaps = [1, 2, 3, 4, 5, 6, 8, 10, 12, 15, 20, 24, 30, 40, 60, 120]

fn timing_of(job: ModelJob) -> Timing { job.timing else panic("the job has no timing") }

// The load, as the work that can be released in a hyperperiod.
fn load(jobs: [ModelJob]) -> Int {
  jobs.map(timing_of).sum(timing => timing.work * (hyperperiod / timing.gap))
}

// Most of these nearly or exactly fill the processor, and a few are overloaded. A deadline may be
// 0, shared, or longer than its gap.
fn random_set(edit rng: random.Rng) -> Model {
  units = List<Size>.filled_by(rng.below(4), _ => rng.below(5))
  spacing = [1, 5, 10][rng.below(3)]
  var jobs = List<ModelJob>()
  for _ in 0..rng.below(12) {
    gap = gaps[rng.below(gaps.size)]
    work = rng.below(gap / 3 + 2)
    jobs.push(ModelJob {
      deadline: spacing * rng.below(100 / spacing),
      frame_size: 0,
      needs: units.map(total => rng.below(min(total, 1 + rng.below(4)) + 1)),
      timing: random_timing(edit rng, units.size, gap, work),
    })

    if load(jobs) > hyperperiod and rng.below(30) > 0 { _ = jobs.pop() }
  }

  Model { units, jobs }
}

// This counts the releases one by one.
fn demand(model: Model, length: Int) -> Int {
  var total = 0
  for job in model.jobs {
    timing = timing_of(job)
    var due = job.deadline
    while due <= length {
      total += timing.work
      due += timing.gap
    }
  }

  total
}

fn can_hold_back(model: Model, holder: ModelJob, other: ModelJob, resource: Int) -> Bool {
  unmarked = model.jobs.filter(job => not job.never_preempted)
  longer = unmarked.sum(job => if job.deadline > holder.deadline { job.needs[resource] } else { 0 })
  holder.needs[resource] >= 1
    and other.needs[resource] >= 1
    and model.units[resource] < holder.needs[resource] + other.needs[resource] + longer
}

fn blocking(model: Model, length: Int) -> (Int, Blocker?, MarkedBlocker?) {
  var longest = 0, blocker: Blocker? = none, marked_blocker: MarkedBlocker? = none
  for j, holder in model.jobs {
    if holder.never_preempted and holder.deadline > length and timing_of(holder).work > longest {
      longest = timing_of(holder).work
      blocker = none
      marked_blocker = MarkedBlocker { job: JobId(j), job_name: "job" }
    }

    for r in 0..model.units.size {
      hold = hold_of(timing_of(holder), r)
      if hold > longest
          and holder.deadline > length
          and model.jobs.any(
            job => job.deadline <= length and can_hold_back(model, holder, job, r)
          ) {
        longest = hold
        marked_blocker = none
        blocker = Blocker {
          job: JobId(j),
          job_name: "job",
          resource: ResourceId(r),
          resource_name: "resource",
        }
      }
    }
  }

  (longest, blocker, marked_blocker)
}

// Past the longest deadline, each hyperperiod has no less to spare than the one before.
fn expected_analysis(model: Model) -> Analysis {
  if load(model.jobs) > hyperperiod { return Analysis { verdict: :overloaded } }

  end = (model.jobs.map(job => job.deadline).max() else 0) + 2 * hyperperiod
  spares = List.filled_by(end, length => length - demand(model, length) - blocking(model, length).0)
  jobs = model.jobs.map(job => {
    var window = job.deadline
    for length in job.deadline..end {
      if spares[length] < spares[window] { window = length }
    }

    (ticks, blocker, marked_blocker) = blocking(model, window)
    JobAnalysis {
      name: "job",
      deadline: job.deadline,
      spare: spares[window],
      response_bound: job.deadline - spares[window],
      window,
      demand: demand(model, window),
      blocking: ticks,
      blocker,
      marked_blocker,
    }
  })

  Analysis { verdict: if jobs.any(job => job.spare < 0) { :may_be_late } else { :safe }, jobs }
}

test "the check agrees with the model on every figure" (seed: u64) {
  var rng = random.new(seed)
  for _ in 0..5 {
    model = random_set(edit rng)
    expect Analysis.of(declarations_for(model)) == expected_analysis(model)
  }
}

// Drives a kernel by any calls at all, and leaves it to refuse those that break the timing. Jobs
// mostly compute for as long as they're allowed, and are released in bursts as soon as they may be,
// often just after a lock.
fn expect_bounds_are_kept(edit rng: random.Rng, model: Model, analysis: Analysis) {
  var kernel = Kernel.new(declarations_for(model))
  lull = [1, 4, 30][rng.below(3)]
  for _ in 0..1500 {
    if rng.below(lull) == 0 {
      for job in 0..model.jobs.size {
        if rng.below(4) > 0 {
          kernel.release(JobId(job)) catch _ {}
        }
      }
    }

    kernel.dispatch()
    if rng.below(3) == 0 {
      kernel.lock(ResourceId(rng.below(3)), rng.below(3)) catch _ {}
      continue
    }

    if kernel.overrun(1) is none and rng.below(20) > 0 {
      kernel.advance(1)
      continue
    }

    kernel.unlock() catch _ {
      run = kernel.finish() catch _ { continue }
      expect run.response_time() <= analysis.jobs[Int(run.job)].response_bound
      expect not (analysis.verdict is :safe and run.is_late())
    }
  }
}

test "however a kernel is driven, no response exceeds its bound" (seed: u64) {
  var rng = random.new(seed)
  for _ in 0..5 {
    model = random_set(edit rng)
    analysis = Analysis.of(declarations_for(model))
    if not analysis.jobs.is_empty() { expect_bounds_are_kept(edit rng, model, analysis) }
  }
}

test "with marked jobs, the check still agrees with the model, and its bounds are kept" (
  seed: u64,
) {
  var rng = random.new(seed)
  for _ in 0..5 {
    unmarked = random_set(edit rng)
    model = with_random_marks(edit rng, unmarked)
    analysis = Analysis.of(declarations_for(model))
    expect analysis == expected_analysis(model)
    if not analysis.jobs.is_empty() { expect_bounds_are_kept(edit rng, model, analysis) }
  }
}

// The jobs need one unit of a pool or none, and each has a shorter deadline than the one before.
// For such a set the definition of blocking has no need to be cautious.
fn random_pool(edit rng: random.Rng) -> Model {
  jobs = List.filled_by(2 + rng.below(5), i => {
    work = 1 + rng.below(9)
    ModelJob {
      deadline: 100 - 15 * i,
      frame_size: 0,
      needs: [min(rng.below(4), 1)],
      timing: random_timing(edit rng, 1, hyperperiod, work),
      never_preempted: rng.below(4) == 0,
    }
  })

  Model { units: [1 + rng.below(4)], jobs }
}

// Starts any choice of the jobs from `next` on, and has each lock what it needs. Returns the
// longest that one whose deadline exceeds the window can then run, while one whose deadline doesn't
// waits.
fn longest_real_blocking(kernel: Kernel, next: Int, window: Int) -> Int {
  job = kernel.declared.jobs.get(next) else return 0
  var longest = longest_real_blocking(kernel, next + 1, window), released = copy kernel
  released.release(JobId(next))
  if job.deadline <= window { return max(longest, ticks_until_start(released)) }
  if released.dispatch() == JobId(next) {
    released.lock(ResourceId(0), job.need(ResourceId(0)))
    longest = max(longest, longest_real_blocking(released, next + 1, window))
  }

  longest
}

// The running job computes for as long as it's allowed to, and only unlocks when it has to.
fn ticks_until_start(take kernel: Kernel) -> Int {
  loop {
    kernel.advance(1) catch _ {
      kernel.unlock() catch _ { return kernel.now }
    }
  }
}

test "with needs of one unit, the check's blocking is just what a kernel can be driven to" (
  seed: u64,
) {
  var rng = random.new(seed)
  for _ in 0..5 {
    declared = declarations_for(random_pool(edit rng))
    analysis = Analysis.of(declared)
    expect analysis.jobs.size == declared.jobs.size
    for job in analysis.jobs {
      expect job.blocking == longest_real_blocking(Kernel.new(declared), 0, job.window)
    }
  }
}
