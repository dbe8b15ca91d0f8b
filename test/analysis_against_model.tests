// The check against a model that tries every window.

import onestack { Analysis, Blocker, JobAnalysis, JobId, MarkedBlocker, ResourceId }
import random
import ./helpers/policy_model { Model, ModelJob, declarations_for, hold_of }
import ./helpers/random_models { hyperperiod, load, random_set, timed_mixes, timing_of }

// This counts the releases one by one.
fn demand(model: Model, length: Int) -> Int {
  var total = 0
  for job in model.jobs {
    timing = timing_of(job)
    var due = job.deadline
    while due <= length {
      total += timing.work
      due += timing.gap
    }
  }

  total
}

fn can_hold_back(model: Model, holder: ModelJob, other: ModelJob, resource: Int) -> Bool {
  unmarked = model.jobs.filter(job => not job.never_preempted)
  longer = unmarked.sum(job => if job.deadline > holder.deadline { job.needs[resource] } else { 0 })
  holder.needs[resource] >= 1
    and other.needs[resource] >= 1
    and model.units[resource] < holder.needs[resource] + other.needs[resource] + longer
}

fn blocking(model: Model, length: Int) -> (Int, Blocker?, MarkedBlocker?) {
  var longest = 0, blocker: Blocker? = none, marked_blocker: MarkedBlocker? = none
  for j, holder in model.jobs {
    if holder.never_preempted and holder.deadline > length and timing_of(holder).work > longest {
      longest = timing_of(holder).work
      blocker = none
      marked_blocker = MarkedBlocker { job: JobId(j), job_name: "job" }
    }

    for r in 0..model.units.size {
      hold = hold_of(timing_of(holder), r)
      if hold > longest
          and holder.deadline > length
          and model.jobs.any(
            job => job.deadline <= length and can_hold_back(model, holder, job, r)
          ) {
        longest = hold
        marked_blocker = none
        blocker = Blocker {
          job: JobId(j),
          job_name: "job",
          resource: ResourceId(r),
          resource_name: "resource",
        }
      }
    }
  }

  (longest, blocker, marked_blocker)
}

// Past the longest deadline, each hyperperiod has no less to spare than the one before.
fn expected_analysis(model: Model) -> Analysis {
  if load(model.jobs) > hyperperiod { return Analysis { verdict: :overloaded } }

  end = (model.jobs.map(job => job.deadline).max() else 0) + 2 * hyperperiod
  spares = List.filled_by(end, length => length - demand(model, length) - blocking(model, length).0)
  jobs = model.jobs.map(job => {
    var window = job.deadline
    for length in job.deadline..end {
      if spares[length] < spares[window] { window = length }
    }

    (ticks, blocker, marked_blocker) = blocking(model, window)
    JobAnalysis {
      name: "job",
      deadline: job.deadline,
      spare: spares[window],
      response_bound: job.deadline - spares[window],
      window,
      demand: demand(model, window),
      blocking: ticks,
      blocker,
      marked_blocker,
    }
  })

  Analysis { verdict: if jobs.any(job => job.spare < 0) { :may_be_late } else { :safe }, jobs }
}

test "the check agrees with the model on every figure" (seed: u64) {
  var rng = random.new(seed)
  for mix in timed_mixes {
    for _ in 0..60 {
      model = random_set(edit rng, mix)
      expect Analysis.of(declarations_for(model)) == expected_analysis(model)
    }
  }
}
