// What the check's figures mean, in the plainest terms. None of this is compiled.

import ../core/declarations { Declarations, Job, ResourceId }

pub spec fn spare_in(declared: Declarations, length: Int) -> Int {
  length - demand_in(declared.jobs, length) - blocking_in(declared, length)
}

pub spec fn demand_in(jobs: [Job], length: Int) -> Int { jobs.sum(job => demand_of(job, length)) }

pub spec fn demand_of(job: Job, length: Int) -> Int {
  claim result >= 0

  if not job.has_timing() or job.deadline > length { return 0 }
  job.work * (1 + (length - job.deadline) / job.gap)
}

// The longest hold, or work of a marked job, that can block a window of this length.
pub spec fn blocking_in(declared: Declarations, length: Int) -> Int {
  claim result >= 0
  claim every job in declared.jobs {
    if blocks_by_mark(job, length) { job.work <= result }
  }

  claim every holder in declared.jobs {
    every r in 0..declared.resources.size {
      if can_block(declared, holder, ResourceId(r), length) { holder.hold(ResourceId(r)) <= result }
    }
  }

  claim result == 0 or any holder in declared.jobs {
    (blocks_by_mark(holder, length) and holder.work == result)
      or any r in 0..declared.resources.size {
        can_block(declared, holder, ResourceId(r), length) and holder.hold(ResourceId(r)) == result
      }
  }

  var longest = 0
  for holder in declared.jobs {
    for r in 0..declared.resources.size {
      if can_block(declared, holder, ResourceId(r), length) {
        longest = max(longest, holder.hold(ResourceId(r)))
      }
    }
  }

  for job in declared.jobs {
    if blocks_by_mark(job, length) { longest = max(longest, job.work) }
  }

  longest
}

// A marked job holds back every other, whatever their needs.
pub spec fn blocks_by_mark(job: Job, length: Int) -> Bool {
  job.never_preempted and 0 <= length < job.deadline
}

// The holder's deadline exceeds the length, and it can hold back a job whose deadline doesn't.
pub spec fn can_block(
  declared: Declarations,
  holder: Job,
  resource: ResourceId,
  length: Int,
) -> Bool {
  holder.deadline > length and any job in declared.jobs {
    job.deadline <= length and can_hold_back(declared, holder, resource, job)
  }
}

pub spec fn can_hold_back(
  declared: Declarations,
  holder: Job,
  resource: ResourceId,
  job: Job,
) -> Bool {
  0 <= Int(resource) < declared.resources.size
    and holder.need(resource) > 0
    and job.need(resource) > 0
    and declared.resources[Int(resource)].units
      < holder.need(resource)
        + job.need(resource)
        + needs_beyond(declared.jobs, holder.deadline, resource)
}

// The needs of the unmarked jobs with longer deadlines than this. Nothing goes on top of a marked
// job, so its needs are never beneath a holder.
pub spec fn needs_beyond(jobs: [Job], deadline: Int, resource: ResourceId) -> Int {
  jobs.sum(job => if job.deadline > deadline and not job.never_preempted {
    job.need(resource)
  } else {
    0
  })
}
