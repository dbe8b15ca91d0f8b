// The most bytes that the shared stack can ever need, kept up to date as jobs are declared.
//
// A job only goes on top of unmarked jobs with longer relative deadlines. So the bound is the
// largest of these sums:
// - the largest unmarked frame of each relative deadline
// - for each marked job, its own frame and the largest unmarked one of each longer deadline

import ./declarations { Job }
import ./ticks { Ticks }

// No list can be longer than this.
const max_stack_size = 1 << 48

// The sum for a marked job with this relative deadline.
type Peak { deadline: Ticks, bytes: Size }

pub type StackBound {
  // The largest unmarked frame for each relative deadline. Jobs that share a deadline can't preempt
  // each other, so only one of them is ever on the stack.
  largest_frames: Map<Ticks, Size> = Map(),
  unmarked_sum: Size = 0,
  // There's one for each marked job.
  peaks: List<Peak> = [],
  pub readonly bytes: Size = 0,
  // The jobs that have been counted, which the sums are proved against. It takes no memory.
  pub readonly jobs: ProofOnly<List<Job>> = proof_only([]),
}
  claim every job in @jobs {
    job.never_preempted
      or (@largest_frames.get(job.deadline) is some(size) and job.frame_size <= size)
  }
  // So the bound isn't padded: each of its terms is the frame of some job.
  claim every deadline, size in @largest_frames {
    any job in @jobs {
      not job.never_preempted and job.deadline == deadline and job.frame_size == size
    }
  }
  claim every job in @jobs {
    if job.never_preempted {
      any peak in @peaks { is_peak_of(peak, job, @largest_frames) }
    }
  }
  claim every peak in @peaks {
    any job in @jobs {
      job.never_preempted and is_peak_of(peak, job, @largest_frames)
    }
  }
  claim @unmarked_sum == @largest_frames.values().sum()
  claim is_largest(@bytes, @unmarked_sum, @peaks) and @bytes <= max_stack_size

// What one more job would do to a bound.
pub type Addition {
  // The largest unmarked frame so far with the job's deadline, and how much larger its own is.
  largest: Size,
  growth: Size,
  // The largest of the sums that the job would be counted in.
  deepest: Size,
}

pub fn StackBound.new() -> StackBound { StackBound {} }

// Works out what a new job would change, or returns none if a sum would pass the limit. Nothing is
// changed until `add`, so the job can still be refused for another reason.
pub fn StackBound.addition_for(
  self,
  deadline: Ticks,
  frame_size: Size,
  is_marked: Bool,
) -> Addition? {
  largest = @largest_frames.get(deadline) else 0
  growth = max(frame_size - largest, 0)
  deepest = if is_marked {
    @bytes_beneath(deadline) + frame_size
  } else {
    @deepest_through(deadline) + growth
  }

  if deepest > max_stack_size { return none }
  Addition { largest, growth, deepest }
}

pub fn StackBound.add(edit self, job: Job, addition: Addition) {
  proved require @addition_for(job.deadline, job.frame_size, job.never_preempted) == addition
  claim identical(@jobs, old @jobs + [job])

  if job.never_preempted {
    @peaks.push(Peak { deadline: job.deadline, bytes: addition.deepest })
  } else {
    @largest_frames[job.deadline] = addition.largest + addition.growth
    @unmarked_sum += addition.growth
    for edit peak in @peaks {
      if peak.deadline < job.deadline { peak.bytes += addition.growth }
    }
  }

  @bytes = max(@bytes, addition.deepest)
  @jobs = proof_only(@jobs + [job])
}

// The most bytes that can be in use when a job with this relative deadline starts.
fn StackBound.bytes_beneath(self, deadline: Ticks) -> Int {
  claim result == @down_to(deadline + 1) and 0 <= result <= @unmarked_sum

  var bytes = 0
  for other, size in @largest_frames {
    invariant 0 <= bytes <= @unmarked_sum - _rest.entry_list().sum(entry => entry.value)

    if other > deadline { bytes += size }
  }

  bytes
}

// The largest of the sums that count the unmarked frame with this relative deadline.
fn StackBound.deepest_through(self, deadline: Ticks) -> Size {
  claim @unmarked_sum <= result
  claim every peak in @peaks { peak.deadline >= deadline or peak.bytes <= result }
  claim result == @unmarked_sum
    or any peak in @peaks { peak.deadline < deadline and peak.bytes == result }

  var deepest = @unmarked_sum
  for peak in @peaks {
    if peak.deadline < deadline { deepest = max(deepest, peak.bytes) }
  }

  deepest
}

// The claims are written in terms of these definitions, which are never compiled.

// The most bytes that unmarked jobs with this relative deadline or a longer one can use together.
pub spec fn StackBound.down_to(self, deadline: Int) -> Int {
  sum_down_to(@largest_frames, deadline)
}

spec fn sum_down_to(frames: Map<Ticks, Size>, deadline: Int) -> Int {
  frames.entry_list().sum(entry => if entry.key >= deadline { entry.value } else { 0 })
}

// It's the job's own frame, plus the largest unmarked one of each longer deadline.
spec fn is_peak_of(peak: Peak, job: Job, frames: Map<Ticks, Size>) -> Bool {
  peak.deadline == job.deadline
    and peak.bytes == job.frame_size + sum_down_to(frames, job.deadline + 1)
}

spec fn is_largest(bound: Int, unmarked_sum: Int, peaks: [Peak]) -> Bool {
  unmarked_sum <= bound
    and (every peak in peaks { peak.bytes <= bound })
    and (bound == unmarked_sum or any peak in peaks { bound == peak.bytes })
}

// With this job too, none of the sums would pass the limit.
pub spec fn StackBound.has_room_for(
  self,
  deadline: Ticks,
  frame_size: Int,
  is_marked: Bool,
) -> Bool {
  if is_marked { return frame_size + @down_to(deadline + 1) <= max_stack_size }

  spec room = max_stack_size + (@largest_frames.get(deadline) else 0) - frame_size
  @largest_frames.values().sum() <= room and every job in @jobs {
    if job.never_preempted and job.deadline < deadline {
      job.frame_size + @down_to(job.deadline + 1) <= room
    }
  }
}

// The bound has room for a job's frame on top of those of all the jobs that it can preempt.
pub proof fn frame_fits(bound: StackBound, job: Job, preempted_deadline: Int) {
  require bound.jobs.has(job), job.deadline < preempted_deadline
  claim 0 <= bound.down_to(preempted_deadline)

  spec end = bound.down_to(preempted_deadline) + job.frame_size
  claim end <= bound.bytes
  claim job.never_preempted or end <= bound.down_to(job.deadline)
}
