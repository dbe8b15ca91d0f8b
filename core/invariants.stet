// What's true of a kernel between calls, one subject at a time. None of this is compiled.

part of kernel

spec fn is_queue_sound(
  queue: Queue,
  release_count: Int,
  stack: Stack,
  declared: Declarations,
  now: Int,
) -> Bool {
  (every request in queue.waiting() { was_released(request, declared, now) })
    // Each request that waits has its own place in the order of releases.
    and (every request in queue.waiting() {
      request.order < release_count
        and every other in queue.waiting() { other.order != request.order or other == request }
    })
    // A request that's earlier than a started job came after it, so its relative deadline is
    // shorter.
    and (every frame in stack.frames() {
      every request in queue.waiting() {
        if request.deadline < frame.request.deadline {
          declared.deadline_of(request.job) < declared.deadline_of(frame.request.job)
        }
      }
    })
    // `Queue.first` can only hide a request that has no claim to run.
    and if queue.is_first_taken {
      stack.top() is some(top)
        and every request in queue.waiting() { top.request.deadline <= request.deadline }
    }
}

spec fn is_stack_sound(stack: Stack, declared: Declarations, now: Int) -> Bool {
  stack.bytes.size == declared.stack_bound
    and stack.slots.size == declared.jobs.size
    and (every frame in stack.frames() { is_frame_sound(frame, declared, now) })
    and is_nested(stack.frames(), declared)
    // Nothing is ever on top of a marked job.
    and (every frame in stack.unmarked_frames() { not declared.is_marked(frame.request.job) })
    and stack.is_top_marked == (stack.top() is some(top) and declared.is_marked(top.request.job))
}

spec fn are_locks_sound(locks: Locks, stack: Stack, declared: Declarations) -> Bool {
  locks.is_sound(declared)
    and (every lock in locks.in_force {
      any frame in stack.frames() { frame.request.job == lock.job }
    })
    // No job ever holds more than it declared.
    and (every j, job in declared.jobs {
      every r in 0..declared.resources.size {
        held_by(locks.in_force, JobId(j), r) <= job.need(ResourceId(r))
      }
    })
    // What the jobs beneath a frame hold leaves enough for its needs, and for those of any job
    // whose relative deadline is as short. So once it has unlocked, no earlier deadline is held
    // back.
    and every frame in stack.frames() { locks.leaves_room_for(declared, frame.request.job) }
}

spec fn is_timing_kept(
  next_releases: [Int],
  stack: Stack,
  locks: Locks,
  declared: Declarations,
  now: Int,
) -> Bool {
  next_releases.size == declared.jobs.size
    and (every j, next in next_releases { next <= now + declared.jobs[j].gap })
    // No run ever computes for longer than its work.
    and (every frame in stack.frames() { frame.ran <= declared.jobs[Int(frame.request.job)].work })
    and has_run_limits(locks.in_force, declared)
    and every lock in locks.in_force {
      every frame in stack.frames() { frame.request.job != lock.job or lock.since <= frame.ran }
    }
}

spec fn was_released(request: Request, declared: Declarations, now: Int) -> Bool {
  0 <= Int(request.job) < declared.jobs.size and 0 <= released_at(request, declared) <= now
}

spec fn is_frame_sound(frame: Frame, declared: Declarations, now: Int) -> Bool {
  was_released(frame.request, declared, now)
    and frame.ran <= now
    and frame.end - frame.base == declared.jobs[Int(frame.request.job)].frame_size
    and (declared.is_marked(frame.request.job)
      or frame.end <= declared.bound.down_to(declared.deadline_of(frame.request.job)))
}

// Each frame has an earlier deadline than those below it, and a shorter relative one.
spec fn is_nested(frames: [Frame], declared: Declarations) -> Bool {
  every i in 0..frames.size {
    every j in 0..i {
      frames[i].request.deadline < frames[j].request.deadline
        and declared.deadline_of(frames[i].request.job)
          < declared.deadline_of(frames[j].request.job)
    }
  }
}
