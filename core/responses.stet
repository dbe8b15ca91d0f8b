// Why no run's response exceeds its bound. proved.stet has the claim, and no program calls this.
//
// Pick any absolute deadline, and call a run urgent if it's due by then. From the moment when there
// were last no urgent runs, the processor has only run urgent ones, or the one job that was running
// at that moment. They come to no more than the demand and the blocking of the window from there to
// the deadline.

part of kernel

import ../analysis/definitions {
  blocking_in, blocks_by_mark, can_block, can_hold_back, demand_in, demand_of, needs_beyond,
  spare_in,
}

// At `start`, no run was due by `deadline`. There were `depth` unmarked frames, with the `marked`
// job on top of them if there was one, and the running job had run for `ran` ticks.
pub data Busy { deadline: Int, start: Ticks, depth: Size, marked: JobId?, ran: Ticks }

pub spec fn has_urgent_run(kernel: Kernel, deadline: Int) -> Bool {
  (any request in kernel.queue.waiting() { request.deadline <= deadline })
    or any frame in kernel.stack.frames() { frame.request.deadline <= deadline }
}

pub spec fn busy_from_now(kernel: Kernel, deadline: Int) -> Busy {
  Busy {
    deadline,
    start: kernel.now,
    depth: kernel.stack.unmarked_frames().size,
    marked: if kernel.stack.is_top_marked { kernel.running() } else { none },
    ran: kernel.stack.top()?.ran else 0,
  }
}

// Even if all the urgent work that's waiting, started or still allowed were done, it would end
// within the window's demand and the blocking so far.
pub spec fn is_on_course(kernel: Kernel, busy: Busy) -> Bool {
  busy.start <= kernel.now
    and busy.depth <= kernel.stack.depth
    and is_in_order(kernel, busy)
    and keeps_to_blocking(kernel, busy)
    and is_clear_beneath(kernel, busy)
    and kernel.now
        + waiting_work(kernel.queue.waiting(), kernel.declared, busy.deadline)
        + started_work(kernel.stack.frames(), kernel.declared, busy.deadline)
        + future_work(kernel.next_releases, kernel.declared.jobs, busy)
      <= busy.start
        + demand_in(kernel.declared.jobs, busy.deadline - busy.start)
        + blocked_since(kernel, busy)
}

// Only a release can make a run urgent, so after any other call there's nothing to keep track of
// unless one was urgent already.
pub spec fn stays_on_course(before: Kernel, after: Kernel, busy: Busy) -> Bool {
  if has_urgent_run(before, busy.deadline) {
    is_on_course(after, busy)
  } else {
    not has_urgent_run(after, busy.deadline)
  }
}

pub spec fn is_timed(declared: Declarations) -> Bool {
  every job in declared.jobs { job.has_timing() }
}

// The urgent runs were released since the start, and are above the frames that were there then.
spec fn is_in_order(kernel: Kernel, busy: Busy) -> Bool {
  (every request in kernel.queue.waiting() {
    request.deadline > busy.deadline or released_at(request, kernel.declared) >= busy.start
  })
    and every i, frame in kernel.stack.frames() {
      if i < busy.depth {
        frame.request.deadline > busy.deadline
          and released_at(frame.request, kernel.declared) <= busy.start
          and not kernel.declared.is_marked(frame.request.job)
      } else if i == busy.depth and frame.request.job == busy.marked {
        frame.request.deadline > busy.deadline
      } else {
        frame.request.deadline <= busy.deadline
          and released_at(frame.request, kernel.declared) >= busy.start
      }
    }
}

// A marked job passed the ceiling test when it started, so once it has finished, the jobs that were
// beneath it can't hold back an urgent run.
spec fn is_clear_beneath(kernel: Kernel, busy: Busy) -> Bool {
  if busy.marked is some(marked) {
    spec declared = kernel.declared
    declared.is_marked(marked)
      and declared.deadline_of(marked) > busy.deadline - busy.start
      and kernel.locks.leaves_room_for(declared, marked)
      and every i, frame in kernel.stack.frames() {
        i >= busy.depth or declared.deadline_of(marked) < declared.deadline_of(frame.request.job)
      }
  }
}

// A marked job that has finished is taken to have used all of the window's blocking.
spec fn blocked_since(kernel: Kernel, busy: Busy) -> Int {
  if busy.marked is not none {
    if kernel.stack.top() is some(top) and top.request.job == busy.marked {
      top.ran - busy.ran
    } else {
      blocking_in(kernel.declared, busy.deadline - busy.start)
    }
  } else if 0 < busy.depth <= kernel.stack.depth {
    kernel.stack.slots[busy.depth - 1].ran - busy.ran
  } else {
    0
  }
}

// Each lock that can block the window runs out within the window's blocking.
spec fn keeps_to_blocking(kernel: Kernel, busy: Busy) -> Bool {
  spec blocking = blocking_in(kernel.declared, busy.deadline - busy.start)
  blocked_since(kernel, busy) <= blocking and every lock in kernel.locks.in_force {
    if busy.marked is none
        and 0 < busy.depth <= kernel.stack.depth
        and lock.job == kernel.stack.slots[busy.depth - 1].request.job
        and blocks(lock, kernel.declared, busy) {
      lock.run_limit <= busy.ran + blocking
    }
  }
}

spec fn blocks(lock: Lock, declared: Declarations, busy: Busy) -> Bool {
  lock.units > 0
    and declared.jobs.get(Int(lock.job)) is some(holder)
    and can_block(declared, holder, lock.resource, busy.deadline - busy.start)
}

spec fn work_due(request: Request, declared: Declarations, deadline: Int, ran: Int) -> Int {
  if request.deadline <= deadline {
    (declared.jobs.get(Int(request.job))?.work else 0) - ran
  } else {
    0
  }
}

spec fn waiting_work(requests: [Request], declared: Declarations, deadline: Int) -> Int {
  requests.sum(request => work_due(request, declared, deadline, 0))
}

spec fn started_work(frames: [Frame], declared: Declarations, deadline: Int) -> Int {
  frames.sum(frame => work_due(frame.request, declared, deadline, frame.ran))
}

// The most urgent work that the gaps still allow to be released.
spec fn future_work(next_releases: [Int], jobs: [Job], busy: Busy) -> Int {
  claim result >= 0

  last = jobs.last() else return 0
  next = next_releases.get(jobs.size - 1) else 0
  future_work(next_releases, jobs[..jobs.size - 1], busy)
    + demand_of(last, busy.deadline - max(busy.start, next))
}

proof fn future_is_within_demand(next_releases: [Int], jobs: [Job], busy: Busy) {
  claim future_work(next_releases, jobs, busy) <= demand_in(jobs, busy.deadline - busy.start)

  if jobs.last() is some(last) {
    future_is_within_demand(next_releases, jobs[..jobs.size - 1], busy)
  }
}

// An urgent release takes its work out of what's still to come.
proof fn release_is_counted(
  before: [Int],
  after: [Int],
  jobs: [Job],
  busy: Busy,
  j: Int,
  now: Int,
) {
  require before.size == after.size, jobs.size <= before.size, 0 <= j < before.size
  require every other in 0..before.size { other == j or after[other] == before[other] }
  require busy.start <= now, before[j] <= now
  require if j < jobs.size { jobs[j].has_timing() and after[j] == now + jobs[j].gap }
  claim future_work(after, jobs, busy)
      + (if j < jobs.size and now + jobs[j].deadline <= busy.deadline { jobs[j].work } else { 0 })
    <= future_work(before, jobs, busy)

  if jobs.last() is some(last) {
    release_is_counted(before, after, jobs[..jobs.size - 1], busy, j, now)
  }
}

pub proof fn starts_on_course(kernel: Kernel, deadline: Int) {
  require not has_urgent_run(kernel, deadline)
  claim is_on_course(kernel, busy_from_now(kernel, deadline))

  spec busy = busy_from_now(kernel, deadline)
  future_is_within_demand(kernel.next_releases, kernel.declared.jobs, busy)
  prove started_work(kernel.stack.frames(), kernel.declared, deadline) == 0
  prove is_in_order(kernel, busy)
  prove keeps_to_blocking(kernel, busy)
}

// The first `count` jobs hold no more than they need, and the marked ones aren't beneath any other.
proof fn beneath_is_within_needs(
  in_force: [Lock],
  declared: Declarations,
  deadline: Int,
  resource: ResourceId,
  count: Int,
) {
  require 0 <= count <= declared.jobs.size
  require every j, job in declared.jobs {
    held_by(in_force, JobId(j), Int(resource)) <= job.need(resource)
  }

  require every lock in in_force {
    not declared.is_marked(lock.job) or declared.deadline_of(lock.job) <= deadline
  }

  claim held_by_first(in_force, declared, deadline, resource, count)
    <= needs_beyond(declared.jobs[..count], deadline, resource)
  decreases count

  if count > 0 {
    beneath_is_within_needs(in_force, declared, deadline, resource, count - 1)
  }
}

spec fn held_by_first(
  in_force: [Lock],
  declared: Declarations,
  deadline: Int,
  resource: ResourceId,
  count: Int,
) -> Int {
  in_force.sum(lock => {
    is_counted = 0 <= Int(lock.job) < count and deadline < declared.deadline_of(lock.job)
    if is_counted and lock.resource == resource { lock.units } else { 0 }
  })
}

// If a more urgent job's need can't be met, the running job has some of that resource, and is one
// that the check says can hold it back.
proof fn shortage_is_foreseen(kernel: Kernel, top: JobId, job: Job, resource: ResourceId) {
  require kernel.running() == top,
    kernel.declared.jobs.has(job),
    job.deadline <= kernel.declared.deadline_of(top)
  require 0 <= Int(resource) < kernel.declared.resources.size
  require job.need(resource)
    > kernel.declared.resources[Int(resource)].units - taken(kernel.locks.in_force, Int(resource))
  claim can_hold_back(kernel.declared, kernel.declared.jobs[Int(top)], resource, job)
  claim any lock in kernel.locks.in_force {
    lock.job == top and lock.resource == resource and lock.units > 0
  }

  spec in_force = kernel.locks.in_force
  spec declared = kernel.declared

  // What's held beneath the running job leaves room for the need, so that job holds the rest.
  prove taken(in_force, Int(resource))
    == held_by(in_force, top, Int(resource)) + held_beneath(in_force, declared, top, Int(resource))
  prove held_by(in_force, top, Int(resource)) > 0  // This shows that it has such a lock.
  beneath_is_within_needs(
    in_force,
    declared,
    declared.deadline_of(top),
    resource,
    declared.jobs.size,
  )
}

// While an urgent run waits, an unmarked job that isn't urgent only goes on with a lock that blocks
// the window, and never after a marked job has blocked it.
proof fn only_a_blocker_runs(kernel: Kernel, busy: Busy) {
  require is_on_course(kernel, busy)

  spec is_blocking = has_urgent_run(kernel, busy.deadline)
    and not kernel.is_start_due()
    and kernel.stack.depth == busy.depth
  claim if is_blocking {
    busy.marked is none
      and kernel.running() is some(top)
      and (any lock in kernel.locks.in_force {
        lock.job == top and blocks(lock, kernel.declared, busy)
      })
      and kernel.locks.run_limit(top)
        <= busy.ran + blocking_in(kernel.declared, busy.deadline - busy.start)
  }

  spec declared = kernel.declared
  spec length = busy.deadline - busy.start
  if is_blocking and kernel.running() is some(top) {
    prove declared.deadline_of(top) > length
    prove any first in kernel.queue.waiting() {
      declared.deadline_of(first.job) <= length
        and not passes_ceiling_test(kernel.locks.in_force, declared, first.job)
    }

    if busy.marked is some(marked) { passes_when_unlocked(kernel.locks, declared, marked) }

    prove every job in declared.jobs {
      every r, need in job.needs {
        if job.deadline <= length
            and need > declared.resources[r].units - taken(kernel.locks.in_force, r) {
          any lock in kernel.locks.in_force { lock.job == top and blocks(lock, declared, busy) }
        }
      }
    } by {
      shortage_is_foreseen(kernel, top, job, ResourceId(r))
    }

    prove every lock in kernel.locks.in_force {
      lock.job != top or kernel.locks.run_limit(top) <= lock.run_limit
    }
  }
}

// A run that's due at the deadline finishes with the window's spare left.
proof fn ends_in_time(kernel: Kernel, busy: Busy) {
  require is_on_course(kernel, busy)
  claim kernel.now <= busy.deadline - spare_in(kernel.declared, busy.deadline - busy.start)

  prove waiting_work(kernel.queue.waiting(), kernel.declared, busy.deadline) >= 0
  prove started_work(kernel.stack.frames(), kernel.declared, busy.deadline) >= 0
}

// Each of these makes one of the kernel's calls, and shows that it stays on course.

pub fn release_on_course(edit kernel: Kernel, job: JobId, busy: ProofOnly<Busy>) fails Refusal {
  proved require is_on_course(kernel, busy), is_timed(kernel.declared)
  claim is_on_course(kernel, busy)

  kernel.release(job)
  proof release_is_counted(
    (old kernel).next_releases,
    kernel.next_releases,
    kernel.declared.jobs,
    busy,
    Int(job),
    kernel.now,
  )
  prove is_in_order(kernel, busy)
  prove keeps_to_blocking(kernel, busy)
}

pub fn dispatch_on_course(edit kernel: Kernel, busy: ProofOnly<Busy>) {
  proved require is_on_course(kernel, busy)
  claim stays_on_course(old kernel, kernel, busy)

  kernel.dispatch()
}

pub fn advance_on_course(edit kernel: Kernel, ticks: Ticks, busy: ProofOnly<Busy>) fails Refusal {
  proved require is_on_course(kernel, busy), is_timed(kernel.declared)
  claim stays_on_course(old kernel, kernel, busy)

  proof only_a_blocker_runs(kernel, busy)
  kernel.advance(ticks)
}

pub fn lock_on_course(edit kernel: Kernel, resource: ResourceId, units: Size, busy: ProofOnly<Busy>)
    fails Refusal {
  proved require is_on_course(kernel, busy)
  claim stays_on_course(old kernel, kernel, busy)

  proof only_a_blocker_runs(kernel, busy)
  kernel.lock(resource, units)
}

pub fn finish_on_course(edit kernel: Kernel, busy: ProofOnly<Busy>) -> Run fails Refusal {
  proved require is_on_course(kernel, busy)
  claim stays_on_course(old kernel, kernel, busy)

  claim if succeeds and result.deadline == busy.deadline {
    result.released >= busy.start
      and result.finished <= busy.deadline - spare_in(kernel.declared, busy.deadline - busy.start)
  }

  proof only_a_blocker_runs(kernel, busy)
  proof ends_in_time(kernel, busy)
  kernel.finish()
}
