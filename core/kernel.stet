// The scheduler. It's told what happens, and says which job runs.

part invariants, responses

import ./blocking { Blocking, extended, time_blocked, unmarked_blocker_ran }
import ./declarations { Declarations, Job, JobId, ResourceId }
import ./locks {
  Lock, Locks, ceiling_is_the_policys, has_run_limits, held_beneath, held_by, passes_ceiling_test,
  passes_when_unlocked, rest_of_need_is_free, run_limit_is_the_least, start_has_room, taken,
}
import ./queue { Queue, Request, released_at }
import ./stack { Frame, Stack }
import ./stack_bound { frame_fits }
import ./ticks { Ticks, max_ticks }

pub type Kernel {
  pub readonly declared: Declarations,
  pub readonly now: Ticks = 0,
  release_count: Int = 0,
  // The first tick at which each job may be released again.
  next_releases: List<Int>,
  queue: Queue,
  stack: Stack,
  locks: Locks,
  blocking: Blocking,
  // What really ran in each tick, which the blocking times are proved against. It takes no memory.
  timeline: ProofOnly<List<Int?>> = proof_only([]),
}
  // What's true between calls. invariants.stet defines the first four.
  claim is_queue_sound(@queue, @release_count, @stack, @declared, @now)
  claim is_stack_sound(@stack, @declared, @now)
  claim are_locks_sound(@locks, @stack, @declared)
  claim is_timing_kept(@next_releases, @stack, @locks, @declared, @now)
  claim @blocking.is_exact(@timeline, @queue.waiting(), @stack, @declared, @now)

  // A call that's refused changes nothing. `frame` only lends some bytes, so it can't either.
  claim every pub method except [frame] {
    if fails { identical(self, old self) }
  }
  // Once a marked job has started, no other job starts until it finishes.
  claim every pub method except [frame, finish] {
    if (old self).running() is some(job) and @declared.is_marked(job) {
      @running() == job and @stack.depth == old @stack.depth
    }
  }
  // The deepest use starts at 0, so it's always the most that has been in use after any call.
  claim every pub method except [frame] {
    @deepest_stack() == max((old self).deepest_stack(), @stack_used())
  }

  // What each call leaves alone. These also cover any method that's added later.
  claim every pub method except [frame] {
    identical(@declared, old @declared)
      and @keeps_frames_of(old self, min(@stack.depth, old @stack.depth))
  }
  claim every pub method except [frame, dispatch, finish] { @stack.depth == old @stack.depth }
  claim every pub method except [frame, release, dispatch] {
    is_permutation(@queue.waiting(), (old @queue).waiting())
  }
  claim every pub method except [frame, release] { @next_releases == old @next_releases }
  claim every pub method except [frame, lock, unlock] { @locks.in_force == old @locks.in_force }
  claim every pub method except [frame, advance] { @now == old @now and @timeline == old @timeline }
  claim every pub method except [frame, advance] {
    every i in 0..min(@stack.depth, old @stack.depth) {
      @stack.slots[i].ran == (old @stack).slots[i].ran
    }
  }

// What became of one release of a job. Its first four times are readings of the clock.
pub data Run {
  job: JobId,
  released: Int,
  started: Ticks,
  finished: Ticks,
  deadline: Int,
  // How long it waited while a job with a later deadline ran.
  blocked: Int,
}

pub fn Run.response_time(self) -> Int { @finished - @released }

pub fn Run.is_late(self) -> Bool { @finished > @deadline }

// A call that's refused changes nothing.
pub type Refusal =
  | unknown_job
  | unknown_resource
  | start_due
  | idle
  | beyond_need
  | nothing_locked
  | still_locked
  | clock_overflow
  | too_soon
  | beyond_work
  | beyond_hold

Refusal is Shown {
  fn text(self) -> Text {
    match self {
      :unknown_job => "the job hasn't been declared"
      :unknown_resource => "the resource hasn't been declared"
      :start_due => "a job is due to start, so dispatch has to be called first"
      :idle => "no job is running"
      :beyond_need => "the job would hold more units than it declared"
      :nothing_locked => "the job has nothing to unlock"
      :still_locked => "the job can't finish while it holds a resource"
      :clock_overflow => "the clock can't count that far"
      :too_soon => "the job was last released less than its gap ago"
      :beyond_work => "the job would compute for longer than its work"
      :beyond_hold => "the job would hold a resource for longer than it declared"
    }
  }
}

// Makes an idle kernel at time 0, with a stack of exactly `declared.stack_bound` bytes.
pub fn Kernel.new(take declared: Declarations) -> Kernel {
  // The sum counts the needs, which would fill any memory long before it could overflow.
  claim never panics except [prelude.Slice.sum]
  claim terminates
  claim identical(result.declared, declared) and result.now == 0 and result.deepest_stack() == 0
  claim result.stack.depth == 0 and result.queue.waiting().size == 0
  claim every next in result.next_releases { next == 0 }

  queue = Queue.new(declared.jobs.size)
  stack = Stack.new(declared.stack_bound, declared.jobs.size)
  locks = Locks.new(declared)
  next_releases = List.filled(declared.jobs.size, 0)
  blocking = Blocking.new(declared)
  Kernel { declared, next_releases, queue, stack, locks, blocking }
}

// Asks for the job to be run once, by its deadline from now. It may be released again before then,
// once its gap has passed.
pub fn Kernel.release(edit self, job: JobId) fails Refusal {
  claim never panics except [too_many_releases]
  claim terminates
  claim succeeds == (0 <= Int(job) < @declared.jobs.size and @now >= (old @next_releases)[Int(job)])
  claim if succeeds {
    every j, next in @next_releases {
      next == if j == Int(job) { @now + @declared.jobs[j].gap } else { (old @next_releases)[j] }
    }
  }

  claim if succeeds {
    any request in @queue.waiting() {
      request.job == job
        and request.deadline == @now + @declared.deadline_of(job)
        and (every earlier in (old @queue).waiting() { earlier.order < request.order })
        and is_permutation(@queue.waiting(), (old @queue).waiting() + [request])
    }
  }

  declaration = @declared.jobs.get(Int(job)) else fail :unknown_job
  if @now < @next_releases[Int(job)] { fail :too_soon }
  @next_releases[Int(job)] = @now + declaration.gap
  deadline = @now + declaration.deadline
  blocker_ran = unmarked_blocker_ran(@stack, deadline)
  @queue.add(Request { job, deadline, order: @release_count, blocker_ran })
  @release_count = @release_count.checked_add(1) else too_many_releases()
}

// At one release each nanosecond, it takes 292 years to get here.
fn too_many_releases() -> never { panic("a kernel can't count 2^63 releases") }

// Starts the waiting job with the earliest deadline, if that's earlier than the running job's and
// it passes the ceiling test. Returns the job that's to run now, whether it's new or not, or none
// if there's nothing to do. Call this after an unlock, a finish or a batch of releases. It takes
// constant time, so nothing that it calls may have a loop.
pub fn Kernel.dispatch(edit self) -> ignorable JobId? {
  claim never allocates
  claim never frees

  // The queue's upkeep takes logarithmic time, so it's left to the next release or finish.
  claim never uses Queue.settle
  claim never uses Queue.add

  claim never panics
  claim terminates
  claim result == @running() and not @is_start_due()
  claim if (old self).is_start_due() {
    @stack.depth == old @stack.depth + 1
      and @stack.top() is some(top)
      and (old self).should_start(top.request)
      and top.started == @now
      and top.ran == 0
      and is_permutation(@queue.waiting() + [top.request], (old @queue).waiting())
  } else {
    identical(self, old self)
  }

  if @due_request() is some(request) {
    proof start_fits(self, request)
    proof start_has_room(@locks, @declared, request.job)
    @queue.take_first()
    job = @declared.jobs[Int(request.job)]
    blocked = @blocking.time_at_start(request, request.deadline - job.deadline, @stack)
    @stack.push(request, @now, blocked, job.frame_size, job.never_preempted)
  }

  @running()
}

// The job on top of the stack.
pub fn Kernel.running(self) -> JobId? { @stack.top()?.request.job }

// Whether `dispatch` would start a job. Until it has, the clock and the running job can't go on.
pub fn Kernel.is_start_due(self) -> Bool {
  claim result == any request in @queue.waiting() { @should_start(request) }

  // An earlier deadline is only kept waiting by a marked job, or while the earliest fails the
  // ceiling test.
  claim result or @stack.is_top_marked or every request in @queue.waiting() {
    (@stack.top() is some(top) and top.request.deadline <= request.deadline)
      or any first in @queue.waiting() {
        first.deadline <= request.deadline
          and not passes_ceiling_test(@locks.in_force, @declared, first.job)
      }
  }

  // So the processor is never idle while there's work to do.
  claim if @stack.depth == 0 { result == (@queue.waiting().size > 0) }

  @due_request() is not none
}

// Only the first request is tried. To let a later one pass it would add to its blocking time.
fn Kernel.due_request(self) -> Request? {
  request = try @queue.first()
  proof ceiling_is_the_policys(@locks, @declared, request.job)
  if @stack.top() is some(top) and top.request.deadline <= request.deadline { return none }
  if @stack.is_top_marked { return none }
  if @declared.jobs[Int(request.job)].deadline < @locks.ceiling() { request } else { none }
}

// Lets time pass, while the running job computes or the processor is idle.
pub fn Kernel.advance(edit self, ticks: Ticks) fails Refusal {
  claim never panics
  claim terminates
  claim succeeds
    == (not (old self).is_start_due()
      and old @now + ticks <= max_ticks
      and (old self).keeps_to_work(ticks)
      and (old self).keeps_to_holds(ticks))
  claim @now == if succeeds { old @now + ticks } else { old @now }

  // The time counts toward the running job, and not toward those that it has preempted.
  claim if succeeds {
    every i, frame in @stack.frames() {
      frame.ran == (old @stack).slots[i].ran + if i == @stack.depth - 1 { ticks } else { 0 }
    }
  }

  // Time only passes with an earlier deadline waiting if the running job is marked, or in a
  // critical section.
  claim if succeeds
      and not @stack.is_top_marked
      and @stack.top() is some(top)
      and @locks.last_holder() != top.request.job {
    every request in @queue.waiting() { top.request.deadline <= request.deadline }
  }

  if @is_start_due() { fail :start_due }
  proof nothing_is_blocked(self)
  if ticks > max_ticks - @now { fail :clock_overflow }
  if @overrun(ticks) is some(reason) { fail reason }
  @now += ticks
  @timeline = proof_only(extended(@timeline, @stack.top()?.request.deadline, ticks))
  @stack.run_for(ticks)
}

// Which part of its timing the running job would break, if it computed for this many more ticks.
pub fn Kernel.overrun(self, ticks: Ticks) -> Refusal? {
  claim never panics
  claim if @running() is some(job) and @declared.jobs[Int(job)].has_timing() {
    (result is some(:beyond_work)) == not @keeps_to_work(ticks)
      and (result is none) == (@keeps_to_work(ticks) and @keeps_to_holds(ticks))
      and result is none | some(:beyond_work) | some(:beyond_hold)
  } else {
    result is none
  }

  top = try @stack.top()

  // This is why only the newest lock has to be looked at.
  proof run_limit_is_the_least(@locks, @declared, top.request.job)
  job = @declared.jobs[Int(top.request.job)]
  if not job.has_timing() { return none }
  if top.ran + ticks > job.work { return :beyond_work }
  if top.ran + ticks > @locks.run_limit(top.request.job) { :beyond_hold } else { none }
}

// The running job's frame, to read or write in place. As on a real stack, a new frame holds
// whatever earlier jobs left there.
pub fn Kernel.frame(self) -> edit [u8] fails Refusal {
  if @stack.depth == 0 { fail :idle }
  @stack.top_bytes()
}

// Gives the running job some units of a resource. It never has to wait for them, as long as it
// stays within the need that it declared.
pub fn Kernel.lock(edit self, resource: ResourceId, units: Size = 1) fails Refusal {
  claim never panics
  claim terminates
  claim succeeds == (old self).may_ask_for(resource, units)
  claim if succeeds {
    @free_units(resource) == (old self).free_units(resource) - units
      and @locks.in_force.last() is some(lock)
      and lock.job == @running()
      and lock.resource == resource
      and lock.units == units
      and lock.since == @stack.slots[@stack.depth - 1].ran
      and @locks.in_force == old @locks.in_force + [lock]
  }

  job = @acting_job()
  if not 0 <= Int(resource) < @declared.resources.size { fail :unknown_resource }
  need = @declared.jobs[Int(job)].need(resource)
  if units > need - @locks.held(job, resource) { fail :beyond_need }
  proof rest_of_need_is_free(@locks, @declared, job, resource)
  @locks.acquire(@declared, job, resource, units, @stack.slots[@stack.depth - 1].ran)
}

// Undoes the running job's latest lock that's still in force.
pub fn Kernel.unlock(edit self) fails Refusal {
  claim never panics
  claim terminates
  claim succeeds
    == (not (old self).is_start_due()
      and any lock in old @locks.in_force { lock.job == @running() })
  claim if succeeds {
    (old @locks.in_force).last() is some(lock)
      and lock.job == @running()
      and @locks.in_force + [lock] == old @locks.in_force
      and @free_units(lock.resource) == (old self).free_units(lock.resource) + lock.units
  }

  if @locks.last_holder() != @acting_job() { fail :nothing_locked }
  @locks.give_back()
}

// Ends the running job, and takes its frame off the stack.
pub fn Kernel.finish(edit self) -> ignorable Run fails Refusal {
  claim never panics
  claim terminates
  claim succeeds
    == (not (old self).is_start_due()
      and (old self).running() is some(job)
      and every lock in old @locks.in_force { lock.job != job })
  claim if succeeds {
    result.job == (old self).running()
      and @stack.frames() == (old @stack).frames()[..old @stack.depth - 1]
  }

  // The run's times are those of its frame, and it was blocked whenever a later deadline ran.
  claim if succeeds {
    (old @stack).top() is some(top)
      and result.deadline == top.request.deadline
      and result.released + @declared.deadline_of(result.job) == result.deadline
      and result.started == top.started
      and result.finished == @now
      and result.blocked == time_blocked(@timeline, result.released, result.deadline)
  }

  job = @acting_job()
  if @locks.last_holder() == job { fail :still_locked }
  proof nothing_is_blocked(self)
  is_marked = @stack.is_top_marked
  frame = @stack.pop()
  @queue.settle()

  deadline = frame.request.deadline
  @blocking.note_finish(deadline, is_marked, @now, @queue)

  // A marked job's part in each request's blocking is the same now that its frame is gone.
  prove every request in @queue.waiting() {
    @blocking.blocked_by_marked(request, @stack, @declared, @now)
      == (old @blocking).blocked_by_marked(request, old @stack, @declared, @now)
  }

  released = deadline - @declared.jobs[Int(job)].deadline
  Run { job, released, started: frame.started, finished: @now, deadline, blocked: frame.blocked }
}

// The running job, as long as it has the right to go on.
fn Kernel.acting_job(self) -> JobId fails Refusal {
  if @is_start_due() { fail :start_due }
  @running() else fail :idle
}

// The number of jobs that have started and not finished.
pub fn Kernel.depth(self) -> Size { @stack.depth }

// The bytes of the stack that are in use now.
pub fn Kernel.stack_used(self) -> Size {
  claim result == @stack.frames().sum(frame => @declared.frame_size_of(frame.request.job))

  @stack.used()
}

// The most bytes of the stack that have been in use at once.
pub fn Kernel.deepest_stack(self) -> Size {
  claim @stack_used() <= result <= @declared.stack_bound

  @stack.deepest
}

// The units of a resource that no job holds.
pub fn Kernel.free_units(self, resource: ResourceId) -> Size {
  require 0 <= Int(resource) < @declared.resources.size
  claim result == @declared.resources[Int(resource)].units - taken(@locks.in_force, Int(resource))

  @locks.free(resource)
}

// The claims above are written in terms of these definitions, which are never compiled.

// The policy. The request has the earliest deadline of those that wait, and was the first of them
// to be released with it. That deadline is earlier than any started job's, and the ceiling test
// passes, which it never does while a marked job has started.
spec fn Kernel.should_start(self, request: Request) -> Bool {
  (every other in @queue.waiting() {
    request.deadline < other.deadline
      or (request.deadline == other.deadline and request.order <= other.order)
  })
    and (every frame in @stack.frames() { request.deadline < frame.request.deadline })
    and (every frame in @stack.frames() { not @declared.is_marked(frame.request.job) })
    and passes_ceiling_test(@locks.in_force, @declared, request.job)
}

// The running job has the right to go on, and these units would keep it within its declared need.
// This says nothing of what's free.
spec fn Kernel.may_ask_for(self, resource: ResourceId, units: Int) -> Bool {
  not @is_start_due()
    and 0 <= Int(resource) < @declared.resources.size
    and @running() is some(job)
    and held_by(@locks.in_force, job, Int(resource)) + units
      <= @declared.jobs[Int(job)].need(resource)
}

// If a job is running, these ticks would keep it within its work.
spec fn Kernel.keeps_to_work(self, ticks: Int) -> Bool {
  if @stack.top() is some(top) { top.ran + ticks <= @declared.jobs[Int(top.request.job)].work }
}

// They'd also keep it within its hold, counting from each of its locks that took any units.
spec fn Kernel.keeps_to_holds(self, ticks: Int) -> Bool {
  every lock in @locks.in_force {
    if @stack.top() is some(top) and lock.job == top.request.job and lock.units > 0 {
      top.ran + ticks - lock.since <= @declared.jobs[Int(lock.job)].hold(lock.resource)
    }
  }
}

// The lowest `depth` frames belong to the same releases as before, and have the same bytes.
pub spec fn Kernel.keeps_frames_of(self, before: Kernel, depth: Int) -> Bool {
  depth <= @stack.depth and depth <= before.stack.depth and every i in 0..depth {
    spec frame = before.stack.slots[i]
    @stack.slots[i] == Frame { ..frame, ran: @stack.slots[i].ran }
      and every at in frame.base..frame.end { @stack.bytes[at] == before.stack.bytes[at] }
  }
}

// The stack has a slot and enough bytes for any job that's due to start.
proof fn start_fits(kernel: Kernel, request: Request) {
  require kernel.due_request() == request

  spec job = kernel.declared.jobs[Int(request.job)]
  claim kernel.stack.depth < kernel.stack.slots.size
  claim kernel.stack.used() + job.frame_size <= kernel.declared.stack_bound
  claim job.never_preempted
    or kernel.stack.used() + job.frame_size <= kernel.declared.bound.down_to(job.deadline)

  spec below = if kernel.stack.top() is some(top) {
    kernel.declared.deadline_of(top.request.job)
  } else {
    job.deadline + 1
  }

  frame_fits(kernel.declared.bound, job, below)

  // No job is on the stack twice, since each has a shorter deadline than the one beneath it.
  pigeonhole_in_range(
    kernel.stack.frames().map(frame => Int(frame.request.job)) + [Int(request.job)],
    id => id,
    0,
    kernel.declared.jobs.size,
  )
}

// An unmarked job that holds nothing blocks nobody, so it can't finish before those that it blocks
// start.
proof fn nothing_is_blocked(kernel: Kernel) {
  require not kernel.is_start_due()
  claim if not kernel.stack.is_top_marked
      and kernel.stack.top() is some(top)
      and kernel.locks.last_holder() != top.request.job {
    every request in kernel.queue.waiting() { top.request.deadline <= request.deadline }
  }

  if kernel.running() is some(job) and kernel.locks.last_holder() != job {
    passes_when_unlocked(kernel.locks, kernel.declared, job)
  }
}
