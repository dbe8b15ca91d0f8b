// How long a release is blocked: the ticks in which it waits while a job with a later deadline
// runs.
//
// To count those as they pass, `advance` would have to visit every release that waits. Instead
// they're worked out when the release starts, in constant time. A job with a later deadline can't
// start while it waits, so its blocker was on the stack at its release. There are two kinds.
// - An unmarked blocker is the highest unmarked frame with a later deadline. It can't finish first,
//   so it's on top when the release starts. The request notes how long that frame had run, and all
//   that it has run since is blocking.
// - A marked blocker does finish first, so its frame is gone. But it ran without a break from
//   before the release, so its finish is all that has to be remembered.
//
// The definitions at the end say what a blocking time is, and `is_exact` says that these give it.

import ./declarations { Declarations }
import ./queue { Queue, Request, released_at }
import ./stack { Frame, Stack }
import ./ticks { Ticks }

data MarkedRun { deadline: Int, finished: Ticks }

// A run is only kept while an earlier deadline waits, so any that finishes meanwhile is earlier
// too. That means that no job is here twice.
pub type Blocking { marked_runs: List<MarkedRun> }
  claim every i in 0..@marked_runs.size {
    every j in 0..i { @marked_runs[i].deadline < @marked_runs[j].deadline }
  }

pub fn Blocking.new(declared: Declarations) -> Blocking {
  var marked_runs = List<MarkedRun>()
  marked_runs.reserve(declared.jobs.count(job => job.never_preempted))
  Blocking { marked_runs }
}

// What a new request with this deadline has to note: how long its unmarked blocker has run.
pub fn unmarked_blocker_ran(stack: Stack, deadline: Int) -> Ticks {
  frames = stack.unmarked_frames()
  later = frames.partition_point(frame => frame.request.deadline > deadline)
  if later > 0 { frames[later - 1].ran } else { 0 }
}

// The blocking time of the request that's about to start. Of the marked runs, only the last can
// have blocked it.
pub fn Blocking.time_at_start(self, request: Request, released: Int, stack: Stack) -> Int {
  by_unmarked = (stack.top()?.ran else 0) - request.blocker_ran
  by_marked = if @marked_runs.last() is some(run) and run.finished > released {
    run.finished - released
  } else {
    0
  }

  by_unmarked + by_marked
}

// A run with this deadline has just finished, and the queue has been settled.
pub fn Blocking.note_finish(edit self, deadline: Int, is_marked: Bool, now: Ticks, queue: Queue) {
  proved require if is_marked {
    every kept in @marked_runs { deadline < kept.deadline }
  }

  if is_marked { @marked_runs.push(MarkedRun { deadline, finished: now }) }
  if not @marked_runs.is_empty() { @keep_later_than(queue.first()?.deadline) }
}

// Forgets the marked runs that can't have blocked any release that still waits. `earliest` is the
// earliest deadline of those, if there are any.
fn Blocking.keep_later_than(edit self, earliest: Int?) {
  claim @marked_runs.size <= old @marked_runs.size
    and @marked_runs == (old @marked_runs)[..@marked_runs.size]
  claim every run in @marked_runs { earliest is some(first) and run.deadline > first }
  claim every released: Int {
    every deadline: Int {
      if earliest is some(first) and first <= deadline {
        blocked_by_runs(@marked_runs, released, deadline)
          == blocked_by_runs(old @marked_runs, released, deadline)
      }
    }
  } by {
    earlier_runs_block_nothing(old @marked_runs, @marked_runs.size, released, deadline)
  }

  kept = @marked_runs.partition_point(run => earliest is some(first) and run.deadline > first)
  @marked_runs.truncate(kept)
}

// The kernel's claims are written in terms of these definitions, which are never compiled.

// A timeline has an item for each tick that has passed: the deadline of the job that ran in it, or
// none if the processor was idle. This counts the ticks since a release in which a later one ran.
pub spec fn time_blocked(timeline: [Int?], released: Int, deadline: Int) -> Int {
  if not 0 <= released <= timeline.size { return 0 }
  timeline[released..].count(ran => ran is some(other) and other > deadline)
}

spec fn blocked_so_far(timeline: [Int?], declared: Declarations, request: Request) -> Int {
  time_blocked(timeline, released_at(request, declared), request.deadline)
}

// The timeline after one job, or none, has run for some more ticks.
pub spec fn extended(timeline: [Int?], running: Int?, ticks: Int) -> [Int?] {
  timeline + range_list(0, ticks).map(_ => running)
}

// Each started job's blocking time is the timeline's. So is each waiting request's, if what marked
// and unmarked jobs have done to it is added up.
pub spec fn Blocking.is_exact(
  self,
  timeline: [Int?],
  waiting: [Request],
  stack: Stack,
  declared: Declarations,
  now: Int,
) -> Bool {
  timeline.size == now
    and (every frame in stack.frames() {
      frame.blocked == blocked_so_far(timeline, declared, frame.request)
    })
    and (every request in waiting {
      spec by_marked = @blocked_by_marked(request, stack, declared, now)
      is_blocked_by_unmarked(
        request,
        blocked_so_far(timeline, declared, request) - by_marked,
        stack.unmarked_frames(),
      )
    })
    and every run in @marked_runs {
      run.finished <= now and is_worth_keeping(run, waiting, stack)
    }
}

// This many ticks is how long the request's unmarked blocker has run since its release, or 0 if it
// has none.
spec fn is_blocked_by_unmarked(request: Request, ticks: Int, frames: [Frame]) -> Bool {
  (if frames.size == 0 or frames[0].request.deadline <= request.deadline {
    ticks == 0 and request.blocker_ran == 0
  })
    and every i, frame in frames {
      is_highest = i + 1 == frames.size or frames[i + 1].request.deadline <= request.deadline
      if frame.request.deadline > request.deadline and is_highest {
        ticks == frame.ran - request.blocker_ran
      }
    }
}

// How long a request that waits has been blocked by a marked job, which may still be running.
pub spec fn Blocking.blocked_by_marked(
  self,
  request: Request,
  stack: Stack,
  declared: Declarations,
  now: Int,
) -> Int {
  spec released = released_at(request, declared)
  if stack.is_top_marked and stack.top() is some(top) and top.request.deadline > request.deadline {
    now - released
  } else {
    blocked_by_runs(@marked_runs, released, request.deadline)
  }
}

// How long a release waited for the last of these runs that had a later deadline.
spec fn blocked_by_runs(runs: [MarkedRun], released: Int, deadline: Int) -> Int {
  claim result >= 0
  claim result == 0 or any run in runs { run.finished > released }

  last = runs.last() else return 0
  if last.deadline > deadline { return max(last.finished - released, 0) }
  blocked_by_runs(runs[..runs.size - 1], released, deadline)
}

// The run's deadline is later than that of the next job to start, and than that of a marked one
// that's running.
spec fn is_worth_keeping(run: MarkedRun, waiting: [Request], stack: Stack) -> Bool {
  (stack.top() is some(top) and top.request.deadline < run.deadline)
    or (not stack.is_top_marked and any request in waiting { request.deadline < run.deadline })
}

proof fn earlier_runs_block_nothing(runs: [MarkedRun], kept: Int, released: Int, deadline: Int) {
  require 0 <= kept <= runs.size, every i in kept..runs.size { runs[i].deadline <= deadline }
  claim blocked_by_runs(runs[..kept], released, deadline)
    == blocked_by_runs(runs, released, deadline)

  if kept < runs.size {
    earlier_runs_block_nothing(runs[..runs.size - 1], kept, released, deadline)
  }
}

pub proof fn blocking_grows(
  timeline: [Int?],
  running: Int?,
  ticks: Int,
  released: Int,
  deadline: Int,
) {
  about time_blocked(extended(timeline, running, ticks), released, deadline)

  require 0 <= released <= timeline.size, ticks >= 0

  claim time_blocked(extended(timeline, running, ticks), released, deadline)
    == time_blocked(timeline, released, deadline)
      + if running is some(other) and other > deadline { ticks } else { 0 }
}
