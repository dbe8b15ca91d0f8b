// What a blocking time is, and why the kernel's shortcut gives it. None of this is compiled.

import ./declarations { Declarations }
import ./queue { Request }
import ./stack { Frame }

// A timeline has an item for each tick that has passed: the deadline of the job that ran in it, or
// none if the processor was idle. This counts the ticks since a release in which a later one ran.
pub spec fn time_blocked(timeline: [Int?], released: Int, deadline: Int) -> Int {
  if not 0 <= released <= timeline.size { return 0 }
  timeline[released..].count(ran => ran is some(other) and other > deadline)
}

pub spec fn blocked_so_far(timeline: [Int?], declared: Declarations, request: Request) -> Int {
  time_blocked(timeline, request.deadline - declared.deadline_of(request.job), request.deadline)
}

// The timeline after one job, or none, has run for some more ticks.
pub spec fn extended(timeline: [Int?], running: Int?, ticks: Int) -> [Int?] {
  timeline + range_list(0, ticks).map(_ => running)
}

// A request that waits has been blocked for as long as its blocker has run since its release.
// That's the highest frame with a later deadline, if there is one.
pub spec fn is_owed(request: Request, blocked: Int, frames: [Frame]) -> Bool {
  (if frames.size == 0 or frames[0].request.deadline <= request.deadline {
    blocked == 0 and request.blocker_ran == 0
  })
    and every i, frame in frames {
      is_highest = i + 1 == frames.size or frames[i + 1].request.deadline <= request.deadline
      if frame.request.deadline > request.deadline and is_highest {
        blocked == frame.ran - request.blocker_ran
      }
    }
}

pub proof fn blocking_grows(
  timeline: [Int?],
  running: Int?,
  ticks: Int,
  released: Int,
  deadline: Int,
) {
  about time_blocked(extended(timeline, running, ticks), released, deadline)

  require 0 <= released <= timeline.size, ticks >= 0

  claim time_blocked(extended(timeline, running, ticks), released, deadline)
    == time_blocked(timeline, released, deadline)
      + if running is some(other) and other > deadline { ticks } else { 0 }
}
