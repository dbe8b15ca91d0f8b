// A marked job finishes before the releases that it has blocked can start. This remembers its
// run until they have, so that a finish needn't visit them.

import ./ticks { Ticks }

pub data MarkedRun { deadline: Int, finished: Ticks }

// A run is only kept while an earlier deadline waits, so any that finishes meanwhile is earlier
// too. That means that no job is here twice.
pub type MarkedRuns { pub readonly runs: List<MarkedRun> }
  claim every i in 0..@runs.size {
    every j in 0..i { @runs[i].deadline < @runs[j].deadline }
  }

pub fn MarkedRuns.new(capacity: Size) -> MarkedRuns {
  var runs = List<MarkedRun>()
  runs.reserve(capacity)
  MarkedRuns { runs }
}

pub fn MarkedRuns.add(edit self, run: MarkedRun) {
  proved require every kept in @runs { run.deadline < kept.deadline }

  @runs.push(run)
}

// Forgets the runs that can't have blocked any release that still waits. `earliest` is the earliest
// deadline of those, if there are any.
pub fn MarkedRuns.keep_later_than(edit self, earliest: Int?) {
  claim @runs.size <= old @runs.size and @runs == (old @runs)[..@runs.size]
  claim every run in @runs { earliest is some(first) and run.deadline > first }
  claim every released: Int {
    every deadline: Int {
      if earliest is some(first) and first <= deadline {
        blocked_by(@runs, released, deadline) == blocked_by(old @runs, released, deadline)
      }
    }
  } by {
    earlier_runs_block_nothing(old @runs, @runs.size, released, deadline)
  }

  @runs.truncate(@runs.partition_point(run => earliest is some(first) and run.deadline > first))
}

// How long one of these runs blocked the release that starts next. Only the last can have, and it
// ran without a break from before that release.
pub fn MarkedRuns.blocked_next(self, released: Int) -> Int {
  if @runs.last() is some(run) and run.finished > released { run.finished - released } else { 0 }
}

// The kernel's claims are written in terms of this definition, which is never compiled. It's how
// long a release waited for the last of these runs that had a later deadline.
pub spec fn blocked_by(runs: [MarkedRun], released: Int, deadline: Int) -> Int {
  claim result >= 0
  claim result == 0 or any run in runs { run.finished > released }

  last = runs.last() else return 0
  if last.deadline > deadline { return max(last.finished - released, 0) }
  blocked_by(runs[..runs.size - 1], released, deadline)
}

proof fn earlier_runs_block_nothing(runs: [MarkedRun], kept: Int, released: Int, deadline: Int) {
  require 0 <= kept <= runs.size, every i in kept..runs.size { runs[i].deadline <= deadline }
  claim blocked_by(runs[..kept], released, deadline) == blocked_by(runs, released, deadline)

  if kept < runs.size {
    earlier_runs_block_nothing(runs[..runs.size - 1], kept, released, deadline)
  }
}
