// Finds the tightest windows, out of infinitely many. Blocking only changes at a job's deadline, so
// each range of lengths from one deadline to the next is searched by itself.

import ../core/declarations { Declarations, Job }
import ../core/ticks { Ticks, max_ticks }
import ./blockers { Blockage, list_blockages, blocks_whole_range, is_blockage_of, longest_blockage }
import ./definitions { demand_in, demand_of, spare_in }
import ./look_ahead { LookAhead }

// The limit on the demand is far more than the most jobs could reach. It lets `spare` fit.
pub data Window { length: Int, demand: i128, blockage: Blockage? } where 0 <= demand <= 1 << 120

pub fn Window.blocking(self) -> Ticks { @blockage?.ticks else 0 }

pub fn Window.spare(self) -> i128 { @length - @demand - @blocking() }

// It has less to spare, or as much and is shorter.
pub fn Window.is_tighter_than(self, other: Window) -> Bool {
  @spare() < other.spare() or (@spare() == other.spare() and @length < other.length)
}

// The search would have to try too many windows, or windows that are too long.
pub data TooHard {}

// The tightest window in each range, as long as it takes no more than `tries` to find them all.
pub fn tightest_windows(declared: Declarations, tries: Int) -> List<Window> fails TooHard {
  proved require fit_their_gaps(declared.jobs)
  claim if succeeds {
    (every window in result { is_exact(window, declared) })
      and result.size > 0
      and every job in declared.jobs {
        job.deadline <= result[result.size - 1].length and every length: Int {
          if job.deadline <= length { has_one_as_tight(result, declared, job.deadline, length) }
        }
      }
  }

  var tries_left = tries
  period = busy_period(declared.jobs, edit tries_left)
  blockages = list_blockages(declared)

  var windows = List<Window>(), from: Ticks = 0
  loop {
    decreases max_ticks - from
    invariant every job in declared.jobs {
      every length: Int {
        if job.deadline <= length < from {
          has_one_as_tight(windows, declared, job.deadline, length)
        }
      }
    }

    // A window that's longer by a busy period has at most that much more demand, so it's no
    // tighter.
    next = next_deadline(declared.jobs, from)
    last = min(from + period, next else Int.max_value()) - 1
    blockage = longest_blockage(blockages, from)
    window = tightest_between(declared.jobs, from, last, blockage, edit tries_left)
    proof blocks_whole_range(blockage, blockages, declared, from, window.length)
    prove every length: Int {
      if from <= length and (next is none or length < (next else 0)) {
        is_as_tight(window, length, spare_in(declared, length))
      }
    } by {
      blocks_whole_range(blockage, blockages, declared, from, length)
      one_period_is_enough(declared.jobs, window, from, last, period, length)
    }

    windows.push(window)
    from = next else return windows
  }
}

fn next_deadline(jobs: [Job], after: Int) -> Ticks? {
  claim if result is some(next) { next > after }
  claim every job in jobs {
    job.deadline <= after or (result is some(next) and next <= job.deadline)
  }

  jobs.filter_map(job => if job.deadline > after { job.deadline } else { none }).min()
}

// The length of time that it takes to catch up, if all of the jobs are released at once and then as
// often as they may be.
fn busy_period(jobs: [Job], edit tries_left: Int) -> Ticks fails TooHard {
  proved require fit_their_gaps(jobs)
  claim if succeeds { result > 0 and released_in(jobs, result) <= result }

  var period: Ticks = 1
  loop {
    decreases max_ticks - period

    spend_try(edit tries_left)
    var released: i128 = 0
    for i, job in jobs {
      invariant released == released_in(jobs[..i], period) and 0 <= released <= i * (1 << 63)

      released += job.work * period.ceil_div(job.gap)
    }

    if released <= period { return period }
    if released > max_ticks { fail TooHard {} }
    period = Ticks(released)
  }
}

// This is the quick processor-demand analysis of Zhang and Burns. It works down from the longest
// window, and passes at least one release's deadline with each try.
//
// Each try may also look at one length that the look-ahead suggests. That spends no tries, so it
// never makes the search give up on a set.
fn tightest_between(
  jobs: [Job],
  from: Ticks,
  last: Int,
  blockage: Blockage?,
  edit tries_left: Int,
) -> Window fails TooHard {
  proved require fit_their_gaps(jobs), from <= last
  claim if succeeds {
    from <= result.length <= last
      and result.demand == demand_in(jobs, result.length)
      and result.blockage == blockage
      and is_tightest_of(result, jobs, from, last)
  }

  var tightest = shortest_with_same_demand(jobs, from, from, blockage)
  var length = last, look_ahead = LookAhead.idle
  while length > from {
    decreases length - from
    invariant from <= tightest.length <= last and length <= last and tightest.blockage == blockage
    invariant is_tightest_of(tightest, jobs, from, from)
      and is_tightest_of(tightest, jobs, length + 1, last)

    spend_try(edit tries_left)
    window = shortest_with_same_demand(jobs, from, length, blockage)
    if window.is_tighter_than(tightest) {
      tightest = window
      look_ahead.start(from, tightest.length)
    }

    if look_ahead.next_length(from, tightest.length) is some(suggested) {
      ahead = shortest_with_same_demand(jobs, from, suggested, blockage)
      if ahead.is_tighter_than(tightest) { tightest = ahead }
    }

    // Shorter windows have no more demand than this one. So any of them that's longer than
    // `longest_rival` has more to spare than the tightest, and can be skipped.
    longest_rival = tightest.spare() + window.demand + window.blocking()
    prove every shorter: Int {
      if shorter <= length { demand_in(jobs, shorter) <= window.demand }
    } by {
      demand_grows(jobs, shorter, length)
    }

    if longest_rival <= from { break }
    length = Int(min(longest_rival, window.length - 1))
  }

  tightest
}

// The shortest window, of at least `from`, that has the same demand as one of this length.
fn shortest_with_same_demand(jobs: [Job], from: Ticks, length: Int, blockage: Blockage?) -> Window {
  proved require fit_their_gaps(jobs), from <= length
  claim from <= result.length <= length and result.blockage == blockage
  claim result.demand == demand_in(jobs, length) and result.demand == demand_in(jobs, result.length)

  var last_due: Int = from, demand: i128 = 0
  for i, job in jobs {
    invariant demand == demand_in(jobs[..i], length) and 0 <= demand <= i * (1 << 64)
    invariant every done in jobs[..i] {
      every other: Int {
        if last_due <= other <= length { demand_of(done, other) == demand_of(done, length) }
      }
    }

    if job.deadline <= length and job.work > 0 {
      gaps = (length - job.deadline) / job.gap
      demand += i128(job.work * gaps) + job.work
      last_due = max(last_due, job.deadline + gaps * job.gap)
    }
  }

  Window { length: last_due, demand, blockage }
}

fn spend_try(edit tries_left: Int) fails TooHard {
  if tries_left <= 0 { fail TooHard {} }
  tries_left -= 1
}

// The claims above are written in terms of these definitions, which are never compiled.

// This is true of any set with timing that isn't overloaded, and keeps the sums in range.
pub spec fn fit_their_gaps(jobs: [Job]) -> Bool {
  every job in jobs { job.has_timing() and job.work <= job.gap }
}

pub spec fn is_exact(window: Window, declared: Declarations) -> Bool {
  window.demand == demand_in(declared.jobs, window.length)
    and is_blockage_of(window.blockage, declared, window.length)
}

// A window of this length and spare isn't tighter.
pub spec fn is_as_tight(window: Window, length: Int, spare: Int) -> Bool {
  window.spare() < spare or (window.spare() == spare and window.length <= length)
}

pub spec fn has_one_as_tight(
  windows: [Window],
  declared: Declarations,
  shortest: Int,
  length: Int,
) -> Bool {
  any window in windows {
    window.length >= shortest and is_as_tight(window, length, spare_in(declared, length))
  }
}

// No window with the same blocking, and a length in this range, is tighter.
spec fn is_tightest_of(window: Window, jobs: [Job], from: Int, last: Int) -> Bool {
  every length: Int {
    if from <= length <= last {
      is_as_tight(window, length, length - demand_in(jobs, length) - window.blocking())
    }
  }
}

// The most work that can be released in this many ticks.
spec fn released_in(jobs: [Job], ticks: Int) -> Int { jobs.sum(job => released_by(job, ticks)) }

spec fn released_by(job: Job, ticks: Int) -> Int {
  if job.has_timing() { job.work * ticks.ceil_div(job.gap) } else { 0 }
}

proof fn demand_grows(jobs: [Job], shorter: Int, longer: Int) {
  require shorter <= longer
  claim demand_in(jobs, shorter) <= demand_in(jobs, longer)
}

proof fn demand_grows_by_releases(jobs: [Job], length: Int, ticks: Int) {
  require ticks > 0
  claim demand_in(jobs, length + ticks) <= demand_in(jobs, length) + released_in(jobs, ticks)

  // It's true of each job by itself.
  prove every job in jobs {
    demand_of(job, length + ticks) <= demand_of(job, length) + released_by(job, ticks)
  }
}

proof fn one_period_is_enough(
  jobs: [Job],
  window: Window,
  from: Int,
  last: Int,
  period: Int,
  length: Int,
) {
  require period > 0, released_in(jobs, period) <= period, is_tightest_of(window, jobs, from, last)
  require 0 <= from <= length <= Int.max_value(), length <= last or last == from + period - 1
  claim is_as_tight(window, length, length - demand_in(jobs, length) - window.blocking())
  decreases length

  if length > last {
    one_period_is_enough(jobs, window, from, last, period, length - period)
    demand_grows_by_releases(jobs, length - period, period)
  }
}
