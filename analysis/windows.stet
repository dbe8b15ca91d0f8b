// Finds the tightest windows, out of infinitely many. Blocking only changes at a job's deadline, so
// each range of lengths from one deadline to the next is searched by itself.

import ../core/declarations { Declarations, Job }
import ../core/ticks { Ticks, max_ticks }
import ./blockers { Section, blocking_sections, longest_section }

pub data Window { length: Int, demand: i128, blocker: Section? }

pub fn Window.blocking(self) -> Ticks { @blocker?.ticks else 0 }

pub fn Window.spare(self) -> i128 { @length - @demand - @blocking() }

// It has less to spare, or as much and is shorter.
pub fn Window.is_tighter_than(self, other: Window) -> Bool {
  @spare() < other.spare() or (@spare() == other.spare() and @length < other.length)
}

// The search would have to try too many windows, or windows that are too long.
pub data TooHard {}

// The tightest window in each range, as long as it takes no more than `tries` to find them all.
pub fn tightest_windows(declared: Declarations, tries: Int) -> List<Window> fails TooHard {
  proved require fit_their_gaps(declared.jobs)

  var tries_left = tries
  period = busy_period(declared.jobs, edit tries_left)
  sections = blocking_sections(declared)

  var windows = List<Window>(), from: Ticks = 0
  loop {
    // A window that's longer by a busy period has at most that much more demand, so it's no
    // tighter.
    next = next_deadline(declared.jobs, from)
    last = min(from + period, next else Int.max_value()) - 1
    blocker = longest_section(sections, from)
    windows.push(tightest_between(declared.jobs, from, last, blocker, edit tries_left))
    from = next else return windows
  }
}

fn next_deadline(jobs: [Job], after: Int) -> Ticks? {
  jobs.filter_map(job => if job.deadline > after { job.deadline } else { none }).min()
}

// The length of time that it takes to catch up, if all of the jobs are released at once and then as
// often as they may be.
fn busy_period(jobs: [Job], edit tries_left: Int) -> Ticks fails TooHard {
  proved require fit_their_gaps(jobs)

  var period: Ticks = 1
  loop {
    spend_try(edit tries_left)
    var released: i128 = 0
    for job in jobs { released += job.work * period.ceil_div(job.gap) }
    if released <= period { return period }
    if released > max_ticks { fail TooHard {} }
    period = Ticks(released)
  }
}

// This is the quick processor-demand analysis of Zhang and Burns. It works down from the longest
// window, and passes at least one release's deadline with each try.
fn tightest_between(
  jobs: [Job],
  from: Ticks,
  last: Int,
  blocker: Section?,
  edit tries_left: Int,
) -> Window fails TooHard {
  proved require fit_their_gaps(jobs)

  var tightest = shrunk(jobs, from, from, blocker), length = last
  while length > from {
    spend_try(edit tries_left)
    window = shrunk(jobs, from, length, blocker)
    if window.is_tighter_than(tightest) { tightest = window }

    // Shorter windows have no more demand than this one, so those longer than this have more to
    // spare than the tightest.
    longest_rival = tightest.spare() + window.demand + window.blocking()
    if longest_rival <= from { break }
    length = Int(min(longest_rival, window.length - 1))
  }

  tightest
}

// The shortest window, of at least `from`, that has the same demand as one of this length.
fn shrunk(jobs: [Job], from: Ticks, length: Int, blocker: Section?) -> Window {
  proved require fit_their_gaps(jobs), from <= length

  var last_due: Int = from, demand: i128 = 0
  for job in jobs {
    if job.deadline <= length and job.work > 0 {
      gaps = (length - job.deadline) / job.gap
      demand += i128(job.work * gaps) + job.work
      last_due = max(last_due, job.deadline + gaps * job.gap)
    }
  }

  Window { length: last_due, demand, blocker }
}

fn spend_try(edit tries_left: Int) fails TooHard {
  if tries_left <= 0 { fail TooHard {} }
  tries_left -= 1
}

// This is true of any set with timing that isn't overloaded, and keeps the sums in range.
pub spec fn fit_their_gaps(jobs: [Job]) -> Bool {
  every job in jobs { job.has_timing() and job.work <= job.gap }
}
