// When each job is released in a simulation.

import ../core/declarations { JobId }
import ../core/ticks { Ticks }

// A job is released `count` times, at `first` and then once each `period`. It can have several of
// these, so any pattern can be listed.
pub data Arrival { job: JobId, first: Ticks, period: Ticks, count: Int } where count >= 0

pub fn Arrival.once(job: JobId, at: Ticks) -> Arrival {
  Arrival { job, first: at, period: 0, count: 1 }
}

// The releases stop just short of `until`.
pub fn Arrival.periodic(job: JobId, period: Ticks, until: Ticks, first: Ticks = 0) -> Arrival {
  require period > 0

  Arrival { job, first, period, count: max(until - first, 0).ceil_div(period) }
}

// The next release of the arrival at this index.
type Timer { time: Int, index: Size }

// The releases that are still to come. Each arrival's count is the number that it has left.
pub type Timetable { arrivals: List<Arrival>, timers: Heap<Timer> }

pub fn Timetable.new(take arrivals: List<Arrival>) -> Timetable {
  var timers = Heap<Timer>()
  for index, arrival in arrivals {
    if arrival.count > 0 {
      timers.push(Timer { time: arrival.first, index }, comes_before)
    }
  }

  Timetable { arrivals, timers }
}

pub fn Timetable.next_time(self) -> Int? { @timers.peek()?.time }

// Takes the next release, if its time has come. Those at one time come in the arrivals' order.
pub fn Timetable.take_due(edit self, now: Ticks) -> JobId? {
  timer = copy try @timers.peek()
  if timer.time > now { return none }

  edit arrival = @arrivals[timer.index]
  arrival.count -= 1
  if arrival.count > 0 {
    @timers.replace_first(Timer { ..timer, time: timer.time + arrival.period }, comes_before)
  } else {
    @timers.pop(comes_before)
  }

  arrival.job
}

fn comes_before(a: Timer, b: Timer) -> Bool {
  a.time < b.time or (a.time == b.time and a.index < b.index)
}
