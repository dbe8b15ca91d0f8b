fn releases(arrivals: [Arrival]) -> List<(Int, Int)> {
  var timetable = Timetable.new(copy arrivals), found = List<(Int, Int)>()
  while timetable.next_time() is some(time) {
    found.push((time, Int(timetable.take_due(time) else panic("a release is due"))))
  }

  found
}

test "releases come by time, and then in the order that they were listed" {
  arrivals = [Arrival.once(JobId(7), 4), Arrival.periodic(JobId(1), 3, until: 10, first: 1)]
  expect releases(arrivals) == [(1, 1), (4, 7), (4, 1), (7, 1)]
}

test "a period of 0 gives a burst" {
  expect releases([Arrival { job: JobId(2), first: 5, period: 0, count: 2 }]) == [(5, 2), (5, 2)]
}

test "an arrival that would begin after its end releases nothing" {
  expect releases([Arrival.periodic(JobId(0), 3, until: 10, first: each(10, 99))]).is_empty()
}

test "nothing is released early" {
  var timetable = Timetable.new([Arrival.once(JobId(0), 4)])
  expect timetable.take_due(3) is none
}
