import ../test/helpers/fixtures { independent_jobs }

// Each job is a deadline, a gap and a work. Each result is a window's length and its spare.
fn tightest(jobs: [(Int, Int, Int)], tries: Int = 1000) -> List<(Int, i128)> {
  tightest_windows(independent_jobs(jobs), tries).map(window => (window.length, window.spare()))
}

test "each range has its tightest window, which needn't be at its start" {
  expect tightest([(7, 4, 3), (10, 40, 5)]) == [(0, 0), (7, 4), (11, 0)]
  expect tightest([(0, 4, 3)]) == [(0, -3)]
  expect tightest([]) == [(0, 0)]
}

test "of windows that are equally tight, the shortest is found" {
  expect tightest([(2, 2, 1), (3, 3, 1), (6, 6, 1)]) == [(0, 0), (2, 1), (3, 1), (6, 0)]
  expect tightest([(5, 3, 3), (100, 1, 0)]) == [(0, 0), (5, 2), (101, 2)]
}

test "a short gap beside a very long one takes few tries" {
  long = 1 << 60
  expect tightest([(2, 2, 1), (long, long, long / 4)], tries: 200)
    == [(0, 0), (2, 1), (long, long / 4)]
}

test "a long slope down to a slow job's deadline takes few tries" {
  slow = 10.pow(each(3, 9, 17))
  expect tightest([(10, 10, 1), (slow, slow, slow / 2), (slow * 19 / 10, 20 * slow, 1)], tries: 200)
      .last()
    == (2 * slow, slow * 8 / 10 - 1)
}

// Looking ahead is no help at a load of 1, so these take just the tries that the search itself
// does.
test "looking ahead spends no tries" {
  expect tightest([(190, 202, 101), (150, 206, 103)], tries: 409).size == 3
  expect tightest([(20, 21, 7), (33, 33, 11), (30, 39, 13)], tries: 404).size == 4
}

test "the search gives up when it's out of tries, or the processor stays busy for too long" {
  full = [(202, 202, 101), (206, 206, 103)]
  expect tightest(full).last() == (2 * 101 * 103, 0)
  expect tightest(full, tries: each(-1, 0, 300)) fails TooHard {}

  half = max_ticks / 2
  expect tightest([(1, 2 * half, half), (1, 2 * half - 2, half - 1)]) fails TooHard {}
}
