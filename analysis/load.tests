import ../core/ticks { max_ticks }
import ../test/helpers/fixtures { independent_jobs }

// Each share is a work and a gap.
fn exceeds_one(shares: [(Int, Int)]) -> Bool {
  is_overloaded(independent_jobs(shares.map(((work, gap)) => (1, gap, work))).jobs)
}

test "a load of exactly 1 isn't an overload, and anything more is" {
  expect not exceeds_one([])
  expect not exceeds_one([(1, 2), (1, 3), (1, 6), (0, 1)])
  expect not exceeds_one(List.filled(49, (1, 49)))
  expect exceeds_one([(1, 2), (1, 3), (1, 6), (1, max_ticks)])
  expect exceeds_one([(max_ticks, 1), (max_ticks, 1), (max_ticks, 1)])
}

test "a load that misses 1 by a part in 2^124 is on the right side of it" {
  expect exceeds_one([(max_ticks - 1, max_ticks), (1, max_ticks - 1)])
  expect not exceeds_one([(max_ticks - 2, max_ticks - 1), (1, max_ticks)])
}
