import ../core/declarations { HoldLimit, Need, Timing }

// Each job is a deadline, a need of the one pool, and a hold of it.
fn sharing(units: Size, jobs: [(Int, Int, Int)]) -> List<Blockage> {
  var declared = Declarations.new()
  resource = declared.add_resource("pool", units)
  for (deadline, need, ticks) in jobs {
    timing = Timing { gap: 100, work: 20, holds: [HoldLimit { resource, ticks }] }
    _ = declared.add_job("job", deadline, 0, [Need { resource, units: need }], timing)
  }

  list_blockages(declared)
}

fn blockers(blockages: [Blockage], lengths: [Int]) -> List<Int?> {
  lengths.map(length => longest_blockage(blockages, length).map(blockage => Int(blockage.job)))
}

test "a hold blocks the windows between the deadline that it holds back and its own" {
  blockages = sharing(1, [(10, 1, 2), (50, 1, 9), (100, 1, 3)])
  expect blockers(blockages, [9, 10, 49, 50, 99, 100]) == [none, 1, 1, 2, 2, none]
}

test "a pool only blocks if it's too small for both needs and those of longer deadlines" {
  jobs = [(10, 1, 2), (50, 1, 3), (100, 1, 9)]
  expect blockers(sharing(2, jobs), [10, 50]) == [1, none]
  expect sharing(3, jobs).is_empty()

  // Jobs that share a deadline are never on the stack together.
  expect sharing(2, [(10, 1, 2), (50, 1, 3), (50, 1, 9)]).is_empty()
}

test "a need of 0 units neither blocks nor is held back, and a hold of 0 blocks nobody" {
  expect blockers(sharing(1, [(10, 0, 2), (50, 1, 3), (100, 1, 9)]), [10, 50]) == [none, 2]
  expect blockers(sharing(1, [(10, 1, 2), (50, 0, 9), (100, 1, 3)]), [10]) == [2]
  expect sharing(1, [(10, 1, 2), (50, 1, 0)]).is_empty()
}

test "a tie goes to the job that was declared first" {
  expect blockers(sharing(1, [(10, 1, 2), (100, 1, 3), (50, 1, 3), (200, 1, 3)]), [10]) == [1]
}

test "needs that add up to more than an Int holds are counted" {
  huge = 1 << 56
  expect sharing(huge, List.filled_by(200, i => (i, huge, 1))).size == 199
}
