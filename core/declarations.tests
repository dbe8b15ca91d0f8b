test "the stack bound counts the largest frame of each deadline once" {
  var declared = Declarations.new()
  expect declared.stack_bound == 0
  for (deadline, frame_size) in [(10, 32), (50, 100), (10, 48), (10, 8), (7, 0)] {
    _ = declared.add_job("job", deadline, frame_size)
  }

  expect declared.stack_bound == 48 + 100
}

test "jobs are numbered in the order of their declarations" {
  var declared = Declarations.new()
  expect Int(declared.add_job("slow", 50, 8)) == 0 and Int(declared.add_job("fast", 5, 8)) == 1
  expect declared.jobs.map(job => job.name) == ["slow", "fast"]
}

test "a stack that couldn't be addressed is refused" {
  var declared = Declarations.new()
  _ = declared.add_job("huge", 10, 1 << 48)
  expect declared.add_job("one more", 20, 1) fails :stack_too_large
  expect declared.jobs.size == 1 and declared.stack_bound == 1 << 48
}
