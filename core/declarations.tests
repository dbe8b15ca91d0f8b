test "the stack bound counts the largest frame of each deadline once" {
  var declared = Declarations.new()
  expect declared.stack_bound == 0
  for (deadline, frame_size) in [(10, 32), (50, 100), (10, 48), (10, 8), (7, 0)] {
    _ = declared.add_job("job", deadline, frame_size)
  }

  expect declared.stack_bound == 48 + 100
}

// Each job is a deadline, a frame size and whether it's marked.
fn declare(jobs: [(Int, Int, Bool)]) -> Declarations {
  var declared = Declarations.new()
  for (deadline, frame_size, is_marked) in jobs {
    _ = declared.add_job("job", deadline, frame_size, never_preempted: is_marked)
  }

  declared
}

test "nothing is counted on top of a marked frame, in any order of declaration" {
  order = each([0, 1, 2], [0, 2, 1], [1, 0, 2], [1, 2, 0], [2, 0, 1], [2, 1, 0])
  for (motor, radio, log, bound) in [
    (false, false, false, 288),
    (true, false, false, 288),
    (false, true, false, 256),
    (false, false, true, 160),
    (true, true, true, 160),
  ] {
    jobs = [(10, 32, motor), (50, 96, radio), (100, 160, log)]
    expect declare(order.map(i => jobs[i])).stack_bound == bound
  }
}

test "a marked frame isn't counted with an unmarked one that shares its deadline" {
  expect declare([(20, 100, false), (20, 40, true), (50, 10, false)]).stack_bound == 110
  expect declare([(20, 100, false), (20, 300, true), (50, 10, false)]).stack_bound == 310
}

test "with marked jobs, a job is refused just when the bound would pass its limit" {
  var declared = declare([(10, 1 << 48, true), (20, 1 << 48, true)])
  expect declared.stack_bound == 1 << 48
  expect declared.add_job("beneath", 11, 1) fails :stack_too_large
  expect declared.jobs.size == 2 and declared.stack_bound == 1 << 48

  _ = declared.add_job("beside", 10, 1)
  expect declared.stack_bound == 1 << 48
  expect declared.add_job(
    "on top",
    9,
    each(1 << 48, 1 << 56),
    never_preempted: true,
  ) fails :stack_too_large
  _ = declared.add_job("on top", 9, (1 << 48) - 1, never_preempted: true)
  expect declared.jobs.size == 4 and declared.stack_bound == 1 << 48
}

test "jobs are numbered in the order of their declarations" {
  var declared = Declarations.new()
  expect Int(declared.add_job("slow", 50, 8)) == 0 and Int(declared.add_job("fast", 5, 8)) == 1
  expect declared.jobs.map(job => job.name) == ["slow", "fast"]
}

test "a stack that couldn't be addressed is refused" {
  var declared = Declarations.new()
  _ = declared.add_job("huge", 10, 1 << 48)
  expect declared.add_job("one more", 20, 1) fails :stack_too_large
  expect declared.jobs.size == 1 and declared.stack_bound == 1 << 48
}

test "a job's needs set the ceilings of its resources" {
  var declared = Declarations.new()
  bus = declared.add_resource("bus")
  buffers = declared.add_resource("buffers", 3)
  _ = declared.add_job("log", 90, 8, [Need { resource: buffers, units: 3 }, Need { resource: bus }])
  _ = declared.add_job("radio", 20, 8, [Need { resource: buffers }])
  later = declared.add_resource("declared later")

  expect [bus, buffers, later].map(id => declared.jobs[0].need(id)) == [1, 3, 0]
  expect declared.resources[Int(bus)].ceilings.at(0) == 90
  expect [2, 0].map(free => declared.resources[Int(buffers)].ceilings.at(free)) == [90, 20]
}

test "a need that's unclear, or can never be met, is refused and changes nothing" {
  var declared = Declarations.new()
  bus = Need { resource: declared.add_resource("bus") }
  before = copy declared
  unknown = Need { resource: ResourceId(each(-1, 1)) }

  expect declared.add_job("a", 9, 8, [bus, unknown]) fails :unknown_resource(_)
  expect declared.add_job("a", 9, 8, [bus, bus]) fails :repeated_need(_)
  expect declared.add_job("a", 9, 8, [Need { ..bus, units: 2 }]) fails :need_too_large(_)
  expect declared.add_job("a", 9, (1 << 48) + 1, [bus]) fails :stack_too_large
  expect declared.jobs.is_empty() and declared.stack_bound == 0
  expect declared.resources[0].ceilings.at(0) == before.resources[0].ceilings.at(0)
}

test "a job's timing is recorded, and a hold that's left out equals the work" {
  var declared = Declarations.new()
  bus = declared.add_resource("bus")
  radio = declared.add_resource("radio")
  unused = declared.add_resource("unused")
  needs = [Need { resource: bus }, Need { resource: radio }, Need { resource: unused, units: 0 }]
  holds = [HoldLimit { resource: unused, ticks: 14 }, HoldLimit { resource: bus, ticks: 0 }]
  _ = declared.add_job("log", 100, 8, needs, Timing { gap: 1000, work: 14, holds })
  _ = declared.add_job("untimed", 100, 8, needs)

  log = declared.jobs[0]
  expect log.has_timing() and log.gap == 1000 and log.work == 14
  expect [bus, radio, unused].map(id => log.hold(id)) == [0, 14, 14]
  expect not declared.jobs[1].has_timing()
}

fn Declarations.add_holder(edit self, needs: [Need], holds: [HoldLimit], frame_size: Size = 8) {
  _ = @add_job("holder", 9, frame_size, needs, Timing { gap: 9, work: 4, holds: copy holds })
}

test "a hold that's too long, repeated or not of a listed resource is refused and changes nothing" {
  var declared = Declarations.new()
  bus = declared.add_resource("bus")
  _ = declared.add_resource("not listed")
  needs = [Need { resource: bus }]
  hold = HoldLimit { resource: bus, ticks: 4 }
  stray = HoldLimit { ..hold, resource: ResourceId(each(-1, 1, 2)) }
  ceiling = declared.resources[0].ceilings.at(0)

  expect declared.add_holder(needs, [HoldLimit { ..hold, ticks: 5 }]) fails :hold_too_long(_)
  expect declared.add_holder(needs, [hold, hold]) fails :repeated_hold(_)
  expect declared.add_holder(needs, [hold, stray]) fails :hold_without_need(_)
  expect declared.add_holder(needs[..] + needs, [stray]) fails :repeated_need(_)
  expect declared.add_holder(needs, [stray], frame_size: (1 << 48) + 1) fails :stack_too_large
  expect declared.jobs.is_empty() and declared.stack_bound == 0
  expect declared.resources[0].ceilings.at(0) == ceiling
}

test "of several bad holds, the first is reported" {
  var declared = Declarations.new()
  needs = [Need { resource: declared.add_resource("listed") }]
  too_long = HoldLimit { resource: needs[0].resource, ticks: 5 }
  stray = HoldLimit { resource: declared.add_resource("not listed"), ticks: 1 }
  is_marked = each(false, true)
  for (holds, expected) in [
    ([too_long, stray], "the job's hold of resource 0 is longer than its work"),
    ([stray, too_long], "the job has a hold for resource 1, which it doesn't list"),
  ] {
    timing = Timing { gap: 10, work: 4, holds: copy holds[..] }
    outcome = "{declared.add_job("job", 10, 8, needs, timing, is_marked)}" catch error { "{error}" }
    expect outcome == expected
  }

  expect declared.jobs.is_empty() and declared.stack_bound == 0
}
