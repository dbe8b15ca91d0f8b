// The check, on examples that were worked by hand.

import onestack {
  Analysis, Declarations, HoldLimit, JobId, Kernel, MissingTiming, Need, Refusal, ResourceId,
  Timing, Verdict, max_ticks,
}
import ./helpers/fixtures { bus, independent_jobs, log, motor, motor_and_log }

// The job is a deadline, a gap and a work, and needs one unit of the first resource.
fn add_user(edit declared: Declarations, name: Str, job: (Int, Int, Int), hold: Int?) {
  (deadline, gap, work) = job
  resource = ResourceId(0)
  var timing = Timing { gap, work }
  if hold is some(ticks) { timing.holds.push(HoldLimit { resource, ticks }) }
  _ = declared.add_job(name, deadline, 0, [Need { resource }], timing)
}

// Each job's spare, response bound, window, demand and blocking, and who blocks it.
fn outline(analysis: Analysis) -> List<Text> {
  analysis.jobs.map(job => {
    by = job.blocker.map(blocker => " by {blocker.job_name} on {blocker.resource_name}") else ""
    "{job.spare}, {job.response_bound}, {job.window}, {job.demand}, {job.blocking}{by}"
  })
}

fn expect_result(declared: Declarations, verdict: Verdict, figures: [Text]) {
  analysis = Analysis.of(declared)
  expect analysis.verdict == verdict and outline(analysis) == figures
}

test "log's hold of the bus decides whether motor is safe" {
  logs = "66, 34, 100, 34, 0"
  expect_result(motor_and_log(5), :safe, ["3, 7, 10, 2, 5 by log on bus", logs])
  expect_result(motor_and_log(8), :safe, ["0, 10, 10, 2, 8 by log on bus", logs])
  expect_result(motor_and_log(9), :may_be_late, ["-1, 11, 10, 2, 9 by log on bus", logs])
  expect_result(motor_and_log(none), :may_be_late, ["-6, 16, 10, 2, 14 by log on bus", logs])
}

test "a response bound past the deadline can really be reached" {
  var kernel = Kernel.new(motor_and_log(9))
  kernel.release(log)
  kernel.dispatch()
  kernel.lock(bus)
  kernel.release(motor)
  kernel.advance(9)
  kernel.unlock()
  kernel.dispatch()
  kernel.advance(2)
  run = kernel.finish()
  expect run.finished == 11 and run.is_late()

  figures = Analysis.of(kernel.declared).job(motor) else panic("there are no figures")
  expect figures.response_bound == run.response_time()
  expect figures.blocker?.job == log and figures.blocker?.resource == bus
}

fn pool_of(units: Size) -> Declarations {
  var declared = Declarations.new()
  _ = declared.add_resource("pool", units)
  add_user(edit declared, "a", (10, 10, 2), none)
  add_user(edit declared, "b", (50, 50, 4), 3)
  add_user(edit declared, "c", (100, 100, 20), 9)
  declared
}

test "a larger pool blocks less" {
  c = "52, 48, 100, 48, 0"
  expect_result(pool_of(1), :may_be_late, [
    "-1, 11, 10, 2, 9 by c on pool",
    "27, 23, 50, 14, 9 by c on pool",
    c,
  ])
  expect_result(pool_of(2), :safe, ["5, 5, 10, 2, 3 by b on pool", "36, 14, 50, 14, 0", c])
  expect_result(pool_of(3), :safe, ["8, 2, 10, 2, 0", "36, 14, 50, 14, 0", c])
}

test "a job needs none of a resource that's declared after it, and its hold is its work" {
  var declared = Declarations.new()
  a = declared.add_job("a", 100, 0, timing: Timing { gap: 100, work: 9 })
  _ = declared.add_resource("bus")
  add_user(edit declared, "b", (10, 10, 2), none)
  expect declared.jobs[Int(a)].need(bus) == 0 and declared.jobs[Int(a)].hold(bus) == 9

  var kernel = Kernel.new(declared)
  kernel.release(a)
  kernel.dispatch()
  expect kernel.lock(bus, 1) fails :beyond_need
  expect "{Refusal.beyond_need}" == "the job would hold more units than it declared"
  kernel.lock(bus, 0)
  kernel.advance(9)

  expect_result(declared, :safe, ["71, 29, 100, 29, 0", "8, 2, 10, 2, 0"])
}

test "the tightest window can be longer than any deadline" {
  expect_result(independent_jobs([(7, 4, 3), (10, 40, 5)]), :safe, [
    "0, 7, 11, 11, 0", "0, 10, 11, 11, 0",
  ])
}

test "a load of exactly 1 can be safe, and any more is an overload" {
  full: List<(Int, Int, Int)> = [(2, 2, 1), (3, 3, 1), (6, 6, 1)]
  expect_result(independent_jobs(full), :safe, ["0, 2, 6, 6, 0", "0, 3, 6, 6, 0", "0, 6, 6, 6, 0"])
  expect_result(independent_jobs(full + [(1_000_000, 1_000_000, 1)]), :overloaded, [])
  expect_result(independent_jobs([]), :safe, [])
  expect Analysis.of(independent_jobs([(1, 1, 2)])).job(JobId(0)) is none
}

test "the check names the first job without timing, and the kernel puts no limits on such jobs" {
  var declared = independent_jobs([(10, 10, each(1, 11))])
  second = declared.add_job("second", 5, 0)
  third = declared.add_job("third", 5, 0)
  missing = MissingTiming { job: second, name: "second" }
  expect (Analysis.of(declared).verdict.name catch refusal { "{refusal}" }) == "{missing}"
  expect "{missing}" == "job 1 (second) has no timing"

  var kernel = Kernel.new(declared)
  for job in [second, second, third, third] { kernel.release(job) }
  for job in [second, second, third, third] {
    expect kernel.dispatch() == job
    kernel.advance(max_ticks / 4)
    kernel.finish()
  }
}

test "past its limits, the check is undecided" {
  expect Analysis.of(independent_jobs(List.filled(1000, (1000, 1000, 1)))).verdict == :safe
  expect_result(independent_jobs(List.filled(1001, (2000, 2000, 1))), :undecided, [])

  full = independent_jobs([(202, 202, 101), (206, 206, 103)])
  expect Analysis.of(full).verdict == :safe
  expect Analysis.of(full, max_steps: 30_000) == Analysis { verdict: :undecided }
}

test "a job without timing is named even if there are too many jobs to decide" {
  var declared = independent_jobs(List.filled(1001, (2000, 2000, 1)))
  expect "{Analysis.of(declared)}" == "verdict: undecided"

  last = declared.add_job("last", 2000, 0)
  expect (Analysis.of(declared).text() catch missing { "{missing}" })
    == "job 1001 (last) has no timing"
  expect declared.jobs[Int(last)].gap == 0 and declared.jobs[Int(last)].work == max_ticks
}

test "a fast sampler beside hourly and daily work is decided" {
  jobs = [
    (10, 10, 1),
    (3_600_000_000, 3_600_000_000, 600_000_000),
    (6_840_000_000, 86_400_000_000, 1000),
  ]
  expect_result(independent_jobs(jobs), :safe, [
    "9, 1, 10, 1, 0",
    "2640000000, 960000000, 3600000000, 960000000, 0",
    "5279999000, 1560001000, 7200000000, 1920001000, 0",
  ])
}

test "998 fast jobs beside two slow ones are decided" {
  fast = List.filled_by(998, i => (10_000 + i, 10_000 + i, 1))
  slow = [(18_000_000_000, 18_000_000_000, 3_000_000_000), (34_200_000_000, 432_000_000_000, 1000)]
  analysis = Analysis.of(independent_jobs(fast + slow))
  expect analysis.verdict == :safe

  figures = outline(analysis)
  expect figures[0] == "9999, 1, 10000, 1, 0"
  expect figures[998] == "13287608614, 4712391386, 18000000000, 4712391386, 0"
  expect figures[999] == "26575215718, 7624784282, 36000000000, 9424784282, 0"
}

test "figures near the clock's limit are exact" {
  most = i128(max_ticks)
  expect_result(independent_jobs([(0, max_ticks, max_ticks)]), :may_be_late, [
    "{-most}, {most}, 0, {most}, 0",
  ])
  expect_result(
    independent_jobs([(0, max_ticks, max_ticks - 1), (max_ticks, max_ticks, 1)]),
    :may_be_late,
    [
      "{1 - most}, {most - 1}, 0, {most - 1}, 0",
      "{1 - most}, {2 * most - 1}, {most}, {2 * most - 1}, 0",
    ],
  )
}

test "the result prints as a table with names, or as just the verdict if there are no figures" {
  expect "{Analysis.of(motor_and_log(9))}" == """
    job    deadline  spare  response bound  window  demand  blocking  blocked by
    motor        10     -1              11      10       2         9  log on bus
    log         100     66              34     100      34         0  nobody
    verdict: may be late
    """

  expect "{Analysis.of(independent_jobs([]))}" == "verdict: safe"
  expect "{Analysis.of(independent_jobs([(1, 1, 2)]))}" == "verdict: overloaded"
  expect "{Analysis.of(motor_and_log(9), max_steps: 0)}" == "verdict: undecided"
}

fn motor_and_marked_log(log_work: Int, shares_bus: Bool) -> Declarations {
  var declared = Declarations.new()
  needs = [Need { resource: declared.add_resource("bus"), units: Int(shares_bus) }]
  _ = declared.add_job("motor", 10, 0, needs, Timing { gap: 10, work: 2 })
  _ = declared.add_job(
    "log",
    100,
    0,
    needs,
    Timing { gap: 1000, work: log_work },
    never_preempted: true,
  )
  declared
}

test "a marked job blocks for its whole work, and is named before a hold of its own that's as long" {
  shares_bus = each(false, true)
  expect Analysis.of(motor_and_marked_log(8, shares_bus)).verdict == :safe
  expect Analysis.of(motor_and_marked_log(0, shares_bus)).jobs[0].marked_blocker is none

  analysis = Analysis.of(motor_and_marked_log(9, shares_bus))
  expect analysis.jobs[0].marked_blocker?.job == log and analysis.jobs[0].blocker is none
  expect "{analysis}" == """
    job    deadline  spare  response bound  window  demand  blocking  blocked by
    motor        10     -1              11      10       2         9  log, never preempted
    log         100     71              29     100      29         0  nobody
    verdict: may be late
    """
}

test "a marked job that shares nothing can really make another late" {
  var kernel = Kernel.new(motor_and_marked_log(9, shares_bus: false))
  kernel.release(log)
  kernel.dispatch()
  kernel.release(motor)
  kernel.advance(9)
  kernel.finish()
  kernel.dispatch()
  kernel.advance(2)
  run = kernel.finish()
  expect run.is_late()
    and run.response_time() == Analysis.of(kernel.declared).jobs[0].response_bound
}

// Each job needs one unit of the pool, and gives no hold.
fn pool_with_marked_c(units: Size, is_c_marked: Bool = true) -> Declarations {
  var declared = Declarations.new()
  needs = [Need { resource: declared.add_resource("pool", units) }]
  add_user(edit declared, "a", (10, 10, 2), none)
  add_user(edit declared, "b", (50, 100, 9), none)
  _ = declared.add_job("c", 100, 0, needs, Timing { gap: 100, work: 1 }, is_c_marked)
  declared
}

test "a hold that could only block from on top of a marked job isn't blamed" {
  declared = pool_with_marked_c(2)
  expect_result(declared, :safe, ["7, 3, 10, 2, 1", "30, 20, 50, 19, 1", "70, 30, 100, 30, 0"])
  expect Analysis.of(declared).jobs.map(job => job.marked_blocker?.job)
    == [JobId(2), JobId(2), none]
}

test "a hold is blamed if it can block by itself, or from on top of an unmarked job" {
  var with_d = pool_with_marked_c(2)
  add_user(edit with_d, "d", (200, 200, 1), none)
  for declared in [pool_with_marked_c(2, is_c_marked: false), pool_with_marked_c(1), with_d] {
    analysis = Analysis.of(declared)
    expect analysis.verdict == :may_be_late
      and outline(analysis)[0] == "-1, 11, 10, 2, 9 by b on pool"
  }
}
