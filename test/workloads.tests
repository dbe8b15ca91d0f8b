// Whole simulations, through the package's public names.

import onestack {
  Action, Arrival, Declarations, JobId, Need, Report, ResourceId, Simulation, max_ticks,
}
import random

fn run_scripts(declared: Declarations, arrivals: [Arrival], scripts: [List<Action>]) -> Report {
  var simulation = Simulation.new(declared, arrivals)
  simulation.run((job, step, edit _) => scripts[Int(job)].get(step) else :finish)
}

test "the report has each job's blocking and lateness, and the deepest stack" {
  var declared = Declarations.new()
  bus = declared.add_resource("bus")
  log = declared.add_job("log", 50, 64, [Need { resource: bus }])
  motor = declared.add_job("motor", 3, 16, [Need { resource: bus }])
  _ = declared.add_job("spare", 9, 100)

  // log has the bus from 0 to 6, which holds back motor's releases at 1 and 4, but not that at 7.
  arrivals = [Arrival.once(log, 0), Arrival.periodic(motor, 3, until: 9, first: 1)]
  report = run_scripts(declared, arrivals, [[:lock(bus, 1), :compute(6), :unlock], [:compute(1)]])
  expect report.job(motor).worst_blocking == 5
  expect "{report}" == """
    job    deadline  runs  late  worst response  worst blocking  total blocking
    log          50     1     0               9               0               0
    motor         3     3     2               6               5               7
    spare         9     0     0               0               0               0
    deepest stack use: 80 bytes, of a bound of 180
    """
}

test "the total blocking can be more than an Int holds" {
  var declared = Declarations.new()
  bus = declared.add_resource("bus")
  hog = declared.add_job("hog", max_ticks, 0, [Need { resource: bus }])
  motor = declared.add_job("motor", 0, 0, [Need { resource: bus }])

  arrivals = [Arrival.once(hog, 0), Arrival { job: motor, first: 1, period: 0, count: 3 }]
  report = run_scripts(declared, arrivals, [[:lock(bus, 1), :compute(max_ticks), :unlock], []])
  expect report.job(hog).late_runs == 0 and report.job(motor).worst_blocking == max_ticks - 1
  expect report.job(motor).total_blocking == 3 * i128(max_ticks - 1)
}

test "a system with nothing in it has an empty report" {
  expect run_scripts(Declarations.new(), [], []) == Report { jobs: [], stack_bound: 0 }
}

test "locks that are taken in opposite orders don't deadlock" {
  var declared = Declarations.new()
  left = declared.add_resource("left")
  right = declared.add_resource("right")
  needs = [Need { resource: left }, Need { resource: right }]
  slow = declared.add_job("slow", 30, 8, needs)
  fast = declared.add_job("fast", 10, 8, needs)

  arrivals = [Arrival.once(slow, 0), Arrival.once(fast, each(0..6))]
  report = run_scripts(declared, arrivals, [lock_both(left, right), lock_both(right, left)])
  expect report.jobs.all(job => job.runs == 1 and job.late_runs == 0)
}

fn lock_both(first: ResourceId, second: ResourceId) -> List<Action> {
  [:lock(first, 1), :compute(2), :lock(second, 1), :compute(2), :unlock, :unlock]
}

// Only radio is marked. Each list is in the order motor, radio, log, and each job arrives once.
fn with_marked_radio(bus_units: Size, times: [Int], scripts: [List<Action>]) -> List<Text> {
  var declared = Declarations.new()
  needs = [Need { resource: declared.add_resource("bus"), units: bus_units }]
  _ = declared.add_job("motor", 10, 32)
  _ = declared.add_job("radio", 50, 96, needs, never_preempted: true)
  _ = declared.add_job("log", 100, 160, needs)

  arrivals = List.filled_by(3, job => Arrival.once(JobId(job), times[job]))
  var simulation = Simulation.new(declared, arrivals), runs = List<Text>()
  while simulation.next_run((job, step, edit _) => scripts[Int(job)].get(step) else :finish)
      is some(run) {
    name = declared.jobs[Int(run.job)].name
    runs.push("{name} from {run.started} to {run.finished}, blocked for {run.blocked}")
  }

  expect simulation.report().deepest_stack == 256 and simulation.report().stack_bound == 256
  runs
}

test "a marked job preempts an unmarked one, and isn't preempted itself" {
  expect with_marked_radio(0, [3, 2, 0], [[:compute(2)], [:compute(5)], [:compute(10)]]) == [
    "radio from 2 to 7, blocked for 0",
    "motor from 7 to 9, blocked for 4",
    "log from 0 to 17, blocked for 0",
  ]
}

test "a marked job waits for the ceiling test like any other" {
  bus = ResourceId(0)
  scripts: List<List<Action>> = [
    [:compute(2)],
    [:lock(bus, 1), :compute(2), :unlock, :compute(2)],
    [:lock(bus, 1), :compute(4), :unlock, :compute(1)],
  ]

  expect with_marked_radio(1, [5, 1, 0], scripts) == [
    "radio from 4 to 8, blocked for 3",
    "motor from 8 to 10, blocked for 3",
    "log from 0 to 11, blocked for 0",
  ]
}

// A job whose deadline is its period, and that spends `section` of its `cost` holding buffers.
data Task { period: Size, cost: Size, section: Size, buffers: Size }

// Every period divides this.
const hyperperiod = 240

// The longest critical section of any task with a longer deadline.
fn longest_blocking(all: [Task], task: Task) -> Int {
  all.map(other => if other.period > task.period { other.section } else { 0 }).max() else 0
}

// The test in T. P. Baker's "Stack-Based Scheduling of Realtime Processes" (1991).
fn is_schedulable(all: [Task]) -> Bool {
  all.all(task => {
    urgent = all.filter(other => other.period <= task.period)
    demand = urgent.sum(other => other.cost * (hyperperiod / other.period))
    demand + longest_blocking(all, task) * (hyperperiod / task.period) <= hyperperiod
  })
}

// Adds as many random tasks as Baker's test allows, which leaves the processor nearly full.
fn schedulable_tasks(edit rng: random.Rng) -> List<Task> {
  var all = List<Task>()
  for _ in 0..30 {
    period: Size = [10, 16, 24, 40, 60, 120][rng.below(6)]
    cost = 1 + rng.below(period / 3)
    all.push(Task { period, cost, section: rng.below(cost + 1), buffers: 1 + rng.below(3) })
    if not is_schedulable(all) { _ = all.pop() }
  }

  all
}

test "a workload that passes Baker's test misses no deadline" (seed: u64) {
  var rng = random.new(seed), declared = Declarations.new()
  var arrivals = List<Arrival>(), scripts = List<List<Action>>()
  buffers = declared.add_resource("buffers", 3)
  all = schedulable_tasks(edit rng)
  for task in all {
    need = Need { resource: buffers, units: task.buffers }
    job = declared.add_job("task", task.period, rng.below(64), [need])
    arrivals.push(
      Arrival.periodic(job, task.period, 2 * hyperperiod, first: rng.below(task.period))
    )
    rest = task.cost - task.section
    scripts.push([:lock(buffers, task.buffers), :compute(task.section), :unlock, :compute(rest)])
  }

  report = run_scripts(declared, arrivals, scripts)
  expect report.deepest_stack <= report.stack_bound
  for index, job in report.jobs {
    expect job.runs == 2 * hyperperiod / all[index].period and job.late_runs == 0
    expect job.worst_blocking <= longest_blocking(all, all[index])
  }
}
