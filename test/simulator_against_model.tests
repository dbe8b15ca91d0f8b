// The simulator against a model that visits every tick, and follows the order of events that
// NOTES.md gives. It has no timers and no kernel, and adds up its report from the list of runs.

import onestack { Action, Arrival, Fault, JobId, JobReport, Report, ResourceId, Run, Simulation }
import random
import ./helpers/policy_model { Instance, Model, ModelJob, declarations_for }
import ./helpers/random_models { Mix, random_model }

// What an onlooker sees: a job is asked for its next action, a run ends, or a fault stops it all.
type Event = asked(Int, Int) | finished(Run, Report) | stopped(Fault)

data Ticker {
  model: Model,
  scripts: List<List<Action>>,
  // For each instance in `model.started`, its next step and the ticks that it has left to compute.
  places: List<(Int, Int)> = [],
  runs: List<Run> = [],
  // The job of each release that was refused.
  refused: List<Int> = [],
  events: List<Event> = [],
}

fn Ticker.play(edit self, arrivals: [Arrival]) fails Fault {
  last = arrivals.map(arrival => arrival.first + arrival.count * arrival.period).max() else 0
  while @model.now <= last or not @model.started.is_empty() {
    while @can_act() { @act() }
    for arrival in arrivals {
      for i in 0..arrival.count {
        if arrival.first + i * arrival.period == @model.now { @release(arrival.job) }
      }
    }

    while @model.due() is not none or @can_act() {
      if @model.due() is some(at) { @start(at) } else { @act() }
    }

    @pass_tick()
  }
}

fn Ticker.can_act(self) -> Bool { @model.due() is none and @places.last() is some((_, 0)) }

fn Ticker.release(edit self, job: JobId) fails Fault {
  if @model.release(Int(job)) is some(reason) {
    @refused.push(Int(job))
    fail Fault { time: @model.now, job, reason }
  }
}

fn Ticker.start(edit self, at: Int) {
  instance = @model.waiting.remove(at)
  @model.started.push(Instance { ..instance, started: @model.now })
  @model.deepest = max(@model.deepest, @model.stack_used())
  @places.push((0, 0))
}

fn Ticker.act(edit self) fails Fault {
  top = @places.size - 1
  step = @places[top].0
  running = copy @model.started[top]
  fault = Fault { time: @model.now, job: JobId(running.job), reason: :beyond_need }
  @events.push(:asked(running.job, step))
  @places[top].0 += 1
  match @scripts[running.job].get(step) else :finish {
    :compute(ticks) => {
      if @model.overrun(ticks) is some(reason) { fail Fault { ..fault, reason } }
      @places[top].1 = ticks
    }
    :lock(resource, units) => {
      need = @model.jobs[running.job].needs.get(Int(resource))
        else fail Fault { ..fault, reason: :unknown_resource }
      if running.held(Int(resource)) + units > need { fail fault }
      @model.started[top].locks.push((Int(resource), units))
    }
    :unlock => if not @model.started[top].unlock() {
      fail Fault { ..fault, reason: :nothing_locked }
    }
    :finish => {
      if not running.locks.is_empty() { fail Fault { ..fault, reason: :still_locked } }
      @finish()
    }
  }
}

fn Ticker.finish(edit self) {
  _ = @places.pop()
  run = @model.started.remove(@places.size).run(finished: @model.now)
  @runs.push(run)
  @events.push(:finished(run, @report()))
}

fn Ticker.pass_tick(edit self) {
  @model.now += 1
  edit running = @model.started.last() else return
  running.compute(1)
  @places[@places.size - 1].1 -= 1
  for edit instance in @model.waiting {
    if instance.deadline < running.deadline { instance.blocked += 1 }
  }
}

fn Ticker.report(self) -> Report {
  jobs = List.filled_by(@model.jobs.size, job => {
    runs = @runs.filter(run => Int(run.job) == job)
    deadline = @model.jobs[job].deadline
    responses = runs.map(run => run.finished - run.released)
    JobReport {
      name: "job",
      deadline,
      runs: runs.size,
      late_runs: responses.count(response => response > deadline),
      worst_response: responses.max() else 0,
      worst_blocking: runs.map(run => run.blocked).max() else 0,
      total_blocking: runs.sum(run => run.blocked),
      overdue_releases: (@model.waiting + @model.started).count(
        instance => instance.job == job and instance.deadline < @model.now
      ),
      refused_releases: @refused.count(refused => refused == job),
    }
  })

  Report {
    jobs,
    deepest_stack: @model.deepest,
    stack_bound: @model.stack_bound(),
    undeclared_releases: @refused.count(job => job >= jobs.size),
  }
}

// A script that keeps to the job's needs. It may nest its locks, and compute for no ticks at all.
fn random_script(edit rng: random.Rng, job: ModelJob) -> List<Action> {
  var script = List<Action>(), left = copy job.needs, locks = List<(Int, Size)>()
  for _ in 0..rng.below(10) {
    match rng.below(6) {
      0..=1 => if not left.is_empty() {
        resource = rng.below(left.size)
        units: Size = if rng.below(2) == 0 { left[resource] } else { rng.below(left[resource] + 1) }
        left[resource] -= units
        locks.push((resource, units))
        script.push(:lock(ResourceId(resource), units))
      }
      2 => if locks.pop() is some((resource, units)) {
        left[resource] += units
        script.push(:unlock)
      }
      else => script.push(:compute(rng.below(4)))
    }
  }

  for _ in locks { script.push(:unlock) }
  script
}

// These include bursts, ties and arrivals that release nothing, and aren't sorted.
fn random_arrivals(edit rng: random.Rng, job_count: Size) -> List<Arrival> {
  List.filled_by(rng.below(9), _ => Arrival {
    job: JobId(rng.below(job_count)),
    first: rng.below(30),
    period: rng.below(25),
    count: rng.below(5),
  })
}

// Plays a script, and checks that the frame is as the job's last action left it.
fn perform(script: [Action], job: JobId, step: Int, edit frame: [u8]) -> Action {
  mark = u8(16 * Int(job) + step % 16)
  if step > 0 { expect frame.all(byte => byte == mark) }
  frame.fill(u8(16 * Int(job) + (step + 1) % 16))
  script.get(step) else :finish
}

fn expect_agreement(model: Model, arrivals: [Arrival], scripts: [List<Action>]) {
  var ticker = Ticker { model, scripts: copy scripts }
  ticker.play(arrivals) catch fault { ticker.events.push(:stopped(fault)) }

  var simulation = Simulation.new(declarations_for(model), arrivals), events = List<Event>()
  var all_at_once = copy simulation
  loop {
    next = simulation.next_run((job, step, edit frame) => {
      events.push(:asked(Int(job), step))
      perform(scripts[Int(job)], job, step, edit frame)
    }) catch fault {
      events.push(:stopped(fault))
      break
    }

    run = next else break
    events.push(:finished(run, simulation.report()))
  }

  expect events == ticker.events
  report = all_at_once.run(
    (job, step, edit _) => scripts[Int(job)].get(step) else :finish
  ) catch fault {
    expect events.last() == Event.stopped(fault)
    all_at_once.report()
  }

  expect report == ticker.report()
}

test "the simulator agrees with the model on every action, run and report" (seed: u64) {
  var rng = random.new(seed)
  for mix in Mix.all {
    for _ in 0..200 {
      model = random_model(edit rng, mix)
      scripts = model.jobs.map(job => random_script(edit rng, job))
      expect_agreement(model, random_arrivals(edit rng, model.jobs.size), scripts)
    }
  }
}

test "the simulator agrees with the model on where a workload that breaks a rule stops" (
  seed: u64,
) {
  var rng = random.new(seed)
  model = random_model(edit rng, :plain)
  var scripts = model.jobs.map(job => random_script(edit rng, job))
  edit script = scripts[rng.below(scripts.size)]
  stray: List<Action> = [:unlock, :finish, :lock(ResourceId(rng.below(4)), rng.below(3))]
  script.insert(rng.below(script.size + 1), stray[rng.below(3)])

  // Now and then, the arrivals can also name a job that hasn't been declared.
  job_count = model.jobs.size + Int(rng.below(4) == 0)
  expect_agreement(model, random_arrivals(edit rng, job_count), scripts)
}
