// Drives a kernel from a timetable of releases, and a function that plays the jobs' part.

import ../core/declarations { Declarations, JobId, ResourceId }
import ../core/kernel { Kernel, Refusal, Run }
import ../core/ticks { Ticks }
import ./arrivals { Arrival, Timetable }
import ./backlog { Backlog }
import ./report { Report }

// What a job does next. Only `compute` takes any time.
pub type Action = compute(Ticks) | lock(ResourceId, Size) | unlock | finish

// The kernel refused a release or an action. `job` is none if the processor was idle.
pub data Fault { time: Ticks, job: JobId?, reason: Refusal }

Fault is Shown {
  fn text(self) -> Text {
    match @job {
      some(job) => "at tick {@time}, in job {job}: {@reason}"
      none => "at tick {@time}: {@reason}"
    }
  }
}

// How far a job has got in its current run. `ticks_left` is the rest of its latest `compute`.
type Progress { step: Int = 0, ticks_left: Ticks = 0 }

pub type Simulation {
  kernel: Kernel,
  timetable: Timetable,
  // A job is never on the stack twice, so one for each job is enough.
  progress: List<Progress>,
  backlogs: List<Backlog>,
  totals: Report,
}

pub fn Simulation.new(take declared: Declarations, arrivals: [Arrival]) -> Simulation {
  progress = List.filled(declared.jobs.size, Progress {})
  backlogs = List.filled(declared.jobs.size, Backlog.new())
  totals = Report.new(declared)
  timetable = Timetable.new(copy arrivals)
  Simulation { kernel: Kernel.new(declared), timetable, progress, backlogs, totals }
}

// Simulates until every release has been run. `body` is asked for each of a job's actions in turn.
// It's given the job, the number of actions that it has taken in this run, and its frame.
pub fn Simulation.run(edit self, body: fn(JobId, Int, edit [u8]) -> Action) -> Report fails Fault {
  while @next_run(body) is not none {}
  @report()
}

// The results so far.
pub fn Simulation.report(self) -> Report {
  var report = Report { ..@totals, deepest_stack: @kernel.deepest_stack() }
  for j, backlog in @backlogs {
    report.jobs[j].overdue_releases = backlog.due_before(@kernel.now)
  }

  report
}

// Simulates until a job finishes, and returns that run, or none once every release has been run.
pub fn Simulation.next_run(edit self, body: fn(JobId, Int, edit [u8]) -> Action) -> Run?
    fails Fault {
  loop {
    // A job whose work ends on a tick gets to finish before that tick's releases can preempt it.
    if not @is_between_actions() { @release_due_jobs() }

    job = @kernel.dispatch() else {
      next = try @timetable.next_time()
      @kernel.advance(next - @kernel.now) catch reason { fail @fault(none, reason) }
      continue
    }

    finished = @continue_job(job, body) catch reason { fail @fault(job, reason) }
    if finished is some(run) {
      @backlogs[Int(job)].remove_oldest()
      @totals.add(run)
      return run
    }
  }
}

// Whether a job that has already started is about to choose its next action.
fn Simulation.is_between_actions(self) -> Bool {
  job = @kernel.running() else return false
  @progress[Int(job)].ticks_left == 0 and not @kernel.is_start_due()
}

fn Simulation.release_due_jobs(edit self) fails Fault {
  while @timetable.take_due(@kernel.now) is some(job) {
    @kernel.release(job) catch reason {
      @totals.add_refused(job)
      fail @fault(job, reason)
    }

    @backlogs[Int(job)].add(@kernel.now + @kernel.declared.jobs[Int(job)].deadline)
  }
}

// Has the running job take one action, or compute until it's done or the next release comes.
fn Simulation.continue_job(edit self, job: JobId, body: fn(JobId, Int, edit [u8]) -> Action) -> Run?
    fails Refusal {
  edit progress = @progress[Int(job)]
  if progress.ticks_left > 0 {
    var ticks = progress.ticks_left
    if @timetable.next_time() is some(next) { ticks = min(ticks, next - @kernel.now) }
    @kernel.advance(ticks)
    progress.ticks_left -= ticks
    return none
  }

  match body(job, progress.step, edit @kernel.frame()) {
    :compute(ticks) => {
      // An overrun faults now, and not partway through, where a release may have split it. The
      // kernel is sure to refuse this call, and chooses the reason.
      if @kernel.overrun(ticks) is not none { @kernel.advance(ticks) }
      progress.ticks_left = ticks
    }
    :lock(resource, units) => @kernel.lock(resource, units)
    :unlock => @kernel.unlock()
    :finish => {
      run = @kernel.finish()
      progress.step = 0
      return run
    }
  }

  progress.step += 1
  none
}

fn Simulation.fault(self, job: JobId?, reason: Refusal) -> Fault {
  Fault { time: @kernel.now, job, reason }
}
