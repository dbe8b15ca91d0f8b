// Says, from the declarations alone, whether a deadline can ever be missed.

import unicode
import ../core/declarations { Declarations, Job, JobId, ResourceId }
import ../core/ticks { Ticks }
import ./definitions { blocking_in, blocks_by_mark, can_block, demand_in, spare_in }
import ./load { exceeds_one, is_overloaded }
import ./windows { Window, is_exact, tightest_windows }

pub type Verdict = safe | may_be_late | overloaded | undecided

Verdict is Shown {
  fn text(self) -> Text { @name.replace("_", " ") }
}

// The jobs are in the order of their declarations. There are none if the verdict is `overloaded` or
// `undecided`.
pub data Analysis { verdict: Verdict, jobs: List<JobAnalysis> = [] }

// A job's figures, which are those of its tightest window. A demand can be more than an Int holds.
pub data JobAnalysis {
  name: Text,
  deadline: Ticks,
  spare: i128,
  // No run takes longer than this from its release to its finish.
  response_bound: i128,
  window: Int,
  demand: i128,
  blocking: Ticks,
  // One of these says where the blocking comes from, unless it's 0: a hold, or a marked job's work.
  blocker: Blocker?,
  marked_blocker: MarkedBlocker? = none,
}

pub data Blocker { job: JobId, job_name: Text, resource: ResourceId, resource_name: Text }

pub data MarkedBlocker { job: JobId, job_name: Text }

// The first job that was declared without timing.
pub data MissingTiming { job: JobId, name: Text }

MissingTiming is Shown {
  fn text(self) -> Text { "job {@job} ({@name}) has no timing" }
}

// The load and the blocking take time that grows with the square of the number of jobs.
const max_jobs = 1000

// A try looks at one window or two, and is charged a step for each job, but no fewer than this. So
// a small set that's too hard is given up on sooner.
const min_steps_per_try = 100

// README.md shows that this is enough for any 100 jobs in the range that it promises.
const default_max_steps = 2_100_000_000

// Bounds each job's response, for every pattern of releases that the declarations allow. The
// verdict is `undecided` if that would take more than `max_steps`.
pub fn Analysis.of(declared: Declarations, max_steps: Int = default_max_steps) -> Analysis
    fails MissingTiming {
  claim never panics
  claim terminates
  claim succeeds == every job in declared.jobs { job.has_timing() }
  claim if succeeds {
    match result.verdict {
      :safe => has_figures(result, declared) and every job in result.jobs { job.spare >= 0 }
      :may_be_late => has_figures(result, declared) and any job in result.jobs { job.spare < 0 }
      :overloaded | :undecided => result.jobs.size == 0
    }
  }

  claim if succeeds and declared.jobs.size <= max_jobs {
    (result.verdict is :overloaded) == exceeds_one(declared.jobs)
  }

  if declared.jobs.find_where(job => not job.has_timing()) is some(j) {
    fail MissingTiming { job: JobId(j), name: declared.jobs[j].name }
  }

  if declared.jobs.size > max_jobs { return Analysis { verdict: :undecided } }
  if is_overloaded(declared.jobs) { return Analysis { verdict: :overloaded } }

  tries = max_steps / max(declared.jobs.size, min_steps_per_try)
  windows = tightest_windows(declared, tries) catch _ { return Analysis { verdict: :undecided } }
  jobs = declared.jobs.map(job => figures(declared, job, tightest_for(job, windows)))
  Analysis { verdict: if jobs.all(job => job.spare >= 0) { :safe } else { :may_be_late }, jobs }
}

// The windows are in order of length, and the last is as long as any deadline.
fn tightest_for(job: Job, windows: [Window]) -> Window {
  proved require windows.size > 0 and windows[windows.size - 1].length >= job.deadline
  claim windows.has(result) and result.length >= job.deadline
  claim every window in windows {
    window.length < job.deadline or not window.is_tighter_than(result)
  }

  var tightest = windows[windows.size - 1]
  for window in windows {
    if window.length >= job.deadline and window.is_tighter_than(tightest) { tightest = window }
  }

  tightest
}

fn figures(declared: Declarations, job: Job, window: Window) -> JobAnalysis {
  proved require is_exact(window, declared)
  claim names_its_blocker(result, declared)

  var blocker: Blocker? = none, marked_blocker: MarkedBlocker? = none
  if window.blockage is some(blockage) {
    job_name = declared.jobs[Int(blockage.job)].name
    match blockage.cause {
      :hold(resource) => {
        resource_name = declared.resources[Int(resource)].name
        blocker = Blocker { job: blockage.job, job_name, resource, resource_name }
      }
      :marked_work => marked_blocker = MarkedBlocker { job: blockage.job, job_name }
    }
  }

  JobAnalysis {
    name: job.name,
    deadline: job.deadline,
    spare: window.spare(),
    response_bound: job.deadline - window.spare(),
    window: window.length,
    demand: window.demand,
    blocking: window.blocking(),
    blocker,
    marked_blocker,
  }
}

// A job's figures, or none if the verdict has no figures or the job hasn't been declared.
pub fn Analysis.job(self, job: JobId) -> read JobAnalysis? { @jobs.get(Int(job)) }

const headings: List<Text> = [
  "job", "deadline", "spare", "response bound", "window", "demand", "blocking", "blocked by",
]

Analysis is Shown {
  fn text(self) -> Text {
    verdict = "verdict: {@verdict}"
    if @jobs.is_empty() { return verdict }

    alignments = List<unicode.Align>.filled_by(headings.size, i => {
      if i == 0 or i == headings.size - 1 { :left } else { :right }
    })

    unicode.format_table([headings] + @jobs.map(job => job.cells()), alignments) + verdict
  }
}

fn JobAnalysis.cells(self) -> List<Text> {
  numbers: List<i128> = [@deadline, @spare, @response_bound, @window, @demand, @blocking]
  blocker = @blocker.map(by => "{by.job_name} on {by.resource_name}")
    else @marked_blocker.map(by => "{by.job_name}, never preempted")
    else "nobody"
  [@name] + numbers.map(number => "{number}") + [blocker]
}

// The claims above are written in terms of these definitions, which are never compiled.

pub spec fn has_figures(analysis: Analysis, declared: Declarations) -> Bool {
  analysis.jobs.size == declared.jobs.size
    and every j, job in declared.jobs { are_figures_of(analysis.jobs[j], job, declared) }
}

spec fn are_figures_of(shown: JobAnalysis, job: Job, declared: Declarations) -> Bool {
  shown.name == job.name
    and shown.deadline == job.deadline
    and shown.window >= job.deadline
    and shown.demand == demand_in(declared.jobs, shown.window)
    and shown.blocking == blocking_in(declared, shown.window)
    and shown.spare == spare_in(declared, shown.window)
    and shown.response_bound == job.deadline - shown.spare
    and (every length: Int {
      if length >= job.deadline {
        shown.spare < spare_in(declared, length)
          or (shown.spare == spare_in(declared, length) and shown.window <= length)
      }
    })
    and names_its_blocker(shown, declared)
}

spec fn names_its_blocker(shown: JobAnalysis, declared: Declarations) -> Bool {
  (shown.blocker is none and shown.marked_blocker is none) == (shown.blocking == 0)
    and (if shown.marked_blocker is some(blocker) {
      shown.blocker is none
        and declared.jobs.get(Int(blocker.job)) is some(marked)
        and marked.name == blocker.job_name
        and blocks_by_mark(marked, shown.window)
        and marked.work == shown.blocking
    })
    and if shown.blocker is some(blocker) {
      declared.jobs.get(Int(blocker.job)) is some(holder)
        and holder.name == blocker.job_name
        and declared.resources.get(Int(blocker.resource)) is some(resource)
        and resource.name == blocker.resource_name
        and can_block(declared, holder, blocker.resource, shown.window)
        and holder.hold(blocker.resource) == shown.blocking
    }
}
