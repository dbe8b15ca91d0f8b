// The results of a simulation.

import unicode
import ../core/declarations { Declarations, JobId }
import ../core/kernel { Run }

pub data JobReport {
  name: Text,
  deadline: Int,
  runs: Int = 0,
  late_runs: Int = 0,
  worst_response: Int = 0,
  worst_blocking: Int = 0,
  // Many runs can be blocked at once, so this can be far more than the clock can count.
  total_blocking: i128 = 0,
  // Releases that were accepted, haven't finished, and were due before the clock's present tick.
  overdue_releases: Int = 0,
  refused_releases: Int = 0,
}

// The jobs are in the order of their declarations.
pub data Report {
  jobs: List<JobReport>,
  deepest_stack: Size = 0,
  stack_bound: Size,
  // The releases of jobs that weren't declared, which are all refused.
  undeclared_releases: Int = 0,
}

internal fn Report.new(declared: Declarations) -> Report {
  jobs = declared.jobs.map(job => JobReport { name: job.name, deadline: job.deadline })
  Report { jobs, stack_bound: declared.stack_bound }
}

internal fn Report.add(edit self, run: Run) {
  edit job = @jobs[Int(run.job)]
  job.runs += 1
  job.late_runs += Int(run.is_late())
  job.worst_response = max(job.worst_response, run.response_time())
  job.worst_blocking = max(job.worst_blocking, run.blocked)
  job.total_blocking += run.blocked
}

internal fn Report.add_refused(edit self, job: JobId) {
  if edit @jobs.get(Int(job)) is some(declared) {
    declared.refused_releases += 1
  } else {
    @undeclared_releases += 1
  }
}

pub fn Report.job(self, job: JobId) -> read JobReport { @jobs[Int(job)] }

const headings: List<Text> = [
  "job", "deadline", "runs", "late", "worst response", "worst blocking", "total blocking",
]

Report is Shown {
  fn text(self) -> Text {
    rows = [headings] + @jobs.map(job => job.cells())
    alignments =
      List<unicode.Align>.filled_by(headings.size, i => if i == 0 { :left } else { :right })

    // As a table of one column, the footer shows a name's control characters as the rows do.
    footer = unicode.format_table(@footer_lines().map(line => [line]), [])
    unicode.format_table(rows, alignments) + footer.trim_suffix("\n")
  }
}

fn Report.footer_lines(self) -> List<Text> {
  var lines: List<Text> = [
    "deepest stack use: {@deepest_stack} bytes, of a bound of {@stack_bound}",
  ]
  for job in @jobs {
    if job.overdue_releases > 0 or job.refused_releases > 0 {
      lines.push("{job.name}: {job.overdue_releases} overdue, {job.refused_releases} refused")
    }
  }

  if @undeclared_releases > 0 {
    lines.push("undeclared jobs: {@undeclared_releases} refused")
  }

  lines
}

fn JobReport.cells(self) -> List<Text> {
  numbers: List<i128> = [
    @deadline,
    @runs,
    @late_runs,
    @worst_response,
    @worst_blocking,
    @total_blocking,
  ]
  [@name] + numbers.map(number => "{number}")
}
