// Times the check on the hardest sets that README.md promises to decide, and on the largest that it
// tries. test/large_checks.sh runs this, and it panics at a wrong verdict or a slow one.

import onestack { Analysis, Declarations, HoldLimit, Need, Timing, Verdict, max_ticks }
import random

// Each job is a deadline, a gap and a work, and needs every resource.
fn declare(
  jobs: [(Int, Int, Int)],
  resource_count: Size = 0,
  never_preempted: Bool = false,
) -> Declarations {
  var declared = Declarations.new()
  needs = List.filled_by(resource_count, _ => Need { resource: declared.add_resource("resource") })
  for (deadline, gap, work) in jobs {
    holds = needs.map(need => HoldLimit { resource: need.resource, ticks: (work + 1) / 2 })
    _ = declared.add_job("job", deadline, 0, needs, Timing { gap, work, holds }, never_preempted)
  }

  declared
}

// Some of the 100 jobs have the shortest gaps, and the rest take the load to just under 99%.
fn drawn_jobs(edit rng: random.Rng) -> List<(Int, Int, Int)> {
  short_count = rng.below(100)
  short_work = 1 + rng.below(9)
  parts_left = 990 - short_count * short_work
  deadlines = [1, 1000, 999_001][rng.below(3)]
  List.filled_by(100, i => {
    deadline = 1000 + rng.below(deadlines)
    if i < short_count { return (deadline, 1000, short_work) }
    gap = 1_000_000 - rng.below(500_000)
    (
      if rng.below(2) == 0 { gap } else { deadline },
      gap,
      gap * parts_left / 1000 / (100 - short_count),
    )
  })
}

fn time_checks(name: Str, sets: [Declarations], expected: [Verdict]) -> ignorable Duration {
  var slowest = 0s
  for declared in sets {
    start = Clock.monotonic()
    verdict = Analysis.of(declared).verdict
    slowest = max(slowest, Clock.monotonic() - start)
    if not expected.has(verdict) { panic("{name}: {verdict}") }
  }

  Console.print("{name}: {slowest.ms()} ms")
  slowest
}

fn main() {
  decided: List<Verdict> = [:safe, :may_be_late]
  var rng = random.new(1)
  drawn = List.filled_by(300, _ => declare(drawn_jobs(edit rng), 3))
  slowest = time_checks("the slowest of 300 sets of 100 jobs at 99%", drawn, decided)

  lopsided = List.filled_by(99, i => (1000 + 10 * i, 1000, 1)) + [(1_000_000, 1_000_000, 891_000)]
  crowded = time_checks("100 jobs at 99% with 1,000 resources", [declare(lopsided, 1000)], decided)
  if max(slowest, crowded) > 5s { panic("a set wasn't decided within seconds") }

  // These gaps have few common factors, which makes the exact load's fraction long.
  most = List.filled_by(1000, i => (max_ticks - i, max_ticks - i, max_ticks / 2000))
  time_checks("1,000 jobs with 100 resources", [declare(most, 100)], [:safe])
  time_checks("the same, all marked", [declare(most, 100, never_preempted: true)], [:safe])

  // The load is exactly 1, and the gaps only line up after an age.
  for count in [2, 100, 1000] {
    full = List.filled_by(count, i => (1000 + i, count * (1_000_000_007 + i), 1_000_000_007 + i))
    time_checks("giving up on {count} jobs", [declare(full)], [:undecided])
  }
}
