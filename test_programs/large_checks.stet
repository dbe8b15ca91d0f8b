// Times the check on the hardest sets that README.md promises to decide, and on the largest that it
// tries. test/large_checks.sh runs this, and it panics at a wrong verdict or a slow one.

import onestack { Analysis, Declarations, HoldLimit, Need, Timing, Verdict, max_ticks }
import random

// Each job is a deadline, a gap and a work, and needs every resource.
fn declare(
  jobs: [(Int, Int, Int)],
  resource_count: Size = 0,
  never_preempted: Bool = false,
) -> Declarations {
  var declared = Declarations.new()
  needs = List.filled_by(resource_count, _ => Need { resource: declared.add_resource("resource") })
  for (deadline, gap, work) in jobs {
    holds = needs.map(need => HoldLimit { resource: need.resource, ticks: (work + 1) / 2 })
    _ = declared.add_job("job", deadline, 0, needs, Timing { gap, work, holds }, never_preempted)
  }

  declared
}

// Some of the 100 jobs have the shortest gaps, and the rest take the load to just under 99%.
fn drawn_jobs(edit rng: random.Rng) -> List<(Int, Int, Int)> {
  short_count = rng.below(100)
  short_work = 1 + rng.below(9)
  parts_left = 990 - short_count * short_work
  deadlines = [1, 1000, 999_001][rng.below(3)]
  List.filled_by(100, i => {
    deadline = 1000 + rng.below(deadlines)
    if i < short_count { return (deadline, 1000, short_work) }
    gap = 1_000_000 - rng.below(500_000)
    (
      if rng.below(2) == 0 { gap } else { deadline },
      gap,
      gap * parts_left / 1000 / (100 - short_count),
    )
  })
}

// The gaps are spread evenly over the powers of ten from 10 to 10^12, and each deadline is from a
// tenth of its gap to all of it. The load is shared about evenly, or mostly falls on a few jobs.
fn mixed_jobs(edit rng: random.Rng, count: Size, load: F64) -> List<(Int, Int, Int)> {
  skew = [1, 4, count][rng.below(3)]
  weights = List.filled_by(count, _ => (1.0 - rng.float()).powi(skew))
  total = weights.sum()
  weights.map(weight => {
    gap = rounded_down(F64(10).pow(1.0 + 11.0 * rng.float()))
    (rng.between(gap / 10, gap), gap, rounded_down(F64(gap) * load * weight / total))
  })
}

fn rounded_down(ticks: F64) -> Int {
  ticks.floor().to_int() else panic("the time is out of range")
}

fn time_checks(name: Str, sets: [Declarations], expected: [Verdict]) -> ignorable Duration {
  var slowest = 0s
  for declared in sets {
    start = Clock.monotonic()
    verdict = Analysis.of(declared).verdict
    slowest = max(slowest, Clock.monotonic() - start)
    if not expected.has(verdict) { panic("{name}: {verdict}") }
  }

  Console.print("{name}: {slowest.ms()} ms")
  slowest
}

fn main() {
  decided: List<Verdict> = [:safe, :may_be_late]
  var rng = random.new(1)
  drawn = List.filled_by(300, _ => declare(drawn_jobs(edit rng), 3))
  slowest = time_checks("the slowest of 300 sets of 100 jobs at 99%", drawn, decided)

  lopsided = List.filled_by(99, i => (1000 + 10 * i, 1000, 1)) + [(1_000_000, 1_000_000, 891_000)]
  crowded = time_checks("100 jobs at 99% with 1,000 resources", [declare(lopsided, 1000)], decided)
  if max(slowest, crowded) > 5s { panic("a set wasn't decided within seconds") }

  // Every other set has the highest load that's promised.
  for (set_count, count) in [(2000, 3), (2000, 10), (200, 100), (6, 1000)] {
    mixed = List.filled_by(set_count, i => {
      load = if i % 2 == 0 { 0.9 } else { 0.9 * rng.float() }
      declare(mixed_jobs(edit rng, count, load), resource_count: i % 3)
    })

    name = "the slowest of {set_count} sets of {count} jobs with gaps from 10 to 10^12"
    if time_checks(name, mixed, decided) > 5s { panic("a set wasn't decided within seconds") }
  }

  // These gaps have few common factors, which makes the exact load's fraction long.
  most = List.filled_by(1000, i => (max_ticks - i, max_ticks - i, max_ticks / 2000))
  time_checks("1,000 jobs with 100 resources", [declare(most, 100)], [:safe])
  marked = declare(most, 100, never_preempted: true)
  time_checks("1,000 marked jobs with 100 resources", [marked], [:safe])

  // The load is exactly 1, and the gaps only line up after an age.
  for count in [2, 100, 1000] {
    full = List.filled_by(count, i => (1000 + i, count * (1_000_000_007 + i), 1_000_000_007 + i))
    time_checks("giving up on {count} jobs", [declare(full)], [:undecided])
  }
}
