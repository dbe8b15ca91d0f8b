// The load: the share of the processor that the jobs can take, in the long run.

import big { Integer }
import ../core/declarations { Job }

// Whether the sum of work/gap exceeds 1. It can miss 1 by less than any float or i128 could show,
// so it's kept as a fraction over the product of the gaps.
pub fn is_overloaded(jobs: [Job]) -> Bool {
  proved require every job in jobs { job.has_timing() }
  claim result == exceeds_one(jobs)
  claim result or every job in jobs { job.work <= job.gap }

  var numerator = Integer.from_int(0), denominator = Integer.from_int(1)
  for i, job in jobs {
    invariant denominator.value() == gap_product(jobs[..i])
    invariant numerator.value() == scaled_load(jobs[..i])
    invariant numerator.value() > denominator.value()
      or every j in 0..i { jobs[j].work <= jobs[j].gap }

    numerator = numerator.mul_int(job.gap).add(denominator.mul_int(job.work))
    denominator = denominator.mul_int(job.gap)
  }

  proof scaled_load_is_the_sum(jobs, 1)
  numerator.compare(denominator) > 0
}

// Both sides are multiplied by the product of the gaps, so each division is exact.
pub spec fn exceeds_one(jobs: [Job]) -> Bool {
  work_in(jobs, gap_product(jobs)) > gap_product(jobs)
}

spec fn work_in(jobs: [Job], ticks: Int) -> Int {
  jobs.sum(job => if job.gap > 0 { job.work * (ticks / job.gap) } else { 0 })
}

spec fn gap_product(jobs: [Job]) -> Int {
  claim result >= 1

  last = jobs.last() else return 1
  gap_product(jobs[..jobs.size - 1]) * max(last.gap, 1)
}

spec fn scaled_load(jobs: [Job]) -> Int {
  claim result >= 0

  last = jobs.last() else return 0
  before = jobs[..jobs.size - 1]
  scaled_load(before) * last.gap + gap_product(before) * last.work
}

proof fn scaled_load_is_the_sum(jobs: [Job], times: Int) {
  require times >= 1, every job in jobs { job.has_timing() }
  claim work_in(jobs, times * gap_product(jobs)) == times * scaled_load(jobs)

  if jobs.last() is some(last) {
    spec before = jobs[..jobs.size - 1]
    scaled_load_is_the_sum(before, times * last.gap)
    division_is_unique(times * gap_product(jobs), last.gap, times * gap_product(before), 0)
  }
}
