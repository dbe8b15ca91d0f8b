// The load: the share of the processor that the jobs can take, in the long run.

import big { Integer }
import ../core/declarations { Job }

// Whether the sum of work/gap exceeds 1. It can miss 1 by less than any float or i128 could show,
// so it's kept as a fraction over the product of the gaps.
pub fn is_overloaded(jobs: [Job]) -> Bool {
  proved require every job in jobs { job.has_timing() }

  var numerator = Integer.from_int(0), denominator = Integer.from_int(1)
  for job in jobs {
    numerator = numerator.mul_int(job.gap).add(denominator.mul_int(job.work))
    denominator = denominator.mul_int(job.gap)
  }

  numerator.compare(denominator) > 0
}
