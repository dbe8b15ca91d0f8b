// Draws the systems that the kernel, the simulator and the check are tried on.

import onestack { HoldLimit, ResourceId, Timing }
import random
import ./policy_model { Model, ModelJob }

// What the jobs of a drawn model may have.
pub table Mix      | has_timing: Bool | has_marks: Bool {
  plain            | false            | false
  timed            | true             | false
  marked           | false            | true
  timed_and_marked | true             | true
}

pub const timed_mixes = [Mix.timed, Mix.timed_and_marked]

// Few deadlines and units, so that ties and shortages are common. With timing, most of the jobs
// have some, which a random workload will often break.
pub fn random_model(edit rng: random.Rng, mix: Mix) -> Model {
  units = List<Size>.filled_by(rng.below(4), _ => rng.below(5))
  var jobs = List.filled_by(1 + rng.below(7), _ => ModelJob {
    deadline: 5 * rng.below(8),
    frame_size: rng.below(6),
    needs: units.map(total => if rng.below(2) == 0 { Size(0) } else { rng.below(total + 1) }),
  })

  for edit job in jobs {
    if mix.has_timing and rng.below(5) > 0 {
      gap = 1 + rng.below(12)
      work = rng.below(14)
      job.timing = random_timing(edit rng, units.size, gap, work)
    }
  }

  if mix.has_marks { mark_some(edit rng, edit jobs) }
  Model { units, jobs }
}

// Marks a few of the jobs, or most, or all.
fn mark_some(edit rng: random.Rng, edit jobs: [ModelJob]) {
  quarters = 1 + rng.below(4)
  for edit job in jobs { job.never_preempted = rng.below(4) < quarters }
}

// Some of the resources are left without a hold.
pub fn random_timing(edit rng: random.Rng, resource_count: Size, gap: Int, work: Int) -> Timing {
  var holds = List<HoldLimit>()
  for resource in 0..resource_count {
    hold = HoldLimit { resource: ResourceId(resource), ticks: rng.below(work + 1) }
    if rng.below(4) > 0 { holds.push(hold) }
  }

  rng.shuffle(edit holds)
  Timing { gap, work, holds }
}

// Every gap of a set for the check divides this.
pub const hyperperiod = 120

const gaps = [1, 2, 3, 4, 5, 6, 8, 10, 12, 15, 20, 24, 30, 40, 60, 120]

pub fn timing_of(job: ModelJob) -> Timing { job.timing else panic("the job has no timing") }

// The load, as the work that can be released in a hyperperiod.
pub fn load(jobs: [ModelJob]) -> Int {
  jobs.map(timing_of).sum(timing => timing.work * (hyperperiod / timing.gap))
}

// A set for the check, in which every job has timing. Most of these nearly or exactly fill the
// processor, and a few are overloaded. A deadline may be 0, shared, or longer than its gap.
pub fn random_set(edit rng: random.Rng, mix: Mix) -> Model {
  require mix.has_timing

  units = List<Size>.filled_by(rng.below(4), _ => rng.below(5))
  spacing = [1, 5, 10][rng.below(3)]
  var jobs = List<ModelJob>()
  for _ in 0..rng.below(12) {
    gap = gaps[rng.below(gaps.size)]
    work = rng.below(gap / 3 + 2)
    jobs.push(ModelJob {
      deadline: spacing * rng.below(100 / spacing),
      frame_size: 0,
      needs: units.map(total => rng.below(min(total, 1 + rng.below(4)) + 1)),
      timing: random_timing(edit rng, units.size, gap, work),
    })

    if load(jobs) > hyperperiod and rng.below(30) > 0 { _ = jobs.pop() }
  }

  if mix.has_marks { mark_some(edit rng, edit jobs) }
  Model { units, jobs }
}
