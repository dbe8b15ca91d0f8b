// A resource's ceiling, for each number of units that may be free.
//
// A ceiling is written as a relative deadline: the shortest among the jobs that may need more units
// than are free. A job passes the ceiling test if its own deadline is shorter still.

import ./ticks { Ticks, max_ticks }

// The ceiling when every job's needs can be met. All deadlines are shorter than this.
pub const no_ceiling = max_ticks + 1

// While fewer than `units` are free, the ceiling is `deadline` or shorter.
type Step { units: Size, deadline: Ticks }

// Only the steps at which the ceiling changes are kept, so a mutex has one, however many jobs use
// it, and a pool of a billion units needs no table of that size.
pub type Ceilings { steps: List<Step> = [] }
  claim every i in 0..@steps.size {
    every j in 0..i {
      @steps[j].units < @steps[i].units and @steps[j].deadline < @steps[i].deadline
    }
  }

pub fn Ceilings.new() -> Ceilings { Ceilings {} }

pub fn Ceilings.at(self, free: Int) -> Int {
  index = @steps.partition_point(step => step.units <= free)
  if index < @steps.size { @steps[index].deadline } else { no_ceiling }
}

// Records that a job with this deadline may need this many units.
pub fn Ceilings.add_need(edit self, units: Size, deadline: Ticks) {
  claim every free: Size {
    @at(free) == if free < units { min((old self).at(free), deadline) } else { (old self).at(free) }
  }

  if units == 0 or @at(units - 1) <= deadline { return }

  // The new step replaces those that ask for no more units and have no shorter a deadline.
  from = @steps.partition_point(step => step.deadline < deadline)
  to = @steps.partition_point(step => step.units <= units)
  @steps.remove_range(from, to)
  @steps.insert(from, Step { units, deadline })
}
