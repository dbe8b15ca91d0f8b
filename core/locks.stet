// Who holds which units of each resource, and the system ceiling that follows from that.

import ./ceilings { no_ceiling }
import ./declarations { Declarations, JobId, ResourceId }

// `ceiling` is the system ceiling while this is the newest hold, so an unlock has nothing to redo.
type Hold { job: JobId, resource: ResourceId, units: Size, ceiling: Int }

pub type Locks {
  // The units that nobody holds, by resource.
  free_units: List<Size>,
  // The units that are held, by job and then by resource.
  held_units: List<List<Size>>,
  // Jobs nest, and so do each job's locks, so one stack has them all.
  holds: List<Hold>,
}

// There's room for each job to lock each of its resources once, without allocating.
pub fn Locks.new(declared: Declarations) -> Locks {
  var holds = List<Hold>()
  holds.reserve(declared.jobs.sum(job => job.needs.count(units => units > 0)))
  Locks {
    free_units: declared.resources.map(resource => resource.units),
    held_units: List.filled(declared.jobs.size, List<Size>.filled(declared.resources.size, 0)),
    holds,
  }
}

pub fn Locks.free(self, resource: ResourceId) -> Size { @free_units[Int(resource)] }

pub fn Locks.held(self, job: JobId, resource: ResourceId) -> Size {
  @held_units[Int(job)][Int(resource)]
}

// The shortest relative deadline of any job whose needs couldn't all be met right now.
pub fn Locks.ceiling(self) -> Int { @holds.last()?.ceiling else no_ceiling }

// The job that made the newest hold.
pub fn Locks.last_holder(self) -> JobId? { @holds.last()?.job }

pub fn Locks.acquire(
  edit self,
  declared: Declarations,
  job: JobId,
  resource: ResourceId,
  units: Size,
) {
  require units <= @free(resource)

  free = @free(resource) - units
  ceiling = min(@ceiling(), declared.resources[Int(resource)].ceilings.at(free))
  @free_units[Int(resource)] = free
  @held_units[Int(job)][Int(resource)] += units
  @holds.push(Hold { job, resource, units, ceiling })
}

// Gives back the newest hold.
pub fn Locks.give_back(edit self) {
  require not @holds.is_empty()

  hold = @holds.remove(@holds.size - 1)
  @free_units[Int(hold.resource)] += hold.units
  @held_units[Int(hold.job)][Int(hold.resource)] -= hold.units
}
