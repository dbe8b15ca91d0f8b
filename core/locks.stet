// Who holds which units of each resource, and the system ceiling that follows from that.

import ./ceilings { no_ceiling }
import ./declarations { Declarations, JobId, ResourceId }
import ./ticks { Ticks, max_ticks }

// A lock that hasn't been undone. `ceiling` is the system ceiling while this is the newest one, so
// an unlock has nothing to redo.
pub data Lock {
  job: JobId,
  resource: ResourceId,
  units: Size,
  ceiling: Int,
  // The most that the job's run may have computed in all, by its holds of what this lock and its
  // older ones took. So `advance` only has to look at the newest.
  run_limit: Ticks,
  // How long the run had computed when it made this lock.
  since: ProofOnly<Ticks>,
}

pub type Locks {
  // The units that nobody holds, by resource.
  free_units: List<Size>,
  // The units that are held, by job and then by resource.
  held_units: List<List<Size>>,
  // Jobs nest, and so do each job's locks, so one stack has them all.
  pub readonly in_force: List<Lock>,
}

// There's room for each job to lock each of its resources once, without allocating.
pub fn Locks.new(declared: Declarations) -> Locks {
  claim result.is_sound(declared) and result.in_force.size == 0

  var in_force = List<Lock>()
  in_force.reserve(declared.jobs.sum(job => job.needs.count(units => units > 0)))
  Locks {
    free_units: declared.resources.map(resource => resource.units),
    held_units: List.filled(declared.jobs.size, List<Size>.filled(declared.resources.size, 0)),
    in_force,
  }
}

pub fn Locks.free(self, resource: ResourceId) -> Size { @free_units[Int(resource)] }

pub fn Locks.held(self, job: JobId, resource: ResourceId) -> Size {
  @held_units[Int(job)][Int(resource)]
}

// The shortest relative deadline of any job whose needs couldn't all be met right now.
pub fn Locks.ceiling(self) -> Int { @in_force.last()?.ceiling else no_ceiling }

// The job that made the newest lock.
pub fn Locks.last_holder(self) -> JobId? { @in_force.last()?.job }

// The most that the running job may have computed in all, for as long as it holds what it does.
pub fn Locks.run_limit(self, job: JobId) -> Ticks {
  if @in_force.last() is some(lock) and lock.job == job { lock.run_limit } else { max_ticks }
}

// `ran` is how long the job's run has computed so far.
pub fn Locks.acquire(
  edit self,
  declared: Declarations,
  job: JobId,
  resource: ResourceId,
  units: Size,
  ran: Ticks,
) {
  require units <= @free(resource)
  proved require @is_sound(declared), 0 <= Int(job) < declared.jobs.size
  proved require every lock in @in_force {
    lock.job == job or declared.deadline_of(job) < declared.deadline_of(lock.job)
  }

  proved require has_run_limits(@in_force, declared)

  claim @is_sound(declared) and has_run_limits(@in_force, declared)

  free = @free(resource) - units
  ceiling = min(@ceiling(), declared.resources[Int(resource)].ceilings.at(free))

  // More of a resource that it holds already can't raise the limit, so the stretch goes on.
  var run_limit = @run_limit(job)
  if units > 0 {
    run_limit = min(run_limit, ran + declared.jobs[Int(job)].hold(resource))
  }

  @free_units[Int(resource)] = free
  @held_units[Int(job)][Int(resource)] += units
  @in_force.push(Lock { job, resource, units, ceiling, run_limit, since: proof_only(ran) })
}

// Undoes the newest lock.
pub fn Locks.give_back(edit self) {
  require not @in_force.is_empty()

  lock = @in_force.remove(@in_force.size - 1)
  @free_units[Int(lock.resource)] += lock.units
  @held_units[Int(lock.job)][Int(lock.resource)] -= lock.units
}

// The kernel's claims are written in terms of these definitions, which are never compiled.

pub spec fn taken(in_force: [Lock], resource: Int) -> Int {
  in_force.sum(lock => if Int(lock.resource) == resource { lock.units } else { 0 })
}

pub spec fn held_by(in_force: [Lock], job: JobId, resource: Int) -> Int {
  in_force.sum(lock => if lock.job == job and Int(lock.resource) == resource {
    lock.units
  } else {
    0
  })
}

// The units that are held by jobs that this one can preempt.
pub spec fn held_beneath(
  in_force: [Lock],
  declared: Declarations,
  job: JobId,
  resource: Int,
) -> Int {
  in_force.sum(lock => {
    is_beneath = declared.deadline_of(job) < declared.deadline_of(lock.job)
    if is_beneath and Int(lock.resource) == resource { lock.units } else { 0 }
  })
}

// The counts agree with the locks, the locks are in the stack's order, and each has the ceiling
// that the policy asks for.
pub spec fn Locks.is_sound(self, declared: Declarations) -> Bool {
  @free_units.size == declared.resources.size
    and @held_units.size == declared.jobs.size
    and (every r, free in @free_units { free == declared.resources[r].units - taken(@in_force, r) })
    and (every j, row in @held_units {
      row.size == declared.resources.size
        and every r, held in row { held == held_by(@in_force, JobId(j), r) }
    })
    and every i, lock in @in_force {
      0 <= Int(lock.job) < declared.jobs.size
        and 0 <= Int(lock.resource) < declared.resources.size
        and (every below in 0..i {
          declared.deadline_of(lock.job) <= declared.deadline_of(@in_force[below].job)
        })
        and is_safe_ceiling(lock.ceiling, @in_force[..i + 1], declared)
        and is_tight_ceiling(lock.ceiling, @in_force[..i + 1], declared)
    }
}

// Each lock's limit is the first point at which the job would pass its hold, counting from that
// lock or from an older one of its own.
pub spec fn has_run_limits(in_force: [Lock], declared: Declarations) -> Bool {
  every i, lock in in_force {
    (every j in 0..i + 1 {
      if in_force[j].job == lock.job and in_force[j].units > 0 {
        lock.run_limit <= runs_out_at(in_force[j], declared)
      }
    })
      and (lock.run_limit == max_ticks or any j in 0..i + 1 {
        in_force[j].job == lock.job
          and in_force[j].units > 0
          and lock.run_limit == runs_out_at(in_force[j], declared)
      })
  }
}

pub spec fn runs_out_at(lock: Lock, declared: Declarations) -> Int {
  lock.since + (declared.jobs.get(Int(lock.job)).map(job => job.hold(lock.resource)) else 0)
}

// A job that passes this ceiling needs no more than these locks leave free.
spec fn is_safe_ceiling(ceiling: Int, in_force: [Lock], declared: Declarations) -> Bool {
  every job in declared.jobs {
    every r, need in job.needs {
      if job.deadline < ceiling { need <= declared.resources[r].units - taken(in_force, r) }
    }
  }
}

// There's only a ceiling if a job with that deadline needs more than these locks leave free.
spec fn is_tight_ceiling(ceiling: Int, in_force: [Lock], declared: Declarations) -> Bool {
  ceiling == no_ceiling or any job in declared.jobs {
    job.deadline == ceiling
      and any r, need in job.needs { need > declared.resources[r].units - taken(in_force, r) }
  }
}

// The policy's ceiling test, which names no ceiling that's stored: the units that are free can meet
// the needs of this job, and of any other whose relative deadline is as short.
pub spec fn passes_ceiling_test(in_force: [Lock], declared: Declarations, job: JobId) -> Bool {
  every other in declared.jobs {
    every r, need in other.needs {
      if other.deadline <= declared.deadline_of(job) {
        need <= declared.resources[r].units - taken(in_force, r)
      }
    }
  }
}

pub proof fn ceiling_is_the_policys(locks: Locks, declared: Declarations, job: JobId) {
  require locks.is_sound(declared), 0 <= Int(job) < declared.jobs.size
  claim (declared.deadline_of(job) < locks.ceiling())
    == passes_ceiling_test(locks.in_force, declared, job)
}

pub spec fn Locks.leaves_room_for(self, declared: Declarations, job: JobId) -> Bool {
  every other in declared.jobs {
    every r, need in other.needs {
      if other.deadline <= declared.deadline_of(job) {
        need + held_beneath(@in_force, declared, job, r) <= declared.resources[r].units
      }
    }
  }
}

pub proof fn start_has_room(locks: Locks, declared: Declarations, job: JobId) {
  require locks.is_sound(declared), 0 <= Int(job) < declared.jobs.size
  require declared.deadline_of(job) < locks.ceiling()
  claim locks.leaves_room_for(declared, job)
}

// The job that's on top can have whatever it declared and doesn't hold yet.
pub proof fn rest_of_need_is_free(
  locks: Locks,
  declared: Declarations,
  job: JobId,
  resource: ResourceId,
) {
  require locks.is_sound(declared),
    0 <= Int(job) < declared.jobs.size,
    0 <= Int(resource) < declared.resources.size
  require locks.leaves_room_for(declared, job)
  require every lock in locks.in_force {
    lock.job == job or declared.deadline_of(job) < declared.deadline_of(lock.job)
  }

  claim declared.jobs[Int(job)].need(resource) - locks.held(job, resource) <= locks.free(resource)

  // Whatever is taken is held by this job or by one beneath it, and those left room for its need.
  prove taken(locks.in_force, Int(resource))
    == held_by(locks.in_force, job, Int(resource))
      + held_beneath(locks.in_force, declared, job, Int(resource))
}

// The job that's on top still passes the ceiling test whenever it holds nothing.
pub proof fn passes_when_unlocked(locks: Locks, declared: Declarations, job: JobId) {
  require locks.is_sound(declared), 0 <= Int(job) < declared.jobs.size
  require locks.leaves_room_for(declared, job)
  require every lock in locks.in_force {
    declared.deadline_of(job) < declared.deadline_of(lock.job)
  }

  claim passes_ceiling_test(locks.in_force, declared, job)
}

// The newest lock has the limit for all of those that the job on top has made.
pub proof fn run_limit_is_the_least(locks: Locks, declared: Declarations, job: JobId) {
  require locks.is_sound(declared), has_run_limits(locks.in_force, declared)
  require every lock in locks.in_force {
    lock.job == job or declared.deadline_of(job) < declared.deadline_of(lock.job)
  }

  claim every lock in locks.in_force {
    if lock.job == job and lock.units > 0 { locks.run_limit(job) <= runs_out_at(lock, declared) }
  }

  claim locks.run_limit(job) == max_ticks or any lock in locks.in_force {
    lock.job == job and lock.units > 0 and locks.run_limit(job) == runs_out_at(lock, declared)
  }
}
