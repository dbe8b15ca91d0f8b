// Who holds which units of each resource, and the system ceiling that follows from that.

import ./ceilings { no_ceiling }
import ./declarations { Declarations, JobId, ResourceId }
import ./ticks { Ticks, max_ticks }

// `ceiling` is the system ceiling while this is the newest hold, so an unlock has nothing to redo.
pub data Hold {
  job: JobId,
  resource: ResourceId,
  units: Size,
  ceiling: Int,
  // The most that the job's run may have computed in all, by this hold and its older ones. So
  // `advance` only has to look at the newest.
  run_limit: Ticks,
  // How long the run had computed when it made this hold.
  since: ProofOnly<Ticks>,
}

pub type Locks {
  // The units that nobody holds, by resource.
  free_units: List<Size>,
  // The units that are held, by job and then by resource.
  held_units: List<List<Size>>,
  // Jobs nest, and so do each job's locks, so one stack has them all.
  pub readonly holds: List<Hold>,
}

// There's room for each job to lock each of its resources once, without allocating.
pub fn Locks.new(declared: Declarations) -> Locks {
  claim result.is_sound(declared) and result.holds.size == 0

  var holds = List<Hold>()
  holds.reserve(declared.jobs.sum(job => job.needs.count(units => units > 0)))
  Locks {
    free_units: declared.resources.map(resource => resource.units),
    held_units: List.filled(declared.jobs.size, List<Size>.filled(declared.resources.size, 0)),
    holds,
  }
}

pub fn Locks.free(self, resource: ResourceId) -> Size { @free_units[Int(resource)] }

pub fn Locks.held(self, job: JobId, resource: ResourceId) -> Size {
  @held_units[Int(job)][Int(resource)]
}

// The shortest relative deadline of any job whose needs couldn't all be met right now.
pub fn Locks.ceiling(self) -> Int { @holds.last()?.ceiling else no_ceiling }

// The job that made the newest hold.
pub fn Locks.last_holder(self) -> JobId? { @holds.last()?.job }

// The most that the running job may have computed in all, for as long as it holds what it does.
pub fn Locks.run_limit(self, job: JobId) -> Ticks {
  if @holds.last() is some(hold) and hold.job == job { hold.run_limit } else { max_ticks }
}

// `ran` is how long the job's run has computed so far.
pub fn Locks.acquire(
  edit self,
  declared: Declarations,
  job: JobId,
  resource: ResourceId,
  units: Size,
  ran: Ticks,
) {
  require units <= @free(resource)
  proved require @is_sound(declared), 0 <= Int(job) < declared.jobs.size
  proved require every hold in @holds {
    hold.job == job or declared.deadline_of(job) < declared.deadline_of(hold.job)
  }

  proved require has_run_limits(@holds, declared)

  claim @is_sound(declared) and has_run_limits(@holds, declared)

  free = @free(resource) - units
  ceiling = min(@ceiling(), declared.resources[Int(resource)].ceilings.at(free))

  // More of a resource that it holds already can't raise the limit, so the stretch goes on.
  var run_limit = @run_limit(job)
  if units > 0 {
    run_limit = min(run_limit, ran + declared.jobs[Int(job)].hold(resource))
  }

  @free_units[Int(resource)] = free
  @held_units[Int(job)][Int(resource)] += units
  @holds.push(Hold { job, resource, units, ceiling, run_limit, since: proof_only(ran) })
}

// Gives back the newest hold.
pub fn Locks.give_back(edit self) {
  require not @holds.is_empty()

  hold = @holds.remove(@holds.size - 1)
  @free_units[Int(hold.resource)] += hold.units
  @held_units[Int(hold.job)][Int(hold.resource)] -= hold.units
}

// The kernel's claims are written in terms of these definitions, which are never compiled.

pub spec fn taken(holds: [Hold], resource: Int) -> Int {
  holds.sum(hold => if Int(hold.resource) == resource { hold.units } else { 0 })
}

pub spec fn held_by(holds: [Hold], job: JobId, resource: Int) -> Int {
  holds.sum(hold => if hold.job == job and Int(hold.resource) == resource { hold.units } else { 0 })
}

// The units that are held by jobs that this one can preempt.
pub spec fn held_beneath(holds: [Hold], declared: Declarations, job: JobId, resource: Int) -> Int {
  holds.sum(hold => {
    is_beneath = declared.deadline_of(job) < declared.deadline_of(hold.job)
    if is_beneath and Int(hold.resource) == resource { hold.units } else { 0 }
  })
}

// The counts agree with the holds, the holds are in the stack's order, and each has the ceiling
// that the policy asks for.
pub spec fn Locks.is_sound(self, declared: Declarations) -> Bool {
  @free_units.size == declared.resources.size
    and @held_units.size == declared.jobs.size
    and (every r, free in @free_units { free == declared.resources[r].units - taken(@holds, r) })
    and (every j, row in @held_units {
      row.size == declared.resources.size
        and every r, held in row { held == held_by(@holds, JobId(j), r) }
    })
    and every i, hold in @holds {
      0 <= Int(hold.job) < declared.jobs.size
        and 0 <= Int(hold.resource) < declared.resources.size
        and (every below in 0..i {
          declared.deadline_of(hold.job) <= declared.deadline_of(@holds[below].job)
        })
        and is_safe_ceiling(hold.ceiling, @holds[..i + 1], declared)
        and is_tight_ceiling(hold.ceiling, @holds[..i + 1], declared)
    }
}

// Each hold's limit is the first point at which it, or an older one of that job's, would run out.
pub spec fn has_run_limits(holds: [Hold], declared: Declarations) -> Bool {
  every i, hold in holds {
    (every j in 0..i + 1 {
      if holds[j].job == hold.job and holds[j].units > 0 {
        hold.run_limit <= runs_out_at(holds[j], declared)
      }
    })
      and (hold.run_limit == max_ticks or any j in 0..i + 1 {
        holds[j].job == hold.job
          and holds[j].units > 0
          and hold.run_limit == runs_out_at(holds[j], declared)
      })
  }
}

pub spec fn runs_out_at(hold: Hold, declared: Declarations) -> Int {
  hold.since + (declared.jobs.get(Int(hold.job)).map(job => job.hold(hold.resource)) else 0)
}

// A job that passes this ceiling needs no more than these holds leave free.
spec fn is_safe_ceiling(ceiling: Int, holds: [Hold], declared: Declarations) -> Bool {
  every job in declared.jobs {
    every r, need in job.needs {
      if job.deadline < ceiling { need <= declared.resources[r].units - taken(holds, r) }
    }
  }
}

// There's only a ceiling if a job with that deadline needs more than these holds leave free.
spec fn is_tight_ceiling(ceiling: Int, holds: [Hold], declared: Declarations) -> Bool {
  ceiling == no_ceiling or any job in declared.jobs {
    job.deadline == ceiling
      and any r, need in job.needs { need > declared.resources[r].units - taken(holds, r) }
  }
}

// The policy's ceiling test, which names no ceiling that's stored: the units that are free can meet
// the needs of this job, and of any other whose relative deadline is as short.
pub spec fn passes_ceiling_test(holds: [Hold], declared: Declarations, job: JobId) -> Bool {
  every other in declared.jobs {
    every r, need in other.needs {
      if other.deadline <= declared.deadline_of(job) {
        need <= declared.resources[r].units - taken(holds, r)
      }
    }
  }
}

pub proof fn ceiling_is_the_policys(locks: Locks, declared: Declarations, job: JobId) {
  require locks.is_sound(declared), 0 <= Int(job) < declared.jobs.size
  claim (declared.deadline_of(job) < locks.ceiling())
    == passes_ceiling_test(locks.holds, declared, job)
}

pub spec fn Locks.leaves_room_for(self, declared: Declarations, job: JobId) -> Bool {
  every other in declared.jobs {
    every r, need in other.needs {
      if other.deadline <= declared.deadline_of(job) {
        need + held_beneath(@holds, declared, job, r) <= declared.resources[r].units
      }
    }
  }
}

pub proof fn start_has_room(locks: Locks, declared: Declarations, job: JobId) {
  require locks.is_sound(declared), 0 <= Int(job) < declared.jobs.size
  require declared.deadline_of(job) < locks.ceiling()
  claim locks.leaves_room_for(declared, job)
}

// The job that's on top can have whatever it declared and doesn't hold yet.
pub proof fn rest_of_need_is_free(
  locks: Locks,
  declared: Declarations,
  job: JobId,
  resource: ResourceId,
) {
  require locks.is_sound(declared),
    0 <= Int(job) < declared.jobs.size,
    0 <= Int(resource) < declared.resources.size
  require locks.leaves_room_for(declared, job)
  require every hold in locks.holds {
    hold.job == job or declared.deadline_of(job) < declared.deadline_of(hold.job)
  }

  claim declared.jobs[Int(job)].need(resource) - locks.held(job, resource) <= locks.free(resource)

  // Whatever is taken is held by this job or by one beneath it, and those left room for its need.
  prove taken(locks.holds, Int(resource))
    == held_by(locks.holds, job, Int(resource))
      + held_beneath(locks.holds, declared, job, Int(resource))
}

// The job that's on top still passes the ceiling test whenever it holds nothing.
pub proof fn passes_when_unlocked(locks: Locks, declared: Declarations, job: JobId) {
  require locks.is_sound(declared), 0 <= Int(job) < declared.jobs.size
  require locks.leaves_room_for(declared, job)
  require every hold in locks.holds { declared.deadline_of(job) < declared.deadline_of(hold.job) }
  claim passes_ceiling_test(locks.holds, declared, job)
}

// The newest hold has the limit for all of those that the job on top has made.
pub proof fn run_limit_is_the_least(locks: Locks, declared: Declarations, job: JobId) {
  require locks.is_sound(declared), has_run_limits(locks.holds, declared)
  require every hold in locks.holds {
    hold.job == job or declared.deadline_of(job) < declared.deadline_of(hold.job)
  }

  claim every hold in locks.holds {
    if hold.job == job and hold.units > 0 { locks.run_limit(job) <= runs_out_at(hold, declared) }
  }

  claim locks.run_limit(job) == max_ticks or any hold in locks.holds {
    hold.job == job and hold.units > 0 and locks.run_limit(job) == runs_out_at(hold, declared)
  }
}
