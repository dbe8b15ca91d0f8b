// What a firmware author says about a system before it runs, and what follows from that.

import ./ceilings { Ceilings, no_ceiling }
import ./stack_bound { StackBound }
import ./ticks { Ticks, max_ticks }

// Jobs and resources are each numbered from 0, in the order in which they were declared.
pub type JobId = distinct Int
pub type ResourceId = distinct Int

// The most units of a resource that a job will hold at one time.
pub data Need { resource: ResourceId, units: Size = 1 }

// The fewest ticks between two releases of a job.
pub type Gap = Int where 1 <= it <= max_ticks

// The most ticks that a job computes at a stretch while it holds one or more units of a resource.
pub data HoldLimit { resource: ResourceId, ticks: Ticks }

// `work` is the most ticks that one run computes. A hold that's left out equals the work.
pub data Timing { gap: Gap, work: Ticks, holds: List<HoldLimit> = [] }

pub type Resource {
  pub readonly name: Text,
  pub readonly units: Size,
  internal readonly ceilings: Ceilings,
}

pub type Job {
  pub readonly name: Text,
  // This is relative to each release. It's also the job's preemption level, since a job can only
  // preempt one whose relative deadline is longer.
  pub readonly deadline: Ticks,
  pub readonly frame_size: Size,
  // A job that has this is called marked. No other job starts between its start and its finish.
  pub readonly never_preempted: Bool,
  // The units that it may hold of each resource that was declared before it.
  internal readonly needs: List<Size>,
  // A job without timing has a gap of 0 and a work of `max_ticks`, which rule nothing out.
  pub readonly gap: Ticks,
  pub readonly work: Ticks,
  // Its hold of each resource. This is empty if it has no timing.
  holds: List<Ticks>,
}

pub type Declarations {
  pub readonly resources: List<Resource> = [],
  pub readonly jobs: List<Job> = [],
  internal readonly bound: StackBound = StackBound.new(),
  // The most bytes that the shared stack can ever need.
  pub readonly stack_bound: Size = 0,
}
  claim every job in @jobs { is_guarded_by_ceilings(job, @resources) }
  claim every job in @jobs { job.has_timing() or is_timed_as(job, none) }
  claim every r, resource in @resources { is_called_for(resource.ceilings, r, @jobs) }
  claim identical(@bound.jobs, @jobs) and @stack_bound == @bound.bytes

pub type DeclarationError =
  | unknown_resource(ResourceId)
  | repeated_need(ResourceId)
  | need_too_large(ResourceId)
  | stack_too_large
  | hold_too_long(ResourceId)
  | repeated_hold(ResourceId)
  | hold_without_need(ResourceId)

DeclarationError is Shown {
  fn text(self) -> Text {
    match self {
      :unknown_resource(id) => "resource {id} hasn't been declared"
      :repeated_need(id) => "the job lists resource {id} twice"
      :need_too_large(id) => "the job needs more units than resource {id} has"
      :stack_too_large => "the frames add up to more bytes than can be addressed"
      :hold_too_long(id) => "the job's hold of resource {id} is longer than its work"
      :repeated_hold(id) => "the job has two holds for resource {id}"
      :hold_without_need(id) => "the job has a hold for resource {id}, which it doesn't list"
    }
  }
}

pub fn Declarations.new() -> Declarations { Declarations {} }

// Declares a resource that has some interchangeable units. A mutex has one.
pub fn Declarations.add_resource(edit self, name: Str, units: Size = 1) -> ResourceId {
  claim never panics
  claim terminates
  claim Int(result) == old @resources.size and @resources.size == old @resources.size + 1
  claim @resources[Int(result)].name == name and @resources[Int(result)].units == units
  claim @keeps_resources_of(old self) and identical(@jobs, old @jobs)

  @resources.push(Resource { name, units, ceilings: Ceilings.new() })
  ResourceId(@resources.size - 1)
}

// Declares a job that has to finish within `deadline` ticks of each release, and that uses
// `frame_size` bytes of the stack from its start to its finish. A kernel keeps it to its `timing`.
// `never_preempted` marks it, so that nothing ever goes on top of its frame.
pub fn Declarations.add_job(
  edit self,
  name: Str,
  deadline: Ticks,
  frame_size: Size,
  needs: [Need] = [],
  timing: Timing? = none,
  never_preempted: Bool = false,
) -> JobId fails DeclarationError {
  claim never panics
  claim terminates

  // It's only refused for a bad need or hold, or if the bound would be too large.
  claim succeeds
    == (are_valid(needs, old @resources)
      and (old @bound).has_room_for(deadline, frame_size, never_preempted)
      and if timing is some(given) { has_valid_holds(given, needs) })
  claim if fails { identical(self, old self) }
  claim if succeeds {
    Int(result) == old @jobs.size
      and @jobs[Int(result)].name == name
      and @jobs[Int(result)].deadline == deadline
      and @jobs[Int(result)].frame_size == frame_size
      and @jobs[Int(result)].never_preempted == never_preempted
      and (every need in needs { @jobs[Int(result)].need(need.resource) == need.units })
      and every r, units in @jobs[Int(result)].needs { units == 0 or is_listed(needs, r) }
      and is_timed_as(@jobs[Int(result)], timing)
  }

  // What was declared before stays as it was.
  claim if succeeds { identical(@jobs, old @jobs + [@jobs[Int(result)]]) }
  claim @resources.size == old @resources.size and @keeps_resources_of(old self)

  // Everything that can be refused comes first, in the order in which it's reported.
  needed = units_by_resource(@resources, needs)
  addition = @bound.addition_for(deadline, frame_size, never_preempted) else fail :stack_too_large
  holds = if timing is some(given) { holds_by_resource(@resources.size, needs, given) } else { [] }

  gap = timing?.gap else 0
  work = timing?.work else max_ticks
  job = Job { name, deadline, frame_size, never_preempted, needs: needed, gap, work, holds }
  @bound.add(job, addition)
  @stack_bound = @bound.bytes
  add_to_ceilings(edit @resources, needs, deadline)
  @jobs.push(job)
  JobId(@jobs.size - 1)
}

fn add_to_ceilings(edit resources: [Resource], needs: [Need], deadline: Ticks) {
  proved require every need in needs { 0 <= Int(need.resource) < resources.size }
  claim has_ceilings_with(resources, old resources, needs, deadline)

  for need in needs {
    resources[Int(need.resource)].ceilings.add_need(need.units, deadline)
  }
}

fn units_by_resource(resources: [Resource], needs: [Need]) -> List<Size> fails DeclarationError {
  claim succeeds == are_valid(needs, resources)
  claim if succeeds {
    result.size == resources.size
      and every i, units in result {
        units <= resources[i].units and (units == 0 or is_listed(needs, i))
      }
      and every need in needs { result.get(Int(need.resource)) == need.units }
  }

  var units = List<Size>.filled(resources.size, 0), listed = Set<ResourceId>()
  for need in needs {
    resource = resources.get(Int(need.resource)) else fail :unknown_resource(need.resource)
    if not listed.add(need.resource) { fail :repeated_need(need.resource) }
    if need.units > resource.units { fail :need_too_large(need.resource) }
    units[Int(need.resource)] = need.units
  }

  units
}

fn holds_by_resource(resource_count: Size, needs: [Need], timing: Timing) -> List<Ticks>
    fails DeclarationError {
  proved require every need in needs { 0 <= Int(need.resource) < resource_count }
  claim succeeds == has_valid_holds(timing, needs)
  claim if succeeds {
    (every hold in timing.holds { result.get(Int(hold.resource)) == hold.ticks })
      and every r, ticks in result { ticks == timing.work or has_hold(timing, r) }
  }

  var listed = Set<ResourceId>()
  for i, need in needs {
    invariant every r: ResourceId { listed.has(r) == is_listed(needs[..i], Int(r)) }

    _ = listed.add(need.resource)
  }

  var ticks = List<Ticks>.filled(resource_count, timing.work), given = Set<ResourceId>()
  for i, hold in timing.holds {
    invariant every r: ResourceId {
      given.has(r) == any j in 0..i { timing.holds[j].resource == r }
    }

    if hold.ticks > timing.work { fail :hold_too_long(hold.resource) }
    if not given.add(hold.resource) { fail :repeated_hold(hold.resource) }
    if not listed.has(hold.resource) { fail :hold_without_need(hold.resource) }
    ticks[Int(hold.resource)] = hold.ticks
  }

  ticks
}

// The most units of a resource that the job may hold at one time.
pub fn Job.need(self, resource: ResourceId) -> Size { @needs.get(Int(resource)) else 0 }

pub fn Job.has_timing(self) -> Bool { @gap > 0 }

// The most ticks that the job may compute at a stretch while it holds some of a resource.
pub fn Job.hold(self, resource: ResourceId) -> Ticks { @holds.get(Int(resource)) else @work }

// The resources that had been declared have the same names and units. Their ceilings may differ.
spec fn Declarations.keeps_resources_of(self, before: Declarations) -> Bool {
  before.resources.size <= @resources.size and every r, resource in before.resources {
    @resources[r].name == resource.name and @resources[r].units == resource.units
  }
}

// Each need is of a different resource, which has been declared and has that many units.
spec fn are_valid(needs: [Need], resources: [Resource]) -> Bool {
  every i, need in needs {
    resources.get(Int(need.resource)) is some(resource)
      and need.units <= resource.units
      and every j in 0..i { needs[j].resource != need.resource }
  }
}

spec fn is_listed(needs: [Need], resource: Int) -> Bool {
  any need in needs { Int(need.resource) == resource }
}

// Each hold is within the work, and is for a different one of the resources that the job lists.
spec fn has_valid_holds(timing: Timing, needs: [Need]) -> Bool {
  every i, hold in timing.holds {
    hold.ticks <= timing.work
      and is_listed(needs, Int(hold.resource))
      and every j in 0..i { timing.holds[j].resource != hold.resource }
  }
}

spec fn has_hold(timing: Timing, resource: Int) -> Bool {
  any hold in timing.holds { Int(hold.resource) == resource }
}

spec fn is_timed_as(job: Job, timing: Timing?) -> Bool {
  if timing is some(given) {
    job.gap == given.gap
      and job.work == given.work
      and (every hold in given.holds { job.hold(hold.resource) == hold.ticks })
      and every r: ResourceId { job.hold(r) == given.work or has_hold(given, Int(r)) }
  } else {
    job.gap == 0 and job.work == max_ticks and every r: ResourceId { job.hold(r) == max_ticks }
  }
}

// Each of the job's needs can be met, and when one can't be met yet, the job fails the ceiling
// test.
spec fn is_guarded_by_ceilings(job: Job, resources: [Resource]) -> Bool {
  job.needs.size <= resources.size and every i, need in job.needs {
    need <= resources[i].units and every free: Size {
      if free < need { resources[i].ceilings.at(free) <= job.deadline }
    }
  }
}

// The resources are as before, but their ceilings also count these needs of a job's.
spec fn has_ceilings_with(
  resources: [Resource],
  before: [Resource],
  needs: [Need],
  deadline: Int,
) -> Bool {
  resources.size == before.size and every r, resource in resources {
    resource.name == before[r].name and resource.units == before[r].units and every free: Size {
      spec is_short = any need in needs { Int(need.resource) == r and free < need.units }
      spec ceiling = before[r].ceilings.at(free)
      resource.ceilings.at(free) == if is_short { min(ceiling, deadline) } else { ceiling }
    }
  }
}

// A resource only has a ceiling if some job with that deadline needs more of it than is free.
spec fn is_called_for(ceilings: Ceilings, resource: Int, jobs: [Job]) -> Bool {
  every free: Size {
    ceilings.at(free) == no_ceiling or any job in jobs {
      job.deadline == ceilings.at(free) and resource < job.needs.size and job.needs[resource] > free
    }
  }
}

// A job's relative deadline.
internal spec fn Declarations.deadline_of(self, job: JobId) -> Int {
  @jobs.get(Int(job))?.deadline else 0
}

internal spec fn Declarations.is_marked(self, job: JobId) -> Bool {
  @jobs.get(Int(job))?.never_preempted else false
}

internal spec fn Declarations.frame_size_of(self, job: JobId) -> Int {
  @jobs.get(Int(job))?.frame_size else 0
}
