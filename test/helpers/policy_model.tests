// A slow model of the stack resource policy, which shares no code with the kernel. It works
// everything out again each time, and gives each job a frame of its own.

import onestack { Declarations, JobId, Need, Refusal, ResourceId, Run, Timing }

pub data ModelJob {
  deadline: Int,
  frame_size: Size,
  needs: List<Size>,
  timing: Timing? = none,
  never_preempted: Bool = false,
}

pub data Instance {
  job: Int,
  released: Int,
  deadline: Int,
  started: Int = 0,
  blocked: Int = 0,
  // The numbers of the outermost critical sections that have blocked it.
  blocked_by: Set<Int> = Set(),
  section: Int = 0,
  locks: List<(Int, Int)> = [],
  frame: List<u8> = [],
  computed: Int = 0,
  // For each resource that it holds, the ticks that it has computed since it last held none.
  stretches: Map<Int, Int> = Map(),
}

pub data Model {
  units: List<Size>,
  jobs: List<ModelJob>,
  now: Int = 0,
  waiting: List<Instance> = [],
  started: List<Instance> = [],
  section_count: Int = 0,
  deepest: Int = 0,
  // The tick of each job's last release that was accepted.
  last_releases: Map<Int, Int> = Map(),
}

pub fn Instance.held(self, resource: Int) -> Int {
  @locks.sum(((locked, units)) => if locked == resource { units } else { 0 })
}

pub fn Instance.compute(edit self, ticks: Int) {
  @computed += ticks
  for resource in Set.of(@locks.map(lock => lock.0)) {
    if @held(resource) > 0 { @stretches.get_or_insert(resource, 0) += ticks }
  }
}

// Returns false if it has nothing to unlock.
pub fn Instance.unlock(edit self) -> Bool {
  (resource, _) = @locks.pop() else return false
  if @held(resource) == 0 { _ = @stretches.swap_remove(resource) }
  true
}

pub fn hold_of(timing: Timing, resource: Int) -> Int {
  timing.holds.first_where(hold => Int(hold.resource) == resource)?.ticks else timing.work
}

pub fn Instance.run(self, finished: Int) -> Run {
  Run {
    job: JobId(@job),
    released: @released,
    started: @started,
    finished,
    deadline: @deadline,
    blocked: @blocked,
  }
}

pub fn Model.free(self, resource: Int) -> Int {
  @units[resource] - @started.sum(instance => instance.held(resource))
}

pub fn Model.stack_used(self) -> Int { @started.sum(instance => @jobs[instance.job].frame_size) }

pub fn Model.stack_bound(self) -> Int {
  marked = @jobs.filter(job => job.never_preempted)
  peaks = marked.map(job => job.frame_size + @unmarked_frames(longer_than: job.deadline))
  max(@unmarked_frames(longer_than: -1), peaks.max() else 0)
}

fn Model.unmarked_frames(self, longer_than: Int) -> Int {
  jobs = @jobs.filter(job => not job.never_preempted and job.deadline > longer_than)
  Set.of(jobs.map(job => job.deadline)).keys().sum(deadline => {
    jobs.filter(job => job.deadline == deadline).map(job => job.frame_size).max() else 0
  })
}

// A job may start if its needs can be met, and so can those of any job with a deadline as short.
// None may between a marked job's start and its finish.
fn Model.passes_ceiling_test(self, job: Int) -> Bool {
  if @started.any(instance => @jobs[instance.job].never_preempted) { return false }
  for other in @jobs {
    for resource, need in other.needs {
      if other.deadline <= @jobs[job].deadline and need > @free(resource) { return false }
    }
  }

  true
}

// The position in `waiting` of the instance that should start.
pub fn Model.due(self) -> Int? {
  at = try @waiting.find_min_by(instance => instance.deadline)
  is_earliest = @started.all(instance => @waiting[at].deadline < instance.deadline)
  if is_earliest and @passes_ceiling_test(@waiting[at].job) { at } else { none }
}

pub fn Model.refusal_to_act(self) -> Refusal? {
  if @due() is not none { :start_due } else if @started.is_empty() { :idle } else { none }
}

// Tries the ticks on a copy of the running job, to see whether they'd break its timing.
pub fn Model.overrun(self, ticks: Int) -> Refusal? {
  var running = copy try @started.last()
  timing = try @jobs[running.job].timing
  running.compute(ticks)
  if running.computed > timing.work { return :beyond_work }
  for resource, stretch in running.stretches {
    if stretch > hold_of(timing, resource) { return :beyond_hold }
  }

  none
}

// Releases a job, or says why it can't be released.
pub fn Model.release(edit self, job: Int) -> Refusal? {
  declared = @jobs.get(job) else return :unknown_job
  if declared.timing is some(timing) and @last_releases.get(job) is some(last) {
    if @now - last < timing.gap { return :too_soon }
  }

  @last_releases[job] = @now
  @waiting.push(Instance { job, released: @now, deadline: @now + declared.deadline })
  none
}

pub fn declarations_for(model: Model) -> Declarations {
  var declared = Declarations.new()
  for units in model.units { _ = declared.add_resource("resource", units) }
  for job in model.jobs {
    needs =
      List.filled_by(job.needs.size, i => Need { resource: ResourceId(i), units: job.needs[i] })
    _ = declared.add_job(
      "job",
      job.deadline,
      job.frame_size,
      needs,
      job.timing,
      job.never_preempted,
    )
  }

  declared
}
