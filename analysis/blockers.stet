// Which holds and marked jobs can block a window.

import ../core/declarations { Declarations, Job, JobId, ResourceId }
import ../core/ticks { Ticks }
import ./definitions { blocking_in, blocks_by_mark, can_block, can_hold_back, needs_beyond }

// What a job can make others wait for: its hold of a resource, or its whole work if it's marked.
pub type Cause = hold(ResourceId) | marked_work

// One way in which a job can block others. It can block the windows from `from`, which is the
// shortest deadline that it can hold back, up to just short of `until`, which is the job's own.
pub data Blockage { job: JobId, cause: Cause, ticks: Ticks, from: Ticks, until: Ticks }

// Everything that can block any window, in the order of the jobs and then of the resources. A
// marked job's work comes before its holds.
pub fn list_blockages(declared: Declarations) -> List<Blockage> {
  claim are_the_blockages(result, declared)

  var blockages = List<Blockage>()
  for j, holder in declared.jobs {
    if holder.never_preempted and holder.work > 0 {
      blockages.push(Blockage {
        job: JobId(j),
        cause: :marked_work,
        ticks: holder.work,
        from: 0,
        until: holder.deadline,
      })
    }

    for r in 0..declared.resources.size {
      invariant every blockage in blockages { blocks_its_range(blockage, declared) }
      invariant every done in 0..j + 1 { is_marked_work_listed(blockages, declared.jobs[done]) }

      // The earlier jobs' holds are listed.
      invariant every done in 0..j {
        every other in 0..declared.resources.size {
          is_hold_listed(blockages, declared, declared.jobs[done], ResourceId(other))
        }
      }

      // So are this one's, so far.
      invariant every done in 0..r {
        is_hold_listed(blockages, declared, holder, ResourceId(done))
      }

      resource = ResourceId(r)
      ticks = holder.hold(resource)
      from = shortest_held_back(declared, holder, resource)
      if ticks > 0 and from < holder.deadline {
        blockages.push(Blockage {
          job: JobId(j),
          cause: :hold(resource),
          ticks,
          from,
          until: holder.deadline,
        })
      }
    }
  }

  blockages
}

// The shortest deadline that this job's hold can hold back, or its own if there's none shorter.
fn shortest_held_back(declared: Declarations, holder: Job, resource: ResourceId) -> Ticks {
  proved require 0 <= Int(resource) < declared.resources.size
  claim every length: Int {
    can_block(declared, holder, resource, length) == (result <= length < holder.deadline)
  }

  if holder.need(resource) == 0 { return holder.deadline }

  // The jobs that it has preempted may hold all that they need, too. None of those is marked.
  var taken: i128 = holder.need(resource)
  for i, job in declared.jobs {
    invariant taken
      == holder.need(resource) + needs_beyond(declared.jobs[..i], holder.deadline, resource)

    if job.deadline > holder.deadline and not job.never_preempted { taken += job.need(resource) }
  }

  var shortest = holder.deadline
  for i, job in declared.jobs {
    invariant every other in declared.jobs[..i] {
      if can_hold_back(declared, holder, resource, other) { shortest <= other.deadline }
    }

    invariant shortest == holder.deadline or any other in declared.jobs {
      can_hold_back(declared, holder, resource, other) and shortest == other.deadline
    }

    need = job.need(resource)
    if need > 0 and taken + need > declared.resources[Int(resource)].units {
      shortest = min(shortest, job.deadline)
    }
  }

  shortest
}

// The longest of the blockages that can block a window of this length, and the first of any ties.
pub fn longest_blockage(blockages: [Blockage], length: Int) -> Blockage? {
  claim is_longest(result, blockages, length)

  var longest: Blockage? = none
  for blockage in blockages {
    if blockage.from <= length < blockage.until and blockage.ticks > (longest?.ticks else 0) {
      longest = blockage
    }
  }

  longest
}

// The claims above are written in terms of these definitions, which are never compiled.

spec fn is_longest(longest: Blockage?, blockages: [Blockage], length: Int) -> Bool {
  (if longest is some(found) { blockages.has(found) and found.from <= length < found.until })
    and every blockage in blockages {
      if blockage.from <= length < blockage.until { blockage.ticks <= (longest?.ticks else 0) }
    }
}

pub spec fn are_the_blockages(blockages: [Blockage], declared: Declarations) -> Bool {
  (every blockage in blockages { blocks_its_range(blockage, declared) })
    and (every job in declared.jobs { is_marked_work_listed(blockages, job) })
    and every holder in declared.jobs {
      every r in 0..declared.resources.size {
        is_hold_listed(blockages, declared, holder, ResourceId(r))
      }
    }
}

// It can block every window in its range.
spec fn blocks_its_range(blockage: Blockage, declared: Declarations) -> Bool {
  every length: Int {
    if blockage.from <= length < blockage.until { is_able_to_block(blockage, declared, length) }
  }
}

spec fn is_able_to_block(blockage: Blockage, declared: Declarations, length: Int) -> Bool {
  declared.jobs.get(Int(blockage.job)) is some(holder) and match blockage.cause {
    :hold(resource) => 0 <= Int(resource) < declared.resources.size
      and 0 < blockage.ticks == holder.hold(resource)
      and can_block(declared, holder, resource, length)
    :marked_work => 0 < blockage.ticks == holder.work and blocks_by_mark(holder, length)
  }
}

// Wherever this hold can block, a blockage that's as long can too.
spec fn is_hold_listed(
  blockages: [Blockage],
  declared: Declarations,
  holder: Job,
  resource: ResourceId,
) -> Bool {
  every length: Int {
    if holder.hold(resource) > 0 and can_block(declared, holder, resource, length) {
      any blockage in blockages {
        blockage.from <= length < blockage.until and blockage.ticks == holder.hold(resource)
      }
    }
  }
}

// The same goes for a marked job's work.
spec fn is_marked_work_listed(blockages: [Blockage], job: Job) -> Bool {
  if job.never_preempted and job.work > 0 {
    any blockage in blockages {
      blockage.from == 0 and blockage.until == job.deadline and blockage.ticks == job.work
    }
  }
}

// The blocking is the longest that there is, and names what can cause it, unless it's 0.
pub spec fn is_blockage_of(blockage: Blockage?, declared: Declarations, length: Int) -> Bool {
  (blockage?.ticks else 0) == blocking_in(declared, length)
    and if blockage is some(named) { is_able_to_block(named, declared, length) }
}

// The longest blockage at one length is that of every window from there to the next deadline.
// This can't call `longest_blockage`, since a proof's list may be too long for ordinary code.
pub proof fn blocks_whole_range(
  longest: Blockage?,
  blockages: [Blockage],
  declared: Declarations,
  from: Int,
  length: Int,
) {
  require are_the_blockages(blockages, declared),
    is_longest(longest, blockages, from),
    0 <= from <= length
  require every job in declared.jobs { not from < job.deadline <= length }
  claim is_blockage_of(longest, declared, length)

  prove every holder in declared.jobs {
    every resource: ResourceId {
      can_block(declared, holder, resource, length) == can_block(declared, holder, resource, from)
    }
  }

  prove (longest?.ticks else 0) >= blocking_in(declared, from)
}
