// Which holds and marked jobs can block a window.

import ../core/declarations { Declarations, Job, JobId, ResourceId }
import ../core/ticks { Ticks }
import ./definitions { blocking_in, blocks_by_mark, can_block, can_hold_back, needs_beyond }

// A job's hold of a resource. It can block the windows from `from`, which is the shortest deadline
// that it can hold back, up to just short of `until`, which is the job's own. A section with no
// resource is the whole of a marked job's run.
pub data Section { job: JobId, resource: ResourceId?, ticks: Ticks, from: Ticks, until: Ticks }

// The sections that can block any window, in the order of their jobs and then their resources. A
// job's whole run comes before its holds.
pub fn blocking_sections(declared: Declarations) -> List<Section> {
  claim are_the_sections(result, declared)

  var sections = List<Section>()
  for j, holder in declared.jobs {
    if holder.never_preempted and holder.work > 0 {
      sections.push(Section {
        job: JobId(j),
        resource: none,
        ticks: holder.work,
        from: 0,
        until: holder.deadline,
      })
    }

    for r in 0..declared.resources.size {
      invariant every section in sections { is_as_declared(section, declared) }
      invariant every done in 0..j + 1 { is_mark_covered(sections, declared.jobs[done]) }

      // The earlier jobs' holds are covered, and so are this one's so far.
      invariant every done in 0..j {
        every other in 0..declared.resources.size {
          is_covered(sections, declared, declared.jobs[done], ResourceId(other))
        }
      }

      invariant every done in 0..r { is_covered(sections, declared, holder, ResourceId(done)) }

      resource = ResourceId(r)
      ticks = holder.hold(resource)
      from = shortest_held_back(declared, holder, resource)
      if ticks > 0 and from < holder.deadline {
        sections.push(Section { job: JobId(j), resource, ticks, from, until: holder.deadline })
      }
    }
  }

  sections
}

// The shortest deadline that this job's hold can hold back, or its own if there's none shorter.
fn shortest_held_back(declared: Declarations, holder: Job, resource: ResourceId) -> Ticks {
  proved require 0 <= Int(resource) < declared.resources.size
  claim every length: Int {
    can_block(declared, holder, resource, length) == (result <= length < holder.deadline)
  }

  if holder.need(resource) == 0 { return holder.deadline }

  // The jobs that it has preempted may hold all that they need, too. None of those is marked.
  var taken: i128 = holder.need(resource)
  for i, job in declared.jobs {
    invariant taken
      == holder.need(resource) + needs_beyond(declared.jobs[..i], holder.deadline, resource)

    if job.deadline > holder.deadline and not job.never_preempted { taken += job.need(resource) }
  }

  var shortest = holder.deadline
  for i, job in declared.jobs {
    invariant every other in declared.jobs[..i] {
      if can_hold_back(declared, holder, resource, other) { shortest <= other.deadline }
    }

    invariant shortest == holder.deadline or any other in declared.jobs {
      can_hold_back(declared, holder, resource, other) and shortest == other.deadline
    }

    need = job.need(resource)
    if need > 0 and taken + need > declared.resources[Int(resource)].units {
      shortest = min(shortest, job.deadline)
    }
  }

  shortest
}

// The longest of the sections that can block a window of this length, and the first of any ties.
pub fn longest_section(sections: [Section], length: Int) -> Section? {
  claim is_longest(result, sections, length)

  var longest: Section? = none
  for section in sections {
    if section.from <= length < section.until and section.ticks > (longest?.ticks else 0) {
      longest = section
    }
  }

  longest
}

// The claims above are written in terms of these definitions, which are never compiled.

spec fn is_longest(longest: Section?, sections: [Section], length: Int) -> Bool {
  (if longest is some(found) { sections.has(found) and found.from <= length < found.until })
    and every section in sections {
      if section.from <= length < section.until { section.ticks <= (longest?.ticks else 0) }
    }
}

pub spec fn are_the_sections(sections: [Section], declared: Declarations) -> Bool {
  (every section in sections { is_as_declared(section, declared) })
    and (every job in declared.jobs { is_mark_covered(sections, job) })
    and every holder in declared.jobs {
      every r in 0..declared.resources.size {
        is_covered(sections, declared, holder, ResourceId(r))
      }
    }
}

spec fn is_as_declared(section: Section, declared: Declarations) -> Bool {
  every length: Int {
    if section.from <= length < section.until { is_able_to_block(section, declared, length) }
  }
}

spec fn is_able_to_block(section: Section, declared: Declarations, length: Int) -> Bool {
  declared.jobs.get(Int(section.job)) is some(holder)
    and if section.resource is some(resource) {
      0 <= Int(resource) < declared.resources.size
        and 0 < section.ticks == holder.hold(resource)
        and can_block(declared, holder, resource, length)
    } else {
      0 < section.ticks == holder.work and blocks_by_mark(holder, length)
    }
}

// Wherever this hold can block, a section that's as long can too.
spec fn is_covered(
  sections: [Section],
  declared: Declarations,
  holder: Job,
  resource: ResourceId,
) -> Bool {
  every length: Int {
    if holder.hold(resource) > 0 and can_block(declared, holder, resource, length) {
      any section in sections {
        section.from <= length < section.until and section.ticks == holder.hold(resource)
      }
    }
  }
}

// The same goes for a marked job's whole run.
spec fn is_mark_covered(sections: [Section], job: Job) -> Bool {
  if job.never_preempted and job.work > 0 {
    any section in sections {
      section.from == 0 and section.until == job.deadline and section.ticks == job.work
    }
  }
}

// The blocking is the longest that there is, and names a section that can cause it, unless it's 0.
pub spec fn is_blocker(blocker: Section?, declared: Declarations, length: Int) -> Bool {
  (blocker?.ticks else 0) == blocking_in(declared, length)
    and if blocker is some(section) { is_able_to_block(section, declared, length) }
}

// The longest section at one length is the blocker of every window from there to the next deadline.
// This can't call `longest_section`, since a proof's list may be too long for ordinary code.
pub proof fn blocks_whole_range(
  longest: Section?,
  sections: [Section],
  declared: Declarations,
  from: Int,
  length: Int,
) {
  require are_the_sections(sections, declared),
    is_longest(longest, sections, from),
    0 <= from <= length
  require every job in declared.jobs { not from < job.deadline <= length }
  claim is_blocker(longest, declared, length)

  prove every holder in declared.jobs {
    every resource: ResourceId {
      can_block(declared, holder, resource, length) == can_block(declared, holder, resource, from)
    }
  }

  prove (longest?.ticks else 0) >= blocking_in(declared, from)
}
