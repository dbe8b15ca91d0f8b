// Which holds can block a window.

import ../core/declarations { Declarations, Job, JobId, ResourceId }
import ../core/ticks { Ticks }

// A job's hold of a resource. It can block the windows from `from`, which is the shortest deadline
// that it can hold back, up to just short of `until`, which is the job's own.
pub data Section { job: JobId, resource: ResourceId, ticks: Ticks, from: Ticks, until: Ticks }

// The holds that can block any window, in the order of their jobs and then their resources.
pub fn blocking_sections(declared: Declarations) -> List<Section> {
  var sections = List<Section>()
  for j, holder in declared.jobs {
    for r in 0..declared.resources.size {
      resource = ResourceId(r)
      ticks = holder.hold(resource)
      from = shortest_held_back(declared, holder, resource)
      if ticks > 0 and from < holder.deadline {
        sections.push(Section { job: JobId(j), resource, ticks, from, until: holder.deadline })
      }
    }
  }

  sections
}

// The shortest deadline that this job's hold can hold back, or its own if there's none shorter.
fn shortest_held_back(declared: Declarations, holder: Job, resource: ResourceId) -> Ticks {
  proved require 0 <= Int(resource) < declared.resources.size

  if holder.need(resource) == 0 { return holder.deadline }

  // The jobs that it has preempted may hold all that they need, too.
  var taken: i128 = holder.need(resource)
  for job in declared.jobs {
    if job.deadline > holder.deadline { taken += job.need(resource) }
  }

  var shortest = holder.deadline
  for job in declared.jobs {
    need = job.need(resource)
    if need > 0 and taken + need > declared.resources[Int(resource)].units {
      shortest = min(shortest, job.deadline)
    }
  }

  shortest
}

// The longest of the sections that can block a window of this length, and the first of any ties.
pub fn longest_section(sections: [Section], length: Int) -> Section? {
  var longest: Section? = none
  for section in sections {
    if section.from <= length < section.until and section.ticks > (longest?.ticks else 0) {
      longest = section
    }
  }

  longest
}
