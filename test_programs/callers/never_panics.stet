// A caller whose own claims rest on the package's, so that its release has to prove those too.

import onestack { Analysis, Declarations, JobId, Kernel, Need, ResourceId, Timing }

fn declare() -> Declarations {
  claim never panics

  var declared = Declarations.new()
  needs = [Need { resource: declared.add_resource("bus") }]
  _ = declared.add_job("motor", 10, 32, needs, Timing { gap: 10, work: 2 })
  declared
}

fn is_safe(declared: Declarations) -> Bool {
  claim never panics
  claim terminates

  Analysis.of(declared).verdict is :safe
}

fn is_on_time(edit kernel: Kernel) -> Bool {
  claim never panics

  kernel.dispatch()
  kernel.lock(ResourceId(0))
  kernel.advance(2)
  kernel.unlock()
  not kernel.finish().is_late()
}

fn main() -> u8 {
  var kernel = Kernel.new(declare())
  kernel.release(JobId(0))
  if is_safe(kernel.declared) and is_on_time(edit kernel) { 0 } else { 1 }
}
