// Rules that no one method can state, such as one about many calls. Users can't import this file.

import ./core/declarations { JobId, ResourceId }
import ./core/kernel { Kernel }
import ./core/ticks { Ticks }

// Every way to change a kernel. `overwrite` stands for any edit of the running job's frame.
pub type Call =
  | release(JobId)
  | dispatch
  | advance(Ticks)
  | lock(ResourceId, Size)
  | unlock
  | overwrite(List<u8>)
  | finish

// The running job can reach a frame of exactly the size that it declared.
pub proof fn frame_is_whole(kernel: Kernel) {
  claim if kernel.running() is some(job) {
    kernel.frame().size == kernel.declared.jobs[Int(job)].frame_size
  }
}

// Lets the running job be preempted, and then makes any calls at all until it's back on top. It
// can't leave the stack before the jobs that entered after it, and it finds its frame intact.
pub fn preempt(edit kernel: Kernel, calls: [Call]) {
  require kernel.depth() > 0
  claim kernel.depth() >= (old kernel).depth()
  claim if kernel.depth() == (old kernel).depth() {
    kernel.running() == (old kernel).running() and kernel.frame() == (old kernel).frame()
  }

  depth = kernel.depth()
  kernel.dispatch()
  for call in calls {
    invariant kernel.keeps_frames_of(old kernel, depth)

    if kernel.depth() == depth { return }
    make(edit kernel, call) catch _ {}  // The rule holds of refused calls too.
  }
}

fn make(edit kernel: Kernel, call: Call) {
  claim kernel.keeps_frames_of(old kernel, (old kernel).depth() - 1)

  match call {
    :release(job) => kernel.release(job)
    :dispatch => kernel.dispatch()
    :advance(ticks) => kernel.advance(ticks)
    :lock(resource, units) => kernel.lock(resource, units)
    :unlock => kernel.unlock()
    :overwrite(bytes) => if bytes.size == kernel.frame().size { kernel.frame().copy_from(bytes) }
    :finish => kernel.finish()
  }
}
