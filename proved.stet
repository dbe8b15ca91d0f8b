// Rules that no one method can state, such as one about many calls. Users can't import this file.

import ./analysis/analysis { Analysis }
import ./analysis/definitions { spare_in }
import ./core/declarations { Declarations, JobId, ResourceId }
import ./core/kernel {
  Busy, Kernel, Refusal, Run, advance_on_course, busy_from_now, dispatch_on_course,
  finish_on_course, has_urgent_run, is_on_course, is_timed, lock_on_course, release_on_course,
  starts_on_course,
}
import ./core/ticks { Ticks }

// Every way to change a kernel. `overwrite` stands for any edit of the running job's frame.
pub type Call =
  | release(JobId)
  | dispatch
  | advance(Ticks)
  | lock(ResourceId, Size)
  | unlock
  | overwrite(List<u8>)
  | finish

// The running job can reach a frame of exactly the size that it declared.
pub proof fn frame_is_whole(kernel: Kernel) {
  claim if kernel.running() is some(job) {
    kernel.frame().size == kernel.declared.jobs[Int(job)].frame_size
  }
}

// Lets the running job be preempted, and then makes any calls at all until it's back on top. It
// can't leave the stack before the jobs that entered after it, and it finds its frame intact.
pub fn preempt(edit kernel: Kernel, calls: [Call]) {
  require kernel.depth() > 0
  claim kernel.depth() >= (old kernel).depth()
  claim if kernel.depth() == (old kernel).depth() {
    kernel.running() == (old kernel).running() and kernel.frame() == (old kernel).frame()
  }

  depth = kernel.depth()
  kernel.dispatch()
  for call in calls {
    invariant kernel.keeps_frames_of(old kernel, depth)

    if kernel.depth() == depth { return }
    make(edit kernel, call) catch _ {}  // The rule holds of refused calls too.
  }
}

fn make(edit kernel: Kernel, call: Call) {
  claim kernel.keeps_frames_of(old kernel, (old kernel).depth() - 1)

  match call {
    :release(job) => kernel.release(job)
    :dispatch => kernel.dispatch()
    :advance(ticks) => kernel.advance(ticks)
    :lock(resource, units) => kernel.lock(resource, units)
    :unlock => kernel.unlock()
    :overwrite(bytes) => if bytes.size == kernel.frame().size { kernel.frame().copy_from(bytes) }
    :finish => kernel.finish()
  }
}

// Makes any calls at all on a new kernel, and returns the runs that finish. No response exceeds the
// bound that the check gives, so a safe set is never late. The claim is about the runs that are due
// at `deadline`, which can be any time, so it covers them all.
pub fn drive(declared: Declarations, calls: [Call], deadline: Int) -> List<Run> {
  require declared.jobs.all(job => job.has_timing())
  claim every max_steps: Int {
    if Analysis.of(declared, max_steps) returns analysis
        and analysis.verdict is :safe | :may_be_late {
      every run in result {
        if run.deadline == deadline {
          run.response_time() <= analysis.jobs[Int(run.job)].response_bound
            and not (analysis.verdict is :safe and run.is_late())
        }
      }
    }
  }

  var kernel = Kernel.new(declared), runs = List<Run>()
  var busy: ProofOnly<Busy> = proof_only(busy_from_now(kernel, deadline))
  for call in calls {
    invariant identical(kernel.declared, declared) and busy.deadline == deadline
    invariant not has_urgent_run(kernel, deadline) or is_on_course(kernel, busy)
    invariant every run in runs { run.deadline != deadline or has_some_spare(run, declared) }

    prove if not has_urgent_run(kernel, deadline) {
      is_on_course(kernel, busy_from_now(kernel, deadline))
    } by {
      starts_on_course(kernel, deadline)
    }

    busy = proof_only(
      if has_urgent_run(kernel, deadline) { busy } else { busy_from_now(kernel, deadline) }
    )
    finished = make_on_course(edit kernel, call, busy) catch _ { continue }
    if finished is some(run) { runs.push(run) }
  }

  runs
}

fn make_on_course(edit kernel: Kernel, call: Call, busy: ProofOnly<Busy>) -> Run? fails Refusal {
  proved require is_on_course(kernel, busy), is_timed(kernel.declared)
  claim identical(kernel.declared, (old kernel).declared)
  claim not has_urgent_run(kernel, busy.deadline) or is_on_course(kernel, busy)
  claim if succeeds and result is some(run) and run.deadline == busy.deadline {
    has_some_spare(run, kernel.declared)
  }

  match call {
    :release(job) => release_on_course(edit kernel, job, busy)
    :dispatch => dispatch_on_course(edit kernel, busy)
    :advance(ticks) => advance_on_course(edit kernel, ticks, busy)
    :lock(resource, units) => lock_on_course(edit kernel, resource, units, busy)
    :unlock => kernel.unlock()
    :overwrite(bytes) => if bytes.size == kernel.frame().size { kernel.frame().copy_from(bytes) }
    :finish => return finish_on_course(edit kernel, busy)
  }

  none
}

// The run finished with the spare of some window that's at least as long as its job's deadline.
spec fn has_some_spare(run: Run, declared: Declarations) -> Bool {
  declared.jobs.get(Int(run.job)) is some(job)
    and 0 <= run.released == run.deadline - job.deadline
    and any length: Int {
      length >= job.deadline and run.finished <= run.deadline - spare_in(declared, length)
    }
}
