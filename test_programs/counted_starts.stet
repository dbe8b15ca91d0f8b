// Takes `dispatch` down each of its paths, in a system whose every dimension is the size that's
// given. test/constant_time.sh counts the instructions that run inside `counted_dispatch`.

import onestack { Declarations, JobId, Kernel, Need, ResourceId }

fn counted_dispatch(edit kernel: Kernel, expected: JobId?) {
  if kernel.dispatch() != expected { panic("dispatch took another path") }
}

fn main() {
  [argument] = Env.args() else panic("give a size")
  size = Size(argument.to_int() else panic("the size has to be a number"))

  // Each of these jobs can preempt those before it. It has a mutex of its own, and a need of the
  // pool that gives the pool's ceiling another step.
  var declared = Declarations.new()
  pool = declared.add_resource("pool", size)
  mutexes = List.filled_by(size, _ => declared.add_resource("mutex"))
  nested = List.filled_by(size, i => {
    needs = [Need { resource: mutexes[i] }, Need { resource: pool, units: size - i }]
    declared.add_job("nested", 10 + size - i, size, needs)
  })

  rival = declared.add_job("rival", 2, size, [Need { resource: mutexes[size - 1] }])
  urgent = declared.add_job("urgent", 1, size)
  var kernel = Kernel.new(declared)

  // There's nothing to do, and then a start on the empty stack, which leaves a backlog.
  counted_dispatch(edit kernel, none)
  for _ in 0..=size { kernel.release(nested[0]) }
  counted_dispatch(edit kernel, nested[0])

  for i, job in nested {
    if i > 0 { kernel.release(job) }
    kernel.dispatch()
    kernel.lock(mutexes[i])
  }

  // A start on top of them all, a call straight after it, and one that finds only later deadlines.
  top = nested[size - 1]
  kernel.release(urgent)
  counted_dispatch(edit kernel, urgent)
  counted_dispatch(edit kernel, urgent)
  kernel.finish()
  counted_dispatch(edit kernel, top)

  // A start that the ceiling holds back, and then lets go.
  kernel.release(rival)
  counted_dispatch(edit kernel, top)
  kernel.advance(1)
  kernel.unlock()
  counted_dispatch(edit kernel, rival)

  start_marked_jobs(size)
}

// Each marked job blocks two releases of the next. One is left waiting, so every run is remembered.
fn start_marked_jobs(size: Size) {
  var declared = Declarations.new()
  marked = List.filled_by(
    size + 1,
    i => declared.add_job("marked", 10 + size - i, size, never_preempted: true),
  )
  urgent = declared.add_job("urgent", 1, size)
  var kernel = Kernel.new(declared)
  kernel.release(marked[0])
  for next in marked[1..] {
    kernel.dispatch()
    for _ in 0..2 { kernel.release(next) }
    kernel.finish()
  }

  // A marked job's start, a start that it holds back, and the same once it has finished.
  counted_dispatch(edit kernel, marked[size])
  kernel.release(urgent)
  counted_dispatch(edit kernel, marked[size])
  kernel.advance(1)
  kernel.finish()
  counted_dispatch(edit kernel, urgent)
}
