// What a firmware author says about a system before it runs, and what follows from that.

// The most that lets a time and a relative deadline be added without overflow.
pub const max_ticks = (1 << 62) - 1

// A time, or a length of time, in whatever unit the caller likes.
pub type Ticks = Int where 0 <= it <= max_ticks

// Jobs are numbered from 0, in the order in which they were declared.
pub type JobId = distinct Int

// The deadline is relative to each release. It's also the job's preemption level, since a job can
// only preempt one whose relative deadline is longer.
pub data Job { name: Text, deadline: Ticks, frame_size: Size }

pub type Declarations {
  pub readonly jobs: List<Job> = [],
  // The largest frame for each relative deadline. Jobs that share a deadline can't preempt each
  // other, so only one of them is ever on the stack.
  largest_frames: Map<Ticks, Size> = Map(),
  // The most bytes that the shared stack can ever need.
  pub readonly stack_bound: Size = 0,
}

pub type DeclarationError = stack_too_large

DeclarationError is Shown {
  fn text(self) -> Text {
    match self {
      :stack_too_large => "the frames add up to more bytes than can be addressed"
    }
  }
}

// No list can be longer than this.
const max_stack_size = 1 << 48

pub fn Declarations.new() -> Declarations { Declarations {} }

// Declares a job that has to finish within `deadline` ticks of each release, and that uses
// `frame_size` bytes of the stack from its start to its finish.
pub fn Declarations.add_job(edit self, name: Str, deadline: Ticks, frame_size: Size) -> JobId
    fails DeclarationError {
  largest = @largest_frames.get(deadline) else 0
  growth = max(frame_size - largest, 0)
  if growth > max_stack_size - @stack_bound { fail :stack_too_large }

  @largest_frames[deadline] = largest + growth
  @stack_bound += growth
  @jobs.push(Job { name, deadline, frame_size })
  JobId(@jobs.size - 1)
}
