# Notes

## Open questions about the spec
- **Is the ready queue part of "admitting a start takes constant time"?** We take it that the whole of `dispatch` is: finding the earliest job, the ceiling test and making the frame. Releasing and finishing a job may take logarithmic time.
- **What becomes of a job that's late, or is released again before it has finished?** The spec is silent. Nothing is dropped or killed: every release runs to its end, and lateness is reported.
- **Has a job finished when all that it has left is to unlock?** We take it that it hasn't, so the jobs that it was blocking run first, and count toward its response. Say that its deadline is 10, it unlocks at tick 6, and a blocked job then runs for 5 ticks. It's reported as finishing at 11, and late. That only makes it late if one of those jobs is late too. The other choice is an action that unlocks and finishes in one step.
- **May a kernel allocate once it's running?** The spec is silent, and `dispatch` never does. But `release` can in a backlog, `lock` can when a need is taken a unit at a time, and both can in a copy of a kernel. The other choice is to declare limits on waiting releases and held locks, and refuse calls past them.
- **Should a fault end a simulation for good?** It only ends that call. If the caller carries on, the job is asked again for the action that was refused. But the release of an undeclared job is skipped, so the next `run` can return a report that shows no sign of it. The other choice is to repeat the fault on every later call.

## Rules that must always hold
1. A job that has started never waits for a resource. Whatever it declared is free when it asks.
2. Jobs leave the stack in the reverse of the order in which they entered it.
3. A job that was preempted finds every byte of its frame as it left it.
4. The stack never grows past the bound that's computed from the declarations.
5. The earliest deadline runs first, and only the ceiling test may hold it back.
6. Admitting a start takes the same time however many jobs and resources there are.
7. The blocking times and the deepest stack use that are reported are what really happened.

## Other rules that a user would notice
- Equal deadlines run in the order of their releases, and never preempt each other.
- Only the earliest waiting job is put to the ceiling test. While it's held back, no later one starts.
- A job that finishes exactly at its deadline isn't late. A deadline of 0 and a frame of 0 bytes are allowed.
- A job may lock a resource again while it holds some, up to its need in all. A lock of 0 units still has to be unlocked.
- A job is refused if it lists a resource twice, or needs more units than the resource has.
- An unlock lets a blocked job start at once, even if all that the holder has left to do is finish.
- In a simulation, a job that has started takes its actions at a tick, before that tick's releases arrive, until it computes for a tick or more or another job is due to start. No job starts until they all have, in the order in which the arrivals were listed.
- The clock stops at `max_ticks` (2^62 - 1), and the stack bound can't be more than 2^48 bytes. Going past either is refused.
