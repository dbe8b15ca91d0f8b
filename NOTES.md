# Notes

## Rules that must always hold
1. A job that has started never waits for a resource. Whatever it declared is free when it asks.
2. Jobs leave the stack in the reverse of the order in which they entered it.
3. A job that was preempted finds every byte of its frame as it left it.
4. The stack never grows past the bound that's computed from the declarations.
5. The earliest deadline runs first. Only the ceiling test or a marked job may hold it back, and no later deadline starts meanwhile. Once a marked job has started, no other job starts until it finishes.
6. Every kernel call keeps the time that README.md gives it. For `dispatch` that's the same however many jobs and resources there are, and covers finding the earliest job, the ceiling test and making the frame.
7. A kernel call that's refused changes nothing.
8. What's reported is what really happened, including the blocking times and the deepest stack use. In any report, each release that has arrived is counted once, as a run, as overdue or as refused, unless it's unfinished and its deadline hasn't passed.
9. However the kernel is driven, no run's response exceeds its job's response bound, so a safe set is never late.
10. The check always ends, and never panics. It decides 100 jobs within seconds, if their gaps and deadlines are from 1,000 to 1,000,000 and their load is at most 99%. At the default limit it also decides up to 1,000 jobs within seconds, if their gaps are from 10 to 10^12, each deadline is from a tenth of its gap to all of it, and their load is at most 90%.
11. A program that imports the package, and uses any part of it correctly, can be released.

## Other rules that a user would notice
- A deadline, a frame's size, a work and a hold may each be 0.
- The clock stops at `max_ticks` (2^62 - 1), and the stack bound can't be more than 2^48 bytes. Going past either is refused.
- `add_job` reports a bad need first, then too large a stack, and then the first bad hold in the order given.
- A job's need of a resource that it doesn't list is 0, and its hold is its work, even if the resource was declared later. A job without timing has a `gap` of 0 and a `work` of `max_ticks`.
- A job may lock a resource again while it holds some, up to its need in all.
- A job may give a hold for a resource that it lists with 0 units, though a lock of 0 units never starts or prolongs a hold.
- `advance` reports a start that's due first, then the clock's limit, then work, and then hold.
- Late and overlapping releases run to their end. Nothing is dropped or killed, and lateness is reported. A job that finishes exactly at its deadline isn't late.
- In a simulation, a job that has started takes its actions at a tick, before that tick's releases arrive, until it computes for a tick or more or another job is due to start. No job starts until they all have, in the order in which the arrivals were listed.
- In a simulation, the whole of a `compute` is put to the job's work and holds when it's asked for. One that breaks them and would also pass the clock's limit faults then, for the clock.
- A report counts a release only once it has arrived. So after a run or a fault, it may not yet count those of the present tick, even one that will be refused.
- The check names the first job without timing even if the set is overloaded, or too large to decide.
- A change may add reasons to `Refusal` and `DeclarationError`, and fields that have defaults to `Report` and `JobReport`. A caller that lists every reason, or every field in a pattern with no `..`, then has to list the new ones.
