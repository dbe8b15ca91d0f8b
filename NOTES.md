# Notes

## Open questions about the spec
- **May a report gain fields?** Existing programs have to build unchanged, but a report can't print its overdue and refused releases unless it holds them. The new fields of `Report` and `JobReport` have defaults, so code that builds or reads those records is unaffected. Only a pattern that lists every field of one, with no `..`, stops compiling until it has the `..`.

## Rules that must always hold
1. A job that has started never waits for a resource. Whatever it declared is free when it asks.
2. Jobs leave the stack in the reverse of the order in which they entered it.
3. A job that was preempted finds every byte of its frame as it left it.
4. The stack never grows past the bound that's computed from the declarations.
5. The earliest deadline runs first, and only the ceiling test may hold it back. Every waiting job fails that test while a marked job, one that's never preempted, is running.
6. Admitting a start takes the same time however many jobs and resources there are. That covers the whole of `dispatch`: finding the earliest job, the ceiling test and making the frame.
7. The blocking times and the deepest stack use that are reported are what really happened.
8. However the kernel is driven, no run's response exceeds its job's response bound, so a safe set is never late.
9. Every kernel call keeps the time that README.md gives it, and a refused call changes nothing.
10. The check always ends, and never panics. It decides 100 jobs within seconds, if their gaps and deadlines are from 1,000 to 1,000,000 and their load is at most 99%. At the default limit it also decides up to 1,000 jobs within seconds, if their gaps are from 10 to 10^12, each deadline is from a tenth of its gap to all of it, and their load is at most 90%.
11. Once a marked job has started, no other job starts until it finishes.
12. Marks cost nothing unless they're used: declarations with no marked job give the same answers as they did before there were marks, as fast.
13. A program that imports the package, and uses any part of it correctly, can be released.
14. In any report, each release that has arrived is counted once, as a run, as overdue or as refused, unless it's unfinished and its deadline hasn't passed.

## Other rules that a user would notice
- Equal deadlines run in the order of their releases, and never preempt each other.
- Only the earliest waiting job is put to the ceiling test. While it's held back, no later one starts.
- A job that finishes exactly at its deadline isn't late. A deadline of 0 and a frame of 0 bytes are allowed.
- A job may lock a resource again while it holds some, up to its need in all. A lock of 0 units still has to be unlocked.
- A job is refused if it lists a resource twice, or needs more units than the resource has.
- An unlock isn't a finish. Unless the holder is marked, it lets a blocked job start at once, even if all that the holder has left to do is finish, and that job's time counts toward the holder's response.
- Late and overlapping releases run to their end. Nothing is dropped or killed, and lateness is reported.
- A running kernel may allocate, within the limits that README.md gives.
- A fault ends only the call that it happens in, and the simulation can carry on.
- In a simulation, a job that has started takes its actions at a tick, before that tick's releases arrive, until it computes for a tick or more or another job is due to start. No job starts until they all have, in the order in which the arrivals were listed.
- A report counts a release only once it has arrived. So after a run or a fault, it may not yet count those of the present tick, even one that will be refused.
- The clock stops at `max_ticks` (2^62 - 1), and the stack bound can't be more than 2^48 bytes. Going past either is refused.
- A job with timing is refused a release that's sooner than its gap after its last accepted one, and time can't pass beyond its work or any of its holds. The other reasons come first, then work, then hold.
- Work and holds may be 0. A job may give a hold for a resource that it lists with 0 units, though a lock of 0 units never starts or prolongs a hold.
- A bad need or too large a stack is reported before a bad hold. Of several bad holds, the first is reported.
- In a simulation, the whole of a `compute` is put to the job's work and holds when it's asked for. One that breaks them and would also pass the clock's limit faults then, for the clock.
- A marked job's whole work counts as blocking, in every window that's shorter than its deadline. Marking a job can therefore turn a safe set into one that may be late.
- A marked job whose work blocks is named separately from a hold that blocks: in `marked_blocker`, and `blocker` is then none.
- The check names the first job without timing even if the set is overloaded, or too large to decide.
- A change may add reasons to `Refusal` and `DeclarationError`. A caller that lists every reason then has to list the new ones.
