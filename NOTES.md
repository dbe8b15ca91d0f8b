# Notes

## Open questions about the spec
- **Is the ready queue part of "admitting a start takes constant time"?** We take it that the whole of `dispatch` is: finding the earliest job, the ceiling test and making the frame. Releasing and finishing a job may take logarithmic time.
- **What becomes of a job that's late, or is released again before it has finished?** The spec is silent. Nothing is dropped or killed: every release runs to its end, and lateness is reported.

## Rules that must always hold
1. A job that has started never waits for a resource. Whatever it declared is free when it asks.
2. Jobs leave the stack in the reverse of the order in which they entered it.
3. A job that was preempted finds every byte of its frame as it left it.
4. The stack never grows past the bound that's computed from the declarations.
5. The earliest deadline runs first, and only the ceiling test may hold it back.
6. Admitting a start takes the same time however many jobs and resources there are.
7. The blocking times and the deepest stack use that are reported are what really happened.
