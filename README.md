# onestack

A simulated real-time kernel in which all jobs share one byte stack. It follows Baker's stack resource policy: the earliest deadline runs first, but a job's start is delayed until a ceiling test shows that its needs can be met. So a job that has started never waits for a resource, and nothing deadlocks. Given each job's timing, it can also tell whether a deadline can ever be missed.

Add it to your project with `stet add PATH/TO/THIS/FOLDER local/onestack`.

## Simulating a workload
Declare the resources and jobs, say when the jobs are released, and give a function that says what each does next.

```stet
import local/onestack { Action, Arrival, Declarations, Need, Simulation }

fn main() {
  var declared = Declarations.new()
  bus = declared.add_resource("bus", units: 1)
  needs = [Need { resource: bus, units: 1 }]
  motor = declared.add_job("motor", deadline: 10, frame_size: 32, needs: needs)
  log = declared.add_job("log", deadline: 100, frame_size: 160, needs: needs)

  // In the order of the jobs' declarations.
  scripts: List<List<Action>> = [
    [:lock(bus, 1), :compute(2), :unlock],
    [:compute(6), :lock(bus, 1), :compute(5), :unlock, :compute(3)],
  ]

  arrivals = [Arrival.periodic(motor, period: 10, until: 1000), Arrival.once(log, at: 0)]
  var simulation = Simulation.new(declared, arrivals)
  report = simulation.run((job, step, edit _) => scripts[Int(job)].get(step) else :finish)
  Console.print("{report}")
}
```
```text
job    deadline  runs  late  worst response  worst blocking  total blocking
motor        10   100     0               5               3               3
log         100     1     0              18               0               0
deepest stack use: 192 bytes, of a bound of 192
```

- The function's third argument is the job's frame, where it can keep its own state. As on a real stack, a new frame holds whatever earlier jobs left there.
- *Blocking* is the time that a release waits while a job with a later deadline runs. *Response* is the time from its release to its finish. An unmarked job whose last step is an unlock finishes after any jobs that it was blocking.
- A release is *overdue* if it was accepted, hasn't finished, and was due before the clock's present tick, whether it's running, preempted or waiting. Once it finishes, it's a late run instead.
- The *bound* is `declared.stack_bound`. It adds up the largest frame for each relative deadline, since jobs that share one can't preempt each other. Marking jobs as never preempted can lower it, as the next section shows.
- `run` goes on until every release has finished. To see them one at a time, call `next_run` instead.
- If a job breaks a rule, such as by locking more than it declared, the call fails with a `Fault` that says which job, when and why.
- A fault ends only that call, so you can call `run` or `next_run` again. A job whose action was refused is asked again for the same step. A release that was refused, as undeclared or too soon, is skipped, and counted as *refused*. A refused action isn't counted. If the clock has run out, the fault repeats.
- `simulation.report()` gives the results so far, also after a fault. Each job's has `overdue_releases` and `refused_releases`, and the report's `undeclared_releases` is the total for undeclared jobs. When printed, they follow the stack's line, as `motor: 1 overdue, 2 refused` for each job that has either, and then `undeclared jobs: 3 refused` if there were any.

demo/main.stet is a larger example. Build and run it with `stet build demo/main.stet -o tmp/demo && tmp/demo`.

## Saving stack with jobs that are never preempted
Mark a job with `never_preempted: true`, and nothing ever goes on top of its frame.

```stet
import local/onestack { Declarations }

fn main() {
  var declared = Declarations.new()
  _ = declared.add_job("motor", deadline: 10, frame_size: 32)
  _ = declared.add_job("radio", deadline: 50, frame_size: 96)
  _ = declared.add_job("log", deadline: 100, frame_size: 160, never_preempted: true)

  Console.print("{declared.stack_bound} bytes, and not 288")
}
```
```text
160 bytes, and not 288
```

A marked job starts as any other does, and may preempt an unmarked one. From then until it finishes, every waiting job fails the ceiling test, even after an unlock. Releases are still accepted, and wait their turn. So **it can block a more urgent job for its whole work**, which the check below takes into account.

The bound is the largest of these, in any order of declaration:
- the sum, over relative deadlines, of the largest unmarked frame with that deadline
- for each marked job, its own frame plus that sum over only the deadlines longer than its own

To keep the bound up to date, declaring a marked job visits each unmarked deadline, and declaring an unmarked job visits each marked one. With half of them marked, 1,000 jobs take about 1 ms to declare, and 100,000 take 4 s.

## Checking whether a deadline can ever be missed
A simulation shows one pattern of releases. To get an answer for every pattern, give each job its `Timing`.

```stet
import local/onestack { Analysis, Declarations, HoldLimit, Need, Timing }

fn main() {
  var declared = Declarations.new()
  bus = declared.add_resource("bus", units: 1)
  needs = [Need { resource: bus, units: 1 }]
  motor_timing = Timing { gap: 10, work: 2 }
  log_timing = Timing { gap: 1000, work: 14, holds: [HoldLimit { resource: bus, ticks: 5 }] }
  _ = declared.add_job("motor", deadline: 10, frame_size: 32, needs: needs, timing: motor_timing)
  _ = declared.add_job("log", deadline: 100, frame_size: 160, needs: needs, timing: log_timing)

  Console.print("{Analysis.of(declared)}")
}
```
```text
job    deadline  spare  response bound  window  demand  blocking  blocked by
motor        10      3               7      10       2         5  log on bus
log         100     66              34     100      34         0  nobody
verdict: safe
```

| Timing | What it is | What the kernel refuses |
|-|-|-|
| `gap` | The fewest ticks between releases, at least 1 | A release that's sooner after the last accepted one, as `:too_soon` |
| `work` | The most ticks that one run computes | Time passing beyond it, as `:beyond_work` |
| `holds` | For a resource that the job lists, the most ticks that it computes at a stretch while holding one or more units, nested locks included. One that's left out equals the work | Time passing beyond it, as `:beyond_hold` |

Time spent preempted counts toward neither work nor holds. In a simulation these refusals are faults, at the tick of the release or at which the job asks to compute. `add_job` refuses a hold that exceeds the work, is given twice, or is for a resource that the job doesn't list. A job without timing has no limits, and `Analysis.of` fails with a `MissingTiming` that names the first such job.

For a window of L ticks:
- *Demand* is the sum, over jobs with deadlines of at most L, of work × (1 + (L − deadline) ÷ gap, rounded down).
- *Blocking* is the longest hold, by a job whose deadline exceeds L, that can hold back a job whose deadline doesn't. It can if both need one or more units of that resource, and it has too few for both needs plus those of all unmarked jobs with longer deadlines than the holder's. The whole work of a marked job whose deadline exceeds L counts as such a hold, whatever it needs. Ties go to the job declared first, then to its whole work, then the resource declared first.
- *Spare* is L − demand − blocking, and may be negative.

A job's spare is the least of all windows at least as long as its deadline, and its row shows the shortest window that has it. Its *response bound* is its deadline minus its spare. To read the figures as values, use `analysis.jobs` or `analysis.job(id)`. There `blocker` names a hold that blocks. If it's a marked job's work that does, `blocker` is none, `marked_blocker` names the job, and the table says `log, never preempted`.

| `analysis.verdict` | When | Figures |
|-|-|-|
| `:overloaded` | The load, the exact sum of work/gap, exceeds 1 | no |
| `:safe` | No spare is negative, so no run is ever late | yes |
| `:may_be_late` | Some spare is negative | yes |
| `:undecided` | The set is past one of the limits below | no |

The check is undecided in three cases.
- There are more than 1,000 jobs, whatever their load.
- The busy period is longer than `max_ticks`. That's the time that it takes to catch up, if all jobs are released at once and then as often as they may be.
- It would take more than `max_steps`, which is 2.1 billion unless you pass another number to `Analysis.of`. Each try takes a step for each job, and at least 100, and looks at one window or two. **The limit that remains is a load at or very near 1,** with gaps that seldom line up. The more jobs there are, the sooner it comes: 1,000 jobs can be undecided at 99.99%, and two at 100%. Giving up takes about 10 s for 100 jobs or more, and less for fewer, in an optimized build.

The default is enough for 100 jobs with gaps and deadlines from 1,000 to 1,000,000 and a load of up to 99%. Their busy period is under 10^8 ticks, so it has under 10 million releases, and the windows have as many deadlines. Each try passes at least one of those, and 21 million tries are allowed. In practice it takes far fewer: the slowest of 300 such sets in test_programs/large_checks.stet takes about 1 ms.

Fast jobs can be mixed with slow ones, such as a sampler with hourly work. With gaps from 10 to 10^12, deadlines from a tenth of the gap to all of it and a load of up to 90%, drawn sets of 100 jobs take a few milliseconds, and those of 1,000 about 0.1 s. That's measured, and not proved.

## Driving the kernel yourself
```stet
import local/onestack { Declarations, Kernel }

fn main() {
  var declared = Declarations.new()
  slow = declared.add_job("slow", deadline: 100, frame_size: 4)
  fast = declared.add_job("fast", deadline: 10, frame_size: 2)

  var kernel = Kernel.new(declared)
  kernel.release(slow)
  kernel.dispatch()
  kernel.frame().fill(7)

  kernel.release(fast)
  kernel.dispatch()  // fast preempts slow.
  kernel.frame().fill(9)
  kernel.advance(3)
  kernel.finish()

  kernel.dispatch()  // slow resumes.
  Console.print("{kernel.frame().map(byte => Int(byte))} at tick {kernel.now}")
}
```
```text
[7, 7, 7, 7] at tick 3
```

| Call | What it does | Time |
|-|-|-|
| `release(job)` | Asks for one run of the job, by its deadline from now | logarithmic |
| `dispatch()` | Starts a job if one is due, and returns the job that's to run | constant |
| `advance(ticks)` | Lets time pass | constant |
| `overrun(ticks)` | Says whether that many ticks would break the running job's work or a hold | constant |
| `frame()` | The running job's bytes, to read or write | constant |
| `lock(resource, units)` | Takes units, up to the job's declared need | logarithmic |
| `unlock()` | Undoes the job's latest lock | constant |
| `finish()` | Ends the job, and returns its times, with how long it was blocked | logarithmic |

Call `dispatch` after a release, an unlock or a finish. While a start is due, `advance`, `lock`, `unlock` and `finish` fail with `:start_due`. A call that's refused changes nothing.

A kernel takes its memory when it's made: the stack, about 36 words for each job, 4 more if it's marked, 6 for each need, and 2 for each pair of a job and a resource, or 3 if the job has timing. If the machine doesn't have that much, the program stops. A kernel only asks for more if there are more waiting releases than jobs, or more locks held than needs declared, not counting needs of 0 units. A need of several units counts once, so locking them one at a time can allocate. A copy of a kernel doesn't get that spare room, and grows as it's used.

## What's proved
These hold for any declarations, and any sequence of calls on a `Kernel`, as long as memory doesn't run out.
- **A started job never waits.** When the running job asks for units within its declared need, and no start is due, `lock` returns, succeeds and takes them from units that were free.
- **An unlock undoes the latest lock,** even one of 0 units, and gives back just what that took. It succeeds whenever the running job holds a lock and no start is due. A job can't finish while it holds one.
- **Jobs leave in reverse order.** `finish` removes the newest frame and no other, and no other call removes any.
- **Preemption leaves a frame intact.** Whatever is called or written while a job is preempted, it's the same job with the same bytes when it's back on top (proved.stet).
- **Once a marked job has started, no other job starts until it finishes.** It's still the running job after any call but `finish`.
- **The stack stays within the bound.** It has exactly `stack_bound` bytes, and every start finds room for its whole frame. The bound is exactly the largest of the sums that are described above.
- **The earliest deadline starts first,** and of equal ones, the first to be released. `dispatch` starts that job exactly when its deadline is earlier than every started job's and it passes the ceiling test. That test is the policy's and no stricter: no marked job may be running, and the free units have to meet the needs of the job, and of every job whose relative deadline is as short. So the processor is never idle while a job waits.
- **A run's blocking time is exact.** It's the number of ticks since its release in which a job with a later deadline ran. Nobody is blocked unless the running job holds a lock or is marked.
- **The deepest stack use is exact.** It's the most that the started jobs' declared frames have added up to at one time.
- **A job is kept to its timing.** A declared job's release is refused exactly when it's within the gap. When no start is due and the clock has room, `advance` is refused exactly when it would go past the running job's work or one of its holds. Only the time that a job spends on top counts.
- **No run's response exceeds its job's response bound,** however the kernel is driven, so a safe set is never late (proved.stet). This relies on the kernel refusing whatever breaks a job's timing, and on only `advance` taking ticks. On real hardware, count the kernel's own time in each job's work and holds.
- **The check's figures are as they're defined above,** over windows of every length that an Int holds. The hold or marked job that's named fits the definition of blocking, and is that long. Which is named in a tie is only tested. The verdict follows from the figures, and for up to 1,000 jobs it's `:overloaded` exactly when the load exceeds 1. The definitions are cautious: a hold that's named might never really block, and a `:may_be_late` set might never be late.
- **The check always ends and never panics,** and is refused exactly when some job has no timing. That it decides anything, and isn't just `:undecided`, is only tested.
- **No accepted release is lost, and a call that's refused changes nothing.** A release stays in the queue until it starts.
- **Declaring and scheduling never hang or panic.** That covers `add_resource`, `add_job`, `Kernel.new`, `release`, `dispatch`, `advance`, `lock`, `unlock` and `finish`, given numbers in their ranges and fewer than 2^63 releases and needs. `dispatch` never allocates or frees either.
- **Declarations are recorded as they're given.** A job is only refused for a need that's undeclared, repeated or too large, for a hold that's too long, repeated or not of a listed resource, or if the bound would pass its limit.

The proofs stop at `Kernel`, `Declarations` and `Analysis.of`. They say nothing about `Simulation`, its `Report` or any printed text, or that a release will ever start or finish, which is up to the caller and the jobs that run before it.

## What's only tested
- **A program that uses the package can be released.** Its release proves some of the package's claims again, so test/callers.sh adds the package to a new project. There it releases and runs each example on this page, and the programs in test_programs/callers/, one of which uses every public function.
- **A start takes constant time.** test/constant_time.sh counts the instructions that `dispatch` runs on each of its paths, in an unoptimized build. They have to be the same whether there are 2, 30 or 1,000 each of nested jobs, waiting releases, resources, locks and bytes in a frame, or of finished marked jobs that blocked a release which still waits. The script needs valgrind, and is skipped without it. The compiler also checks that `dispatch` leaves the queue's upkeep to the next release or finish.
- **Keeping to work and holds takes constant time.** The same script counts a lock, each timing path of `advance` and an unlock, with 2, 30 or 1,000 each of nested jobs and locks.
- **The check decides what it promises to, within seconds.** test/large_checks.sh runs 301 sets of 100 jobs at a load of about 99%, 4,206 of 3 to 1,000 jobs that mix fast and slow ones, two of 1,000 jobs with 100 resources, and three that it has to give up on.
- **The check is compared with a model that tries every window.** Besides what's proved, that checks who's named when holds tie. Examples check which job a `MissingTiming` names, and the table's text.
- **The blocking can really happen,** if there's one resource, no need is for more than a unit and no deadlines tie. A kernel tries every way of stacking the jobs of drawn sets, and the longest blocking that it finds is the check's.
- **A kernel takes its memory when it's made.** Tests go right up to both of the limits above, and see that nothing is allocated.
- **The kernel is compared with a slow model of the policy,** call by call. Besides what's proved, that checks which reason a refusal gives, and that no release is blocked by more than one critical section.
- **The simulator is compared with a model that visits every tick.** That checks the order of events within a tick, each run, the report's totals after each run, and where a fault stops it.
- **Every report counts each release once,** as a run, as overdue or as refused, unless it's unfinished and its deadline hasn't passed. Drawn workloads carry on after every fault, and each report is compared with what became of each arrival. Another test takes a report after each run of a backlog of 100,000, which would be far too slow if a report visited every waiting release.
- The report's text and times near the clock's limit have examples worked by hand. Random workloads that pass Baker's schedulability test miss no deadline.

Nothing else checks the calls' times in the table above, or the numbers of words that a kernel takes. bench/main.stet times a start, with a reading of the clock, at about 35 ns for both 10 and 1,000 waiting jobs. For 100,000, whose tables outgrow the cache, it's 110 ns.

## What's checked at run time
A number that's out of its range, such as a negative size or time, a gap of 0 or a period of 0 in `Arrival.periodic`, panics at the call. So does an undeclared id that's given to `free_units` or `Report.job`. Ids are only numbers, so use them with the declarations that they came from.
