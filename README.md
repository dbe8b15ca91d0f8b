# onestack

onestack is a simulated real-time kernel for controllers that have no room for a stack per task. You declare your jobs and the resources that they share, and it runs them all on one byte stack. It tells you how much stack they need, how long each one waits, and whether a deadline can ever be missed.

It follows Baker's stack resource policy. The earliest deadline runs first, but a job's start is delayed until a *ceiling test* shows that its needs can be met. So a job that has started never waits for a resource, and nothing deadlocks.

## Simulating a workload
Add the package to your project with `stet add PATH/TO/THIS/FOLDER local/onestack`. Put this program in src/main.stet, and run it with `stet run src/main.stet`. It declares a bus and two jobs, says when the jobs are released, and gives a function that says what each does next.

```stet
import local/onestack { Action, Arrival, Declarations, Need, Simulation }

fn main() {
  var declared = Declarations.new()
  bus = declared.add_resource("bus", units: 1)
  needs = [Need { resource: bus, units: 1 }]
  motor = declared.add_job("motor", deadline: 10, frame_size: 32, needs: needs)
  log = declared.add_job("log", deadline: 100, frame_size: 160, needs: needs)

  // In the order of the jobs' declarations.
  scripts: List<List<Action>> = [
    [:lock(bus, 1), :compute(2), :unlock],
    [:compute(6), :lock(bus, 1), :compute(5), :unlock, :compute(3)],
  ]

  arrivals = [Arrival.periodic(motor, period: 10, until: 1000), Arrival.once(log, at: 0)]
  var simulation = Simulation.new(declared, arrivals)
  report = simulation.run((job, step, edit _) => scripts[Int(job)].get(step) else :finish)
  Console.print("{report}")
}
```
```text
job    deadline  runs  late  worst response  worst blocking  total blocking
motor        10   100     0               5               3               3
log         100     1     0              18               0               0
deepest stack use: 192 bytes, of a bound of 192
```

Time is counted in ticks, which can be any unit that you like. A *release* asks for one run of a job, and the job's deadline counts from then. A run's *response* is the time from its release to its finish. Its *blocking* is the time that it waits while a job with a later deadline runs. The *bound* is the most stack that these jobs could ever need.

If a job breaks a rule, such as by locking more than it declared, `run` fails with a `Fault` that says which job, when and why.

demo/main.stet is a larger example. In this folder, run it with `stet run demo/main.stet`.

The package can also [check deadlines](#checking-whether-a-deadline-can-ever-be-missed) for every pattern of releases, [save stack](#saving-stack-with-marked-jobs) with jobs that you *mark* as never preempted, and let you [drive the kernel yourself](#driving-the-kernel-yourself). Its [fine points](#fine-points) and [limits](#limits) come after those.

## What's proved
These hold for any declarations and any sequence of calls on a `Kernel`, as long as memory doesn't run out.

- **A started job never waits.** If no other job is due to start, it gets any units that it asks for within its declared need. An unlock gives back just what its latest lock took, and it can't finish until it has undone every lock.
- **Jobs leave the stack in reverse order,** and a job that was preempted finds every byte of its frame as it left it.
- **The stack stays within the bound,** which is exactly the one that's [described below](#saving-stack-with-marked-jobs).
- **The earliest deadline starts first,** and of equal ones, the first to be released. It starts exactly when its deadline is earlier than every started job's and it passes the ceiling test. The processor is never idle while a job waits.
- **Once a marked job has started, no other job starts until it finishes.**
- **The kernel's blocking times and deepest stack use are exact.** Nobody is blocked unless the running job holds a lock or is marked.
- **No accepted release is lost, and a call that's refused changes nothing.**
- **Declarations are recorded as they're given, and a job is kept to its timing.** A job is only refused for a bad need, a bad hold or too large a stack. Its timing only refuses a release that's within its gap, or time that would pass its work or a hold.
- **No run's response exceeds the bound that the deadline check gives,** so a set that it calls safe is never late.
- **The check's figures and verdict are [as they're defined](#the-checks-figures).** It's refused exactly when some job has no timing.
- **Declaring, scheduling and checking never hang or panic,** given numbers in their ranges and fewer than 2^63 releases and needs. `dispatch` never allocates or frees either.

The proofs stop at `Declarations`, `Kernel` and `Analysis.of`. They don't say that a release will ever start or finish, which is up to the caller and the jobs that run before it.

## What's only tested
- **The simulator and its reports are right.** They're compared with a model that visits every tick. Other tests carry on after every fault, and see that each report counts each release once and stays cheap with a backlog of 100,000. Drawn workloads that pass Baker's schedulability test miss no deadline.
- **A refusal gives the right reason, and no release is blocked by more than one critical section.** The kernel is compared with a slow model of the policy, call by call.
- **A start takes constant time, and so does keeping a job to its timing.** A script counts their instructions in systems of size 2, 30 and 1,000. It needs valgrind, and is skipped without it.
- **The check reaches a verdict within seconds** on the sets that [its limits](#limits-of-the-check) promise. The proofs would allow it to be undecided.
- **The check names the right job** when blockers tie, or when timing is missing. It's compared with a model that tries every window, and with examples.
- **The blocking that the check gives can really happen,** if there's one resource, no need is for more than a unit and no deadlines tie.
- **A kernel takes its memory when it's made,** within [its limits](#limits-of-the-kernel).
- **A program that uses the package can be released.** A script releases and runs each example on this page, and a program that uses every public function.
- **Printed text, and times near the clock's limit,** match examples that were worked by hand.

Nothing checks the other calls' times, or the numbers of words that a kernel takes.

## Checking whether a deadline can ever be missed
A simulation shows one pattern of releases. To get an answer for every pattern, give each job its `Timing`, and call `Analysis.of`.

```stet
import local/onestack { Analysis, Declarations, HoldLimit, Need, Timing }

fn main() {
  var declared = Declarations.new()
  bus = declared.add_resource("bus", units: 1)
  needs = [Need { resource: bus, units: 1 }]
  motor_timing = Timing { gap: 10, work: 2 }
  log_timing = Timing { gap: 1000, work: 14, holds: [HoldLimit { resource: bus, ticks: 5 }] }
  _ = declared.add_job("motor", deadline: 10, frame_size: 32, needs: needs, timing: motor_timing)
  _ = declared.add_job("log", deadline: 100, frame_size: 160, needs: needs, timing: log_timing)

  Console.print("{Analysis.of(declared)}")
}
```
```text
job    deadline  spare  response bound  window  demand  blocking  blocked by
motor        10      3               7      10       2         5  log on bus
log         100     66              34     100      34         0  nobody
verdict: safe
```

No run of a job takes longer than its *response bound*, and its *spare* is how far that is inside its deadline. The kernel keeps each job to the three parts of its timing, and a job without timing has no such limits.

| Timing | What it is | What the kernel refuses |
|-|-|-|
| `gap` | The fewest ticks between releases, at least 1 | A release that's sooner after the last accepted one, as `:too_soon` |
| `work` | The most ticks that one run computes | Time passing beyond it, as `:beyond_work` |
| `holds` | For each resource, the most ticks that the job computes at a stretch while it has any units. One that's left out equals the work | Time passing beyond it, as `:beyond_hold` |

The check gives one of four verdicts. If a job has no timing, it fails instead with a `MissingTiming` that names the first such job.

| `analysis.verdict` | When | Figures |
|-|-|-|
| `:safe` | No spare is negative, so no run is ever late | yes |
| `:may_be_late` | Some spare is negative | yes |
| `:overloaded` | The *load*, which is the exact sum of work/gap, exceeds 1 | no |
| `:undecided` | The set is past one of [the check's limits](#limits-of-the-check) | no |

## Saving stack with marked jobs
The bound, `declared.stack_bound`, adds up the largest frame for each deadline, since jobs that share a deadline can't preempt each other. To lower it, mark a job with `never_preempted: true`. Nothing ever goes on top of that job's frame.

```stet
import local/onestack { Declarations }

fn main() {
  var declared = Declarations.new()
  _ = declared.add_job("motor", deadline: 10, frame_size: 32)
  _ = declared.add_job("radio", deadline: 50, frame_size: 96)
  _ = declared.add_job("log", deadline: 100, frame_size: 160, never_preempted: true)

  Console.print("{declared.stack_bound} bytes, and not 288")
}
```
```text
160 bytes, and not 288
```

With marks, the bound is the largest of these sums, in any order of declaration:
- the largest unmarked frame of each deadline
- for each marked job, its own frame and the largest unmarked one of each longer deadline

A marked job starts as any other does, and may preempt an unmarked one. From then until it finishes, new releases wait their turn, even after an unlock. So **it can block a more urgent job for its whole work,** and marking it can turn a safe set into one that may be late.

## Driving the kernel yourself
A `Kernel` is told what happens, one call at a time, and says which job runs.

```stet
import local/onestack { Declarations, Kernel }

fn main() {
  var declared = Declarations.new()
  slow = declared.add_job("slow", deadline: 100, frame_size: 4)
  fast = declared.add_job("fast", deadline: 10, frame_size: 2)

  var kernel = Kernel.new(declared)
  kernel.release(slow)
  kernel.dispatch()
  kernel.frame().fill(7)

  kernel.release(fast)
  kernel.dispatch()  // fast preempts slow.
  kernel.frame().fill(9)
  kernel.advance(3)
  kernel.finish()

  kernel.dispatch()  // slow resumes.
  Console.print("{kernel.frame().map(byte => Int(byte))} at tick {kernel.now}")
}
```
```text
[7, 7, 7, 7] at tick 3
```

| Call | What it does | Time |
|-|-|-|
| `release(job)` | Asks for one run of the job, by its deadline from now | logarithmic |
| `dispatch()` | Starts a job if one is due, and returns the job that's to run | constant |
| `advance(ticks)` | Lets time pass | constant |
| `overrun(ticks)` | Says whether that many ticks would break the running job's work or a hold | constant |
| `frame()` | Lends the running job's bytes, to read or write | constant |
| `lock(resource, units)` | Takes units, up to the job's declared need | logarithmic |
| `unlock()` | Undoes the job's latest lock, even one of 0 units | constant |
| `finish()` | Ends the job, and returns its times, with how long it was blocked | logarithmic |

Call `dispatch` after a release, an unlock or a finish. While a start is due, `advance`, `lock`, `unlock` and `finish` fail with `:start_due`.

## Fine points
### Jobs
- `add_job` refuses a need that's undeclared, repeated or more than the resource has. It refuses a hold that exceeds the work, is given twice, or is for a resource that the job doesn't list.
- A job passes the ceiling test if no marked job is running, and the free units meet its needs and those of every job whose declared deadline is as short.
- An unlock isn't a finish. An unmarked job whose last step is an unlock finishes after any jobs that it was blocking, and their time counts toward its response.
- A hold runs on through nested locks. Time spent preempted counts toward neither work nor holds.

### Simulations and faults
- The third argument of the function that you give `run` is the job's frame, where it can keep its own state.
- `run` goes on until every release has finished. To see the runs one at a time, call `next_run` instead.
- A job that breaks its timing causes a fault at the tick of the release, or at which it asks to compute.
- A fault ends only that call, so you can call `run` or `next_run` again. A job whose action was refused is asked again for the same step. If the clock has run out, the fault repeats.
- A release that's undeclared or too soon is skipped, and counted as *refused*. A refused action isn't counted.
- A release is *overdue* if it was accepted, hasn't finished, and was due before the present tick. Once it finishes, it's a late run instead.
- `simulation.report()` gives the results so far, even after a fault. Each job has `overdue_releases` and `refused_releases`, and `undeclared_releases` is the total for undeclared jobs. If there are any, they're printed after the stack's line, as `motor: 1 overdue, 2 refused` and then `undeclared jobs: 3 refused`.

### The check's figures
The check looks at windows of time. These are the figures for a window of L ticks.
- *Demand* is the sum, over jobs with deadlines of at most L, of work × (1 + (L − deadline) ÷ gap, rounded down).
- *Blocking* is the longest hold, by a job whose deadline exceeds L, that can hold back a job whose deadline doesn't. It can if both need the resource, and it has too few units for both needs plus those of all unmarked jobs with longer deadlines than the holder's. The whole work of a marked job whose deadline exceeds L counts as such a hold, whatever it needs.
- *Spare* is L − demand − blocking, and may be negative.

A job's spare is the least of all windows at least as long as its deadline, and its row shows the shortest window that has it. Its response bound is its deadline minus its spare.

To read the figures as values, use `analysis.jobs` or `analysis.job(id)`. There `blocker` names the hold that blocks. If a marked job's work blocks instead, `blocker` is none, `marked_blocker` names the job, and the table says `log, never preempted`. A tie goes to the job that was declared first, then to its whole work, and then to the resource that was declared first.

## Limits
### Limits of the kernel
- A new frame holds whatever earlier jobs left there, as on a real stack.
- In a simulation, a refused action keeps whatever the job wrote to its frame. The job finds those bytes when it's asked for that step again.
- Ids are only numbers, so use them with the declarations that they came from. An undeclared id panics in `free_units` or `Report.job`.
- A number that's out of its range panics at the call. Examples are a negative size or time, a gap of 0, and a period of 0 in `Arrival.periodic`.
- A kernel takes its memory when it's made, and the program stops if the machine doesn't have that much. It takes the stack, about 36 words for each job, 4 more if it's marked, and 6 for each need. It also takes 2 for each pair of a job and a resource, or 3 if the job has timing.
- It only asks for more if there are more waiting releases than jobs, or more locks in force than needs of a unit or more. A need of several units counts once, so locking them one at a time can allocate. A copy of a kernel doesn't get that spare room, and grows as it's used.
- Declaring a marked job visits each unmarked deadline, and declaring an unmarked job visits each marked one. With half of them marked, 1,000 jobs take under 1 ms to declare, and 100,000 take 3 to 4 s.

### Limits of the check
The check is cautious. A hold that it names might never really block, and a set that may be late might never be. It also assumes that only `advance` takes ticks, so on real hardware, count the kernel's own time in each job's work and holds.

It's undecided in three cases.
- There are more than 1,000 jobs, whatever their load.
- The busy period is longer than `max_ticks`. That's the time that it takes to catch up, if all jobs are released at once and then as often as they may be.
- It would take more than `max_steps`, which is 2.1 billion unless you pass another number to `Analysis.of`. Each try looks at one window or two, and takes a step for each job, and at least 100.

In practice it only runs out of steps at a load at or very near 1, with gaps that seldom line up. The more jobs there are, the sooner that comes: 1,000 jobs can be undecided at 99.99%, and two at 100%. In an optimized build, giving up takes about 10 s for 100 jobs or more, and less for fewer.

`max_steps` doesn't limit the time that goes on resources. Checking 1,000 jobs that each need 1,000 resources takes 15 to 22 s, even with `max_steps` at 5,000.

The default is enough for these two kinds of set.
- There are 100 jobs, with gaps and deadlines from 1,000 to 1,000,000 and a load of up to 99%. Their busy period is under 10^8 ticks, so it has under 10 million releases, and the windows have as many deadlines. Each try passes at least one of those, and 21 million tries are allowed. The slowest of 300 drawn sets takes about 1 ms.
- There are up to 1,000 fast and slow jobs, with gaps from 10 to 10^12, deadlines from a tenth of the gap to all of it, and a load of up to 90%. Drawn sets of 100 jobs take a few milliseconds, and those of 1,000 about 0.1 s. That's measured, and not proved.

## Working on the package
Run `stet prove` for the proofs, and `stet test --scripts` for the tests. NOTES.md has the rules that must always hold.

| Where | What's there |
|-|-|
| core/, simulation/, analysis/ | The kernel, the simulator and the check, with each module's claims in it and its tests beside it |
| proved.stet | The claims that are about many calls |
| test/ | The tests of the whole package, and the three scripts |
| test/helpers/ | The slow model of the policy, the drawn systems and the shared fixtures |
| test_programs/ | The programs that the scripts build and run |
| bench/main.stet | A benchmark of starts and simulated runs, to build with `stet build` |
