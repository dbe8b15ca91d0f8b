# Reviews

## 2027-01-06, at c70d95c: no bug found

### What was tried
All of it went through a separate program that imports the package.
- 50,000 drawn systems, against a tick-by-tick model written for this review. They mixed marked jobs, pools, nested locks, tied deadlines, zeros, bursts and faults. Every run (626,323), fault, report, stack bound and figure of the check agreed. No frame was damaged, and no response passed its bound.
- Times at `max_ticks`, frames of 2^48 bytes, a pool of 2^56 units, a load of exactly 1, negative ids, odd names, a resource declared after a job, a copied kernel, and carrying on after a fault.
- Size: 3 million releases at one tick take 0.8 s, and 200,000 nested or marked jobs 0.3 s. Checking 1,000 jobs that each need 1,000 resources takes 13 s. 201 more sets of 100 jobs at 99% were each decided within 20 ms.
- README.md's four examples print what it shows.

### For the owner to decide
The tickets or README.md allow each of these, but they could hurt a user. A job is (deadline, gap, work).
1. **The check can give up on three jobs at a load of 27%.** In microseconds, take a 100 kHz sampler (10, 10, 1), ten minutes' work each hour (3,600,000,000, 3,600,000,000, 600,000,000) and a daily job (6,840,000,000, 86,400,000,000, 1,000). The verdict is `undecided`, after 0.6 s. With `max_steps` at 10 billion it's `safe`, after 0.8 s. With the daily job's deadline at 7,200,000,000 it's `safe` at once. README.md warned only of loads near 1. Should a set this small and light always be decided?
2. **The check can blame a hold that can never block.** Each of a (10, 10, 2), b (50, 100, 9) and a marked c (100, 100, 1) needs one unit of a pool of two. It says `may be late`, with a's response bound at 11, blocked by b on the pool. But b could only hold a back from on top of c, and nothing goes on top of a marked job. In 2,744 simulated phasings, a's worst response was 2. The figures do follow the definition, which is older than marks. Should it still count a marked job's needs as lying beneath a holder?
3. **A release that a simulation refuses leaves no sign in the report.** Have (10, 10, 2) arrive every 9 ticks until 90, and carry on after each fault. Five of its ten releases never run, and the report says 5 runs, 0 late. Should it count them?
4. **An id from other declarations is taken without warning.** Releasing job 0 of one set on a kernel made from another runs that kernel's job 0.
5. **A stack that `add_job` accepts can stop the program.** With a frame of 2^48 bytes, `Kernel.new` runs out of memory and exits with 102, with no refusal for the caller to handle.
6. **A new frame shows an earlier job's bytes.** One job filled its frame with 7s and finished, and the next read them. That matters if a job keeps a key there.

## 2027-01-07, at 9889b62: one bug

### Bug: a program that calls `Analysis.of` can't be released
**Input.** With stet 20270105-b000e3838:
1. Run `stet new caller tool`, and in that folder `stet add PATH/TO/THIS/FOLDER local/onestack`.
2. Delete the starter's src/main.tests, src/rules.stet and test/. Replace src/main.stet with README.md's example under "Checking whether a deadline can ever be missed".
3. Run `stet check --fix`, and then `stet release`.

**The right answer** is a release that prints README.md's table. SPEC.md asks for a package that other programs import, and `stet release` is how they ship. These steps did give a release before there were marks, at 83629e0, and the example marks no job (rule 12).

**What it did.** It exits with 1, and builds nothing:
```text
deps/local.onestack/analysis/analysis.stet:90: not proved: the proof obligation on blockers.stet:185 isn't proved. The search got stuck at blockers.stet:185.
  It couldn't prove `sections.size <= 1 << 48` for `longest_section(sections, from)` (blockers.stet:185).
release: FAILED: the claim at deps/local.onestack/analysis/analysis.stet:90 isn't proved.
```
- It failed every time, also with `--thorough --fresh`, and for a caller that only reads the verdict. The caller's `stet prove` fails too.
- With the same toolchain, the steps pass at 5a31453 and fail at b2adaae.
- It doesn't show from inside this project, where `stet prove --thorough` and `stet release` pass. In the caller, `stet prove deps` passes, and `stet build` makes a program that prints the right table.
- README.md's other three examples release, and so does a caller that drives a `Kernel` with locks, timing and a mark.

### What else was tried
All of it went through separate programs that import the package.
- 100,000 drawn systems (2.9 million runs), each changed in five ways that shouldn't matter: times multiplied by 1,000,000,007, arrivals moved to the clock's end, units multiplied by 2^54, jobs declared in reverse, and each `compute` split into single ticks with the simulation copied after each run. The runs, stack bound, deepest use, verdict, spares and windows all agreed.
- Rule 12, against 83629e0. Declaring, checking and simulating unmarked jobs each run at most 2% more instructions.
- Call times and memory. A simulated run takes about 1,700 instructions with 10 jobs, and 2,100 with 20,000. It's no more with 10,000 resources or names of 100 KB. A kernel takes no more words than README.md says.
- Rule 10. A search for the slowest set in the promised range tried 5,300, and none took over 0.14 s. Sets of 100 and 1,000 jobs with gaps from 1 ms to 1 s, in nanoseconds, were decided within 60 ms at loads of up to about 1.
- Misuse. Seven extreme values in each of 23 places were accepted, refused or stopped at the call, as they should be. Editing a kernel's declarations or clock, mixing job and resource ids, and keeping a frame across a start don't compile.

### For the owner to decide
The six above are still open. These are allowed too.

7. **After a fault, the report can say that nothing was late when jobs are.** Release a (10, 10, 50) at tick 0, with an untimed job whose deadline is 20. The first computes for 50 and asks for 1 more, which faults. At tick 50 both are past their deadlines, and `report()` shows 0 runs and 0 late for each. Should it count releases that haven't finished?
8. **A refused action keeps what the job wrote to its frame.** A job that adds 1 to a byte and then asks for a `compute` that's refused has added 3 after three tries at that one step. README.md says that the job is asked again, but not that its writes stay.
9. **`max_steps` doesn't limit the time that goes on resources.** With `max_steps` at 5,000, checking 1,000 jobs that each need 1,000 resources took 19 s, and 74 s with 4,000 resources. Real firmware is far smaller.
10. **With more jobs, the check gives up on a light load sooner than README.md suggests** (see 1). Take 998 jobs (10,000 + i, 10,000 + i, 1), one (18 × 10^9, 18 × 10^9, 3 × 10^9) and one (34.2 × 10^9, 432 × 10^9, 1,000). The load is 26%, and the verdict is `undecided` after 13 s. The largest work is 300,000 times the shortest gap, and README.md speaks of millions.
