# Reviews

## 2027-01-06, at c70d95c: no bug found

### What was tried
All of it went through a separate program that imports the package.
- 50,000 drawn systems, against a tick-by-tick model written for this review. They mixed marked jobs, pools, nested locks, tied deadlines, zeros, bursts and faults. Every run (626,323), fault, report, stack bound and figure of the check agreed. No frame was damaged, and no response passed its bound.
- Times at `max_ticks`, frames of 2^48 bytes, a pool of 2^56 units, a load of exactly 1, negative ids, odd names, a resource declared after a job, a copied kernel, and carrying on after a fault.
- Size: 3 million releases at one tick take 0.8 s, and 200,000 nested or marked jobs 0.3 s. Checking 1,000 jobs that each need 1,000 resources takes 13 s. 201 more sets of 100 jobs at 99% were each decided within 20 ms.
- README.md's four examples print what it shows.

### For the owner to decide
The tickets or README.md allow each of these, but they could hurt a user. A job is (deadline, gap, work).
1. **The check can give up on three jobs at a load of 27%.** In microseconds, take a 100 kHz sampler (10, 10, 1), ten minutes' work each hour (3,600,000,000, 3,600,000,000, 600,000,000) and a daily job (6,840,000,000, 86,400,000,000, 1,000). The verdict is `undecided`, after 0.6 s. With `max_steps` at 10 billion it's `safe`, after 0.8 s. With the daily job's deadline at 7,200,000,000 it's `safe` at once. README.md warned only of loads near 1. Should a set this small and light always be decided?
2. **The check can blame a hold that can never block.** Each of a (10, 10, 2), b (50, 100, 9) and a marked c (100, 100, 1) needs one unit of a pool of two. It says `may be late`, with a's response bound at 11, blocked by b on the pool. But b could only hold a back from on top of c, and nothing goes on top of a marked job. In 2,744 simulated phasings, a's worst response was 2. The figures do follow the definition, which is older than marks. Should it still count a marked job's needs as lying beneath a holder?
3. **A release that a simulation refuses leaves no sign in the report.** Have (10, 10, 2) arrive every 9 ticks until 90, and carry on after each fault. Five of its ten releases never run, and the report says 5 runs, 0 late. Should it count them?
4. **An id from other declarations is taken without warning.** Releasing job 0 of one set on a kernel made from another runs that kernel's job 0.
5. **A stack that `add_job` accepts can stop the program.** With a frame of 2^48 bytes, `Kernel.new` runs out of memory and exits with 102, with no refusal for the caller to handle.
6. **A new frame shows an earlier job's bytes.** One job filled its frame with 7s and finished, and the next read them. That matters if a job keeps a key there.
