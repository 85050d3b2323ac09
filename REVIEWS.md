# Reviews

## 2027-01-08, at c118e18 (after sequential jobs)
**No bug found.**

### What I tried
- 300,000 random scanners in my own loop, each used for four batches of up to 40 jobs, ordinary, thrifty and sequential. They had failed reads, jobs that left, rings of 2 to 41, files of 0 to 2^56 bytes, and allowances and patience from `0s` to `forever`. Order, bytes, kept blocks, counts and allowances were all right. Thrifty jobs that started together cost one pass, and the jobs were never all waiting.
- 24,000 isolated jobs under `ride` on four cores, of which some panicked, failed or passed a deadline. The others got their ranges in order, and none hung or was stopped for memory.
- Four sequential jobs started by `cores.map`, twenty times. They cost at most 10,036 reads for 10,000 blocks.
- Empty and bad ranges, an empty file, the largest block and ring sizes, asking or leaving after the end, and the demo.
- Crowds of 1,000 to 10,000 jobs, changing only their kind or the order in which they joined.

### For the owner to decide
Each of these follows from a rule or a cost that README.md or NOTES.md gives, so none counts as a bug, but each could hurt. Unless it says otherwise, a case has the ticket's setup: 10,000 blocks, a ring of 16, a patience of 100 ms, and ordinary jobs that want the whole file, at 1 ms a block, with an allowance of 1 h.

1. **A late sequential job can wait a whole pass to save next to nothing.** Two jobs join at 0 and 4.5 ms, and a sequential one at 100 ms. It's held back for 9.9 s, which doubles its time, and they cost 20,000 reads in place of 20,004. If the first two take 50 ms a block and join at 0 and 60 ms, a sequential one that joins at 2 s waits 497 s to do 10 s of work, and they cost 20,001. README.md warns of the reads, but not of the wait. Should it wait for a job that needs only a few of its blocks?
2. **Thousands of waiting jobs can cost minutes of processor time.** These ran as tasks on one core, with the default settings and a `visit` that does nothing.
   - 10,000 thrifty jobs, with random ranges of 64 to 1,024 blocks in 8 GiB, took 9 s if they joined in random order, and 85 s if sorted by first block, for the same 131,047 reads. README.md's only figure for 10,000 thrifty jobs is 0.4 s, and their search isn't one of the three costs that you've accepted.
   - 10,000 jobs, where job k wants 400 blocks from 100k on, took 422 s as ordinary jobs and 473 s as thrifty ones. That's within the accepted cost of waking each waiting job.
   - A thousand like the night's small reports, all thrifty and all started at once, took 1 s.
3. **Being thrifty can cost a late sequential job more reads.** A job starts, and sequential ones join at 5 s and 5.002 s. They cost 20,000 reads, but 24,999 if the one at 5 s is thrifty.
4. **A sequential job doesn't wait for a scan that's about to reach it, if the other is inside its range.** A job starts, and a sequential one joins at 1.1 s. At 7 s another wants 6,000 to 8,000. It reads all 2,000 blocks itself, even if it's thrifty, though the second scan is 0.1 s away.
5. **Ordinary sequential jobs that join together share nothing while both scans are busy.** A job starts, a sequential one joins at 2 s, and three more at 4 s. They cost 41,998 reads, or 30,000 if those three are thrifty.
6. **The open question in NOTES.md costs a pass and a wait.** A job takes 0 to 3,000, and finishes. Then a job and a sequential one join together. They cost 17,000 more reads, and the sequential one waits 7 s. If it joins first, they cost 10,000, and neither waits.

Two gaps that you've already settled are as README.md says. A stuck job cost a thrifty one its whole hour. Asking with another scanner's `Job` made a sequential job miss block 0, and its report still counted every block.

## 2027-01-08, at 9b6b2a6 (a second review of the same code)
**One bug found.** It costs time, and no job got a wrong block.

### Bug: on one core, a job that computes slowly is never moved, and holds the others to its pace
**Input.** Share a simulated file of 8 GiB, with the default settings. Start two ordinary whole-file jobs with `tasks.map`, as README.md's first example does, each with an allowance of 1 h. One counts a byte value, which takes 0.35 s alone. The other computes for 1 ms on each block, without waiting.

**The right answer.** The quick job is held back for about the scanner's patience of 1 s, and the slow one is then moved. SPEC.md says that the scanner "briefly slows the leaders" and "moves persistent laggards to a second scan". README.md says that a job which keeps holding the others up is moved, and to leave a job ordinary so that it won't go at the slowest one's pace. NOTES.md forgives a laggard that's back in the newer half of the ring, but I don't take that to cover one that's hundreds of times slower on every block.

**What it did.** The quick job took 132 s, and no laggard was moved. The other rows change one thing each. The last shows that one core is enough to finish it in 2 s.

| Run | The quick job took | It was held back for | Laggards moved |
|-|-|-|-|
| As above | **132.3 s** | **131.9 s** | **0** |
| The slow job sleeps for its 1 ms | 1.3 s | 1.0 s | 1 |
| They run on two cores | 1.3 s | 1.0 s | 1 |
| Their allowances are 1 s | 1.9 s | 1.0 s | 1 |

With SHA-256 as the slow job, on the night's 64 GiB and with its allowance of a minute, a count that takes 2 s alone took 41 s. On smaller files, no laggard was moved at any pace that I tried up to 100 ms a block, or with a patience of 10 ms, or if the quick job joined second or late. No job was held back beyond its allowance.

### What else I tried
- 60 million random steps with no sequential job, here and at 63d9c7f, before that ticket. Every block, wait and count was the same, and it was no slower.
- 9,000 random groups of thrifty jobs, each with one short job that was urgent or had little allowance. None cost more than about two passes.
- 5,000 isolated jobs at once, each keeping up to 29 blocks under a limit of 12 KiB, on one core and on four. None was stopped.
- Jobs that were stopped by a limit on processor time, in `visit` or in `ride`, or by a panic in an `isolated` call further out. The others finished in order, in one pass.
- A real file as a `Source`, from a program that imports the package. Three sequential checksums matched `sha256sum`, even if another file was renamed over it as they ran. Cutting it short failed all three.

### For the owner to decide
Each of these follows from a rule that's written down, so none counts as a bug.

1. **`cores.map` often doesn't start jobs together enough for a sequential one to share.** I started a thrifty byte count and then a thrifty sequential SHA-256 by one `cores.map`, on 4,096 blocks with the default settings. In 61 of 100 new processes they cost 8,192 reads, and in the rest 4,096. With neither sequential, the most was 5,804. One pass is promised only if all join before any asks. Should `ride` offer a way to arrange that?
2. **Waiting uses up a job's limit on processor time.** One job scans 64 GiB, and 10 ms later an isolated one on another core wants the last ten blocks. Both are ordinary, have an allowance of 1 h, and do nothing in `visit`. With a limit of 1 s, the small one was stopped while it waited. You've accepted that each block wakes every waiting job. Is it also acceptable that this can stop one?
3. **An urgent job can wait out its whole allowance and save nothing.** With the ticket's setup, a thrifty job takes 50 ms a block. After 1 s, an ordinary one with an allowance of a minute wants the last ten blocks. It waits 60 s for a scan that's 500 s away, and then reads all ten itself. Should it wait for a scan that can't arrive in time?
4. **README.md leaves out two things that a real file's `Source` needs.** Its `size` mustn't change, which only file.stet says. One that reported the new size of a file that was cut short ended the process with a panic in buffer.stet, though its jobs were isolated. Its `read` also mustn't wait, so `io.File.read_at` doesn't compile there. `Disk.read_at` does.
