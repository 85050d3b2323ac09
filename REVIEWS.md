# Reviews

## 2027-01-08, at c118e18 (after sequential jobs)
**No bug found.**

### What I tried
- 300,000 random scanners in my own loop, each used for four batches of up to 40 jobs, ordinary, thrifty and sequential. They had failed reads, jobs that left, rings of 2 to 41, files of 0 to 2^56 bytes, and allowances and patience from `0s` to `forever`. Order, bytes, kept blocks, counts and allowances were all right. Thrifty jobs that started together cost one pass, and the jobs were never all waiting.
- 24,000 isolated jobs under `ride` on four cores, of which some panicked, failed or passed a deadline. The others got their ranges in order, and none hung or was stopped for memory.
- Four sequential jobs started by `cores.map`, twenty times. They cost at most 10,036 reads for 10,000 blocks.
- Empty and bad ranges, an empty file, the largest block and ring sizes, asking or leaving after the end, and the demo.
- Crowds of 1,000 to 10,000 jobs, changing only their kind or the order in which they joined.

### For the owner to decide
Each of these follows from a rule or a cost that README.md or NOTES.md gives, so none counts as a bug, but each could hurt. Unless it says otherwise, a case has the ticket's setup: 10,000 blocks, a ring of 16, a patience of 100 ms, and ordinary jobs that want the whole file, at 1 ms a block, with an allowance of 1 h.

1. **A late sequential job can wait a whole pass to save next to nothing.** Two jobs join at 0 and 4.5 ms, and a sequential one at 100 ms. It's held back for 9.9 s, which doubles its time, and they cost 20,000 reads in place of 20,004. If the first two take 50 ms a block and join at 0 and 60 ms, a sequential one that joins at 2 s waits 497 s to do 10 s of work, and they cost 20,001. README.md warns of the reads, but not of the wait. Should it wait for a job that needs only a few of its blocks?
2. **Thousands of waiting jobs can cost minutes of processor time.** These ran as tasks on one core, with the default settings and a `visit` that does nothing.
   - 10,000 thrifty jobs, with random ranges of 64 to 1,024 blocks in 8 GiB, took 9 s if they joined in random order, and 85 s if sorted by first block, for the same 131,047 reads. README.md's only figure for 10,000 thrifty jobs is 0.4 s, and their search isn't one of the three costs that you've accepted.
   - 10,000 jobs, where job k wants 400 blocks from 100k on, took 422 s as ordinary jobs and 473 s as thrifty ones. That's within the accepted cost of waking each waiting job.
   - A thousand like the night's small reports, all thrifty and all started at once, took 1 s.
3. **Being thrifty can cost a late sequential job more reads.** A job starts, and sequential ones join at 5 s and 5.002 s. They cost 20,000 reads, but 24,999 if the one at 5 s is thrifty.
4. **A sequential job doesn't wait for a scan that's about to reach it, if the other is inside its range.** A job starts, and a sequential one joins at 1.1 s. At 7 s another wants 6,000 to 8,000. It reads all 2,000 blocks itself, even if it's thrifty, though the second scan is 0.1 s away.
5. **Ordinary sequential jobs that join together share nothing while both scans are busy.** A job starts, a sequential one joins at 2 s, and three more at 4 s. They cost 41,998 reads, or 30,000 if those three are thrifty.
6. **The open question in NOTES.md costs a pass and a wait.** A job takes 0 to 3,000, and finishes. Then a job and a sequential one join together. They cost 17,000 more reads, and the sequential one waits 7 s. If it joins first, they cost 10,000, and neither waits.

Two gaps that you've already settled are as README.md says. A stuck job cost a thrifty one its whole hour. Asking with another scanner's `Job` made a sequential job miss block 0, and its report still counted every block.
