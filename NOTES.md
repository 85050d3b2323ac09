# Notes

## Open questions
- **What is an allowance?** The spec gives no unit. Here it's a length of time, and it's the total for the job's whole life, not for each wait. It covers every wait that the scanner asks for.
- **Should an allowance cover the disk's time?** It doesn't, even on a read for another job, and nor does `held_back`. There's one read at a time. On a disk that took 5 ms a block, a job with an allowance of 0s took 56 ms alone, and 189 ms beside three others. Covering that would mean reading outside the scanner's lock.
- **Should an allowance hold on a busy core?** A job's wait ends on time, but it can't run until its core is free. One with 10 ms was held back for 101 ms by a job on its core that computed for 100 ms on one block. A package can't interrupt that job, so for now jobs that need the limit to hold need a core of their own, or neighbors that call `tasks.yield_now`.
- **What if two scans aren't enough?** A job that fits neither scan reads alone, and shares again when it can. That happens when its allowance runs out, but also when the scanner's patience does. Ten reports whose speeds were 10% apart cost 8 passes of the file, though none used more than 19 s of its hour's allowance. The alternative is for a job to wait out its allowance before it reads alone, which would save reads but isn't brief.
- **Should many small, scattered jobs share more?** A job stops waiting for a scan as soon as no rider on the way needs its first block. With 200 such jobs at a time most read alone, so only about a third of the reads are saved, though their ranges overlap many times over. Waiting longer should save more reads, and would use more of each allowance.
- **Should a lone leader take the free scan?** The spec moves laggards, so a leader that won't wait moves all the others, however many. If thousands of jobs each do that in turn, the time grows with the square of their number: 9 s for 32,000. Moving the leader would be quick, and it would change `laggards_moved`.
- **Should a scanner refuse another scanner's job?** It can't tell. Two scanners' first jobs are equal, so passing the wrong one silently takes a block that the right one then misses. Refusing it would take a name from the caller, or a grant of `Random`. `ride` can't make this mistake.
- **Should a `Source` that panics end the process?** Under `riding` it does, since it's called inside the shared scanner. Reading outside the lock would confine that to one job too.

## Rules that must always hold
1. My job sees each block of the range that it asked for exactly once, and no other block, even if others are stopped on the way.
2. My job is never held back for others for longer than the allowance that I stated.
3. A block that no current job needs is never read.
4. A block has the file's own bytes, and they don't change while I hold it, whatever other jobs do.
5. Sharing never costs more reads than reading alone would, and the summary's counts are true.
6. Memory depends on the ring and the number of jobs, and never on the size of the file.
7. With the default settings, my job is never stopped for memory that it didn't ask for or keep itself, whatever other jobs have done or are doing. A scanner that's provided inside a limited call is that call's own memory.

## Other rules
- A new job prefers a scan that's under way inside its range, and then the one with more riders. It starts with the block that the scan read last. If the scan is outside its range, it starts at the range's beginning.
- A job whose next block is far from its scan waits for the scan to come around, and that's charged to its allowance. It gives up when no other rider needs that block, or when the scan has stood still for the scanner's patience. Then it takes a free scan, or reads alone.
- The timer counts whole milliseconds, so `ride` doesn't wait once less than 1 ms of a job's allowance is left.
- Once a leader is held up by a laggard, the laggard's patience runs until it next asks for a block, even if that leader has gone. It's forgiven once it's back in the newer half of the ring.
- A group splits when its laggards have used up the scanner's patience, or a leader has used up its allowance. The jobs in the older half of the ring move to the other scan. If that scan is in use and they're the majority, the leader leaves instead.
- The two scans are alike, so a laggard on the second is moved to the first.
- Scans that meet merge. So a laggard that's lapped rides with the leaders again, may slow them again, and counts in the summary each time that it's moved.
- A job that calls `ride` from inside its own `visit` is a laggard to the inner job, which waits for it as for any other.
- A block is read only when a job asks for it. Nothing is read ahead, and there's one read at a time.
- Under `ride`, a job whose task is stopped by a panic or a limit holds nobody up after that.
- A read that fails isn't counted in the summary. Only the job that made it is told, and the next job that asks for that block tries again.
- Memory is two rings, one buffer that the jobs which read alone take turns with, and any blocks that jobs keep. When `ride` runs jobs on several cores, each one that isn't waiting has one more buffer, and up to 16 are kept for those that are.
