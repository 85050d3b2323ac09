# Notes

## Open questions
- **What is an allowance?** The spec gives no unit. Here it's a length of time, and it's the total for the job's whole life, not for each wait. It covers every wait that the scanner asks for. It doesn't cover the time that the disk takes, even on a read for another job.
- **What if two scans aren't enough?** Three jobs at three speeds, with no allowance left, can't share two scans. The allowance wins: a job that fits neither scan reads alone, and shares again when it can.
- **Should many small, scattered jobs share more?** A job stops waiting for a scan as soon as no rider on the way needs its first block. With 200 such jobs at a time most read alone, so only about a third of the reads are saved, though their ranges overlap many times over. Waiting longer should save more reads, and would use more of each allowance.

## Rules that must always hold
1. My job sees each block of the range that it asked for exactly once, and no other block.
2. My job is never held back for others for longer than the allowance that I stated.
3. A block that no current job needs is never read.
4. A block has the file's own bytes, and they don't change while I hold it, whatever other jobs do.
5. Sharing never costs more reads than reading alone would, and the summary's counts are true.
6. Memory depends on the ring and the number of jobs, and never on the size of the file.

## Other rules
- A new job prefers a scan that's under way inside its range, and then the one with more riders. It starts with the block that the scan read last. If the scan is outside its range, it starts at the range's beginning.
- A job whose next block is far from its scan waits for the scan to come around, and that's charged to its allowance. It gives up when no other rider needs that block, or when the scan has stood still for the scanner's patience. Then it takes a free scan, or reads alone.
- The timer counts whole milliseconds, so `ride` doesn't wait once less than 1 ms of a job's allowance is left.
- Once a leader is held up by a laggard, the laggard's patience runs until it next asks for a block, even if that leader has gone. It's forgiven once it's back in the newer half of the ring.
- A group splits when its laggards have used up the scanner's patience, or a leader has used up its allowance. The jobs in the older half of the ring move to the other scan. If that scan is in use and they're the majority, the leader leaves instead.
- The two scans are alike, so a laggard on the second is moved to the first.
- Scans that meet merge. So a laggard that's lapped rides with the leaders again, may slow them again, and counts in the summary each time that it's moved.
- A block is read only when a job asks for it. Nothing is read ahead, and there's one read at a time.
- Under `ride`, a job whose task is stopped by a panic or a limit holds nobody up after that.
- A read that fails isn't counted in the summary. Only the job that made it is told, and the next job that asks for that block tries again.
- Memory is two rings, one buffer that the jobs which read alone take turns with, and any blocks that jobs keep. When `ride` runs jobs on several cores, each one that isn't waiting has one more buffer, and up to 16 are kept for those that are. If some of those jobs run in `isolated` calls or requests and others in the unit that called `share`, a job's limit on memory needs room for that buffer.
