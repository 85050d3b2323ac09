# Notes

## Rules that must always hold
1. My job sees each block of the range that it asked for exactly once, and no other block, and in rising order if it's sequential. That's so whatever the other jobs do, even if they're stopped on the way, and even if a read fails and my job asks again.
2. My job's allowance bounds the waits that the scanner asks for. It doesn't cover the disk's time, or a job that wakes late because its core is busy, so `held_back` can pass it by that lateness.
3. A block that no current job needs is never read.
4. A block has the file's own bytes, and they don't change while I hold it, whatever other jobs do. Its length follows from the file's size when the scanner was made.
5. Sharing never costs more reads than reading alone would, and the summary's counts are true.
6. Memory depends on the ring and the number of jobs, and never on the size of the file.
7. With the default settings, my job is never stopped for memory that it didn't ask for or keep itself, whatever other jobs have done or are doing. A scanner that's provided inside a limited call is that call's own memory.
8. Thrifty jobs that start together cost one pass, whatever their speeds and ranges. If they have the scanner to themselves, all join before any asks for a block, and none runs out, the disk makes at most one read for each block that any of them asked for, plus one ring's worth.
9. Jobs are never all left waiting for one another, and my job never sleeps on once its block is ready, or those that it waits for have gone.
10. A job that's much slower, with the read counted, holds up my ordinary job only briefly, whether it computes or sleeps. Jobs that do like work stay together, and those that each take less time on a block than a read does are never split up for their speeds alone.

## Other rules
These are the ones that neither SPEC.md nor README.md gives.

Joining and waiting:
- A new job of any kind prefers a scan that's under way inside its range, and then the one with more riders. It starts with the block that the scan read last. If the scan is outside its range, or the job is sequential, it starts at the range's beginning.
- An ordinary job whose next block is far from its scan waits for the scan to come around. It gives up when no other rider needs that block, or its allowance or the patience is used up. Then it takes a free scan. If it fits neither scan, it reads alone, even if it has allowance left, and shares again when it can.
- The rider that makes such a wait worthwhile for a sequential job has to be one of its own scan which it would leave behind. So two late sequential jobs don't keep each other waiting.
- Under `ride`, an ordinary job that's waiting wakes once for each length of the scanner's patience.
- The timer counts whole milliseconds, so `ride` doesn't wait once less than 1 ms of a job's allowance is left.

Laggards:
- A laggard is forgiven once it's back in the newer half of the ring. That doesn't help one that's slow.
- An ordinary leader splits its group when the laggards have used up the scanner's patience, or it has used up its allowance. The jobs in the older half of the ring move to the other scan, however many they are, and the leader doesn't take a free scan itself. But if the other scan is in use and they're the majority, the leader leaves instead.
- The two scans are alike, so a laggard on the second is moved to the first, and scans that meet merge. A laggard that's lapped rides with the leaders again, may slow them again, and counts in the summary each time that it's moved.
- A job that calls `ride` from inside its own `visit` is a laggard to the inner job, which waits for it as for any other.

Reads and memory:
- A block is read only when a job asks for it. Nothing is read ahead, and there's one read at a time.
- A read that fails isn't counted in the summary, and the next job that asks for that block tries again.
- Memory is two rings, one buffer that the jobs which read alone take turns with, and any blocks that jobs keep. When `ride` runs jobs on several cores, each one that isn't waiting has one more buffer, and up to 16 are kept for those that are.

Slow jobs, under `ride`:
- A job is timed in laps of a tenth of the patience, but from 1 ms to 100 ms. A lap in which it's much slower than the quickest ordinary job counts against it, and any other counts for it. It's slow from when that comes to the patience until it has worked it all off. So a thrifty job can be slow, but no job is slow because a thrifty one is quicker.
- Reads are timed in laps of the same length, and those of both scans and of jobs that read alone count together. A read has lately taken the average of the last full lap. A lap goes on until a read ends, and the scanner's first has just one. A read that fails isn't timed, and nor is a wait for another job's read.
- A leader doesn't wait for a slow job that's much slower than itself, going by about their last eight laps and the disk's last one. So slow jobs that are alike still wait for each other, and a leader that laps a slow job moves it again at once.
- When a leader moves a slow job, the quick ones in the older half of the ring stay, unless they're in its way too.
- A job that mostly waits for other jobs or their reads isn't moved for being slow, unless it shares a core with a much quicker one.
- Giving way to the other tasks on its core isn't charged to a slow job's allowance. Its core is busy, as in rule 2.

Thrifty jobs:
- The rider that a thrifty job would leave behind needn't be the one that needs its block. Its wait uses up nobody's patience.
- If it would leave a rider behind, but no other rider of its scan needs the block, it reads the block alone. It stays on its scan, so `lane_of` doesn't change, and others may wait for it.
- It takes a block from the other scan only if that scan has already read it.
- When a job runs out, keeping the other thrifty jobs together comes before its acting as an ordinary one. If its split would move some of them and not others, it leaves instead. They take blocks from its scan as that passes, but don't leave each other to ride with it.
- If a thrifty sequential job joins a scan that stands inside its range, past its first block, and all the other jobs are thrifty riders of that scan that have had no block and aren't waiting, the scan goes back to the front of the file. Each of those jobs then starts at the beginning of its range.
