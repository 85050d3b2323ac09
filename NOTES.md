# Notes

## Open questions
- Should a job that's quicker than a read be moved for staying behind? For now it is, since that rule holds whatever the speed. README.md's Limits has two ways in which it happens.

## Rules that must always hold
1. My job sees each block of the range that it asked for exactly once, and no other block, even if others are stopped on the way.
2. My job's allowance bounds the waits that the scanner asks for. It doesn't cover the disk's time, or a job that wakes late because its core is busy, so `held_back` can pass it by that lateness.
3. A block that no current job needs is never read.
4. A block has the file's own bytes, and they don't change while I hold it, whatever other jobs do.
5. Sharing never costs more reads than reading alone would, and the summary's counts are true.
6. Memory depends on the ring and the number of jobs, and never on the size of the file.
7. With the default settings, my job is never stopped for memory that it didn't ask for or keep itself, whatever other jobs have done or are doing. A scanner that's provided inside a limited call is that call's own memory.
8. Thrifty jobs that start together cost one pass, whatever their speeds and ranges. If they have the scanner to themselves, all join before any asks for a block, and none runs out, the disk makes at most one read for each block that any of them asked for, plus one ring's worth.
9. Jobs are never all left waiting for one another.
10. A sequential job gets each block of its range exactly once, in rising order, whatever the other jobs do, and even if a read fails and it asks again.
11. Each block's length follows from the file's size when the scanner was made.
12. My job never sleeps on once its block is ready, or those that it waits for have gone.
13. A job that's much slower, with the read counted, holds up my ordinary job only briefly, whether it computes or sleeps. Jobs that do like work stay together.
14. Jobs that each take less time on a block than a read does are never split up for their speeds alone.

## Other rules
- An allowance is a length of time, and is the total for the job's whole life.
- A new job prefers a scan that's under way inside its range, and then the one with more riders. It starts with the block that the scan read last. If the scan is outside its range, or the job is sequential, it starts at the range's beginning.
- An ordinary job whose next block is far from its scan waits for the scan to come around, and that's charged to its allowance. It gives up when no other rider needs that block, or when the scan has stood still for the scanner's patience. Then it takes a free scan, or reads alone.
- An ordinary job that fits neither scan reads alone, and shares again when it can. That also goes for jobs of mixed speeds, and for small scattered ones, even if they have allowance left.
- The timer counts whole milliseconds, so `ride` doesn't wait once less than 1 ms of a job's allowance is left.
- A laggard's patience runs from when it holds an ordinary leader up until it next asks for a block, even if that leader has gone. It's forgiven once it's back in the newer half of the ring. That doesn't help one that's slow, by the rules below.
- An ordinary leader splits its group when the laggards have used up the scanner's patience, or it has used up its allowance. The jobs in the older half of the ring move to the other scan. If that scan is in use and they're the majority, the leader leaves instead.
- A leader that won't wait moves the others, however many, and doesn't take the free scan itself. The three costs that README.md gives for crowds of thousands are acceptable.
- The two scans are alike, so a laggard on the second is moved to the first.
- Scans that meet merge. So a laggard that's lapped rides with the leaders again, may slow them again, and counts in the summary each time that it's moved.
- A job that calls `ride` from inside its own `visit` is a laggard to the inner job, which waits for it as for any other.
- Under `ride`, a waiting job isn't woken for the blocks that others get meanwhile, whatever it's waiting for. An ordinary one does wake once for each length of the scanner's patience.
- A block is read only when a job asks for it. Nothing is read ahead, and there's one read at a time.
- Under `ride`, a job whose task is stopped by a panic or a limit holds nobody up after that.
- A read that fails isn't counted in the summary. Only the job that made it is told, and the next job that asks for that block tries again.
- A `Source` reports trouble by failing. One that panics under `riding` ends the process.
- A `Job` belongs to the scanner that made it. Giving it to another is the caller's mistake, which the scanner needn't notice.
- Memory is two rings, one buffer that the jobs which read alone take turns with, and any blocks that jobs keep. When `ride` runs jobs on several cores, each one that isn't waiting has one more buffer, and up to 16 are kept for those that are.

For slow jobs, under `ride`:
- A job is timed in laps of a tenth of the patience, but from 1 ms to 100 ms. A lap in which it's much slower than the quickest ordinary job counts against it, and any other counts for it. It's slow from when that comes to the patience until it has worked it all off.
- Reads are timed in laps of the same length, and those of both scans and of jobs that read alone count together. A lap goes on until a read ends, and the scanner's first has just one. A read that fails isn't timed, and nor is a wait for another job's read.
- A leader doesn't wait for a slow job that's much slower than itself, going by about their last eight laps and the disk's last one. So slow jobs that are alike still wait for each other, and a leader that laps a slow job moves it again at once.
- When a leader moves a slow job, the quick ones in the older half of the ring stay, unless they're in its way too.
- A job that mostly waits for other jobs or their reads isn't moved for being slow, unless it shares a core with a much quicker one.
- A thrifty job can be slow, but no job is slow because a thrifty one is quicker.
- Giving way to the other tasks on its core isn't charged to a slow job's allowance. Its core is busy, as in rule 2.

For thrifty jobs:
- A thrifty job waits whenever fetching its next block would leave a rider of its scan behind, and another rider of that scan needs the block. They needn't be the same rider. Only its allowance limits that wait, which uses up nobody's patience.
- If no other rider of its scan needs the block, it gets it at once. Where that would leave a rider behind, it reads the block alone but stays on its scan, so `lane_of` doesn't change, and others may wait for it.
- It takes a block from the other scan only if that scan has already read it.
- It runs out the first time that it would wait but has no allowance left, and is counted then. Until that happens it's still thrifty, even if it stated 0 s. Afterward it's an ordinary job with no allowance.
- When a job runs out, keeping the other thrifty jobs together comes before its acting as an ordinary one. If its split would move some of them and not others, it leaves instead. They take blocks from its scan as that passes, but don't leave each other to ride with it.
- An ordinary job moves a thrifty laggard like any other, and that job stays thrifty.
- Thrifty jobs that an ordinary job has split up don't wait to get back together. They share again only if their scans meet.

For sequential jobs:
- A sequential job picks its scan as any other does, even if that scan has passed its first block. From there it shares, waits, is moved and is counted by the rules above.
- But an ordinary one waits for a scan to come around only if one rider, on reaching the job's next block, will still need at least half of the blocks that the job has left. That has to be a rider of its own scan which it would leave behind, so two late sequential jobs don't keep each other waiting.
- If a thrifty sequential job joins a scan that stands inside its range, past its first block, and all the other jobs are thrifty riders of that scan that have had no block and aren't waiting, the scan goes back to the front of the file. Each of those jobs then starts at the beginning of its range. Ordinary jobs start where the scan is, even if that costs a second pass.
