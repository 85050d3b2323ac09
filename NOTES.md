# Notes

## Open questions
- **What is an allowance?** The spec gives no unit. Here it's a length of time, and it's the total for the job's whole life, not for each wait. It covers every wait that the scanner asks for. It doesn't cover the time that the disk takes, even on a read for another job.
- **What if two scans aren't enough?** Three jobs at three speeds, with no allowance left, can't share two scans. The allowance wins: a job that fits neither scan reads alone, and shares again when it can.

## Rules that must always hold
1. My job sees each block of the range that it asked for exactly once, and no other block.
2. My job is never held back for others for longer than the allowance that I stated.
3. A block that no current job needs is never read.
4. A block has the file's own bytes, and they don't change while I hold it, whatever other jobs do.
5. Sharing never costs more reads than reading alone would, and the summary's counts are true.
6. Memory depends on the ring and the number of jobs, and never on the size of the file.
