# carousel
Lets many jobs ride one pass around a huge file. A job joins wherever the scan is, and wraps around for the part that it missed. Blocks go through a small ring of shared buffers, so ten jobs can cost the disk little more than one.

Leaders are slowed to keep the group together, but are never asked to wait beyond the *allowance* that each job states. A job that keeps holding the others up is moved to a second scan. Blocks that nobody needs are skipped. A job that isn't urgent can be *thrifty*, and would then rather wait than cost a read. One that needs the file's order can be *sequential*.

## Getting started
Add the package with `stet add DIR local/carousel`. To use `riding`, put `may use Clock, tasks` under its entry in your package.stet.

```stet
import local/carousel { Request, Scanner, SimulatedFile }
import local/carousel/riding { SharedScanner }
import tasks

shared port Scans = SharedScanner<SimulatedFile>

fn count_bytes(wanted: u8) -> Int {
  var count = 0
  _ = riding.ride(Scans, Request { allowance: 10s }, block => {
    count += block.bytes().count(byte => byte == wanted)
  })

  count
}

fn main() {
  with Scans = riding.share(Scanner.new(SimulatedFile.new(64 << 20))) {
    counts = tasks.map("abc".bytes, count_bytes)
    Console.print("{counts}\n{Scans.summary()}")
  }
}
```
```text
[262010, 262294, 262041]
jobs              3
laggards moved    0
blocks delivered  3,072
disk reads        1,024
reads saved       2,048
```
For jobs on several cores, write `locked port` and `cores.map`. demo/main.stet has ten reports with different speeds, ranges and starting times: `stet build demo/main.stet -o tmp/demo && tmp/demo`.

| Field | Default | What it is |
|-|-|-|
| `Request.allowance` | | The longest that this job may be asked to wait for others, in all. With `0s` it never waits. |
| `Request.first_block`, `end_block` | the whole file | Its range, which leaves out `end_block`. One that isn't in the file fails with `BadRange`. |
| `Request.is_thrifty` | false | Whether it spends its allowance to save reads. See below. |
| `Request.is_sequential` | false | Whether it gets its range from front to back, and never wraps. See below. |
| `Settings.block_size` | 64 KiB | Only the file's last block can be shorter. |
| `Settings.ring_size` | 16 | The buffers in each of the two scans, and at least 2. |
| `Settings.patience` | 1 s | How long a job may hold up ordinary leaders, without catching up, before it's moved. |
| `Settings.warms_buffers` | false | Makes `ride` quicker on several cores, but each job needs room for a block under any limit on its memory. See below. |

Pass `Settings` as the second argument of `Scanner.new`. A job gets its blocks in order, apart from at most one wrap, or none if it's sequential. A `Block` has a `number`, an `offset` and read-only `bytes()`, and you may keep it.

## A real file
To scan something other than a `SimulatedFile`, give your type the trait `Source` from file.stet. Run `stet needs --fix` to let this program read its file.

```stet
import local/carousel { Request, Scanner }
import local/carousel/file { Source }
import local/carousel/riding { SharedScanner }
import io
import system { FsError, OpenFile }

type RealFile { handle: OpenFile, byte_count: Size }
type ReadError = cut_short | failed(FsError)

RealFile is Source {
  fn size(self) -> Size { @byte_count }

  fn read(edit self, offset: Size, edit buffer: [u8]) fails ReadError {
    match Disk.read_at(@handle, offset, edit buffer) {
      :ok(count) => if count < buffer.size { fail :cut_short }
      :failed(reason) => fail :failed(reason)
    }
  }
}

shared port Scans = SharedScanner<RealFile>

fn main() {
  ledger = io.open("ledger.dat")
  source = RealFile { byte_count: ledger.size(), handle: ledger.into_handle() }
  with Scans = riding.share(Scanner.new(source)) {
    var lines = 0
    _ = riding.ride(Scans, Request { allowance: 10s }, block => {
      lines += block.bytes().count(byte => byte == '\n')
    })

    Console.print("{lines} lines")
  }
}
```
**A source's `read` mustn't wait** as a task does, since it runs while the scanner is in use. It may block its core. So use `Disk.read_at`, and not `io.File.read_at`, which doesn't compile there.

**A scanner keeps to the size that the file had when the scanner was made.** If the file grows, no job gets the new bytes. If it's cut short, your `read` must fail for the bytes that are gone. That's an ordinary failed read: `ride` fails in the same way for the job that made it, and the other jobs go on.

## Slow jobs
On one core, even the slowest job catches up while the others wait for their turn. So `ride` times each `visit` and each read, and has one more rule:

**A job that keeps taking more than five times as long on each block as an ordinary leader is a laggard, once it has done so for the scanner's patience.** That's so whether it computes or sleeps. At five times or less, it's moved only if it stays behind, so jobs that compute on one core stay together. One whose own work takes 1 µs a block or less is never slow.

**A job's time for a block is its own work plus what one read has lately taken.** That read counts alike for every job, whichever one made it. So jobs that are each quicker than a read are never split up for their speeds alone.

| A read | Two jobs' own work | Their times | The second job |
|-|-|-|-|
| 130 µs | 3 and 30 µs | 133 and 160 µs | stays |
| 130 µs | 3 µs and 2 ms | 133 and 2,130 µs | is moved |
| No time | 3 and 30 µs | 3 and 30 µs | is moved |

*Lately* means the average of the reads in the scanner's last full lap. A lap is a tenth of the patience, but from 1 ms to 100 ms, and goes on until a read ends. So by default, the rule follows a change in the disk's speed within about 0.2 s.

A slow job also gives way to quicker ones on its core, until each could have had as much time as it has. So beside a job that computes for 1 ms a block, a byte count of 1 GiB takes about 1.1 s.

## Thrifty jobs
Choose `Request { allowance: 1h, is_thrifty: true }` when a job isn't urgent, and the disk is what you're short of. It pays most for jobs of mixed speeds, and for small ones whose ranges overlap. Leave a job ordinary if somebody is waiting for it, since a thrifty one goes at the pace of the slowest that it shares with. Both kinds can ride one scanner.

A thrifty job waits whenever fetching its next block would leave a rider of its scan behind, and another rider needs that block too. The scanner's patience doesn't end that wait, so **a stuck job can cost a thrifty one its whole allowance**. That includes a job that you've stopped asking for, and one whose `visit` is running the thrifty job. A block that no other job needs comes at once.

Thrifty jobs that start together cost one pass. If they have the scanner to themselves, all join before any asks, and none runs out, the disk makes at most one read for each block that they asked for, plus one ring's worth. An ordinary job slows for them only as it would for any others, and then splits the group.

**Starting them at once on several cores doesn't ensure that all join before any asks**, as one `tasks.map` does. The scanner can't know who's about to join, so one job may be under way while another's thread is still starting. The late one then costs a read for each block that it missed, or **a whole second pass if it's sequential**. Two that were started by one `cores.map`, the second sequential, cost 8,192 reads for 4,096 blocks in 29 of 100 runs.

Thrifty jobs that have been split up don't wait to get back together, and share again only if their scans meet. So **one short urgent job can cost them nearly a second pass**. One of 500 blocks took ten thrifty reports from 100,000 reads to 195,218.

A job *runs out* the first time that it would wait but has no allowance left. It carries on as an ordinary job with none, and the other thrifty jobs stay together. `Summary.ran_out` counts those jobs, and is printed as a last line, "ran out", unless it's 0. If you see that line, your allowances are too small or a job was stuck.

These are the night's reports (see Speed), on four cores of an Intel Xeon, as the median of three runs. The times varied by a third or more from run to run, and no job ran out.

| Load | Reads, none thrifty | Reads, all thrifty | Time, none thrifty | Time, all thrifty |
|-|-|-|-|-|
| Ten large reports, as tasks on one core | 1.75 million | 1.75 million | 15.9 s | 15.5 s |
| The same, on four cores | 1.75 million | 1.75 million | 19.4 s | 18.9 s |
| A thousand small ones, 200 at a time, as tasks | 6.07 million | 0.66 million | 27.8 s | 22.6 s |
| The same, from the caller's own loop | 6.18 million | 0.56 million | 29.5 s | 27.2 s |

The ten large ones gain nothing, because they already stay together as ordinary jobs. Their last starts two thirds of the way through the file, so they need a pass and two thirds either way. Ten that start together and take from 1.0 to 1.9 ms a block, with a patience of 100 ms, go from eight passes to one (tests/thrifty.tests).

## Sequential jobs
Choose `Request { allowance: 10s, is_sequential: true }` when a job is only right if it gets its blocks in the file's order, as a checksum or a running balance is. It gets the first block of its range first, and then each next one, wherever the scans are. It can be ordinary or thrifty, and it shares, waits for laggards, is moved and is counted like any other job.

**Joining late can cost it a read for every block**, since it can't start where the scan is. So choose it only where the order matters, and start such jobs with the others if you can. This is what a job that wants all of 10,000 blocks costs, together with a second of the same speed (tests/sequential.tests):

| The second job | Reads if it's sequential | Reads if it isn't |
|-|-|-|
| Joins five blocks late, while block 0 is still in the ring | 10,000 | 10,004 |
| Joins halfway, and wants a range that the scan has yet to reach | 10,000 | 10,000 |
| Joins halfway, and wants the whole file | 20,000 | 14,999 |

An ordinary sequential job waits for a scan to come around only if one rider, on reaching the job's next block, will still need at least half of the blocks that the job has left. Otherwise it goes on at once. A thrifty one waits even to share one block.

Thrifty jobs that start together still cost one pass if some are sequential. Where the scan stands inside a sequential one's range, they all start at the beginnings of their ranges. Ordinary jobs don't do that for it, so have the sequential job with the lowest first block join first: an idle scan goes to that block.

## Limits
- An allowance bounds the waits that the scanner asks for. It doesn't cover the disk's time, or a job that wakes late because its core is busy, so `held_back` can pass it by that lateness.
- A job can wait out its whole allowance for a scan that arrives too late, and then make all its own reads. The scanner doesn't work out when a scan will arrive.
- A laggard's patience runs from when it holds an ordinary leader up until it next asks for a block, even if that leader has gone.
- A job that stays behind is moved even if it's quicker than a read. That can happen if its `visit` sleeps on a core that other jobs keep busy, or, on several cores, if the disk gives its blocks in bursts that the job can't keep up with.
- Each slow job has its own patience. So several on one core that take tens of milliseconds a block can each cost a quick job that much.
- Only `ride` times jobs and reads. In your own loop, have a waiting job ask again whenever another has moved, or a slow one will keep catching up and being forgiven.
- A `Job` belongs to the scanner that made it. Another scanner may not notice that it's been given the wrong one, and hand out a block that one of its own jobs then misses.
- A `Source` reports trouble by failing. One that panics under `riding` ends the process, even if the job is isolated.

## Jobs with a limit on memory
With the default settings, the scanner's buffers never count toward the limit of a job that's in a `tasks.isolated` call, whatever other jobs do. Nor do the bytes of a block that the job keeps. Its own memory counts, and so does up to 8 KiB for `ride` itself. Share the scanner outside the limited call, since a call that provides a scanner owns its buffers.

With `warms_buffers: true`, a job on one of several cores prepares a buffer for its next read, outside the scanner's lock. In an `isolated` call that buffer is the job's own, so **each job needs room for one block more**: 72 KiB in all with the default block size, plus its own memory. One that has less can be stopped at any block. The setting changes nothing for a scanner that's used on one core, or without tasks.

This is what it gained on four cores of an Intel Xeon, as the median of four or five runs:

| Load | By default | With `warms_buffers` |
|-|-|-|
| Ten large reports on 64 GiB (bench/night.stet) | 17.0 s | 14.4 s |
| Four isolated jobs that each count a byte value in 8 GiB | 2.1 s | 1.4 s |
| The same, with blocks of 256 KiB | 1.4 s | 1.2 s |

## Without tasks
A `Scanner` itself never waits or reads a clock, so it fits in any loop, and needs no grant.

```stet
import local/carousel { Request, Scanner, SimulatedFile }

fn main() {
  var scanner = Scanner.new(SimulatedFile.new(1 << 40))
  job = scanner.join(Request { allowance: 1s, first_block: 5000, end_block: 5003 })
  loop {
    match scanner.next(job, Clock.monotonic()) {
      :block(block) => Console.print("block {block.number}")
      :wait(_) => {}  // Run the other jobs, and ask again within this time.
      :done(_) => break
    }
  }

  Console.print("{scanner.summary.disk_reads} reads")
}
```
`leave(job, now)` ends a job early, and `lane_of(job)` says which scan it's on. A job that you stop asking for has to leave, or it ties up a scan. `riding.share` removes any jobs that its scanner still has.

## What's proved
These hold each time that a job asks for a block, by `Scanner.next` or under `ride`, unless the call panics. They're proved for a model file that may hold any bytes and may fail. Those without a † are proved for `SimulatedFile` too, and those with one are in proved.stet.

A job is *owed* the blocks of its range that it hasn't had. A *rider* is a job on a scan. A scan *reaches* back over the last few blocks that it passed, and a rider is *left behind* if its next block drops out of reach.

**Exactly once.** A new job is owed exactly the range that it asked for, and is refused only if that isn't in the file. It's only given a block that it's owed, is then no longer owed it, and is done only when it's owed nothing. A failed read, or another job's call, doesn't change what it's owed, except that `ride` removes jobs whose tasks have stopped.

**Front to back.** A sequential job is always given the lowest block that it's owed, whatever other jobs do, and even after a failed read. † So in your own loop, it gets the first block of its range and then each next one, and is done only when it has had the last.

**Allowances.** The scanner never tells a job to wait for longer than what's left of its allowance, and each wait is charged until the job next asks († under `ride`). If it asks late, as on a busy machine, its report's `held_back` includes that too.

**Reads.** † A call reads at most one block, and only one that the calling job is owed. Joining and leaving read nothing. A current job is refused a block or its report only if the disk fails.

**Bytes.** † A block has just the file's bytes at its offset, even after a failed read, and the blocks cover the file. Their lengths follow from its size when the scanner was made, whatever size it has later. Separately, a read of a `SimulatedFile` gives the bytes that `byte_at` does.

**Counts.** The summary's jobs, delivered blocks and reads (†) are true, and so are both numbers in a job's `Report`. Reads never outnumber deliveries.

**Sharing.**
- If a job's scan has its next block, it gets that with no read and no wait. A block that a scan reads goes in its ring, and pushes out none that's still within reach.
- An ordinary leader with allowance left waits for a rider that it would leave behind, until that one has used up the scanner's patience, unless the other scan has come by or `ride` has found that rider to be too slow for it.
- When two jobs' speeds are compared, one whose own work was timed at no more than a read is never the much slower one. The timing is only tested.
- An ordinary sequential job waits for a scan to come around only if a rider that's further back is still owed at least the first half of the blocks that the job has left.
- † Any number of jobs that make the same request of a new scanner, and then take turns with `Scanner.next`, never wait and cost at most one read for each block.

**Thrifty jobs.** A job is thrifty just if its request says so, and stays so until it runs out, even if it's moved.
- It's held back just when fetching its next block would leave a rider of its scan behind, another rider of that scan needs the block, and the other scan doesn't have it ready.
- It's then told to wait for all that's left of its allowance, and runs out only if none is left († under `ride`). The summary counts it then, and at no other time.
- Until it runs out, it moves no other job to another scan. If fetching a block would leave a rider behind, any block that it gets leaves both rings as they were.

**No circle of waits.** A job is only told to wait if another rider of its scan is further back. † If all the jobs ask in turn, they aren't all told to wait.

**`ride`.** † It visits each block that the scanner gives it, once, and returns only when the scanner says that it's done. Unless `visit` fails, it gives up only if the scanner refuses it or it finds that it's been canceled, and it then leaves the scan. Each time that it's told to wait, it starts one wait with that timeout, having left room in the allowance for the timer's rounding. That it's woken is only tested.

**Memory.** The rings never have more buffers than the settings say, at most 16 are kept for waiting jobs, and a job that has gone is forgotten. A shared scanner has only the jobs that joined through `ride`. † `ride` warms no buffer unless the settings ask for that. What counts toward a job's limit is only tested, and so is that nothing is kept for waking a job that has gone.

These rest on two more proofs: that each scan's size and list of next blocks always agree with its riders, and that the vector search of that list finds the first match.

## What's only tested
- That a job under `ride` really loses no more time than it's told to wait: that each wait ends on time, and `ride` adds no delay of its own (tests/riding.tests), except that a slow job shares its core.
- That a waiting job is woken as soon as it could go on (waiters.tests), on one core or several, and not for the blocks that others get meanwhile (tests/wakes.tests, test/wakes.stet, test/waiting.sh).
- That a scan uses its whole ring, and so reaches back `ring_size` - 1 blocks (scan.tests). The proofs about sharing and waiting would hold even if it reached back just one.
- How many bytes are in use, and that buffers are reused, through `ride` as well (riding.tests, test/memory.stet).
- That a job is stopped only for its own memory, whoever else has used the scanner, and how much room it needs with `warms_buffers` and without (tests/limits.tests, riding.tests, test/isolated.stet).
- That each rider starts with the patience in the settings, and uses it up while it holds a leader back. So it's only tested that ordinary leaders are slowed at all, and only briefly.
- How jobs and reads are timed, which jobs are found to be slow, that they hold up the others only briefly, and that jobs stay together if they do like work or are each quicker than a read (standings.tests, tests/slow_jobs.tests, tests/slow_disk.tests, test/computing.sh, and slow/slow_disk.sh, which you run by hand).
- That `ride`'s check for a cancel is right, and that it leaves if `visit` fails (tests/riding.tests).
- That a job which isn't sequential gets its blocks in order, apart from one wrap (tests/rules.tests).
- That when several jobs use `ride` at once, the proved steps add up to a whole trip for each, from front to back if it's sequential (tests/riding.tests, test/sequential.stet).
- That thrifty jobs which start together cost one pass, sequential or not, and that the others go on sharing when one runs out (tests/one_pass.tests, tests/thrifty.tests, test/thrifty.stet). That includes a thrifty job's staying on its scan while it reads alone.
- Which scan a late job joins, how long it waits for one to arrive, whether a rider will still need a sequential job's blocks when it gets there, who is moved and where, and the count of laggards moved. Each of those decisions is compared with a plain version's (tests/same_answers.tests).
- That a job whose task is stopped by a panic or a limit is removed at once, and no other job is (tests/wakes.tests, tests/riding.tests, test/stopped.stet).

That a block doesn't change while it's kept is a rule of the language, and is tested too. Nothing checks that a `Source` of your own gives the right bytes. Indexes and arithmetic that the compiler couldn't prove safe are checked at run time, and under `riding` a failure of one ends the process.

## Speed
`stet build bench/night.stet -o tmp/night && tmp/night` takes a minute or two. It runs a night's reports on a simulated file of 64 GiB, each counting a byte value in its blocks, and `--thrifty` makes them all thrifty. As ordinary jobs, on four cores of an AMD EPYC:

| Load | Time | Memory | Reads, for nearly 9 million blocks |
|-|-|-|-|
| Ten large reports, as tasks on one core | 12.5 s | 2.5 MB | 1.7 million |
| The same, on four cores, with `warms_buffers` | 9 to 17 s | 3.3 MB | 1.7 million |
| A thousand small ones, 200 at a time, as tasks | 17.8 s | 4.1 MB | about 5 million |
| The same, from the caller's own loop | 18.5 s | 3.8 MB | about 6 million |

On one core, four fifths of that is the reports' own counting. A loop over `block.bytes()` gets a version for AVX-512 if it's in the function that calls `bytes()`. More cores pay only if jobs work for longer than it takes to pass a block between the cores' caches, which here was 2 to 14 µs, depending on which cores the machine was given.

Jobs that read alone take turns with one buffer. If one still holds its block when the next reads, that read costs a new buffer and a copy, so drop a block when you've finished with it.

bench/main.stet times the scanner's own work, which was 17 to 57 ns for each block delivered, with 10 to 10,000 jobs on one core. Timing the visits and sleeping on a block add about 0.15 µs to that under `ride`, on an Intel Xeon, or up to 6% to the night's reports on one core. Timing a read adds about 0.05 µs to it.

An ordinary job's cost is about the same in a crowd of 32,000 (bench/crowd.stet), with three exceptions:
- A job that moves a scan on searches a list of all the jobs. So 100,000 small jobs that were far apart took 1.7 s.
- Under `ride`, a rider that finishes, wraps or changes scans wakes the jobs that were waiting for it, and a scan that skips ahead goes through the blocks that jobs are waiting for. Otherwise a waiting job sleeps until its block is near, and costs next to no processor time.
- A leader that won't wait moves all the jobs behind it. So 32,000 jobs that each did that in turn took 9 s.

A thrifty job also searches the other jobs whenever it would leave one behind, and, once any job has run out, whenever it takes a block from the other scan. So jobs of ten blocks each that were far apart took 4 ms for 1,000, 0.4 s for 10,000 and 17 s for 32,000, where 32,000 ordinary ones took 0.2 s. A thrifty sequential job may also go through the other jobs once as it joins, which came to 0.4 s in all for 16,000 that joined 16,000 others.
