# carousel
Ten reports that each read the same huge file can make a disk do ten times the work. This package lets them share one pass around the file, so that they cost the disk little more than one.

Each reader is a *job*, which asks for a range of the file's blocks. A *scan* goes around the file, and keeps the last few blocks that it read in a small *ring* of buffers. A job joins wherever the scan is, and wraps around for the part that it missed. It gets each block of its range exactly once, and blocks that nobody needs are never read.

The jobs on a scan are its *riders*. One at the front is a *leader*, and it waits briefly so as not to leave the others behind. It's never asked to wait for longer, in all, than the *allowance* that it states. A *laggard* that keeps holding the others up is moved to a second scan, and a job that fits neither scan reads alone.

## Getting started
Make a program, add this package's folder as DIR, and let it use the clock and tasks:

```sh
stet new app tool empty
cd app
stet add DIR local/carousel
echo '  may use Clock, tasks' >> package.stet
```

Put this in src/main.stet. It runs three jobs at once, and each counts one letter in a simulated file of 64 MiB. A job is a call of `ride`, which calls your function, its `visit`, with each block.

```stet
import local/carousel { Request, Scanner, SimulatedFile }
import local/carousel/riding { SharedScanner }
import tasks

shared port Scans = SharedScanner<SimulatedFile>

fn count_bytes(wanted: u8) -> Int {
  var count = 0
  _ = riding.ride(Scans, Request { allowance: 10s }, block => {
    count += block.bytes().count(byte => byte == wanted)
  })

  count
}

fn main() {
  with Scans = riding.share(Scanner.new(SimulatedFile.new(64 << 20))) {
    counts = tasks.map("abc".bytes, count_bytes)
    Console.print("{counts}\n{Scans.summary()}")
  }
}
```

`stet run src/main.stet` prints the three counts, and shows that the file was read only once:

```text
[262010, 262294, 262041]
jobs              3
laggards moved    0
blocks delivered  3,072
disk reads        1,024
reads saved       2,048
```

A `Block` has a `number`, an `offset` and read-only `bytes()`, and you may keep it. A job gets its blocks in order, apart from at most one wrap. `ride` returns a `Report` of how many blocks the job got, and how long it was `held_back`.

To run the jobs on several cores, write `locked port` and `cores.map`. For a larger example, demo/main.stet has ten reports with different speeds, ranges and starting times. Run it with `stet build demo/main.stet -o tmp/demo && tmp/demo`.

### Reading a real file
Give your type the trait `Source`, as this program does to count the lines of ledger.dat. Run `stet needs --fix` to let it read that file.

```stet
import local/carousel { Request, Scanner }
import local/carousel/file { Source }
import local/carousel/riding { SharedScanner }
import io
import system { FsError, OpenFile }

type RealFile { handle: OpenFile, byte_count: Size }
type ReadError = cut_short | failed(FsError)

RealFile is Source {
  fn size(self) -> Size { @byte_count }

  fn read(edit self, offset: Size, edit buffer: [u8]) fails ReadError {
    match Disk.read_at(@handle, offset, edit buffer) {
      :ok(count) => if count < buffer.size { fail :cut_short }
      :failed(reason) => fail :failed(reason)
    }
  }
}

shared port Scans = SharedScanner<RealFile>

fn main() {
  ledger = io.open("ledger.dat")
  source = RealFile { byte_count: ledger.size(), handle: ledger.into_handle() }
  with Scans = riding.share(Scanner.new(source)) {
    var lines = 0
    _ = riding.ride(Scans, Request { allowance: 10s }, block => {
      lines += block.bytes().count(byte => byte == '\n')
    })

    Console.print("{lines} lines")
  }
}
```

**A source's `read` mustn't wait** as a task does, since it runs while the scanner is in use. It may block its core. So use `Disk.read_at`, and not `io.File.read_at`, which doesn't compile there.

If a read fails, `ride` fails in the same way for the job that made it, and the other jobs go on.

### Running jobs in your own loop
A `Scanner` itself never waits or reads a clock, so you can use it without tasks, and it needs no grant.

```stet
import local/carousel { Request, Scanner, SimulatedFile }

fn main() {
  var scanner = Scanner.new(SimulatedFile.new(1 << 40))
  job = scanner.join(Request { allowance: 1s, first_block: 5000, end_block: 5003 })
  loop {
    match scanner.next(job, Clock.monotonic()) {
      :block(block) => Console.print("block {block.number}")
      :wait(_) => {}  // Run the other jobs, and ask again within this time.
      :done(_) => break
    }
  }

  Console.print("{scanner.summary.disk_reads} reads")
}
```

`leave(job, now)` ends a job early, and `lane_of(job)` says which scan it's on. A job that you stop asking for has to leave, or it ties up a scan. `riding.share` removes any jobs that its scanner still has.

## Requests and settings
Each job makes a `Request`, and `Scanner.new` takes `Settings` as its second argument.

| Field | Default | What it is |
|-|-|-|
| `Request.allowance` | | The longest that this job may be asked to wait for others, in all. With `0s` it never waits. |
| `Request.first_block`, `end_block` | the whole file | Its range, which leaves out `end_block`. One that isn't in the file fails with `BadRange`. |
| `Request.is_thrifty` | false | Whether it would rather wait than cost a read. A job that isn't *thrifty* is *ordinary*. |
| `Request.is_sequential` | false | Whether it gets its range from front to back, and never wraps. |
| `Settings.block_size` | 64 KiB | The size of each block. Only the file's last can be shorter. |
| `Settings.ring_size` | 16 | How many buffers each of the two scans has, which is at least 2. |
| `Settings.patience` | 1 s | How long a job may hold up ordinary leaders, or stay much slower than one, before it's moved. It's also how long an ordinary job waits for a scan that's standing still. |
| `Settings.warms_buffers` | false | Whether jobs on several cores prepare their next buffer outside the scanner's lock. That's quicker, but counts toward any limit on a job's memory. |

### Thrifty jobs
Choose `Request { allowance: 1h, is_thrifty: true }` when a job isn't urgent, and the disk is what you're short of. It pays most for jobs of mixed speeds, and for small ones whose ranges overlap. Leave a job ordinary if somebody is waiting for it, since a thrifty one goes at the pace of the slowest that it shares with. Both kinds can ride one scanner, and an ordinary job slows for thrifty ones only as it would for any others.

A thrifty job waits whenever fetching its next block would leave a rider of its scan behind, and another rider needs that block too. A block that no other job needs comes at once.

Thrifty jobs that start together cost one pass. If they have the scanner to themselves, all join before any asks, and none runs out of allowance, the disk makes at most one read for each block that they asked for, plus one ring's worth.

A job *runs out* the first time that it would wait but has no allowance left. It carries on as an ordinary job with none, except that the other thrifty jobs stay together. The summary counts those jobs in `ran_out`, and prints that as a last line unless it's 0. If you see that line, your allowances are too small or a job was stuck.

### Sequential jobs
Choose `Request { allowance: 10s, is_sequential: true }` when a job is only right if it gets its blocks in the file's order, as a checksum is. It can be ordinary or thrifty, and it shares, waits for laggards, is moved and is counted like any other job.

**Joining late can cost it a read for every block**, since it can't start where the scan is. If it joins another job halfway through 10,000 blocks, they cost 20,000 reads in place of 14,999. It costs nothing extra if its first block is still in the ring, or if it waits for a scan that will cover its range. So start such jobs with the others if you can. Unless they're all thrifty, have the sequential job with the lowest first block join first, since an idle scan goes to that block.

An ordinary sequential job waits for a scan to come around only if one rider, on reaching the job's next block, will still need at least half of the blocks that the job has left. Otherwise it goes on at once. A thrifty one waits even to share one block.

### Slow jobs
You don't have to mark a job as slow, since `ride` times each `visit` and each read. **A job that keeps taking more than five times as long on each block as an ordinary leader is a laggard, once it has done so for the scanner's patience.** That's so whether it computes or sleeps. At five times or less, it's moved only if it stays behind. One whose own work takes 1 µs a block or less is never slow.

A job's time for a block is its own work plus what one read has lately taken. So jobs that work for 3 and 30 µs a block stay together if a read takes 130 µs, but are split up if reads take no time. By default, the rule follows a change in the disk's speed within about 0.2 s.

A slow job also gives way to quicker ones on its core, until each could have had as much time as it has.

## Limits
**Waiting**
- An allowance bounds the waits that the scanner asks for. It doesn't cover the disk's time, or a job that wakes late because its core is busy, so `held_back` can pass it by that lateness.
- A job can wait out its whole allowance for a scan that arrives too late, and then make all its own reads. The scanner doesn't work out when a scan will arrive.
- A laggard's patience runs from when it holds an ordinary leader up until it next asks for a block, even if that leader has gone.
- A job that stays behind is moved even if it's quicker than a read. That can happen if its `visit` sleeps on a core that other jobs keep busy, or, on several cores, if the disk gives its blocks in bursts that the job can't keep up with.
- Each slow job has its own patience. So several on one core that take tens of milliseconds a block can each cost a quick job that much.
- Only `ride` times jobs and reads. In your own loop, have a waiting job ask again whenever another has moved, or a slow one will keep catching up and never be moved.

**Thrifty jobs**
- A stuck job can cost a thrifty one its whole allowance, since the scanner's patience doesn't end that wait. That includes a job that you've stopped asking for, and one whose `visit` is running the thrifty job.
- One `tasks.map` has all its jobs join before any asks, but `cores.map` doesn't, since one job may be under way while another's thread is still starting. The late one then costs a read for each block that it missed, or a whole second pass if it's sequential. That happened in 29 of 100 runs of two jobs.
- Thrifty jobs that have been split up don't wait to get back together, and share again only if their scans meet. So one short urgent job can cost them nearly a second pass.

**Files and jobs**
- A scanner keeps to the size that the file had when the scanner was made. If the file grows, no job gets the new bytes. If it's cut short, your `read` must fail for the bytes that are gone.
- A `Source` reports trouble by failing. One that panics under `riding` ends the process, even if the job is isolated.
- A `Job` belongs to the scanner that made it. Another scanner may not notice that it's been given the wrong one, and hand out a block that one of its own jobs then misses.

**Memory**
- By default, neither the scanner's buffers nor the bytes of a block that a job keeps count toward the job's limit in a `tasks.isolated` call. Its own memory counts, and so does up to 8 KiB for `ride` itself. Share the scanner outside the limited call, since a call that provides a scanner owns its buffers.
- With `warms_buffers`, each job on several cores needs room for one block more, or it can be stopped at any block. That's 72 KiB with the default block size, plus its own memory. The setting changes nothing on one core, or in your own loop.

## What's proved
`stet prove --thorough` proves what follows, for every call that doesn't panic, in your own loop or under `ride`. The proofs use a model file that may hold any bytes and may fail. Those without a † hold for `SimulatedFile` too, and those with one are in proved.stet.

A job is *owed* the blocks of its range that it hasn't had. A scan *reaches* back over the last few blocks that it passed, and a rider is left behind if its next block drops out of reach.

**Exactly once.** A new job is owed exactly the range that it asked for, and is refused only if that isn't in the file. It's only given a block that it's owed, is then no longer owed it, and is done only when it's owed nothing. A failed read, or another job's call, doesn't change what it's owed, except that `ride` removes jobs whose tasks have stopped.

**Front to back.** A sequential job is always given the lowest block that it's owed, whatever other jobs do, and even after a failed read. † So in your own loop, it gets the first block of its range and then each next one, and is done only when it has had the last.

**Allowances.** The scanner never tells a job to wait for longer than what's left of its allowance, and each wait is charged until the job next asks († under `ride`). If it asks late, as on a busy machine, its report's `held_back` includes that too.

**Reads.** † A call reads at most one block, and only one that the calling job is owed. Joining and leaving read nothing. A current job is refused a block or its report only if the disk fails.

**Bytes.** † A block has just the file's bytes at its offset, even after a failed read, and the blocks cover the file. Their lengths follow from its size when the scanner was made, whatever size it has later. Separately, a read of a `SimulatedFile` gives the bytes that `byte_at` does.

**Counts.** The summary's jobs, delivered blocks and reads (†) are true, and so are both numbers in a job's `Report`. Reads never outnumber deliveries.

**Sharing.**
- If a job's scan has its next block, it gets that with no read and no wait. A block that a scan reads goes in its ring, and pushes out none that's still within reach.
- An ordinary leader with allowance left waits for a rider that it would leave behind, until that one has used up the scanner's patience, unless the other scan has come by or `ride` has found that rider to be too slow for it.
- When two jobs' speeds are compared, one whose own work was timed at no more than a read is never the much slower one. The timing is only tested.
- An ordinary sequential job waits for a scan to come around only if a rider that's further back is still owed at least the first half of the blocks that the job has left.
- † Any number of jobs that make the same request of a new scanner, and then take turns with `Scanner.next`, never wait and cost at most one read for each block.

**Thrifty jobs.** A job is thrifty just if its request says so, and stays so until it runs out, even if it's moved.
- It's held back just when fetching its next block would leave a rider of its scan behind, another rider of that scan needs the block, and the other scan doesn't have it ready.
- It's then told to wait for all that's left of its allowance, and runs out only if none is left († under `ride`). The summary counts it then, and at no other time.
- Until it runs out, it moves no other job to another scan. If fetching a block would leave a rider behind, any block that it gets leaves both rings as they were.

**No circle of waits.** A job is only told to wait if another rider of its scan is further back. † If all the jobs ask in turn, they aren't all told to wait.

**`ride`.** † It visits each block that the scanner gives it, once, and returns only when the scanner says that it's done. Unless `visit` fails, it gives up only if the scanner refuses it or it finds that it's been canceled, and it then leaves the scan. Each time that it's told to wait, it starts one wait with that timeout, having left room in the allowance for the timer's rounding. That it's woken is only tested.

**Memory.** The rings never have more buffers than the settings say, at most 16 are kept for waiting jobs, and a job that has gone is forgotten. A shared scanner has only the jobs that joined through `ride`. † `ride` warms no buffer unless the settings ask for that. What counts toward a job's limit is only tested, and so is that nothing is kept for waking a job that has gone.

These rest on two more proofs: that each scan's size and list of next blocks always agree with its riders, and that the vector search of that list finds the first match.

## What's only tested
`stet test --thorough --scripts` runs the tests, and AGENTS.md says where each rule's are.

- A job under `ride` loses no more time than it's told to wait. Each wait ends on time, and `ride` adds no delay of its own, except that a slow job shares its core.
- A waiting job is woken as soon as it could go on, on one core or several, and not for the blocks that others get meanwhile.
- A scan uses its whole ring, and so reaches back `ring_size` - 1 blocks. The proofs about sharing and waiting would hold even if it reached back just one.
- Buffers are reused, and the bytes in use don't grow with the file. A job is stopped only for its own memory, and needs only the room that Limits gives.
- Each rider starts with the patience in the settings, and uses it up while it holds a leader back. So it's only tested that ordinary leaders are slowed at all, and only briefly.
- The timing of jobs and reads finds the slow jobs, and they hold up the others only briefly. Jobs stay together if they do like work, or are each quicker than a read.
- `ride` notices a cancel, and leaves if `visit` fails. A job whose task is stopped by a panic or a limit is removed at once, and no other job is.
- A job that isn't sequential gets its blocks in order, apart from one wrap.
- When several jobs use `ride` at once, the proved steps add up to a whole trip for each, from front to back if it's sequential.
- Thrifty jobs that start together cost one pass, sequential or not, and the others go on sharing when one runs out. A thrifty job stays on its scan while it reads alone.
- The scanner agrees with a plain model on which scan a late job joins, how long it waits for one to arrive, whether a rider will still need a sequential job's blocks when it gets there, who is moved and where, and the count of laggards moved. That model lacks the rule for slow jobs.

That a block doesn't change while it's kept is a rule of the language, and is tested too. Nothing checks that a `Source` of your own gives the right bytes. Indexes and arithmetic that the compiler couldn't prove safe are checked at run time, and under `riding` a failure of one ends the process.

## Costs
bench/night.stet runs a night's reports on a simulated file of 64 GiB, each counting a byte value in its blocks. Each load delivers nearly 9 million blocks, in less than 5 MB of memory. These times are from single runs on four cores of an Intel Xeon, where other runs have taken half as long. On one core, most of the time is the reports' own counting.

| Load | Reads, ordinary | Reads, thrifty | Time, ordinary | Time, thrifty |
|-|-|-|-|-|
| Ten large reports, as tasks on one core | 1.75 million | 1.75 million | 30 s | 30 s |
| The same, on four cores | 1.75 million | 1.75 million | 34 s | 34 s |
| The same, with `warms_buffers` | 1.75 million | 1.75 million | 25 s | 27 s |
| A thousand small ones, 200 at a time, as tasks | 5.4 million | 0.63 million | 48 s | 44 s |
| The same, in the caller's own loop | 6.3 million | 0.56 million | 49 s | 44 s |

To measure your own machine, run `stet build bench/night.stet -o tmp/night && tmp/night`, with or without `--thrifty`. bench/main.stet times the scanner's own work, which is about 0.1 µs for each block delivered in your own loop, and 0.3 µs under `ride`.

More cores pay only if jobs work for longer than it takes to pass a block between the cores' caches, which can be 10 µs or more.

Jobs that read alone take turns with one buffer. If one still holds its block when the next reads, that read costs a new buffer and a copy, so drop a block when you've finished with it.

### Crowds of thousands
An ordinary job usually costs about the same in a crowd of 32,000 as in a small one, and a waiting job takes next to no processor time. These are the exceptions, with rough times.

- **Thrifty jobs that join in order of their first blocks can take many times as long.** 10,000 of them, as tasks that did no work, with drawn ranges of 64 to 1,024 blocks in 8 GiB, took about 2 s in a random order. In order of first block they have taken from 25 to 45 s.
- A thrifty job searches the other jobs whenever it would leave one behind, and, once any job has run out, whenever it takes a block from the other scan. So jobs of ten blocks each that were far apart took 0.4 s for 10,000 and 17 s for 32,000, where 32,000 ordinary ones took 0.2 s.
- A thrifty sequential job may go through the other jobs once as it joins. That came to 0.4 s in all for 16,000 that joined 16,000 others.
- A job that moves a scan on searches a list of all the jobs. So 100,000 small jobs that were far apart took 1.7 s.
- A leader that won't wait moves all the jobs behind it. So 32,000 jobs that each did that in turn took 9 s.
- Under `ride`, a rider that finishes, wraps or changes scans wakes the jobs that were waiting for it, and a scan that skips ahead goes through the blocks that jobs are waiting for.
