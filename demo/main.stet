// Ten reports read one simulated file of 256 blocks. They start at different times, two of them
// want only a part of the file, and two are too slow to keep up.

import carousel { Request, Scanner, Settings, SimulatedFile }
import tasks
import ../riding { SharedScanner }

shared port Scans = SharedScanner<SimulatedFile>

// `pace` stands for the time that a report spends on each block.
data Plan {
  name: Text,
  start: Duration,
  pace: Duration = 2ms,
  request: Request = Request { allowance: 500ms },
}

const plans: List<Plan> = [
  Plan { name: "sales", start: 0ms },
  Plan { name: "stock", start: 0ms },
  Plan { name: "returns", start: 0ms },
  Plan { name: "fraud", start: 0ms, pace: 8ms },
  Plan { name: "audit", start: 0ms, pace: 8ms },
  Plan { name: "january", start: 0ms, request: Request { allowance: 500ms, end_block: 64 } },
  Plan {
    name: "may",
    start: 0ms,
    request: Request { allowance: 2s, first_block: 96, end_block: 160 },
  },
  Plan { name: "payroll", start: 200ms },
  Plan { name: "tax", start: 300ms },
  Plan { name: "forecast", start: 400ms },
]

// Counts the newlines in a report's range, and returns its row of the table.
fn run_report(plan: Plan) -> Text {
  _ = tasks.sleep(plan.start)

  var lines = 0, joined_at: Int? = none
  report = riding.ride(Scans, plan.request, block => {
    if joined_at is none { joined_at = block.number }
    lines += block.bytes().count(byte => byte == '\n')
    _ = tasks.sleep(plan.pace)
  })

  row(plan.name, [
    "{joined_at else panic("no plan's range is empty")}",
    "{report.blocks}",
    lines.with_commas(),
    "{report.held_back.ms()} ms",
    "{plan.request.allowance.ms()} ms",
  ])
}

fn row(name: Str, cells: [Text]) -> Text {
  name.pad_end(8) + cells.map(cell => cell.pad_start(11)).join("")
}

fn main() {
  settings = Settings { block_size: 4 << 10, ring_size: 8, patience: 50ms }
  with Scans = riding.share(Scanner.new(SimulatedFile.new(1 << 20), settings)) {
    rows = tasks.map(plans, run_report)
    Console.print(row("report", ["joined at", "blocks", "lines", "held back", "allowance"]))
    for line in rows { Console.print(line) }
    Console.print("\n{Scans.summary()}")
  }
}
