// Times the growth of seven cells into as many as the first argument says.

import tissue { Rules, Seed, Tissue, honeycomb }

fn main() -> u8 {
  goal = Env.args().first()?.to_int() else {
    Log.line("usage: bench CELL_COUNT")
    return 2
  }

  start = Clock.monotonic()
  var sheet = Tissue.new(honeycomb(1).map(outline => Seed { outline, target_area: 1.0, data: 0 }))
  var count = 7, steps = 0, swaps = 0, last_step = 0s
  while count < goal {
    sheet.set_targets(cell => cell.target_area * (1.01 + F64(cell.id % 11) / 500.0))
    step_start = Clock.monotonic()
    report = sheet.step(Rules.for_cells(1.0), (_, _) => 0.1, (n, _) => (n, n))
    last_step = Clock.monotonic() - step_start
    count += report.divided.size - report.vanished.size
    swaps += report.swaps
    steps += 1
  }

  Console.print("{count} cells after {steps} steps and {swaps} swaps")
  Console.print("{Clock.monotonic() - start} in all, and {last_step} for the last step")
  0
}
