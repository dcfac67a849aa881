// Times the growth of seven cells into as many as the first argument says, and then a step with
// and without a wavy frame of 1,000 corners.

import math
import tissue { Point, Rules, Seed, Tissue, honeycomb }

// Swells the cells for a while, without dividing them, and returns the mean time of the last steps.
fn time_steps(edit sheet: Tissue<Int>) -> Duration {
  rules = Rules { ..Rules.for_cells(1.0), split_area: none }
  var start = Clock.monotonic()
  for step in 0..120 {
    if step == 80 { start = Clock.monotonic() }
    sheet.set_targets(cell => cell.target_area * 1.005)
    _ = sheet.step(rules, (_, _) => 0.1, (n, _) => (n, n))
  }

  (Clock.monotonic() - start) / 40
}

fn frame_around(sheet: Tissue<Int>) -> List<Point> {
  radius = sheet.walls().map(wall => wall.start.length()).max() else panic("it has cells")
  List.filled_by(1000, i => {
    angle = math.tau * F64(i) / 1000.0
    Point { x: angle.cos(), y: angle.sin() } * (radius * (1.05 + 0.04 * (9.0 * angle).cos()))
  })
}

fn main() -> u8 {
  goal = Env.args().first()?.to_int() else {
    Log.line("usage: bench CELL_COUNT")
    return 2
  }

  start = Clock.monotonic()
  var sheet = Tissue.new(honeycomb(1).map(outline => Seed { outline, target_area: 1.0, data: 0 }))
  var count = 7, steps = 0, swaps = 0, last_step = 0s
  while count < goal {
    sheet.set_targets(cell => cell.target_area * (1.01 + F64(cell.id % 11) / 500.0))
    step_start = Clock.monotonic()
    report = sheet.step(Rules.for_cells(1.0), (_, _) => 0.1, (n, _) => (n, n))
    last_step = Clock.monotonic() - step_start
    count += report.divided.size - report.vanished.size
    swaps += report.swaps
    steps += 1
  }

  Console.print("{count} cells after {steps} steps and {swaps} swaps")
  Console.print("{Clock.monotonic() - start} in all, and {last_step} for the last step")

  var framed = copy sheet
  framed.set_frame(frame_around(sheet))
  Console.print("a step takes {time_steps(edit sheet)} with no frame")
  Console.print("and {time_steps(edit framed)} in a full one")
  0
}
