// Pressure and tension come to a balance.

import math
import tissue { Rules, Tissue, honeycomb }
import ../helpers/audit { audit }
import ../helpers/shapes { grid, rectangle }
import ../helpers/tissues { numbered, usual }

fn settle(edit sheet: Tissue<Int>, tension: F64, area: F64 = 1.0) {
  for _ in 0..40 { _ = sheet.relax(Rules.for_cells(area), (_, _) => tension) }
}

test "with slack walls, cells reach their targets" {
  var sheet = numbered(honeycomb(1))
  sheet.set_targets(cell => 0.5 + F64(cell.data) / 4.0)
  settle(edit sheet, 0.0)
  expect sheet.cells().all(cell => cell.area.is_near(cell.target_area, 1e-6))
}

test "a lone cell becomes regular and obeys Laplace's law, in any units" {
  unit = each(1e-9, 1.0, 1e9)
  var sheet = numbered([rectangle(0.0, 0.0, 3.0 * unit, 0.2 * unit)])
  sheet.set_targets(_ => 1.2 * unit * unit)

  // A square of side s balances when its pressure is 2 * tension / s, and here both are 0.2.
  settle(edit sheet, 0.1 * unit, unit * unit)
  expect sheet.walls().all(wall => ((wall.end - wall.start).length() / unit).is_near(1.0, 1e-6))
  expect (sheet.cells()[0].area / unit / unit).is_near(1.0, 1e-6)
}

test "a tenser wall ends up shorter" {
  var comb = numbered(honeycomb(1))
  _ = comb.relax(usual, (a, b) => if a == 3 and b == 4 { 0.15 } else { 0.1 })
  walls = comb.walls().sorted_by(wall => (wall.end - wall.start).length())
  expect walls[0].left == 3 and walls[0].right == 4
}

test "a very tense wall stops shrinking at half of the swap length" {
  var comb = numbered(honeycomb(1))
  for _ in 0..40 {
    _ = comb.relax(usual, (a, b) => if a == 3 and b == 4 { 10.0 } else { 0.1 })
  }

  shortest = comb.walls().map(wall => (wall.end - wall.start).length()).min() else 0.0
  expect 0.5 < shortest / usual.swap_length < 0.52
}

fn energy(sheet: Tissue<Int>, tension: F64) -> F64 {
  math.sum_of(sheet.cells(), cell => cell.area - cell.target_area * cell.area.ln())
    + tension * math.sum_of(sheet.walls(), wall => (wall.end - wall.start).length())
}

test "no nudge lowers the energy of a settled tissue" {
  var sheet = numbered(honeycomb(1))
  sheet.set_targets(cell => 1.0 + F64(cell.data) / 10.0)
  settle(edit sheet, 0.1)
  for wall in sheet.walls() {
    for (x, y) in [(1e-3, 0.0), (-1e-3, 0.0), (0.0, 1e-3), (0.0, -1e-3)] {
      var nudged = copy sheet
      _ = nudged.move_corners(p => if p == wall.end { p + tissue.Point { x, y } } else { p })
      expect energy(nudged, 0.1) > energy(sheet, 0.1)
    }
  }
}

test "extreme targets and tensions fold nothing" {
  var sheet = numbered(grid(3, 2))
  (target, tension) = (each(0.0, 1e4, F64.max_value()), each(0.0, 1e4, F64.max_value()))
  sheet.set_targets(cell => if cell.data == 1 { target } else { 1.0 })
  for _ in 0..5 { _ = sheet.relax(usual, (_, _) => tension) }
  audit(sheet)
}

test "islands that swell into each other stop at the contact, and still reach their targets" {
  var islands = numbered([rectangle(0.0, 0.0, 1.0, 1.0), rectangle(1.1, 0.3, 1.0, 1.0)])
  islands.set_targets(_ => 3.0)
  expect islands.relax(usual, (_, _) => 0.0) > 0
  settle(edit islands, 0.0)
  audit(islands)
  expect islands.cells().all(cell => cell.area.is_near(3.0, 1e-6) and cell.neighbors.is_empty())
}
