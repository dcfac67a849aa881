// Which cells a step picks to divide or vanish, what it asks of the user, and what it reports.

import tissue { Report, Rules, honeycomb }
import ../helpers/audit { audit }
import ../helpers/shapes { grid, rectangle, shape }
import ../helpers/tissues { numbered, same_data, step, still, unsplit, usual }

test "the usual rules are those that the README gives" {
  expect Rules.for_cells(4.0) == Rules { split_area: 5.6, vanish_area: 0.12, swap_length: 0.16 }
}

test "a tissue at rest stays as it is" {
  var comb = numbered(honeycomb(1))
  for _ in 0..10 { expect step(edit comb) == Report {} }
}

test "swelling cells divide, and each division adds one cell" {
  var sheet = numbered(grid(2, 1)), count = 2
  for _ in 0..30 {
    sheet.set_targets(cell => cell.target_area * 1.1)
    report = step(edit sheet)
    count += report.divided.size
    expect sheet.cells().size == count
    expect report.divided.all(id => sheet.family.lives[id].fate is :divided(_, _))
    audit(sheet)
  }

  expect count > 24
  expect sheet.cells().all(cell => cell.data == sheet.family.lives[cell.id].founder)
}

test "with no split area, cells only swell" {
  var sheet = numbered(grid(1, 1))
  sheet.set_targets(_ => 9.0)
  _ = sheet.step(unsplit, (_, _) => 0.0, (_, _) => panic("no division"))
  expect sheet.cells()[0].area.is_near(9.0, 0.01)
}

test "cells divide and vanish by their actual areas, whatever their targets" {
  widths = [1.5, 1.4, 1.0, 0.03, 0.029]
  var sheet = numbered(List.filled_by(5, i => rectangle(0.0, 2.0 * F64(i), widths[i], 1.0)))
  target = each(0.0, 1.0, 9.0)
  sheet.set_targets(_ => target)
  expect step(edit sheet, Rules { ..still, swap_length: 0.0 })
    == Report { divided: [0], vanished: [4] }
}

test "a huge cell divides just once in a step" {
  var sheet = numbered([rectangle(0.0, 0.0, 8.0, 8.0)])
  expect step(edit sheet, still).divided == [0]
  expect step(edit sheet, still).divided == [1, 2]
}

test "a split that's declined isn't reported, and doesn't stop the others" {
  // Out here floats are whole numbers, so the small triangle can't be cut.
  far = F64(1 << 52)
  triangle = shape([(far, far), (far + 1.0, far), (far, far + 1.0)])
  var sheet = numbered([triangle, rectangle(far + 8.0, far, 8.0, 4.0)])
  report = step(edit sheet, Rules { ..still, split_area: 0.1 })
  expect report == Report { divided: [1] }
  expect sheet.cells().map(cell => cell.id) == [0, 2, 3]
}

test "a step reports the moves that relaxing declined" {
  var islands = numbered([rectangle(0.0, 0.0, 1.0, 1.0), rectangle(1.1, 0.3, 1.0, 1.0)])
  islands.set_targets(_ => 3.0)
  var twin = copy islands
  declined = twin.relax(usual, (_, _) => 0.0)
  expect declined > 0
  expect step(edit islands, tension: 0.0).declined_moves == declined
}

test "tension gets the older cell first, even for a wall that doesn't exist yet" {
  var squares = numbered(grid(2, 2)), asked = Set<(Int, Int?)>()
  _ = squares.step(still, (a, b) => {
    asked.add((a, b.map(n => n)))
    0.1
  }, same_data)

  expect asked.filter(((_, b)) => b is not none).size == 6
  expect asked.all(((a, b)) => a < (b else 4))
}
