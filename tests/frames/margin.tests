// How the cells against a frame trade neighbors, and get past its corners.

import ../helpers/audit { audit }
import ../helpers/shapes { rectangle, shape, small_l }
import ../helpers/tissues { framed, same_data, step, still_unsplit, unsplit }

test "a cell whose wall along the frame shrinks away leaves the margin" {
  outlines = [
    shape([(0.0, 0.0), (1.0, 0.0), (0.5, 1.0), (0.0, 1.0)]),
    shape([(1.0, 0.0), (1.05, 0.0), (1.5, 1.0), (0.5, 1.0)]),
    shape([(1.05, 0.0), (2.0, 0.0), (2.0, 1.0), (1.5, 1.0)]),
  ]

  var sheet = framed(outlines, rectangle(0.0, 0.0, 2.0, 1.0))
  expect sheet.step(
    still_unsplit,
    (a, b) => if a == 0 and b == 2 { 0.0 } else if a == 1 and b is none { 1.0 } else { 0.1 },
    same_data,
  ).swaps == 1
  expect sheet.cells()[0].neighbors.has(2) and sheet.cells()[1].outline.all(p => p.y > 0.1)
  audit(sheet)
}

test "a cell joins the margin when a slanted wall to the frame shrinks away" {
  outlines = [
    shape([(0.0, 0.0), (1.0, 0.0), (1.04, 0.02), (1.0, 1.0), (0.0, 1.0)]),
    shape([(1.0, 0.0), (2.0, 0.0), (2.0, 1.0), (1.04, 0.02)]),
    shape([(1.04, 0.02), (2.0, 1.0), (1.0, 1.0)]),
  ]

  var sheet = framed(outlines, rectangle(0.0, 0.0, 2.0, 1.0))
  expect step(edit sheet, still_unsplit).swaps == 1
  expect sheet.cells()[0].neighbors == [2]
  audit(sheet)
}

test "a wall slips past a dent or a tip, in either direction, and comes to rest" {
  flip = each(1.0, -1.0)
  outlines = [
    rectangle(3.0, 0.0, 1.0, 2.0),
    shape([(0.0, 0.0), (3.0, 0.0), (3.0, 2.0), (2.0, 2.0), (2.0, 4.0), (0.0, 4.0)]),
    small_l(),
  ].map(outline => shape(outline.map(p => (p.x * flip, p.y))))

  var sheet = framed(outlines[..2], outlines[2])
  for done in 0..120 {
    target = 4.0 + 0.2 * F64(min(done, 80))
    sheet.set_targets(cell => if cell.id == 0 { target } else { 24.0 - target })
    expect step(edit sheet, unsplit).declined_moves == 0
  }

  expect sheet.walls().filter(wall => wall.right is not none) is [wall]
    and wall.start.y.is_near(3.0, 0.01)
    and wall.end.y.is_near(3.0, 0.01)
  audit(sheet)
}

test "with no sweeps, a step leaves the rim as it is" {
  var sheet = framed([shape([(0.0, 0.0), (4.0, 0.0), (0.0, 4.0)])], small_l())
  sheet.set_targets(_ => 20.0)
  walls = sheet.walls()
  _ = step(edit sheet, still_unsplit)
  expect sheet.walls() == walls
}
