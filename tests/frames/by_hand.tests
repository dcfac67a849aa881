// No move, swap or removal by hand puts any part of a cell outside the frame.

import tissue { Declined }
import vectors { vec2 }
import ../helpers/audit { audit }
import ../helpers/shapes { grid, rectangle, shape, small_l }
import ../helpers/tissues { framed }

test "a move by hand that would put any of a cell outside is declined, and doesn't slide" {
  triangle = shape([(1.0, 1.0), (3.0, 1.0), (1.0, 3.0)])
  var sheet = framed([copy triangle], small_l())
  expect sheet.move_corners(p => if p == vec2(3.0, 1.0) { vec2(3.5, 1.0) } else { p }) == 1
  expect sheet.move_corners(p => if p == vec2(1.0, 1.0) { vec2(-1.0, 1.0) } else { p }) == 1
  expect sheet.cell(0)?.outline == triangle
  expect sheet.move_corners(p => if p == vec2(1.0, 1.0) { vec2(0.0, 0.0) } else { p }) == 0
  expect sheet.cell(0)?.outline == shape([(0.0, 0.0), (3.0, 1.0), (1.0, 3.0)])
}

test "a corner that would leave the frame doesn't hold back those that wouldn't" {
  var sheet = framed(grid(1, 1), small_l())
  expect sheet.move_corners(p => p + vec2(-0.5, 0.25)) == 2
  expect sheet.cell(0)?.outline == shape([(0.0, 0.0), (0.5, 0.25), (0.5, 1.25), (0.0, 1.0)])
}

test "the allowance never adds up" {
  var sheet = framed(grid(1, 1), small_l())
  for _ in 0..100 { _ = sheet.move_corners(p => p - vec2(1.5e-7, 0.0)) }
  expect sheet.cells()[0].outline[0] == vec2(-3e-7, 0.0)
}

test "a swap that would leave the frame is declined for that reason" {
  outlines = [
    shape([(0.0, 0.0), (2.0, 0.0), (2.4, 0.2), (2.0, 2.0), (0.0, 2.0)]),
    shape([(2.0, 0.0), (5.0, 0.0), (5.0, 1.0), (2.4, 0.2)]),
    shape([(2.4, 0.2), (5.0, 1.0), (2.0, 2.0)]),
  ]

  var sheet = framed(outlines, rectangle(0.0, 0.0, 5.0, 2.0))
  walls = sheet.walls()
  expect sheet.swap(0, 1) fails :would_leave_frame
  expect "{Declined.would_leave_frame}" == "it would put part of a cell outside the frame"
  expect sheet.walls() == walls
  sheet.set_frame(rectangle(0.0, -1.0, 5.0, 3.0))
  sheet.swap(0, 1)
  audit(sheet)
}

test "a removed cell leaves a gap if closing in would cross the frame, and its walls say so" {
  squares = [(0.0, 0.0), (2.0, 0.0), (0.0, 2.0)].map(((x, y)) => rectangle(x, y, 2.0, 2.0))
  var sheet = framed(squares, small_l())
  expect sheet.walls().size == 10 and sheet.walls().count(wall => wall.is_along_frame) == 8
  sheet.remove(1)
  expect sheet.cell(0)?.outline == squares[0] and sheet.cell(2)?.outline == squares[2]
  expect sheet.walls().size == 7 and sheet.walls().count(wall => wall.is_along_frame) == 5
  bared = sheet.walls().filter(wall => wall.start == vec2(2.0, 0.0) and wall.end == vec2(2.0, 2.0))
  expect bared is [wall] and wall.right is none and not wall.is_along_frame
}
