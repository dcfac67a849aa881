// Which frames are accepted, and which walls are then along the frame.

import math { tau }
import random
import tissue { BadFrame, Tissue }
import vectors { vec2 }
import ../helpers/mosaics
import ../helpers/shapes { grid, rectangle, shape, small_l, turned }
import ../helpers/tissues { divide, framed, numbered }

fn square_and_triangle() -> Tissue<Int> {
  numbered([rectangle(0.0, 0.0, 0.5, 0.5), shape([(1.0, 1.0), (3.5, 1.0), (1.0, 3.5)])])
}

test "a frame is set, replaced, read back and taken away, and no cell changes" {
  var sheet = square_and_triangle()
  outlines = sheet.cells().map(cell => cell.outline)
  expect sheet.frame() is none
  square = rectangle(0.0, 0.0, 4.0, 4.0)
  for frame in [copy square, square.reversed(), square + [square[0]]] {
    sheet.set_frame(frame)
    expect sheet.frame() == frame and sheet.cells().map(cell => cell.outline) == outlines
  }

  sheet.remove_frame()
  expect sheet.frame() is none and sheet.walls() == square_and_triangle().walls()
  expect sheet.move_corners(p => p * 9.0) == 0
}

test "a frame that leaves out part of a cell is refused, and names the oldest" {
  var sheet = square_and_triangle()
  sheet.set_frame(rectangle(0.0, 0.0, 4.0, 4.0))
  walls = sheet.walls()
  expect sheet.set_frame(small_l()) fails :cell_outside(1)
  expect sheet.set_frame(rectangle(5.0, 5.0, 1.0, 1.0)) fails :cell_outside(0)
  expect sheet.set_frame(rectangle(0.1, 0.1, 0.2, 0.2)) fails :cell_outside(0)
  expect sheet.frame() == rectangle(0.0, 0.0, 4.0, 4.0) and sheet.walls() == walls
  sheet.remove(1)
  sheet.set_frame(small_l())
}

test "a bad outline is refused as that, whatever it leaves out" {
  var sheet = square_and_triangle()
  sheet.set_frame(rectangle(0.0, 0.0, 4.0, 4.0))
  outline = each(
    shape([(0.0, 0.0), (4.0, 4.0), (4.0, 0.0), (0.0, 4.0)]),
    shape([(0.0, 0.0), (9.0, 0.0), (3.0, 4.0), (5.0, 4.0)]),
    shape([(0.0, 0.0), (4.0, 0.0), (4.0, 4.0), (2.0, 0.0), (0.0, 4.0)]),
    shape([(0.0, 0.0), (1.0, 1.0), (2.0, 2.0)]),
    shape([(0.0, 0.0)]),
    shape([]),
    rectangle(0.0, 0.0, 4.0, 2e150),
    rectangle(0.0, 0.0, 4.0, F64.nan()),
  )

  expect sheet.set_frame(outline) fails :not_simple
  expect sheet.frame() == rectangle(0.0, 0.0, 4.0, 4.0)
}

test "a mosaic that's cut to fit a slanted frame is accepted, and its cells divide" (draw: u32) {
  var rng = random.new(draw)
  angle = tau * rng.float()
  shift = vec2(1.0, -0.7) * F64(10).powi(rng.below(8))
  var sheet = framed(
    mosaics.scattered(edit rng, 9).map(outline => turned(outline, angle).map(p => p + shift)),
    turned(rectangle(0.0, 0.0, 3.0, 3.0), angle).map(p => p + shift),
  )

  for id in 0..9 { _ = divide(edit sheet, id) }
  expect sheet.walls().all(wall => wall.is_along_frame == (wall.right is none))
}

test "a wall is along the frame only if all of it is, however many sides that takes" {
  depth = each(0.0, -0.1)
  floor = shape([(0.0, 0.0), (0.1, 0.0), (0.2, depth), (0.3, 0.0), (2.0, 0.0)])
  sheet = framed(grid(1, 1), floor + shape([(2.0, 2.0), (-1.0, 2.0)]))
  expect sheet.walls().map(wall => wall.is_along_frame) == [depth == 0.0, false, false, false]
}

test "a refused frame says what's wrong" {
  expect "{BadFrame.cell_outside(0)}" == "part of cell 0 is outside the frame"
  expect "{BadFrame.not_simple}"
    == "the frame crosses or touches itself, has no area, or has a coordinate that isn't within 1e150 of 0"
}
