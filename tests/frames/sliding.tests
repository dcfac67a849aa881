// Relaxing against a frame.

import math { tau }
import random
import tissue { Tissue, honeycomb }
import ../helpers/audit { audit }
import ../helpers/shapes { grid, rectangle, round_shape, shape, small_l, turned }
import ../helpers/tissues { framed, numbered, step, unsplit }

// Returns the number of moves that were declined.
fn take_steps(edit sheet: Tissue<Int>, count: Size) -> Int {
  var declined = 0
  for _ in 0..count { declined += step(edit sheet, unsplit).declined_moves }

  declined
}

test "a cell slides along a channel, with no declined move, and swells once it's let go" {
  angle = each(0.0, 0.4, 2.0)
  square = turned(rectangle(0.0, 0.0, 1.0, 1.0), angle)
  var sheet = framed([square], turned(rectangle(-5.0, 0.0, 11.0, 1.0), angle))
  sheet.set_targets(_ => 3.0)
  expect take_steps(edit sheet, 100) == 0
  expect (sheet.cells()[0].area / 2.5).is_near(1.0, 0.01) and sheet.walls().size == 4

  sheet.remove_frame()
  _ = take_steps(edit sheet, 100)
  heights = turned(sheet.cells()[0].outline, -angle).map(point => point.y).sorted_by(y => y)
  expect heights[heights.size - 1] - heights[0] > 1.5
}

test "a cell that shrinks pulls away from its frame" {
  var sheet = framed(grid(1, 1), rectangle(0.0, 0.0, 1.0, 1.0))
  sheet.set_targets(_ => 0.35)
  expect take_steps(edit sheet, 100) == 0
  expect (sheet.cells()[0].area / 0.25).is_near(1.0, 0.01)
  expect not sheet.walls().any(wall => wall.is_along_frame)
}

test "a cell that shrinks slowly leaves its frame with the corners that it had" {
  var sheet = framed(grid(1, 1), rectangle(0.0, 0.0, 1.0, 1.0))
  for done in 0..100 {
    sheet.set_targets(_ => 1.5 - 0.01 * F64(done))
    expect take_steps(edit sheet, 1) == 0 and sheet.walls().size == 4
  }

  expect not sheet.walls().any(wall => wall.is_along_frame)
}

test "a wall that's pushed against a dent stops there, and relaxing adds no corner" {
  var sheet = framed([shape([(1.0, 1.0), (2.5, 1.0), (1.0, 2.7)])], small_l())
  sheet.set_targets(_ => 12.0)
  for _ in 0..5 { expect sheet.relax(unsplit, (_, _) => 0.1) == 0 }
  expect sheet.walls().size == 3 and sheet.cells()[0].area > 7.0
  audit(sheet)
}

test "a lone triangle that swells in any frame has no move declined" (draw: u32) {
  var rng = random.new(draw)
  count = rng.between(5, 40)
  star = round_shape(count, _ => 1.0 + 2.0 * rng.float())
  triangle = turned(shape([(0.7, 0.0), (-0.4, 0.6), (-0.4, -0.6)]), tau * rng.float())
  var sheet = framed([triangle], star)
  for _ in 0..8 {
    sheet.set_targets(cell => cell.area * 2.0)
    expect sheet.relax(unsplit, (_, _) => 0.1) == 0
  }

  audit(sheet)
}

test "a frame that's always far away changes nothing" {
  reach = each(30.0, 1e150)
  frame = shape([(-1.0, -1.0), (1.0, -0.9), (0.5, 0.5), (1.0, 1.0), (-0.9, 1.0)])
  var free = numbered(honeycomb(1)), boxed = framed(honeycomb(1), frame.map(p => p * reach))
  for _ in 0..20 {
    free.set_targets(cell => cell.target_area * (0.7 + F64(cell.id % 6) / 10.0))
    boxed.set_targets(cell => cell.target_area * (0.7 + F64(cell.id % 6) / 10.0))
    expect step(edit boxed) == step(edit free)
    expect boxed.walls() == free.walls()
  }
}
