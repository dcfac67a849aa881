// The reasons for refusing to plant a seed, and that a refusal changes nothing.

import math { tau }
import tissue { BadPlanting, Point, Tissue, honeycomb }
import ../helpers/audit { audit }
import ../helpers/measures { rim_size, rim_walls }
import ../helpers/shapes { direction, grid, rectangle, shape, sides, small_l, whole }
import ../helpers/tissues { framed, numbered, plant, step }

// Also checks that nothing has changed.
fn why_refused(sheet: Tissue<Int>, outline: [Point]) -> BadPlanting? {
  var tried = copy sheet
  _ = plant(edit tried, outline) catch reason {
    expect tried.walls() == sheet.walls() and tried.family.lives == sheet.family.lives
    expect tried.data(sheet.family.lives.size) is none
    return reason
  }

  none
}

test "a bad outline is refused as that, and uses up no number" {
  var sheet = numbered(grid(1, 1))
  outline = each(
    shape([(3.0, 0.0), (4.0, 1.0), (4.0, 0.0), (3.0, 1.0)]),
    shape([(3.0, 0.0), (4.0, 0.0), (5.0, 0.0)]),
    shape([(0.0, 0.0), (9.0, 0.0), (3.0, 4.0), (5.0, 4.0)]),
    shape([(0.0, 0.0), (4.0, 0.0), (4.0, 4.0), (2.0, 0.0), (0.0, 4.0)]),
    shape([]),
    rectangle(3.0, 0.0, each(2e150, F64.nan()), 1.0),
  )

  expect why_refused(sheet, outline) == :not_simple
  expect plant(edit sheet, outline) fails :not_simple
  expect plant(edit sheet, rectangle(3.0, 0.0, 1.0, 1.0)) == 1
}

test "an overlap names the oldest cell that's overlapped, and not one that's only touched" {
  outline = each(
    rectangle(1.0, 1.0, 1.0, 1.0),
    rectangle(1.0 - 1e-9, 1.0 - 1e-9, 1.0, 1.0),
    rectangle(1.0, 1.0, 0.5, 0.5),
    rectangle(1.2, 1.2, 0.5, 0.5),
    rectangle(1.0, 1.0, 9.0, 9.0),
    rectangle(1.5, 1.5, 9.0, 1e-8),
    rectangle(2.0 - 1e-5, 1.0, 9.0, 1.0),
  )

  expect why_refused(numbered(grid(3, 3)), outline) == :overlapping(4)
}

test "a seed overlaps a cell that it surrounds, or crosses far from any corner" {
  sheet = numbered([rectangle(0.0, 0.0, 9.0, 1.0)])
  outline = each(rectangle(-1.0, -1.0, 99.0, 99.0), rectangle(1.0, -1.0, 1.0, 9.0))
  expect why_refused(sheet, outline) == :overlapping(0)
}

test "a copy of a cell overlaps that cell, whatever its shape" {
  hook = shape([(0.0, 0.0), (9.0, 0.0), (9.0, 1.0), (1.0, 1.0), (1.0, 9.0), (0.0, 9.0)])
  sheet = numbered([rectangle(1.0, 1.0, 8.0, 8.0), copy hook])
  angle = tau * F64(each(0..8)) / 8.0
  shift = direction(angle) * each(0.0, 1e-7)
  expect why_refused(sheet, hook.map(point => point + shift)) == :overlapping(1)
}

test "a seed has to be inside the frame, even in the middle of a side" {
  var sheet = framed(grid(1, 1), small_l())
  outline = each(
    rectangle(5.0, 5.0, 1.0, 1.0),
    rectangle(3.0, 0.0, 1.00001, 1.0),
    shape([(1.5, 1.5), (3.5, 1.5), (1.5, 3.5)]),
  )

  expect why_refused(sheet, outline) == :outside_frame
  expect plant(edit sheet, rectangle(2.0, 0.0, 2.0, 2.0)) == 1
  expect sheet.walls().count(wall => wall.left == 1 and wall.is_along_frame) == 3
  audit(sheet)
}

test "a bad outline comes before an overlap, and an overlap before the frame" {
  var sheet = framed(grid(1, 1), rectangle(0.0, 0.0, 3.0, 3.0))
  expect plant(edit sheet, rectangle(0.5, 0.5, 4.0, 1.0)) fails :overlapping(0)
  expect plant(edit sheet, whole([(0, 0), (9, 0), (3, 4), (5, 4)])) fails :not_simple
  expect plant(edit sheet, rectangle(2.0, 2.0, 2.0, 2.0)) fails :outside_frame
  expect plant(edit sheet, rectangle(1.0, 0.0, 2.0, 1.0)) == 1
  expect sheet.walls().size == 7 and sheet.walls().count(wall => wall.is_along_frame) == 4
}

test "seeds fill a frame of many straight corners, and can't stick out of it" {
  frame = sides(rectangle(0.0, 0.0, 4.0, 4.0))
    .flat_map(((start, end)) => List.filled_by(40, i => start.mix(end, F64(i) / 40.0)))
  var sheet = framed([rectangle(0.0, 0.0, 2.0, 2.0)], frame)
  expect plant(edit sheet, rectangle(2.0, 0.0, 2.0, 4.0)) == 1
  expect plant(edit sheet, rectangle(0.0, 2.0, 2.0, 2.001)) fails :outside_frame
  expect plant(edit sheet, rectangle(0.0, 2.0, 2.0, 2.0)) == 2
  expect sheet.walls().size == 10 and rim_size(sheet) == 7
  expect rim_walls(sheet).all(wall => wall.is_along_frame)
}

test "a refusal says what's wrong" {
  expect "{BadPlanting.overlapping(4)}" == "the seed overlaps cell 4"
  expect "{BadPlanting.outside_frame}" == "part of the seed is outside the frame"
  expect "{BadPlanting.not_simple}".starts_with("the seed crosses or touches itself")
  expect "{BadPlanting.too_fine}"
    == "the seed, or what it touches, has detail that's too fine to tell from rounding"
}

test "a tissue grows just as it would have without a refused seed" {
  var sheet = framed(honeycomb(1), rectangle(-2.0, -2.0, 4.0, 4.0)), twin = copy sheet
  expect plant(edit sheet, rectangle(0.0, 0.0, 1.0, 1.0)) fails :overlapping(_)
  expect plant(edit sheet, rectangle(1.8, 1.8, 1.0, 1.0)) fails :outside_frame
  for _ in 0..10 {
    sheet.set_targets(_ => 3.0)
    twin.set_targets(_ => 3.0)
    expect step(edit sheet) == step(edit twin)
  }

  expect sheet.walls() == twin.walls()
}

test "no outline makes planting panic" (corners: List<(F64, F64)>) {
  _ = why_refused(framed(grid(2, 2), rectangle(-9.0, -9.0, 99.0, 99.0)), shape(corners))
}
