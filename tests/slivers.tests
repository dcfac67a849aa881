// A seed that's too thin to tell from a line is refused, both at the start and in planting.

import math { tau }
import random
import vectors { vec2 }
import ./helpers/audit { audit }
import ./helpers/measures { length_of }
import ./helpers/shapes { grid, rectangle, shape, turned, whole }
import ./helpers/tissues { framed, numbered, plant }

test "a straight line is refused at any angle, and uses up no number" {
  var sheet = numbered(grid(1, 1))
  level = whole([(3, 0), (4, 0), (5, 0)])
  var lines = List.filled_by(360, degrees => turned(level, F64(degrees).to_radians()))
  lines.push(shape([(3.0, 0.1), (4.0, 0.2), (5.0, 0.3)]))
  lines.push(shape([(3.0, 0.0), (5.0, 0.0), (4.0, 1e-9)]))
  for line in lines {
    expect plant(edit sheet, line) fails :not_simple | :too_fine
    expect numbered([copy line]) fails :not_simple(0) | :snap_too_large(0)
  }

  expect plant(edit sheet, shape([(3.0, 0.0), (5.0, 0.0), (4.0, 0.001)])) == 1
  expect sheet.cell(1)?.area == 0.001
}

test "a seed that's nowhere thicker than the allowance is refused, even if it's bent" (draw: u32) {
  var rng = random.new(draw), sheet = numbered([])
  (angle, unit) = (tau * rng.float(), F64(10).powi(rng.between(-100, 100)))
  bend = each(0.0, 2.0)
  level = List.filled_by(rng.between(3, 9), i => vec2(F64(3 + i), bend * rng.float()) * unit)
  spine = turned(level, angle)
  across = turned([vec2(0.0, 1e-6 * length_of(spine))], angle)[0] * each(1e-9, 1.0)
  outline = spine + spine[1..spine.size - 1].reversed().map(point => point + across * rng.float())
  expect plant(edit sheet, outline) fails :not_simple | :too_fine
  expect numbered([outline]) fails :not_simple(0) | :snap_too_large(0)
}

test "a triangle is accepted just if it's thicker than the allowance" (draw: u32) {
  var rng = random.new(draw), sheet = numbered([])
  (angle, allowances) = (tau * rng.float(), each(0.5, 0.98, 1.02, 3.0))
  base = turned(whole([(3, 0), (5, 0)]), angle)
  across = turned([vec2(0.0, each(-1e-6, 1e-6) * length_of(base))], angle)[0]
  outline = base + [base[0].mix(base[1], 0.01 + 0.98 * rng.float()) + across * allowances]
  if allowances > 1.0 {
    expect plant(edit sheet, outline) == 0 and numbered([copy outline]).cells().size == 1
  } else {
    expect plant(edit sheet, outline) fails :too_fine
    expect numbered([copy outline]) fails :not_simple(0)
    expect numbered([outline], 0.0) succeeds
  }
}

test "a thin seed that has another fault is refused for that" {
  sliver = shape([(0.5, 0.5), (4.5, 0.5), (2.0, 0.5 + 1e-9)])
  var sheet = framed(grid(1, 1), rectangle(0.0, 0.0, 3.0, 3.0))
  expect plant(edit sheet, sliver) fails :overlapping(0)
  expect plant(edit sheet, sliver.map(point => point + vec2(0.0, 2.0))) fails :outside_frame
  expect numbered(grid(1, 1) + [sliver]) fails :overlapping(0, 1)
  expect numbered([rectangle(0.0, 0.0, 1.0, 1e-8)]) fails :snap_too_large(0)
}

test "a seed that's thinner than the allowance is refused as that" {
  var sheet = numbered(grid(1, 1))
  walls = sheet.walls()
  expect plant(edit sheet, rectangle(each(1.0, 3.0), 0.25, 1e-8, 0.5)) fails :too_fine
  expect sheet.walls() == walls and plant(edit sheet, rectangle(1.0, 0.0, 1.0, 1.0)) == 1
  audit(sheet)
}

test "a sliver becomes a cell if a snap is given" {
  sliver = shape([(5.0, 0.0), (7.0, 0.0), (6.0, 1e-9)])
  expect numbered([copy sliver]) fails :not_simple(0)
  expect numbered([sliver], each(0.001, 0.1)).cells() is [cell]
    and cell.id == 0
    and cell.outline.size == 3
    and cell.area == 1e-9
}
