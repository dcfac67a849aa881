// Growing until a frame is full.

import math { tau }
import random
import tissue { Cell, Point, Rules, Tissue, honeycomb }
import vectors { vec2 }
import ../helpers/audit { audit, audit_frame }
import ../helpers/measures { rim_size, total_area }
import ../helpers/shapes { grid, rectangle, round_shape, shape, small_l }
import ../helpers/tissues { framed, step, unsplit, usual }

// Multiplies every target by `growth` before each step. Returns the cells that vanished.
fn grow(edit sheet: Tissue<Int>, paced: Rules, steps: Size, growth: F64 = 1.0) -> List<Size> {
  var vanished = List<Size>()
  for _ in 0..steps {
    sheet.set_targets(cell => cell.target_area * growth)
    vanished.append(step(edit sheet, paced).vanished)
    audit_frame(sheet)
  }

  audit(sheet)
  vanished
}

fn is_compact(cell: Cell<Int>) -> Bool {
  var perimeter = 0.0
  for i, point in cell.outline {
    perimeter += (cell.outline[(i + 1) % cell.outline.size] - point).length()
  }

  perimeter <= 6.0 * cell.area.sqrt()
}

fn fill_from(center: Point, frame: [Point], frame_area: F64) {
  var sheet = framed(honeycomb(1).map(outline => outline.map(p => p + center)), frame)
  expect grow(edit sheet, usual, 420, 1.01) == [] and grow(edit sheet, usual, 100) == []
  expect total_area(sheet) >= 0.99 * frame_area
  expect sheet.cells().all(cell => is_compact(cell) and cell.area < min(cell.target_area, 1.4))
}

test "seven hexagons fill a leaf" {
  set_time_limit(120s)
  half = List.filled_by(30, i => vec2(F64(i - 15), 6.0 * (1.0 - (F64(i - 15) / 15.0).powi(2))))
  fill_from(vec2(0.0, 0.0), half + half.map(point => -point), 239.73)
}

test "seven hexagons flow around a dent, and fill the other arm" {
  set_time_limit(120s)
  frame = shape([(0.0, 0.0), (20.0, 0.0), (20.0, 8.0), (8.0, 8.0), (8.0, 20.0), (0.0, 20.0)])
  fill_from(vec2(14.0, 4.0), frame, 256.0)
}

test "a triangle gains a corner to fill a square" {
  triangle = shape([(0.0, 0.0), (1.0, 0.0), (0.0, 1.0)])
  var sheet = framed([triangle], rectangle(0.0, 0.0, 1.0, 1.0))
  sheet.set_targets(_ => 3.0)
  _ = grow(edit sheet, usual, 100)
  expect sheet.cells() is [cell] and cell.id == 0 and cell.area >= 0.99
}

test "one cell fills a frame with a dent" {
  var sheet = framed([rectangle(each(0.5, 2.5), 0.5, 1.0, 1.0)], small_l())
  _ = grow(edit sheet, unsplit, 70, 1.05)
  expect total_area(sheet) >= 0.999 * 12.0
}

test "a squeezed cell reaches the very tips of a box" {
  box = rectangle(-1.0, -1.0, 3.0, 2.0)
  var sheet = framed(honeycomb(0), box)
  _ = grow(edit sheet, unsplit, 55, 1.05)
  expect sheet.walls().all(wall => wall.is_along_frame)
}

test "a cell fills a channel that's not much wider than the swap length" {
  (width, floor) = (each(0.1, 0.13, 0.17, 0.3), each(0.0, 0.21, 0.37))
  channel = shape([(1.0, floor), (2.0, floor), (2.0, floor + width), (1.0, floor + width)])
  box = rectangle(-1.0, -1.0, 2.0, 2.0)
  var sheet = framed(honeycomb(0), box[..2] + channel + box[2..])
  _ = grow(edit sheet, unsplit, 80, 1.05)
  expect total_area(sheet) > 4.0 + 0.9 * width
}

test "cells in a sharp tip aren't drawn out into slivers" {
  shift = vec2(0.0, each(0.0, 0.1, 0.2))
  tip = shape([(-2.0, -2.6), (10.0, 0.0), (-2.0, 2.6)]).map(point => point + shift)
  var sheet = framed(honeycomb(1), tip)
  _ = grow(edit sheet, usual, 110, 1.02)
  expect total_area(sheet) >= 0.99 * 31.2 and sheet.cells().all(is_compact)
}

test "a finely drawn curve is followed with only a few corners for each cell" {
  var sheet = framed(honeycomb(4), round_shape(1000, _ => 5.0))
  _ = grow(edit sheet, unsplit, 30, 1.03)
  expect total_area(sheet) >= 0.995 * 12.5 * tau
  expect rim_size(sheet) <= 6 * 24
}

test "a foam closes over its dead bottom row" {
  var foam = framed(grid(6, 6), rectangle(0.0, 0.0, 6.0, 6.0))
  foam.set_targets(cell => if cell.id < 6 { 0.0 } else { 2.0 })
  expect grow(edit foam, unsplit, 200).sorted() == [0, 1, 2, 3, 4, 5]
  expect total_area(foam) >= 0.99 * 36.0
}

test "a finely drawn seed that's framed by its own outline goes on filling it as it divides" {
  set_time_limit(120s)
  outline = round_shape(400, angle => 2.0 + 0.5 * (3.0 * angle).cos())
  var sheet = framed([copy outline], outline)
  area = total_area(sheet)
  sheet.set_targets(_ => 2.0 * area)
  expect grow(edit sheet, usual, 40) == []
  expect total_area(sheet) >= 0.99 * area and sheet.cells().all(is_compact)
}

test "a frame is filled in any units, and far from the origin" {
  (scale, shift) = each((1e-100, 0.0), (1e100, 0.0), (1.0, 1e7), (1.0, 5e7))
  outlines = [rectangle(2.5, 0.5, 1.0, 1.0), small_l()].map(outline => {
    outline.map(point => point.rotate(vec2(0.6, 0.8)) * scale + vec2(shift, shift))
  })

  area = scale * scale
  var sheet = framed(outlines[..1], outlines[1])
  sheet.set_targets(_ => area)
  for _ in 0..110 {
    sheet.set_targets(cell => cell.target_area * 1.03)
    _ = step(edit sheet, Rules.for_cells(area), tension: 0.1 * scale)
  }

  expect total_area(sheet) / area >= 0.99 * 12.0 and sheet.cells().all(is_compact)
}

test "the rules hold in any frame, through uneven growth, death and shaking" (draw: u32) {
  set_time_limit(120s)
  var rng = random.new(draw)
  count = rng.between(8, 80)
  frame = round_shape(count, _ => 1.9 + rng.float().powi(2))
  var sheet = framed(honeycomb(1).filter(_ => rng.chance(0.7)), frame)
  tensions = List.filled_by(7, _ => rng.float().powi(3) * 0.5)
  paced = Rules {
    ..usual,
    swap_length: [0.0, 0.08, 0.08, 0.3][rng.below(4)],
    sweeps: rng.below(12),
  }

  for _ in 0..15 {
    sheet.set_targets(cell => if rng.chance(0.03) {
      0.0
    } else {
      cell.target_area * (1.0 + 0.5 * rng.float())
    })

    _ = sheet.step(paced, (a, b) => tensions[(a + (b else 3)) % 7], (n, _) => (n, n + 1))
    if rng.chance(0.2) {
      _ = sheet.move_corners(p => p + vec2(rng.normal(), rng.normal()) * 0.1)
    }

    audit(sheet)
  }
}
