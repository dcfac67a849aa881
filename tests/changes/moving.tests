// A corner that's moved by hand reaches its goal, unless that would fold or overlap a cell.

import random
import tissue { Rules, honeycomb }
import vectors { vec2 }
import ../helpers/audit { audit }
import ../helpers/shapes { grid, rectangle, shape }
import ../helpers/tissues { numbered, step, still }

test "the whole tissue can be stretched and carried far away" {
  var sheet = numbered(grid(2, 2))
  expect sheet.move_corners(p => vec2(3.0 * p.x + 100.0, p.y)) == 0
  expect sheet.cell(3)?.outline == rectangle(103.0, 1.0, 3.0, 1.0)
}

test "a move that would fold a cell is declined" {
  var sheet = numbered(grid(2, 2))
  goal =
    each(vec2(3.0, 1.5), vec2(2.0, 0.5), vec2(2.0, 2.0), vec2(F64.nan(), 1.0), vec2(1e300, 1.0))
  expect sheet.move_corners(p => if p == vec2(1.0, 1.0) { goal } else { p }) == 1
  expect sheet.walls() == numbered(grid(2, 2)).walls()
}

test "a cell can't be turned over" {
  var sheet = numbered([rectangle(1.0, 1.0, 1.0, 1.0)])
  expect sheet.move_corners(p => vec2(-p.x, p.y)) == 4
}

test "a corner stops short of another cell, while the rest of its cell moves" {
  arrow = shape([(0.0, 0.0), (2.0, 1.0), (0.0, 2.0), (-1.0, 1.0)])
  var sheet = numbered([arrow, rectangle(2.5, 0.0, 2.0, 2.0)])
  expect sheet.move_corners(p => if p.y == 1.0 { vec2(1.5 * p.x, p.y) } else { p }) == 1
  expect sheet.cell(0)?.outline == shape([(0.0, 0.0), (2.0, 1.0), (0.0, 2.0), (-1.5, 1.0)])
}

test "an island can't jump into the middle of the sheet" {
  var sheet = numbered(grid(3, 3) + [rectangle(11.25, 1.25, 0.5, 0.5)])
  expect sheet.move_corners(p => if p.x > 10.0 { p - vec2(10.0, 0.0) } else { p }) == 4
}

test "the corners that a declined swap leaves over are neither moved nor counted" {
  // So long a new wall would have its ends at infinity, or nowhere.
  rules = Rules { ..still, swap_length: each(100.0, F64.max_value()) }
  var squares = numbered(grid(2, 2)), asked = 0
  expect step(edit squares, rules).swaps == 0
  declined = squares.move_corners(p => {
    asked += 1
    p
  })

  expect declined == 0
  expect asked
    == Set.of(squares.walls().flat_map(wall => [wall.start, wall.end].map(p => "{p}"))).size
}

test "no amount of shaking folds or overlaps cells" {
  var rng = random.new(each(0..5)), sheet = numbered(honeycomb(2).filter(_ => rng.chance(0.7)))
  reach = each(0.2, 1.0, 5.0)
  for _ in 0..30 {
    _ = sheet.move_corners(p => {
      if rng.chance(0.4) { p + vec2(rng.normal(), rng.normal()) * reach } else { p }
    })

    audit(sheet)
  }
}
