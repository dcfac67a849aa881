// Where a cell is cut, and what its daughters and neighbors get.

import math
import random
import tissue { Division, Seed, Tissue, honeycomb }
import vectors { vec2 }
import ../../core/exact
import ../helpers/audit { audit }
import ../helpers/measures { rim_size, total_area }
import ../helpers/shapes { grid, rectangle, shape, turned, whole }
import ../helpers/tissues { divide, numbered, plant }

test "a long cell is cut across its short width, however it's turned" {
  var sheet = numbered([turned(rectangle(-2.0, -0.5, 4.0, 1.0), each(0.0, 0.3, 2.0))])
  expect divide(edit sheet, 0) == (1, 2)
  cut = sheet.walls().first_where(wall => wall.right is not none) else panic("sisters share a wall")
  expect (cut.end - cut.start).length().is_near(1.0, 1e-12)
  expect (cut.end + cut.start).length() < 1e-12
}

test "the short width is found when the longest wall doesn't point to it" {
  // An oval that's 2 across, with a flat stretch on each shoulder.
  steps = List.filled_by(72, i => i).filter(i => not (1 < i % 36 < 8))
  oval = steps.map(i => {
    angle = math.tau * F64(i) / 72.0
    vec2(3.0 * angle.cos(), angle.sin())
  })

  var sheet = numbered([oval])
  _ = divide(edit sheet, 0)
  cut = sheet.walls().first_where(wall => wall.right is not none) else panic("sisters share a wall")
  expect (cut.end - cut.start).length().is_near(2.0, 0.005)
}

test "a long brick is cut straight across, though the rows beside it have joints at its middle" {
  var bricks = numbered([
    rectangle(-10.0, 0.0, 20.0, 1.0),
    rectangle(0.01, 1.0, 20.0, 1.0),
    rectangle(-0.01, -1.0, 20.0, 1.0),
  ])

  (first, _) = divide(edit bricks, 0)
  cut = bricks.walls().first_where(wall => wall.left == first and wall.right is not none)
    else panic("sisters share a wall")
  expect (cut.end - cut.start).length().is_near(1.0, 1e-9)
}

test "a strip is cut across, near its middle, wherever it has corners along its sides" (draw: u32) {
  var rng = random.new(draw)
  (half, angle) = (F64(100).pow(rng.float()), math.tau * rng.float())
  var strip = List<tissue.Point>()
  for side in [1.0, -1.0] {
    joints = List.filled_by(rng.below(4), _ => half * (2.0 * rng.float() - 1.0).powi(3))
    for x in [-half] + joints.sorted() + [half] { strip.push(vec2(x, -0.5) * side) }
  }

  var sheet = numbered([turned(strip, angle)])
  _ = divide(edit sheet, 0)
  cut = sheet.walls().first_where(wall => wall.right is not none) else panic("sisters share a wall")
  expect (cut.end - cut.start).length() < 1.05
  expect sheet.cells().all(cell => cell.area > 0.39 * total_area(sheet))
}

test "a cut stays a tenth of a wall from any corner" {
  // The shortest cut through this bow's center would go from notch to notch.
  bow = shape([(-5.0, -3.0), (0.0, -1.0), (5.0, -3.0), (5.0, 3.0), (0.0, 1.0), (-5.0, 3.0)])
  var sheet = numbered([bow])
  _ = divide(edit sheet, 0)
  cut = sheet.walls().first_where(wall => wall.right is not none) else panic("sisters share a wall")
  expect cut.start.x.abs().is_near(0.5, 1e-12) and cut.end.x.abs().is_near(0.5, 1e-12)
}

test "a lone cell can be cut however it's dented" {
  var rng = random.new(1), count = 0
  while count < 300 {
    spots = exact.random_outline(edit rng, 12)
    if spots.size < 6 or not exact.is_unfolded(spots) { continue }
    var sheet = numbered([whole(spots)])
    area = total_area(sheet)
    expect divide(edit sheet, 0) == (1, 2)
    expect total_area(sheet).is_near(area, 1e-9)
    count += 1
  }
}

test "each daughter gets her own data and her share of the target" {
  wedge = shape([(0.0, 0.0), (9.0, 0.0), (0.0, 1.0)])
  var sheet = Tissue.new([Seed<Text> { outline: wedge, target_area: 9.0, data: "P" }])
  var seen = List<Division>()
  _ = sheet.divide(0, (name, division) => {
    seen.push(division)
    ("{name}a", "{name}b")
  })

  [first, second] = sheet.cells() else panic("there are two cells")
  expect first.data == "Pa" and second.data == "Pb" and sheet.data(0) == "P"
  expect seen.size == 1 and seen[0].first_share.is_near(first.area / 4.5, 1e-12)
  expect seen[0].first_center == first.center and seen[0].second_center == second.center
  expect not first.area.is_near(second.area, 0.1)
  expect sheet.cells().all(cell => cell.target_area.is_near(2.0 * cell.area, 1e-12))
  expect sheet.family.lives[0].fate == :divided(1, 2)
}

test "the neighbors at the ends of the cut each gain a corner" {
  var comb = numbered(honeycomb(1))
  _ = divide(edit comb, 3)
  audit(comb)
  expect comb.cells().map(cell => cell.outline.size).sorted() == [5, 5, 6, 6, 6, 6, 7, 7]
}

test "a planted cell gains a corner at the end of a cut too" {
  var sheet = numbered([rectangle(0.0, 0.0, 4.0, 1.0)])
  _ = plant(edit sheet, rectangle(0.5, 1.0, 3.0, 1.0))
  expect divide(edit sheet, 0) == (2, 3)
  expect sheet.walls().filter(wall => wall.left == 2 and wall.right == 3) is [cut]
    and [cut.start, cut.end].sorted_by(end => end.y) == whole([(2, 0), (2, 1)])
  expect sheet.cells().map(cell => cell.area) == [3.0, 2.0, 2.0]
  expect sheet.cell(1)?.neighbors.sorted() == [2, 3] and sheet.cell(1)?.outline.size == 5
  expect sheet.walls().size == 12 and rim_size(sheet) == 9
}

test "a neighbor whose last wall is cut starts at its new corner" {
  above = whole([(4, 1), (4, 2), (0, 2), (0, 1)])
  var sheet = numbered([rectangle(0.0, 0.0, 4.0, 1.0), copy above])
  _ = divide(edit sheet, 0)
  expect sheet.cell(1)?.outline == whole([(2, 1)]) + above
}

test "a horseshoe, whose center is outside it, is cut at its bend" {
  horseshoe = shape([
    (0.0, 0.0),
    (5.0, 0.0),
    (5.0, 5.0),
    (4.0, 5.0),
    (4.0, 1.0),
    (1.0, 1.0),
    (1.0, 5.0),
    (0.0, 5.0),
  ])
  var sheet = numbered([horseshoe])
  _ = divide(edit sheet, 0)
  expect sheet.cells().all(cell => cell.area.is_near(6.5, 1e-9))
}

test "a cut that would fold a cell is declined" {
  // Out here floats are whole numbers, so there's no point between two of these corners.
  far = F64(1 << 52)
  var sheet = numbered([shape([(far, far), (far + 1.0, far), (far, far + 1.0)])])
  walls = sheet.walls()
  expect sheet.divide(0, (_, _) => panic("there are no daughters")) fails :would_fold
  expect sheet.walls() == walls and sheet.family.lives.size == 1
}

test "only a living cell can divide" {
  var sheet = numbered(grid(1, 1))
  _ = divide(edit sheet, 0)
  expect divide(edit sheet, each(-1, 0, 3)) fails :not_living
}

test "cutting crumpled cells keeps their area and their data" {
  var rng = random.new(each(0..4)), sheet = numbered(grid(3, 2))
  for done in 1..=30 {
    _ = sheet.move_corners(p => p + vec2(rng.normal(), rng.normal()) * 0.1)
    area = total_area(sheet)
    _ = divide(edit sheet, sheet.cells()[rng.below(5 + done)].id)
    audit(sheet)
    expect sheet.cells().size == 6 + done and total_area(sheet).is_near(area, 1e-9)
    expect sheet.cells().all(cell => cell.data == sheet.family.lives[cell.id].founder)
  }
}
