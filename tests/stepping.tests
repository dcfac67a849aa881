import math
import random
import tissue { Point, Report, Rules, honeycomb }
import vectors { vec2 }
import ./helpers/audit { audit }
import ./helpers/measures { rim_size }
import ./helpers/shapes { direction, grid, rectangle, shape }
import ./helpers/tissues { numbered, same_data, step, still, still_unsplit, unsplit, usual }

test "the usual rules are those that the README gives" {
  expect Rules.for_cells(4.0) == Rules { split_area: 5.6, vanish_area: 0.12, swap_length: 0.16 }
}

test "a tissue at rest stays as it is" {
  var comb = numbered(honeycomb(1))
  for _ in 0..10 { expect step(edit comb) == Report {} }
}

test "swelling cells divide, and each division adds one cell" {
  var sheet = numbered(grid(2, 1)), count = 2
  for _ in 0..30 {
    sheet.set_targets(cell => cell.target_area * 1.1)
    report = step(edit sheet)
    count += report.divided.size
    expect sheet.cells().size == count
    expect report.divided.all(id => sheet.family.lives[id].fate is :divided(_, _))
    audit(sheet)
  }

  expect count > 24
  expect sheet.cells().all(cell => cell.data == sheet.family.lives[cell.id].founder)
}

test "with no split area, cells only swell" {
  var sheet = numbered(grid(1, 1))
  sheet.set_targets(_ => 9.0)
  _ = sheet.step(unsplit, (_, _) => 0.0, (_, _) => panic("no division"))
  expect sheet.cells()[0].area.is_near(9.0, 0.01)
}

test "cells divide and vanish by their actual areas, whatever their targets" {
  widths = [1.5, 1.4, 1.0, 0.03, 0.029]
  var sheet = numbered(List.filled_by(5, i => rectangle(0.0, 2.0 * F64(i), widths[i], 1.0)))
  target = each(0.0, 1.0, 9.0)
  sheet.set_targets(_ => target)
  expect step(edit sheet, Rules { ..still, swap_length: 0.0 })
    == Report { divided: [0], vanished: [4] }
}

test "a huge cell divides just once in a step" {
  var sheet = numbered([rectangle(0.0, 0.0, 8.0, 8.0)])
  expect step(edit sheet, still).divided == [0]
  expect step(edit sheet, still).divided == [1, 2]
}

test "a split that's declined isn't reported, and doesn't stop the others" {
  // Out here floats are whole numbers, so the small triangle can't be cut.
  far = F64(1 << 52)
  triangle = shape([(far, far), (far + 1.0, far), (far, far + 1.0)])
  var sheet = numbered([triangle, rectangle(far + 8.0, far, 8.0, 4.0)])
  report = step(edit sheet, Rules { ..still, split_area: 0.1 })
  expect report == Report { divided: [1] }
  expect sheet.cells().map(cell => cell.id) == [0, 2, 3]
}

test "a step reports the moves that relaxing declined" {
  var islands = numbered([rectangle(0.0, 0.0, 1.0, 1.0), rectangle(1.1, 0.3, 1.0, 1.0)])
  islands.set_targets(_ => 3.0)
  var twin = copy islands
  declined = twin.relax(usual, (_, _) => 0.0)
  expect declined > 0
  expect step(edit islands, tension: 0.0).declined_moves == declined
}

test "tension gets the older cell first, even for a wall that doesn't exist yet" {
  var squares = numbered(grid(2, 2)), asked = Set<(Int, Int?)>()
  _ = squares.step(still, (a, b) => {
    asked.add((a, b.map(n => n)))
    0.1
  }, same_data)

  expect asked.filter(((_, b)) => b is not none).size == 6
  expect asked.all(((a, b)) => a < (b else 4))
}

test "a tense wall shrinks away, and neighbors are swapped" {
  var comb = numbered(honeycomb(1)), swaps = 0
  for _ in 0..10 {
    swaps += comb.step(usual, (a, b) => if a == 3 and b == 4 { 0.4 } else { 0.1 }, same_data).swaps
  }

  expect swaps == 1
  expect comb.walls().any(wall => wall.left == 1 and wall.right == 6)
  expect not comb.walls().any(wall => wall.left == 3 and wall.right == 4)
}

test "a cell with no target vanishes, and leaves no gap" {
  var comb = numbered(honeycomb(2)), vanished = List<Size>()
  comb.set_targets(cell => if cell.id == 9 { 0.0 } else { 1.0 })
  for _ in 0..10 { vanished.append(step(edit comb).vanished) }

  expect vanished == [9] and rim_size(comb) == 30
  audit(comb)
}

test "two neighbors with no target both vanish, and the rest settle" {
  var comb = numbered(honeycomb(2))
  comb.set_targets(cell => if cell.id == 9 or cell.id == 10 { 0.0 } else { 1.0 })
  for _ in 0..20 { _ = step(edit comb) }
  expect [9, 10].filter(id => comb.family.is_living(id)) == []
  expect comb.cells().size == 17 and step(edit comb) == Report {}
  audit(comb)
}

test "a dying cell isn't removed while it's still shrinking" {
  var comb = numbered(honeycomb(1)), last_area = 1.0
  comb.set_targets(cell => if cell.id == 3 { 0.0 } else { 1.0 })
  while comb.cell(3)?.area is some(area) {
    last_area = area
    _ = step(edit comb, Rules { ..usual, sweeps: 1 })
  }

  expect last_area < 2.0 * usual.vanish_area
}

fn try_dying(draw: u32) {
  var rng = random.new(draw)
  var sheet = numbered(if rng.chance(0.5) { grid(4, 4) } else { honeycomb(2) })
  (share, tension) = (rng.float(), [0.0, 0.03, 0.1, 0.2][rng.below(4)])
  sheet.set_targets(_ => if rng.chance(share) { [0.0, 0.01][rng.below(2)] } else { 1.0 })
  healthy = sheet.cells().filter(cell => cell.target_area == 1.0).map(cell => cell.id)
  paced = Rules { ..unsplit, sweeps: rng.between(1, 20) }
  for _ in 0..400 {
    if sheet.cells().size <= healthy.size { break }
    _ = step(edit sheet, paced, tension)
  }

  expect sheet.cells().map(cell => cell.id) == healthy
}

test "whichever cells are given too small a target die, and no others" (draw: u32) {
  set_time_limit(120s)
  try_dying(draw)
}

test "a healthy cell outlives the neighbors that collapse around it" {
  try_dying(each(3569927155, 827, 24541, 24834, 29907))
}

test "a sliver that vanishes doesn't take its neighbor with it" {
  sliver = shape([(0.0, -1.0), (0.0, 1.0), (-0.01, 0.0)])
  kite = shape([(0.0, -1.0), (0.5, -0.01), (1.0, 0.0), (0.0, 1.0)])
  var sheet = numbered([sliver, kite])
  expect step(edit sheet, still).vanished == [0]
}

test "four-way corners open into pairs of three-way ones" {
  var squares = numbered(grid(3, 3))
  expect step(edit squares).swaps == 4
  expect squares.walls().count(wall => wall.right is not none) == 16
  audit(squares)
}

test "a four-way corner opens the way that costs less, or not at all" {
  (rising, falling) = (each(0.1, 0.2), each(0.12, 0.2))
  var squares = numbered(grid(2, 2))
  _ = squares.step(usual, (a, b) => {
    if a == 0 and b == 3 { return rising }
    if a == 1 and b == 2 { falling } else { 0.1 }
  }, same_data)

  walls = squares.walls()
  expect walls.any(wall => wall.left == 0 and wall.right == 3) == (rising == 0.1)
  expect walls.any(wall => wall.left == 1 and wall.right == 2)
    == (rising == 0.2 and falling == 0.12)
}

test "a step copes with cells that share a corner, and have all but closed the gap beside it" {
  var squares = numbered([rectangle(-1.0, -1.0, 1.0, 1.0), rectangle(0.0, 0.0, 1.0, 1.0)])
  expect squares.move_corners(p => if p == vec2(0.0, 1.0) { vec2(-0.5, 1e-20) } else { p }) == 0
  walls = squares.walls()
  expect step(edit squares, still, tension: 0.0) == Report {}
  expect squares.walls() == walls
}

test "a gap shrinks and closes" {
  var outlines = honeycomb(2)
  _ = outlines.remove(9)
  var comb = numbered(outlines)
  for _ in 0..15 { _ = step(edit comb) }
  expect comb.walls().all(wall => wall.right is not none or wall.start.length() > 1.5)
  audit(comb)
}

// Three cells around a triangular gap.
fn around_a_gap(gap: [Point]) -> List<List<Point>> {
  outer = shape([(-2.0, -1.0), (2.0, -1.0), (0.0, 3.0)])
  List.filled_by(3, i => [outer[i], outer[(i + 1) % 3], gap[(i + 1) % 3], gap[i]])
}

test "a gap that's a triangle of short walls closes at its center, without a swap" {
  var sheet = numbered(around_a_gap(shape([(-0.03, -0.01), (0.03, -0.01), (0.0, 0.02)])))
  expect step(edit sheet, still_unsplit) == Report {}
  expect sheet.cells()
    .all(cell => cell.outline.size == 3 and cell.outline.any(p => p.length() < 1e-12))
}

test "a gap with only one short wall doesn't pull in its far corner" {
  var sheet = numbered(around_a_gap(shape([(-0.03, 0.0), (0.03, 0.0), (0.0, 1.0)])))
  _ = step(edit sheet, still_unsplit)
  expect sheet.cells()[1..].all(cell => cell.outline.has(vec2(0.0, 1.0)))
  audit(sheet)
}

test "a triangle on the rim keeps its short wall" {
  flip = each(1.0, -1.0)
  outlines = [rectangle(0.0, 0.0, 1.0, 1.0), shape([(1.0, 0.0), (1.07, 0.0), (1.0, 1.0)])]
  var sheet = numbered(outlines.map(outline => outline.map(p => vec2(p.x, flip * p.y))))
  walls = sheet.walls()
  expect step(edit sheet, still) == Report {} and sheet.walls() == walls
}

test "a finely drawn circle is thinned, and stays round" {
  turn = each(-1.0, 1.0) * math.tau / 150.0
  circle = List.filled_by(150, i => direction(F64(i) * turn) * 0.5)
  var sheet = numbered([circle])
  _ = step(edit sheet)
  [cell] = sheet.cells() else panic("there's one cell")
  expect 30 < cell.outline.size < 40
  expect cell.outline.all(point => point.length().is_near(0.5, 0.03))
}

test "the rules hold through uneven growth, death and collisions" {
  set_time_limit(120s)
  var rng = random.new(each(0..4))
  var sheet = numbered(each(grid(4, 4), honeycomb(2)).filter(_ => rng.chance(0.6)))
  tensions = List.filled_by(7, _ => rng.float().powi(3) * 0.5)
  for _ in 0..25 {
    sheet.set_targets(cell => if rng.chance(0.03) {
      0.0
    } else {
      cell.target_area * (1.0 + 0.2 * rng.float())
    })

    count = sheet.cells().size
    report = sheet.step(usual, (a, b) => tensions[(a + (b else 3)) % 7], (n, _) => (n, n + 1))
    expect sheet.cells().size == count + report.divided.size - report.vanished.size
    audit(sheet)
  }
}
