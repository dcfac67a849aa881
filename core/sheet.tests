import random
import ./helpers { two_squares }

test "a shared wall has a cell on each side, and is visited once" {
  sheet = two_squares()
  expect sheet.left_of(1, 4) == 0 and sheet.left_of(4, 1) == 1 and sheet.left_of(1, 0) is none
  expect sheet.walls().filter(wall => wall.right is not none)
    == [Wall { start: 1, end: 4, left: 0, right: 1 }]
  expect sheet.walls().count(wall => wall.right is none) == 6
}

test "a cell that doesn't fit is refused until there's room" {
  var sheet = two_squares()
  expect sheet.place(2, [0, 4, 1]) fails :folded
  expect sheet.place(2, [0, 1, 4]) fails :overlaps(0)
  sheet.lift(0)
  expect sheet.left_of(1, 4) is none
  sheet.place(2, [0, 1, 4])
  expect sheet.cells() == [1, 2] and sheet.left_of(1, 4) == 2
}

test "two corners can't be in the same place" {
  var sheet = two_squares()
  ring = [(2.0, 1.0), (3.0, 1.0), (3.0, 2.0)].map(((x, y)) => sheet.add_corner(Point { x, y }))
  expect sheet.place(2, ring) fails :overlaps(1)
  sheet.place(2, [5, ring[1], ring[2]])
}

test "only corners that no cell has are recycled" {
  var sheet = two_squares()
  sheet.lift(0)
  sheet.recycle_corners()
  expect List.filled_by(3, _ => sheet.add_corner(Point.zero())) == [3, 0, 6]
  expect sheet.outline(1) == two_squares().outline(1)
}

// On a coarse lattice, corners often land exactly on walls and on each other.
test "checking only the rim keeps every pair of cells apart" {
  var rng = random.new(each(0..4)), sheet = Sheet.new()
  for i in 0..36 {
    _ = sheet.add_corner(Point { x: F64(i % 6 * 2), y: F64(i / 6 * 2) })
  }

  for i in 0..29 {
    if i % 6 < 5 and rng.chance(0.8) { sheet.place(i, [i, i + 1, i + 7, i + 6]) }
  }

  for _ in 0..60 {
    goals = sheet.points.map(p => p + Point { x: F64(rng.below(5) - 2), y: F64(rng.below(3) - 1) })
    _ = sheet.move_corners(goals)
    for cell in sheet.cells() {
      (ring, boxed) = (sheet.rings[cell], Boxed.of(sheet.outline(cell)))
      expect sheet.cells()
        .all(other => other <= cell or not clash(ring, boxed, sheet.rings[other], sheet.points))
    }
  }
}
