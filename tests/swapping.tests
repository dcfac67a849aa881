import tissue { Tissue, honeycomb }

import ./audit { audit, grid, numbered, rectangle, shape }

fn pairs(sheet: Tissue<Int>) -> Set<(Size, Size)> {
  Set.of(sheet.walls().filter_map(wall => wall.right.map(right => (wall.left, right))))
}

test "two neighbors part, and the cells at the ends of their wall meet" {
  var comb = numbered(honeycomb(1))
  before = pairs(comb)
  comb.swap(3, 4)
  audit(comb)
  expect before.difference(pairs(comb)).keys() == [(3, 4)]
  expect pairs(comb).difference(before).keys() == [(1, 6)]
  comb.swap(6, 1)
  expect pairs(comb) == before
}

test "a swap at the rim brings an inner cell to the outside" {
  var comb = numbered(honeycomb(1))
  comb.swap(0, 1)
  audit(comb)
  expect comb.walls().any(wall => wall.left == 3 and wall.right is none)
}

test "a wall between four-way corners can swap" {
  var squares = numbered(grid(2, 3))
  _ = squares.move_corners(p => if p.x == 1.0 and 0.0 < p.y < 3.0 {
    tissue.Point { x: 1.0, y: 1.2 + p.y / 5.0 }
  } else {
    p
  })

  squares.swap(2, 3)
  audit(squares)
  expect pairs(squares).size == 7 and not pairs(squares).has((2, 3))
}

test "a triangle can't give up a wall" {
  var sheet = numbered([
    shape([(0.0, 0.0), (4.0, 0.0), (2.0, 1.0)]),
    shape([(4.0, 0.0), (2.0, 4.0), (2.0, 1.0)]),
    shape([(2.0, 4.0), (0.0, 0.0), (2.0, 1.0)]),
  ])

  walls = sheet.walls()
  expect sheet.swap(0, 1) fails :would_fold
  expect sheet.walls() == walls
}

test "a wall that would poke through a thin cell can't swap" {
  var sheet = numbered([
    rectangle(0.0, 0.0, 1.0, 6.0),
    rectangle(1.0, 0.0, 1.0, 6.0),
    rectangle(0.0, 6.0, 2.0, 1.0),
  ])
  walls = sheet.walls()
  expect sheet.swap(0, 1) fails :would_fold
  expect sheet.walls() == walls
}

test "other refusals say why" {
  var strip = numbered(grid(3, 1))
  expect strip.swap(0, 1) fails :would_tear
  expect strip.swap(0, each(0, 2)) fails :no_single_wall
  expect strip.swap(0, each(-1, 3)) fails :not_living
}
