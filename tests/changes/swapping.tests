// Cells trade neighbors, by hand or in a step, without folding a cell or tearing the sheet.

import random
import tissue { Declined, Report, Rules, Tissue, honeycomb }
import vectors { vec2 }
import ../helpers/audit { audit }
import ../helpers/shapes { grid, rectangle, shape }
import ../helpers/tissues { numbered, same_data, step, still, usual }

fn pairs(sheet: Tissue<Int>) -> Set<(Size, Size)> {
  Set.of(sheet.walls().filter_map(wall => wall.right.map(right => (wall.left, right))))
}

fn wall_length(sheet: Tissue<Int>, left: Size, right: Size) -> F64 {
  wall = sheet.walls().first_where(each => each.left == left and each.right == right)
    else panic("the cells share a wall")
  (wall.end - wall.start).length()
}

// Takes a step in which nothing moves, divides or vanishes, and returns the number of swaps.
fn swap_walls_under(edit sheet: Tissue<Int>, swap_length: F64) -> Size {
  rules = Rules { split_area: none, vanish_area: 0.0, swap_length, sweeps: 0 }
  step(edit sheet, rules).swaps
}

test "two neighbors part, and the cells at the ends of their wall meet" {
  var comb = numbered(honeycomb(1))
  before = pairs(comb)
  comb.swap(3, 4)
  audit(comb)
  expect before.difference(pairs(comb)).keys() == [(3, 4)]
  expect pairs(comb).difference(before).keys() == [(1, 6)]
  comb.swap(6, 1)
  expect pairs(comb) == before
}

test "a wall that's swapped by hand keeps its length" {
  var comb = numbered(honeycomb(1))
  length = wall_length(comb, 3, 4)
  comb.swap(3, 4)
  expect wall_length(comb, 1, 6).is_near(length, 1e-12)
}

test "a step swaps a wall once it's short, and makes it half as long again as the limit" {
  // Two rows of bricks. The wall between 1 and 2 is a sixteenth long.
  var bricks = numbered([
    rectangle(0.0, 0.0, 1.0, 1.0),
    rectangle(1.0, 0.0, 1.0, 1.0),
    rectangle(0.0, 1.0, 1.0625, 1.0),
    rectangle(1.0625, 1.0, 0.9375, 1.0),
  ])

  expect swap_walls_under(edit bricks, 0.0625) == 0
  expect swap_walls_under(edit bricks, 0.1) == 1
  expect wall_length(bricks, 0, 3).is_near(0.15, 1e-12) and not pairs(bricks).has((1, 2))
}

test "a wall that opens in a four-way corner starts at that length too" {
  var squares = numbered(grid(2, 2))
  expect swap_walls_under(edit squares, 0.1) == 1
  lengths = squares.walls().map(wall => (wall.end - wall.start).length())
  expect (lengths.min() else 0.0).is_near(0.15, 1e-12)
}

test "a step doesn't count a swap that's declined" {
  var sheet = numbered([
    shape([(0.0, 0.0), (4.0, 0.0), (2.0, 3.9)]),
    shape([(4.0, 0.0), (2.0, 4.0), (2.0, 3.9)]),
    shape([(2.0, 4.0), (0.0, 0.0), (2.0, 3.9)]),
  ])

  walls = sheet.walls()
  expect swap_walls_under(edit sheet, 0.2) == 0 and sheet.walls() == walls
}

test "a swap at the rim brings an inner cell to the outside" {
  var comb = numbered(honeycomb(1))
  comb.swap(0, 1)
  audit(comb)
  expect comb.walls().any(wall => wall.left == 3 and wall.right is none)
}

test "a wall between four-way corners can swap" {
  var squares = numbered(grid(2, 3))
  _ = squares.move_corners(p => if p.x == 1.0 and 0.0 < p.y < 3.0 {
    tissue.Point { x: 1.0, y: 1.2 + p.y / 5.0 }
  } else {
    p
  })

  squares.swap(2, 3)
  audit(squares)
  expect pairs(squares).size == 7 and not pairs(squares).has((2, 3))
}

test "a triangle can't give up a wall" {
  var sheet = numbered([
    shape([(0.0, 0.0), (4.0, 0.0), (2.0, 1.0)]),
    shape([(4.0, 0.0), (2.0, 4.0), (2.0, 1.0)]),
    shape([(2.0, 4.0), (0.0, 0.0), (2.0, 1.0)]),
  ])

  walls = sheet.walls()
  expect sheet.swap(0, 1) fails :would_fold
  expect sheet.walls() == walls
}

test "a wall that would poke through a thin cell can't swap" {
  var sheet = numbered([
    rectangle(0.0, 0.0, 1.0, 6.0),
    rectangle(1.0, 0.0, 1.0, 6.0),
    rectangle(0.0, 6.0, 2.0, 1.0),
  ])
  walls = sheet.walls()
  expect sheet.swap(0, 1) fails :would_fold
  expect sheet.walls() == walls
}

test "other refusals say why" {
  var strip = numbered(grid(3, 1))
  expect strip.swap(0, 1) fails :would_tear
  expect strip.swap(0, each(0, 2)) fails :no_single_wall
  expect strip.swap(0, each(-1, 3)) fails :not_living
}

test "a swap can't leave a cell hanging by a corner, in either mirror image" {
  flip = each(1.0, -1.0)
  var elbow = numbered(grid(2, 2)[..3].map(square => square.map(p => vec2(flip * p.x, p.y))))
  expect elbow.swap(0, 1) fails :would_tear
}

// How many groups the cells fall into, if only walls hold them together.
fn piece_count(sheet: Tissue<Int>) -> Size {
  var labels = List.filled_by(sheet.family.lives.size, id => id)
  for (one, other) in pairs(sheet) {
    labels = labels.map(label => if label == labels[one] { labels[other] } else { label })
  }

  Set.of(sheet.cells().map(cell => labels[cell.id])).size
}

test "no swap, by hand or in a step, leaves a sheet in more pieces" (draw: u32, is_square: Bool) {
  var rng = random.new(draw)
  outlines = if is_square { grid(4, 4) } else { honeycomb(2) }
  var sheet = numbered(outlines.filter(_ => rng.chance(0.7)))

  // Removing cells crowds the corners, and shaking makes some walls short.
  for id in 0..sheet.family.founder_count {
    if rng.chance(0.15) { sheet.remove(id) }
  }

  _ = sheet.move_corners(p => p + vec2(rng.normal(), rng.normal()) * 0.2)
  pieces = piece_count(sheet)
  for (one, other) in pairs(sheet) {
    var swapped = copy sheet
    swapped.swap(one, other) catch _ { continue }
    expect piece_count(swapped) <= pieces
  }

  _ = swap_walls_under(edit sheet, 0.5)
  expect piece_count(sheet) <= pieces
}

test "cells that share two walls can't swap" {
  var sheet = numbered([
    shape([(0.0, 0.0), (2.0, 0.0), (2.0, 1.0), (1.0, 1.0), (1.0, 2.0), (0.0, 2.0)]),
    rectangle(1.0, 1.0, 1.0, 1.0),
  ])

  expect sheet.swap(0, 1) fails :no_single_wall
  expect sheet.cell(0)?.neighbors == [1]
}

test "each refusal has its own words" {
  reasons: List<Declined> = [:not_living, :would_fold, :would_tear, :no_single_wall]
  for at, word in ["living", "fold", "tear", "one wall"] {
    expect reasons.filter(reason => "{reason}".contains(word)) == [reasons[at]]
  }
}

test "a tense wall shrinks away, and neighbors are swapped" {
  var comb = numbered(honeycomb(1)), swaps = 0
  for _ in 0..10 {
    swaps += comb.step(usual, (a, b) => if a == 3 and b == 4 { 0.4 } else { 0.1 }, same_data).swaps
  }

  expect swaps == 1
  expect comb.walls().any(wall => wall.left == 1 and wall.right == 6)
  expect not comb.walls().any(wall => wall.left == 3 and wall.right == 4)
}

test "four-way corners open into pairs of three-way ones" {
  var squares = numbered(grid(3, 3))
  expect step(edit squares).swaps == 4
  expect squares.walls().count(wall => wall.right is not none) == 16
  audit(squares)
}

test "a four-way corner opens the way that costs less, or not at all" {
  (rising, falling) = (each(0.1, 0.2), each(0.12, 0.2))
  var squares = numbered(grid(2, 2))
  _ = squares.step(usual, (a, b) => {
    if a == 0 and b == 3 { return rising }
    if a == 1 and b == 2 { falling } else { 0.1 }
  }, same_data)

  walls = squares.walls()
  expect walls.any(wall => wall.left == 0 and wall.right == 3) == (rising == 0.1)
  expect walls.any(wall => wall.left == 1 and wall.right == 2)
    == (rising == 0.2 and falling == 0.12)
}

test "a step copes with cells that share a corner, and have all but closed the gap beside it" {
  var squares = numbered([rectangle(-1.0, -1.0, 1.0, 1.0), rectangle(0.0, 0.0, 1.0, 1.0)])
  expect squares.move_corners(p => if p == vec2(0.0, 1.0) { vec2(-0.5, 1e-20) } else { p }) == 0
  walls = squares.walls()
  expect step(edit squares, still, tension: 0.0) == Report {}
  expect squares.walls() == walls
}

test "a triangle on the rim keeps its short wall" {
  flip = each(1.0, -1.0)
  outlines = [rectangle(0.0, 0.0, 1.0, 1.0), shape([(1.0, 0.0), (1.07, 0.0), (1.0, 1.0)])]
  var sheet = numbered(outlines.map(outline => outline.map(p => vec2(p.x, flip * p.y))))
  walls = sheet.walls()
  expect step(edit sheet, still) == Report {} and sheet.walls() == walls
}
