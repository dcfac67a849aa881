// The corners that no cell has any more are used again. A user can't see them, so these tests look
// inside the tissue. The rest are in tests/.

import random
import ./tests/helpers/shapes { grid, shape }
import ./tests/helpers/tissues { divide, numbered, plant, step, still, usual }

test "swapping back and forth doesn't use ever more corners" {
  var comb = numbered(honeycomb(1))
  for _ in 0..20 {
    comb.swap(3, 4)
    comb.swap(1, 6)
    _ = step(edit comb, still)
  }

  // The mosaic has 24, and each of a round's two swaps takes two more.
  expect comb.sheet.points.size == 28
}

test "nor does swapping and relaxing by hand, with no step" {
  var comb = numbered(honeycomb(1))
  for _ in 0..100 {
    comb.swap(3, 4)
    comb.swap(1, 6)
    _ = comb.relax(usual, (_, _) => 0.1)
  }

  expect comb.sheet.points.size <= 3 * 24
}

test "whatever is done by hand, the corners stay in proportion to the mosaic" (draw: u32) {
  var rng = random.new(draw), comb = numbered(honeycomb(2)), most_in_use = 0
  swap_share = rng.float()
  for _ in 0..300 {
    most_in_use = max(most_in_use, comb.sheet.wedges.count(wedges => not wedges.is_empty()))
    ids = comb.sheet.cells()
    id = ids[rng.below(ids.size)]
    if rng.chance(swap_share) {
      comb.swap(id, rng.choice(comb.sheet.neighbors(id)) else id) catch _ {}
    } else if ids.size > 19 {
      comb.remove(id)
    } else {
      _ = divide(edit comb, id) catch _ {}
    }

    expect comb.sheet.points.size <= 3 * most_in_use
  }
}

test "refusing a seed over and over doesn't use ever more corners" {
  var square = numbered(grid(1, 1))

  // Joining pinches this against the square's wall, which is only found once its corners are made.
  pinched = shape([(1.0, 0.0), (2.0, 0.0), (2.0, 1.0), (1.00000001, 0.5), (2.0, 2.0), (1.0, 2.0)])
  for _ in 0..100 { expect plant(edit square, pinched) fails :too_fine }
  expect square.cell(0)?.outline.size == 4

  // Some were made, or this wouldn't be testing that they're used again.
  expect 4 < square.sheet.points.size <= 9
}

test "nor does refusing a sliver" {
  var empty = numbered([])
  sliver = shape([(0.0, 0.0), (1.0, 0.0), (1.0, 1e-9)])
  for _ in 0..100 { expect plant(edit empty, sliver) fails :too_fine }
  expect empty.sheet.points.size <= 6
}
