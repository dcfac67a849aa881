import random

test "swapping back and forth doesn't use ever more corners" {
  seeds = honeycomb(1).map(outline => Seed<Int> { outline, target_area: 1.0, data: 0 })
  var comb = Tissue.new(seeds)
  for _ in 0..20 {
    comb.swap(3, 4)
    comb.swap(1, 6)
    _ = comb.step(Rules { ..Rules.for_cells(1.0), sweeps: 0 }, (_, _) => 0.1, (n, _) => (n, n))
  }

  // The mosaic has 24, and each of a round's two swaps takes two more.
  expect comb.sheet.points.size == 28
}

test "nor does swapping and relaxing by hand, with no step" {
  seeds = honeycomb(1).map(outline => Seed<Int> { outline, target_area: 1.0, data: 0 })
  var comb = Tissue.new(seeds)
  for _ in 0..100 {
    comb.swap(3, 4)
    comb.swap(1, 6)
    _ = comb.relax(Rules.for_cells(1.0), (_, _) => 0.1)
  }

  expect comb.sheet.points.size <= 3 * 24
}

test "whatever is done by hand, the corners stay in proportion to the mosaic" (draw: u32) {
  seeds = honeycomb(2).map(outline => Seed<Int> { outline, target_area: 1.0, data: 0 })
  var rng = random.new(draw), comb = Tissue.new(seeds), most_in_use = 0
  swap_share = rng.float()
  for _ in 0..300 {
    most_in_use = max(most_in_use, comb.sheet.wedges.count(wedges => not wedges.is_empty()))
    ids = comb.sheet.cells()
    id = ids[rng.below(ids.size)]
    if rng.chance(swap_share) {
      comb.swap(id, rng.choice(comb.sheet.neighbors(id)) else id) catch _ {}
    } else if ids.size > 19 {
      comb.remove(id)
    } else {
      _ = comb.divide(id, (n, _) => (n, n)) catch _ {}
    }

    expect comb.sheet.points.size <= 3 * most_in_use
  }
}

test "refusing a seed over and over doesn't use ever more corners" {
  square = [vec2(0.0, 0.0), vec2(1.0, 0.0), vec2(1.0, 1.0), vec2(0.0, 1.0)]
  var sheet = Tissue.new([Seed<Int> { outline: square, target_area: 1.0, data: 0 }])

  // Joining pinches this against the square's wall, which is only found once its corners are made.
  pinched = [
    vec2(1.0, 0.0),
    vec2(2.0, 0.0),
    vec2(2.0, 1.0),
    vec2(1.00000001, 0.5),
    vec2(2.0, 2.0),
    vec2(1.0, 2.0),
  ]

  for _ in 0..100 {
    expect sheet.plant(Seed<Int> { outline: pinched, target_area: 1.0, data: 0 }) fails :too_fine
  }

  expect sheet.cell(0)?.outline.size == 4

  // Some were made, or this wouldn't be testing that they're used again.
  expect 4 < sheet.sheet.points.size <= 9
}

test "nor does refusing a sliver" {
  var sheet = Tissue.new(List<Seed<Int>>())
  sliver: List<Point> = [vec2(0.0, 0.0), vec2(1.0, 0.0), vec2(1.0, 1e-9)]
  for _ in 0..100 {
    expect sheet.plant(Seed<Int> { outline: sliver, target_area: 1.0, data: 0 }) fails :too_fine
  }

  expect sheet.sheet.points.size <= 6
}
