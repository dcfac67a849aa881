// Seeds that overlap at the start.

import ./audit { numbered, turned, whole }

fn expect_overlap_at_any_angle(seeds: [List<(Int, Int)>], pair: (Size, Size)) {
  snap = each(none, 0.0, 1e-12, 0.001)
  for degrees in 0..360 {
    outlines = seeds.map(seed => turned(whole(seed), F64(degrees)))
    expect numbered(outlines, snap) fails :overlapping(first, second) and (first, second) == pair
  }
}

test "an overlap isn't hidden by reshaping a bystander" {
  expect_overlap_at_any_angle(
    [[(1, 2), (0, 1), (1, 1), (2, 1)], [(0, 3), (0, 2), (1, 2)], [(0, 2), (1, 1), (1, 0)]],
    (0, 2),
  )
}

test "nor by how its corners happen to be rounded" {
  expect_overlap_at_any_angle(
    [[(5, 3), (3, 3), (3, 1)], [(3, 1), (2, 2), (2, 1), (2, 0)], [(2, 1), (3, 2), (1, 1)]],
    (1, 2),
  )
}

test "an overlap that has no corner or middle of a side in it isn't blamed on the snap" {
  expect_overlap_at_any_angle([[(2, 2), (2, 0), (3, 3), (0, 2)], [(1, 2), (2, 0), (3, 0)]], (0, 1))
}

test "seeds like those are joined if they fit" {
  sheet = numbered([
    whole([(1, 2), (0, 1), (1, 1), (2, 1)]),
    whole([(0, 3), (0, 2), (1, 2)]),
    whole([(0, 2), (0, 1), (1, 2)]),
  ])

  expect sheet.cells().map(cell => cell.area) == [1.0, 0.5, 0.5]
  expect sheet.cells().map(cell => cell.neighbors.sorted()) == [[2], [2], [0, 1]]
}
