import ../tests/helpers/shapes { rectangle, shape, whole }

test "either direction will do, and so will repeated points" {
  closed_clockwise = shape([(1.0, 0.0), (1.0, 1.0), (1.0, 1.0), (2.0, 1.0), (2.0, 0.0), (1.0, 0.0)])
  sheet = weld([rectangle(0.0, 0.0, 1.0, 1.0), closed_clockwise], none)
  expect sheet.rings == [[0, 1, 2, 3], [5, 4, 2, 1]]
}

test "corners along another cell's side become its corners too" {
  bricks = [
    rectangle(0.0, 0.0, 4.0, 1.0),
    rectangle(1.0, 1.0, 1.0, 1.0),
    rectangle(2.0, 1.0, 3.0, 1.0),
  ]
  sheet = weld(bricks, none)
  expect sheet.outline(0)
    == shape([(0.0, 0.0), (4.0, 0.0), (4.0, 1.0), (2.0, 1.0), (1.0, 1.0), (0.0, 1.0)])
  expect sheet.rings[1].size == 4 and sheet.rings[2].size == 5
}

test "rounding is forgiven, and larger errors only on request" {
  left = rectangle(0.0, 0.0, 1.0, 1.0)
  expect weld([left, rectangle(1.0 + each(-1e-9, 1e-9), 0.0, 1.0, 1.0)], none).left_of(2, 1) == 1
  rough = [left, rectangle(0.99, 0.0, 1.0, 1.0)]
  expect weld(rough, none) fails :overlapping(0, 1)
  expect weld(rough, 0.02).left_of(2, 1) == 1
}

test "no outlines make it panic" (outlines: List<List<(F64, F64)>>) {
  sheet = weld(outlines.map(outline => shape(outline)), none) catch _ { return }
  expect sheet.cells().size == outlines.size
}

test "no snap makes it panic or go on forever" (outlines: List<List<(u8, u8)>>, snap: u8) {
  shapes = outlines.map(outline => shape(outline.map(((x, y)) => (F64(x % 16), F64(y % 16)))))
  sheet = weld(shapes, F64(snap % 6)) catch _ { return }
  expect sheet.cells().size == outlines.size
}

test "a wall of no length doesn't cross itself" {
  outlines: List<List<(Int, Int)>> = [
    [(4, 0), (2, 5), (1, 0)],
    [(0, 3), (0, 5), (0, 0), (3, 1)],
    [(4, 0), (0, 5), (0, 0), (0, 5), (0, 1), (0, 0), (0, 6), (0, 1), (0, 4)]
      + [(1, 0), (0, 4), (3, 0), (0, 3), (0, 0), (1, 0), (0, 4), (0, 0), (0, 5)],
  ]
  shapes = outlines.map(outline => whole(outline))
  expect weld(shapes, 4.0) fails :snap_too_large(_)
}
