import ../tests/helpers/shapes { rectangle, shape }

fn overlap_by(one: [Point], other: [Point], depth: F64) -> Bool {
  overlap_deeply(Boxed.of(copy one), Boxed.of(copy other), depth)
}

test "an overlap is as deep as the deepest point of a side, wherever along it that is" {
  // The strip crosses the square near one of its own ends, and off the square's middle.
  (square, strip) = (rectangle(0.0, 0.0, 10.0, 10.0), rectangle(-1.0, 2.0, 99.0, 1.0))
  expect overlap_by(square, strip, 2.99) and not overlap_by(square, strip, 3.01)
}

test "depth is measured to the point of a dent, and not to its sides' lines" {
  dented = shape([(-20.0, -20.0), (9.0, -20.0), (9.0, 0.0), (0.0, 0.0), (0.0, 9.0), (-20.0, 9.0)])
  tip = shape([(-3.0, -4.0), (1.0, 0.0), (0.0, 1.0)])
  expect overlap_by(dented, tip, 4.99) and not overlap_by(dented, tip, 5.01)
}

test "two copies overlap as deeply as their middle is, at any scale" {
  unit = each(1e-150, 1.0, 1e149)
  square = rectangle(0.0, 0.0, 2.0 * unit, 2.0 * unit)
  expect overlap_by(square, square, each(0.0, 1e-6, 0.98) * unit)
  expect not overlap_by(square, square, 1.01 * unit)
}

test "outlines are as far apart as any point of either is from the other, even between corners" {
  // Each of the square's corners is one of the cup's, and the cup is nowhere over 1 from it.
  square = Boxed.of(rectangle(0.0, 0.0, 10.0, 10.0))
  lining = shape([(9.0, 10.0), (9.0, 1.0), (1.0, 1.0), (1.0, 10.0)])
  cup = Boxed.of(square.corners[..3] + lining + square.corners[3..])
  expect stay_close(square, cup, 4.01) and stay_close(cup, square, 4.01)
  expect not stay_close(square, cup, 3.99) and not stay_close(cup, square, 3.99)
}
