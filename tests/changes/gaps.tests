// A gap between cells shrinks, and closes once it's small.

import tissue { Point, Report, honeycomb }
import vectors { vec2 }
import ../helpers/audit { audit }
import ../helpers/shapes { shape }
import ../helpers/tissues { numbered, step, still_unsplit }

test "a gap shrinks and closes" {
  var outlines = honeycomb(2)
  _ = outlines.remove(9)
  var comb = numbered(outlines)
  for _ in 0..15 { _ = step(edit comb) }
  expect comb.walls().all(wall => wall.right is not none or wall.start.length() > 1.5)
  audit(comb)
}

// Three cells around a triangular gap.
fn around_a_gap(gap: [Point]) -> List<List<Point>> {
  outer = shape([(-2.0, -1.0), (2.0, -1.0), (0.0, 3.0)])
  List.filled_by(3, i => [outer[i], outer[(i + 1) % 3], gap[(i + 1) % 3], gap[i]])
}

test "a gap that's a triangle of short walls closes at its center, without a swap" {
  var sheet = numbered(around_a_gap(shape([(-0.03, -0.01), (0.03, -0.01), (0.0, 0.02)])))
  expect step(edit sheet, still_unsplit) == Report {}
  expect sheet.cells()
    .all(cell => cell.outline.size == 3 and cell.outline.any(p => p.length() < 1e-12))
}

test "a gap with only one short wall doesn't pull in its far corner" {
  var sheet = numbered(around_a_gap(shape([(-0.03, 0.0), (0.03, 0.0), (0.0, 1.0)])))
  _ = step(edit sheet, still_unsplit)
  expect sheet.cells()[1..].all(cell => cell.outline.has(vec2(0.0, 1.0)))
  audit(sheet)
}
