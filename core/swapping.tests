import random
import vectors { vec2 }

// Points that go counterclockwise around the origin, in a bunch at each end of each axis. A bunch
// may be far too tight for rounded angles to tell its points apart.
fn bunched_points(edit rng: random.Rng) -> List<Point> {
  var points = List<Point>()
  for axis in [vec2(1.0, 0.0), vec2(0.0, 1.0), vec2(-1.0, 0.0), vec2(0.0, -1.0)] {
    spacing = F64(0.1).powi(rng.between(1, 30))
    for i in -rng.below(3)..=rng.below(3) { points.push(vec2(1.0, F64(i) * spacing).rotate(axis)) }
  }

  points
}

test "a corner's walls are found in their true order, however close together" (draw: u32) {
  var rng = random.new(draw), fan = Sheet.new()
  rim = bunched_points(edit rng).map(point => fan.add_corner(point))
  hub = fan.add_corner(Point.zero())
  var cells = List.filled_by(rim.size, cell => cell)
  rng.shuffle(edit cells)
  for cell in cells { fan.place(cell, [hub, rim[cell], after(rim, cell)]) }

  for at, first in rim {
    expect spokes_after(fan, hub, first) == rim[at + 1..] + rim[..at]
  }
}
