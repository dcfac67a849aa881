// A hole that was drawn stays, and joining opens no other.

import math { pi }
import random
import tissue { Point }
import ../helpers/measures { has_no_holes, rim_size }
import ../helpers/mosaics { Mosaic, finely_drawn, trace }
import ../helpers/shapes { grid, rectangle, round_shape, shape, whole }
import ../helpers/tissues { numbered }

const snap = 10.0

test "a traced fan isn't silently left with a hole at its hub" {
  wedges = [
    whole([(3, -2), (200, 0), (168, 108), (2, 4)]),
    whole([(0, 0), (168, 108), (83, 182), (3, 7)]),
    whole([(0, 0), (83, 182), (-28, 198), (-1, 8)]),
    whole([(0, 0), (-28, 198), (-131, 151), (-10, 12), (-5, 6)]),
    whole([(0, 0), (-131, 151), (-192, 56), (-16, 0), (-8, 2)]),
    whole([(0, 0), (-192, 56), (-192, -56), (-8, -2)]),
    whole([
      (0, 0),
      (-4, -1),
      (-15, -5),
      (-192, -56),
      (-131, -151),
      (-15, -22),
      (-7, -15),
      (-5, -6),
    ]),
    whole([(0, 0), (-16, -18), (-131, -151), (-28, -198), (-1, -21), (-4, -11)]),
    whole([(4, 0), (0, -7), (2, -15), (-8, -23), (-28, -198), (83, -182)]),
    whole([(0, 0), (3, -7), (83, -182), (168, -108), (7, -4)]),
    whole([(0, 0), (168, -108), (200, 0), (14, 4), (7, 0)]),
  ]

  expect numbered(wedges, snap) fails :snap_too_large(_)
}

test "a hole that was drawn stays" {
  var squares = grid(3, 3).map(square => square.map(point => point * 100.0))
  squares.remove(4)
  sheet = numbered(squares, snap)
  expect sheet.walls().size == 24 and rim_size(sheet) == 16
  expect sheet.cells().all(cell => cell.area == 10000.0)
}

// Wedges around a regular hole that a circle of this width just fits in.
fn fan(count: Size, hole: F64) -> Mosaic {
  inner = round_shape(count, _ => hole / 2.0 / (pi / F64(count)).cos())
  outer = round_shape(count, _ => 20.0 * snap)
  List.filled_by(count, i => {
    next = (i + 1) % count
    var wedge: List<Point> = [inner[next], inner[i], outer[i], outer[next]]
    wedge.dedup()
    wedge
  })
}

// Tips this sharp are the likeliest to be pulled away from a hub.
test "seeds that leave no gap as wide as the snap get no hole, even past the limit" (draw: u32) {
  set_time_limit(120s)
  var rng = random.new(draw)
  for _ in 0..5 {
    traced = fan(rng.between(17, 20), 0.0).map(wedge => {
      drawn = finely_drawn(edit rng, wedge, 4.0 * snap)
      trace(edit rng, drawn.filter(p => p.length() < 5.5 * snap or wedge.has(p)), snap / 2.0)
    })

    sheet = numbered(traced, snap) catch bad {
      expect bad is :snap_too_large(_)
      continue
    }

    expect has_no_holes(sheet)
  }
}

test "a hole that's traced wider than the snap is no reason to refuse" (draw: u32) {
  var rng = random.new(draw)
  (error, gap) = (rng.float() * snap / 2.0, (1.05 + 3.0 * rng.float()) * snap)
  truth = fan(rng.between(3, 7), gap + 2.0 * error)
  sheet = numbered(truth.map(wedge => trace(edit rng, wedge, error)), snap)
  if gap > 3.0 * snap { expect not has_no_holes(sheet) }
}

test "a narrower hole stays too, if joining leaves it about as it was drawn" (draw: u32) {
  var rng = random.new(draw)
  traced = fan(3, 0.9 * snap).map(wedge => trace(edit rng, wedge, 0.05 * snap))
  expect rim_size(numbered(traced, snap)) == 6
}

test "a small hole stays a hole" {
  notched = shape([(0.0, 0.0), (45.0, 0.0), (50.0, 7.0), (55.0, 0.0), (100.0, 0.0), (50.0, 90.0)])
  expect rim_size(numbered([notched, rectangle(0.0, -50.0, 100.0, 50.0)], 3.0)) == 8
}
