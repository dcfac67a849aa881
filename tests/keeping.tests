// Joining keeps to what was drawn, or else says that it can't.

import math { pi }
import random { Rng }
import tissue { Point }
import vectors { vec2 }
import ./helpers/measures { has_no_holes, mismatch, rim_size }
import ./helpers/mosaics { Mosaic, finely_drawn, trace }
import ./helpers/shapes { grid, round_shape, shape, whole }
import ./helpers/tissues { numbered }

const snap = 10.0

test "a sharp tip isn't silently given to the cell beside it" {
  outlines = [
    whole([(825, 0), (826, 60), (0, 0)]),
    whole([(819, 209), (190, 6), (828, 58)]),
    whole([(188, 9), (196, 13), (826, 211), (818, 252), (646, 244)]),
    whole([(188, 6), (4, -1), (-201, -6), (-97, 176), (430, 129)]),
  ]

  expect numbered(outlines, snap) fails :snap_too_large(0)
}

// A sharp tip, and blunt wedges that meet along its thin part, which is beyond README.md's limit.
fn tip_under_wedges(edit rng: Rng) -> Mosaic {
  length = 100.0 + 200.0 * rng.float()
  depth = (1.0 + rng.float()) * snap * (600.0 + length) / length
  var mosaic: Mosaic = [shape([(-length, 0.0), (600.0, -depth), (600.0, 0.0)])]
  var hub = vec2(0.0, 0.0), rim = vec2(600.0, 0.0)
  for height in [50.0, 250.0] {
    next_hub = hub - vec2(snap * rng.float(), 0.0)
    next_rim = vec2(600.0, height + 150.0 * rng.float())
    mosaic.push([hub, rim, next_rim, next_hub])
    (hub, rim) = (next_hub, next_rim)
  }

  mosaic + [[hub, rim, vec2(-length, 0.0)]]
}

test "every cell is within eight snaps of its seed, or the snap is blamed" (draw: u32) {
  set_time_limit(120s)
  var rng = random.new(draw)
  for round in 0..40 {
    var truth = if round > 0 {
      tip_under_wedges(edit rng)
    } else {
      mosaics.shards(edit rng, 0.1, min_degrees: 0.0)
        .map(shard => shard.map(point => point * 500.0))
    }

    rng.shuffle(edit truth)
    traced = truth.map(outline => trace(edit rng, outline, snap / 2.0))
    sheet = numbered(traced, snap) catch bad {
      expect bad is :snap_too_large(_)
      continue
    }

    for cell in sheet.cells() { expect mismatch(cell.outline, traced[cell.id]) <= 8.0 * snap }
  }
}

test "a traced fan isn't silently left with a hole at its hub" {
  wedges = [
    whole([(3, -2), (200, 0), (168, 108), (2, 4)]),
    whole([(0, 0), (168, 108), (83, 182), (3, 7)]),
    whole([(0, 0), (83, 182), (-28, 198), (-1, 8)]),
    whole([(0, 0), (-28, 198), (-131, 151), (-10, 12), (-5, 6)]),
    whole([(0, 0), (-131, 151), (-192, 56), (-16, 0), (-8, 2)]),
    whole([(0, 0), (-192, 56), (-192, -56), (-8, -2)]),
    whole([
      (0, 0),
      (-4, -1),
      (-15, -5),
      (-192, -56),
      (-131, -151),
      (-15, -22),
      (-7, -15),
      (-5, -6),
    ]),
    whole([(0, 0), (-16, -18), (-131, -151), (-28, -198), (-1, -21), (-4, -11)]),
    whole([(4, 0), (0, -7), (2, -15), (-8, -23), (-28, -198), (83, -182)]),
    whole([(0, 0), (3, -7), (83, -182), (168, -108), (7, -4)]),
    whole([(0, 0), (168, -108), (200, 0), (14, 4), (7, 0)]),
  ]

  expect numbered(wedges, snap) fails :snap_too_large(_)
}

test "a hole that was drawn stays" {
  var squares = grid(3, 3).map(square => square.map(point => point * 100.0))
  squares.remove(4)
  sheet = numbered(squares, snap)
  expect sheet.walls().size == 24 and rim_size(sheet) == 16
  expect sheet.cells().all(cell => cell.area == 10000.0)
}

// Wedges around a regular hole that a circle of this width just fits in.
fn fan(count: Size, hole: F64) -> Mosaic {
  inner = round_shape(count, _ => hole / 2.0 / (pi / F64(count)).cos())
  outer = round_shape(count, _ => 20.0 * snap)
  List.filled_by(count, i => {
    next = (i + 1) % count
    var wedge: List<Point> = [inner[next], inner[i], outer[i], outer[next]]
    wedge.dedup()
    wedge
  })
}

// Tips this sharp are the likeliest to be pulled away from a hub.
test "seeds that leave no gap as wide as the snap get no hole, even past the limit" (draw: u32) {
  set_time_limit(120s)
  var rng = random.new(draw)
  for _ in 0..5 {
    traced = fan(rng.between(17, 20), 0.0).map(wedge => {
      drawn = finely_drawn(edit rng, wedge, 4.0 * snap)
      trace(edit rng, drawn.filter(p => p.length() < 5.5 * snap or wedge.has(p)), snap / 2.0)
    })

    sheet = numbered(traced, snap) catch bad {
      expect bad is :snap_too_large(_)
      continue
    }

    expect has_no_holes(sheet)
  }
}

test "a hole that's traced wider than the snap is no reason to refuse" (draw: u32) {
  var rng = random.new(draw)
  (error, gap) = (rng.float() * snap / 2.0, (1.05 + 3.0 * rng.float()) * snap)
  truth = fan(rng.between(3, 7), gap + 2.0 * error)
  sheet = numbered(truth.map(wedge => trace(edit rng, wedge, error)), snap)
  if gap > 3.0 * snap { expect not has_no_holes(sheet) }
}

test "a narrower hole stays too, if joining leaves it about as it was drawn" (draw: u32) {
  var rng = random.new(draw)
  traced = fan(3, 0.9 * snap).map(wedge => trace(edit rng, wedge, 0.05 * snap))
  expect rim_size(numbered(traced, snap)) == 6
}
