// Seeds that overlap are refused as that, and the two that are named do overlap.

import math { tau }
import random { Rng }
import tissue { Point }
import vectors { vec2 }
import ../../core/exact { Spot }
import ../helpers/measures { distance_to_outline, is_inside }
import ../helpers/mosaics { finely_drawn, trace }
import ../helpers/shapes { direction, grid, rectangle, shape, turned, whole }
import ../helpers/tissues { numbered, refusal }

test "a refusal names the seeds" {
  var message = ""
  _ = numbered(grid(2, 1) + [rectangle(1.5, 0.5, 1.0, 1.0)]) catch e { message = "{e}" }
  expect message == "seeds 1 and 2 overlap"
}

test "an outline on top of another is refused" {
  second = each(
    rectangle(0.0, 0.0, 3.0, 3.0),
    rectangle(1.0, 1.0, 1.0, 1.0),
    rectangle(-1.0, -1.0, 9.0, 9.0),
    rectangle(0.0, 0.0, 1.0, 3.0),
  )
  expect numbered([rectangle(0.0, 0.0, 3.0, 3.0), second]) fails :overlapping(0, 1)
}

test "seeds that overlap by well over the snap are refused" {
  second = each(
    rectangle(90.0, 0.0, 100.0, 100.0),
    rectangle(95.0, 0.0, 100.0, 100.0),
    rectangle(95.0, 95.0, 100.0, 100.0),
    shape([(94.0, 50.0), (150.0, 0.0), (150.0, 100.0)]),
    rectangle(0.0, 0.0, 100.0, 100.0),
    rectangle(1.0, 1.0, 30.0, 30.0),
  )

  expect refusal([rectangle(0.0, 0.0, 100.0, 100.0), second], 3.0) == "seeds 0 and 1 overlap"
}

// Pushes the middle square of a grid by four snaps.
fn expect_overlap(draw: u32, spacing: F64) {
  var rng = random.new(draw), squares = grid(3, 3)
  push = direction(tau * rng.float()) * 0.2
  squares[4] = squares[4].map(point => point + push)
  traced = squares.map(square => {
    drawn = finely_drawn(edit rng, square, spacing)
    trace(edit rng, drawn, 0.025)
  })

  expect refusal(traced, 0.05) is some(message)
    and message.contains("4")
    and message.ends_with("overlap")
}

test "small repairs don't add up to hide an overlap" (draw: u32) {
  expect_overlap(draw, each(0.1, 100.0))
}

test "a deep overlap isn't mended away, or blamed on the snap or on other seeds" {
  expect_overlap(3, 100.0)
  expect_overlap(17, 0.1)
  expect_overlap(221394266, 0.1)
}

fn expect_overlap_at_any_angle(seeds: [List<Spot>], pair: (Size, Size)) {
  snap = each(none, 0.0, 1e-12, 0.001)
  for degrees in 0..360 {
    outlines = seeds.map(seed => turned(whole(seed), F64(degrees).to_radians()))
    expect numbered(outlines, snap) fails :overlapping(first, second) and (first, second) == pair
  }
}

test "an overlap isn't hidden by reshaping a bystander" {
  expect_overlap_at_any_angle(
    [[(1, 2), (0, 1), (1, 1), (2, 1)], [(0, 3), (0, 2), (1, 2)], [(0, 2), (1, 1), (1, 0)]],
    (0, 2),
  )
}

test "nor by how its corners happen to be rounded" {
  expect_overlap_at_any_angle(
    [[(5, 3), (3, 3), (3, 1)], [(3, 1), (2, 2), (2, 1), (2, 0)], [(2, 1), (3, 2), (1, 1)]],
    (1, 2),
  )
}

test "an overlap that has no corner or middle of a side in it isn't blamed on the snap" {
  expect_overlap_at_any_angle([[(2, 2), (2, 0), (3, 3), (0, 2)], [(1, 2), (2, 0), (3, 0)]], (0, 1))
}

test "seeds like those are joined if they fit" {
  sheet = numbered([
    whole([(1, 2), (0, 1), (1, 1), (2, 1)]),
    whole([(0, 3), (0, 2), (1, 2)]),
    whole([(0, 2), (0, 1), (1, 2)]),
  ])

  expect sheet.cells().map(cell => cell.area) == [1.0, 0.5, 0.5]
  expect sheet.cells().map(cell => cell.neighbors.sorted()) == [[2], [2], [0, 1]]
}

fn lattice_seed(edit rng: Rng) -> List<Spot> {
  (left, bottom) = (rng.below(3), rng.below(3))
  loop {
    spots = exact.random_outline(edit rng, 4).map(((x, y)) => (left + x, bottom + y))
    if exact.is_unfolded(spots) { return spots }
  }
}

fn share_an_area(one: [Spot], other: [Spot]) -> Bool {
  exact.do_overlap(exact.with_every_spot(one), exact.with_every_spot(other))
}

// On a small lattice, corners and the middles of sides often land on other seeds' outlines.
test "seeds are refused just if two overlap, and the two that are named do" (draw: u32) {
  set_time_limit(120s)
  var rng = random.new(draw), fitting = List<List<Spot>>()
  for _ in 0..40 {
    var seeds = fitting + [lattice_seed(edit rng)]
    does_fit = not fitting.any(seed => share_an_area(seed, seeds[fitting.size]))
    rng.shuffle(edit seeds)
    angle = if rng.chance(0.3) { 0.0 } else { tau * rng.float() }
    outlines = seeds.map(seed => trace(edit rng, turned(whole(seed), angle), 0.0))
    if does_fit {
      expect numbered(outlines) succeeds
      fitting = seeds
    } else {
      expect numbered(outlines) fails :overlapping(first, second)
        and share_an_area(seeds[first], seeds[second])
    }
  }
}

// The farthest that any of some random points of one outline is inside another.
fn sampled_depth(edit rng: Rng, guest: [Point], host: [Point]) -> F64 {
  points = List.filled_by(300, _ => vec2(rng.float(), rng.float()) * 5.0)
  common = points.filter(point => is_inside(point, guest) and is_inside(point, host))
  common.map(point => distance_to_outline(point, host)).max() else 0.0
}

test "a seed that has any point three snaps inside another is said to overlap it" (draw: u32) {
  set_time_limit(120s)
  var rng = random.new(draw)
  for _ in 0..20 {
    host = whole(lattice_seed(edit rng))
    guest = if rng.chance(0.3) {
      trace(edit rng, host, 0.01)
    } else {
      whole(lattice_seed(edit rng))
    }

    snap = sampled_depth(edit rng, guest, host) / 3.0
    if snap == 0.0 { continue }
    angle = tau * rng.float()
    pair = [turned(guest, angle), turned(host, angle)]
    expect numbered(pair, snap) fails :overlapping(0, 1)
    expect numbered(pair.reversed(), snap) fails :overlapping(0, 1)
  }
}
