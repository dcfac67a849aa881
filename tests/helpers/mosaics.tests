// Draws mosaics whose polygons fit, and tracings of them, with none of the package's own geometry.

import math { tau }
import random { Rng }
import tissue { Point, Wall }
import vectors { vec2 }
import ./measures { distance_to }
import ./shapes { direction, rectangle, sides }

// Convex, counterclockwise outlines.
pub type Mosaic = List<List<Point>>

// The part of a convex outline that's behind a line.
fn behind(outline: [Point], through: Point, facing: Point) -> List<Point> {
  var kept = List<Point>()
  for (start, end) in sides(outline) {
    (from, to) = ((start - through).dot(facing), (end - through).dot(facing))
    if from <= 0.0 { kept.push(start) }
    if from * to < 0.0 { kept.push(start.mix(end, from / (from - to))) }
  }

  kept
}

// The narrowest slot that a convex outline can pass through.
pub fn width(outline: [Point]) -> F64 {
  var narrowest = F64.infinity()
  for (start, end) in sides(outline) {
    heights = outline.map(point => (end - start).cross(point - start) / (end - start).length())
    narrowest = min(narrowest, heights.max() else 0.0)
  }

  narrowest
}

// The sharpest tip of a convex outline, even if its point is cut off by a wall under `blunt` long.
fn sharpest(outline: [Point], blunt: F64) -> F64 {
  var angle = tau
  for (a, b) in sides(outline) {
    for (c, d) in sides(outline) {
      if a != c and (c - b).length() < blunt {
        angle = min(angle, (a - b).cross(d - c).abs().atan2((a - b).dot(d - c)))
      }
    }
  }

  angle
}

// Gives each site the part of a square that's nearest to it.
fn nearest_parts(sites: [Point], side: F64) -> Mosaic {
  sites.map(site => {
    var outline = rectangle(0.0, 0.0, side, side)
    for other in sites {
      (middle, away) = (site.mix(other, 0.5), other - site)
      if outline.any(point => (point - middle).dot(away) > 0.0) {
        outline = behind(outline, middle, away)
      }
    }

    outline
  })
}

pub fn scattered(edit rng: Rng, count: Size) -> Mosaic {
  side = F64(count).sqrt()
  nearest_parts(List.filled_by(count, _ => vec2(rng.float(), rng.float()) * side), side)
}

// A grid that's slightly off, so that there's a short wall wherever four cells would have met.
pub fn near_grid(edit rng: Rng) -> Mosaic {
  jitter = 0.1 * rng.float()
  nearest_parts(
    List.filled_by(16, i => {
      vec2(F64(i % 4) + 0.5, F64(i / 4) + 0.5) + vec2(rng.float(), rng.float()) * jitter
    }),
    4.0,
  )
}

// Wedges whose sharp tips meet in a knot of short walls.
pub fn rosette(edit rng: Rng) -> Mosaic {
  count = rng.between(4, 16)
  jitter = 0.2 * rng.float() / F64(count)
  nearest_parts(
    List.filled_by(count, i => {
      vec2(2.0, 2.0) + direction(0.1 + tau * F64(i) / F64(count)) * (1.0 + jitter * rng.float())
    }),
    4.0,
  )
}

// Rows whose joints nearly line up, so that corners lie close together along other cells' sides.
pub fn bricks(edit rng: Rng) -> Mosaic {
  var mosaic = Mosaic()
  for row in 0..4 {
    joints = List.filled_by(5, i => F64(i) + 0.1 * rng.float())
    for i in 0..4 {
      mosaic.push(rectangle(joints[i], F64(row), joints[i + 1] - joints[i], 1.0))
    }
  }

  mosaic
}

// A square that's broken by straight cuts, into pieces wider than `min_width` that have no tip
// under `min_degrees`.
pub fn shards(edit rng: Rng, min_width: F64, min_degrees: F64 = 30.0) -> Mosaic {
  var mosaic: Mosaic = [rectangle(0.0, 0.0, 3.0, 3.0)]
  for _ in 0..40 {
    at = rng.below(mosaic.size)
    (start, end) = rng.choice(sides(mosaic[at])) else panic("a shard has sides")
    (through, facing) = (start.mix(end, rng.float().powi(2)), direction(tau * rng.float()))
    pieces = [behind(mosaic[at], through, facing), behind(mosaic[at], through, -facing)]
    if pieces.all(
      piece => width(piece) > min_width and sharpest(piece, min_width) >= min_degrees.to_radians()
    ) {
      mosaic.remove(at)
      mosaic.extend(pieces)
    }
  }

  mosaic
}

// Adds corners along an outline's sides, up to `spacing` apart.
pub fn finely_drawn(edit rng: Rng, outline: [Point], spacing: F64) -> List<Point> {
  var points = List<Point>()
  for (start, end) in sides(outline) {
    var share = 0.0
    while share < 1.0 {
      points.push(start.mix(end, share))
      share += rng.float() * spacing / (end - start).length()
    }
  }

  points
}

// Moves each corner by up to `error`, and often by nearly all of it. The tracing starts at any
// corner, and goes either way around.
pub fn trace(edit rng: Rng, outline: [Point], error: F64) -> List<Point> {
  first = rng.below(outline.size)
  traced = (outline[first..] + outline[..first]).map(point => {
    point + direction(tau * rng.float()) * (error * min(2.0 * rng.float(), 0.999))
  })

  if rng.chance(0.5) { traced.reversed() } else { traced }
}

// A mosaic's true walls, from both sides. A side is cut wherever another corner lies along it.
pub fn walls_of(mosaic: Mosaic) -> List<Wall> {
  corners = mosaic.flat_map(outline => copy outline)
  all_sides = mosaic.map(outline => sides(outline))
  var walls = List<Wall>()
  for left, own in all_sides {
    for (from, to) in own {
      stops = corners
        .filter(corner => distance_to(corner, from, to) < 1e-9)
        .sorted_by(corner => (corner - from).length())
      for i in 1..stops.size {
        (start, end) = (stops[i - 1], stops[i])
        if (end - start).length() < 1e-6 { continue }
        var wall = Wall { start, end, left, right: none }
        for right, others in all_sides {
          if right != left
              and others.any(((a, b)) => distance_to(start.mix(end, 0.5), a, b) < 1e-9) {
            wall.right = right
          }
        }

        walls.push(wall)
      }
    }
  }

  walls
}
