// Finds places that are clear of an outline, which means more than some distance from all of its
// sides. It searches whole lines, since any few points that were tried could all happen to miss.

import ./nearby { Bounds }
import ./polygon { Point, after, distance_to_segment, encloses }
import ./stretches { Stretch }

type Line = (Point, Point)

// Whether some point of either outline, or of what it goes around, is more than `depth` inside the
// other. The only point that can be missed is one that's on neither, and under 1.5 times as deep.
pub fn overlap_deeply(one: [Point], other: [Point], depth: F64) -> Bool {
  not are_plainly_apart(one, other, depth)
    and (reaches_into(one, other, depth) or reaches_into(other, one, depth))
}

// A shortcut for most neighbors, which lie either side of the line of the wall between them.
fn are_plainly_apart(one: [Point], other: [Point], depth: F64) -> Bool {
  area = Bounds.around(other)
  if not Bounds.around(one).touches(area) { return true }
  (sides, middle) = (sides_near(one, area), area.low.mix(area.high, 0.5))
  (start, end) = sides.min_by(((a, b)) => distance_to_segment(middle, a, b)) else return false
  direction = (end - start).normalize() else return false
  (first, second) = (heights(one, start, direction), heights(other, start, direction))
  min(first.1 - second.0, second.1 - first.0) <= depth
}

// The least and the most that these points are to the left of a line.
fn heights(points: [Point], start: Point, direction: Point) -> (F64, F64) {
  var least = F64.infinity(), most = -F64.infinity()
  for point in points {
    height = direction.cross(point - start)
    (least, most) = (min(least, height), max(most, height))
  }

  (least, most)
}

fn reaches_into(guest: [Point], host: [Point], depth: F64) -> Bool {
  (area, host_area) = (Bounds.around(guest), Bounds.around(host))

  // A point of a shared side is rounded to one side of it, which mustn't count at any depth.
  rounding = 16.0 * F64.epsilon() * max(area.farthest(), host_area.farthest())
  clearance = depth + rounding
  sides = sides_near(host, area.widened(clearance))

  // A deep part of the host either has the guest's outline through it, or is all inside the guest.
  has_clear_point(sides_near(guest, host_area), sides, clearance, point => encloses(host, point))
    or has_clear_point(
      sides_near(offset(host, 1.01 * clearance + rounding), area),
      sides,
      clearance,
      point => encloses(guest, point) and encloses(host, point),
    )
}

// A path that keeps this far inside each side of an outline, and is squared off around its corners.
// It may cross itself and the outline, but it meets every part that's √2 times as deep somewhere.
fn offset(outline: [Point], distance: F64) -> List<Point> {
  corners = polygon.counterclockwise(copy outline)
  var path = List<Point>()
  path.reserve(2 * corners.size)
  for at, start in corners {
    end = after(corners, at)
    along = (end - start).normalize_or_zero() * distance
    path.extend([start - along + along.perpendicular(), end + along + along.perpendicular()])
  }

  path
}

fn sides_near(outline: [Point], area: Bounds) -> List<Line> {
  var sides = List<Line>()
  for at, start in outline {
    end = after(outline, at)
    if Bounds.between(start, end).touches(area) { sides.push((start, end)) }
  }

  sides
}

// A stretch of a line that's clear of the sides crosses none, so just its middle is tried.
fn has_clear_point(
  lines: [Line],
  sides: [Line],
  clearance: F64,
  is_wanted: fn(Point) -> Bool,
) -> Bool {
  lines.any(line => {
    clear_middles(line, sides, clearance).any(share => is_wanted(line.0.mix(line.1, share)))
  })
}

fn clear_middles(line: Line, sides: [Line], clearance: F64) -> List<F64> {
  reach = Bounds.between(line.0, line.1).widened(clearance)
  var close = List<Stretch>()
  for side in sides {
    if not Bounds.between(side.0, side.1).touches(reach) { continue }

    // A side's end is the start of the next.
    for found in [stretch_beside(line, side, clearance), stretch_near(line, side.0, clearance)] {
      stretch = found else continue
      if stretch == (0.0, 1.0) { return [] }
      close.push(stretch)
    }
  }

  stretches.middles_between(close)
}

// The stretch of a line that's within `distance` of a side, and not off either of its ends.
fn stretch_beside(line: Line, side: Line, distance: F64) -> Stretch? {
  direction = try (side.1 - side.0).normalize()
  (start, end, length) = (line.0 - side.0, line.1 - side.0, direction.dot(side.1 - side.0))
  stretches.common(
    try stretches.between(direction.cross(start), direction.cross(end), -distance, distance),
    try stretches.between(direction.dot(start), direction.dot(end), 0.0, length),
  )
}

fn stretch_near(line: Line, point: Point, distance: F64) -> Stretch? {
  direction = try (line.1 - line.0).normalize()
  (start, end) = (line.0 - point, line.1 - point)
  miss = direction.cross(start).abs()
  if miss > distance { return none }
  half = (distance - miss).sqrt() * (distance + miss).sqrt()  // A tiny square would underflow.
  stretches.between(direction.dot(start), direction.dot(end), -half, half)
}
