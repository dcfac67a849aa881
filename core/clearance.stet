// Finds places that are clear of an outline, which means more than some distance from all of its
// sides. It searches whole lines, since any few points that were tried could all happen to miss.
//
// Every outline here is counterclockwise, and has no side of length 0.

import ./nearby { Bounds }
import ./polygon { Boxed, Point, distance_to_segment }
import ./stretches { Line, Stretch }

// Whether some point of either outline, or of what it goes around, is more than `depth` inside the
// other. The only point that can be missed is one that's on neither, and under 1.5 times as deep.
pub fn overlap_deeply(one: Boxed, other: Boxed, depth: F64) -> Bool {
  not are_plainly_apart(one, other, depth)
    and (reaches_into(one, other, depth) or reaches_into(other, one, depth))
}

// A shortcut for most neighbors, which lie either side of the line of the wall between them.
fn are_plainly_apart(one: Boxed, other: Boxed, depth: F64) -> Bool {
  if not one.bounds.touches(other.bounds) { return true }
  middle = other.bounds.low.mix(other.bounds.high, 0.5)
  sides = one.sides_near(other.bounds).map(at => one.side(at))
  (start, end) = sides.min_by(((a, b)) => distance_to_segment(middle, a, b)) else return false
  direction = (end - start).normalize() else return false
  first = heights(one.corners, start, direction)
  second = heights(other.corners, start, direction)
  min(first.1 - second.0, second.1 - first.0) <= depth
}

// The least and the most that these points are to the left of a line.
fn heights(points: [Point], start: Point, direction: Point) -> (F64, F64) {
  var least = F64.infinity(), most = -F64.infinity()
  for point in points {
    height = direction.cross(point - start)
    (least, most) = (min(least, height), max(most, height))
  }

  (least, most)
}

fn reaches_into(guest: Boxed, host: Boxed, depth: F64) -> Bool {
  rounding = rounding_for(guest, host)
  clearance = depth + rounding
  inside = host.bounds.widened(-depth)

  // A deep part of the host either has the guest's outline through it, or is all inside the guest.
  for at in guest.sides_near(inside) {
    points = clear_points(guest.side(at), host, clearance)
    if points.any(point => host.encloses(point)) { return true }
  }

  fence(host, clearance + rounding, guest.bounds).any(line => {
    may_cross = not guest.sides_near(Bounds.between(line.0, line.1)).is_empty()
    if not may_cross and not guest.encloses(line.0) { return false }
    clear_points(line, host, clearance).any(point => guest.encloses(point) and host.encloses(point))
  })
}

// A point of a shared side is rounded off it, which mustn't count as being clear by any distance.
fn rounding_for(one: Boxed, other: Boxed) -> F64 {
  16.0 * F64.epsilon() * max(one.bounds.farthest(), other.bounds.farthest())
}

// Whether every point of each outline is within `distance` of the other.
pub fn stay_close(one: Boxed, other: Boxed, distance: F64) -> Bool {
  limit = distance + rounding_for(one, other)
  match_corner_by_corner(one.corners, other.corners, limit)
    or not (strays_from(one, other, limit) or strays_from(other, one, limit))
}

// A shortcut for most cells and their seeds.
fn match_corner_by_corner(one: [Point], other: [Point], distance: F64) -> Bool {
  one.size == other.size and every at, corner in one { (corner - other[at]).length() <= distance }
}

fn strays_from(one: Boxed, other: Boxed, distance: F64) -> Bool {
  for at in 0..one.corners.size {
    if not clear_points(one.side(at), other, distance).is_empty() { return true }
  }

  false
}

// Whether no circle that's wider than this fits anywhere in an outline. One that only just fits
// may be missed.
pub fn is_thinner_than(outline: [Point], width: F64) -> Bool {
  // There's always room for a circle as wide as the mean.
  if polygon.mean_width(outline) > width { return false }

  boxed = Boxed.of(polygon.counterclockwise(copy outline))
  rounding = rounding_for(boxed, boxed)
  clearance = width / 2.0 + rounding
  not fence(boxed, clearance + rounding, boxed.bounds).any(line => {
    clear_points(line, boxed, clearance).any(point => boxed.encloses(point))
  })
}

// Whether a circle of this width, with its center in the hole, fits between one outline and those
// that are near it. It may be missed if it only just fits, or if there are only corners around it.
pub fn has_gap(hole: Boxed, outlines: [Boxed], beside: Size, near: [Size], width: F64) -> Bool {
  rounding = rounding_for(hole, outlines[beside])
  clearance = width / 2.0 + rounding
  others = near.filter(other => outlines[other].bounds.touches(hole.bounds.widened(clearance)))
  fence(outlines[beside], -(clearance + rounding), hole.bounds).any(line => {
    close = close_stretches(line, hole, 0.0)
      + others.flat_map(other => close_stretches(line, outlines[other], clearance))
    points_between(line, close).any(point => {
      hole.encloses(point) and not others.any(other => outlines[other].encloses(point))
    })
  })
}

// Lines that run just over `inset` inside an outline, or outside if that's negative, and are
// squared off around its corners. They meet each clear part that's anywhere 1.5 times as far from
// the outline. Those that miss the area are left out.
fn fence(outline: Boxed, inset: F64, area: Bounds) -> List<Line> {
  var lines = List<Line>()
  for at in outline.sides_near(area.widened(1.5 * inset.abs())) {
    line = shifted(outline.side(at), 1.01 * inset)
    next = shifted(outline.side((at + 1) % outline.corners.size), 1.01 * inset)
    lines.push(line)

    // At a gentler corner, the two already cross.
    if (line.1 - line.0).dot(next.1 - next.0) < 0.0 { lines.push((line.1, next.0)) }
  }

  lines.retain(((start, end)) => Bounds.between(start, end).touches(area))
  lines
}

// Moves a side to its left, and makes it as much longer at each end.
fn shifted(side: Line, distance: F64) -> Line {
  direction = (side.1 - side.0).normalize_or_zero()
  (across, along) = (direction.perpendicular() * distance, direction * distance.abs())
  (side.0 + across - along, side.1 + across + along)
}

// A stretch of a line that's clear of an outline doesn't cross it, so its middle can stand for it.
fn clear_points(line: Line, outline: Boxed, clearance: F64) -> List<Point> {
  points_between(line, close_stretches(line, outline, clearance))
}

fn points_between(line: Line, take close: List<Stretch>) -> List<Point> {
  stretches.middles_between(close).map(share => line.0.mix(line.1, share))
}

fn close_stretches(line: Line, outline: Boxed, distance: F64) -> List<Stretch> {
  near = outline.sides_near(Bounds.between(line.0, line.1).widened(distance))

  // A shortcut for finely drawn outlines.
  if near.any(at => is_all_within(line, outline.corners[at], distance)) { return [(0.0, 1.0)] }

  var close = List<Stretch>()
  for at in near {
    // A side's end is the start of the next.
    side = outline.side(at)
    for found in [stretch_beside(line, side, distance), stretch_near(line, side.0, distance)] {
      stretch = found else continue
      if stretch == (0.0, 1.0) { return [stretch] }
      close.push(stretch)
    }
  }

  close
}

fn is_all_within(line: Line, point: Point, distance: F64) -> Bool {
  max((line.0 - point).length_squared(), (line.1 - point).length_squared()) < distance * distance
}

// It has no overhang, since these are true distances, and `stretch_near` rounds off the corners.
fn stretch_beside(line: Line, side: Line, distance: F64) -> Stretch? {
  stretches.beside(line, side, try (side.1 - side.0).normalize(), distance, overhang: 0.0)
}

fn stretch_near(line: Line, point: Point, distance: F64) -> Stretch? {
  direction = try (line.1 - line.0).normalize()
  (start, end) = (line.0 - point, line.1 - point)
  miss = direction.cross(start).abs()
  if miss > distance { return none }
  half = (distance - miss).sqrt() * (distance + miss).sqrt()  // A tiny square would underflow.
  stretches.between(direction.dot(start), direction.dot(end), -half, half)
}
