// Plane geometry. An outline is a polygon's corners in order, without a repeat of the first.
//
// The yes-or-no questions are answered exactly, since answers that were rounded could contradict
// each other, and let a fold through.

part boxed

import math
import vectors { Vec2 }
import ./nearby { Bounds }

pub type Point = Vec2<F64>

// Past this, the product of two distances could overflow.
const max_coordinate = 1e150

pub fn is_in_range(point: Point) -> Bool {
  point.x.abs() <= max_coordinate and point.y.abs() <= max_coordinate
}

// The item that follows position `at`, in a list whose end joins its start.
pub fn after<T: Copy>(items: [T], at: Int) -> T {
  require 0 <= at < items.size

  items[if at + 1 == items.size { 0 } else { at + 1 }]
}

pub fn before<T: Copy>(items: [T], at: Int) -> T {
  require 0 <= at < items.size

  items[if at == 0 { items.size - 1 } else { at - 1 }]
}

// The area is negative if the outline runs clockwise.
pub fn area(outline: [Point]) -> F64 {
  var twice = 0.0
  for i in 2..outline.size {
    twice += (outline[i - 1] - outline[0]).cross(outline[i] - outline[0])
  }

  twice / 2.0
}

// The center of mass of a simple outline.
pub fn center(outline: [Point]) -> Point {
  whole = 6.0 * area(outline)
  var offset = Point.zero()
  for i in 2..outline.size {
    (a, b) = (outline[i - 1] - outline[0], outline[i] - outline[0])
    offset += (a + b) * (a.cross(b) / whole)
  }

  outline[0] + offset
}

// For a long strip this is its width, and for a disk it's the radius.
pub fn mean_width(outline: [Point]) -> F64 {
  var perimeter = 0.0
  for at, corner in outline { perimeter += (after(outline, at) - corner).length() }
  2.0 * area(outline).abs() / perimeter
}

pub fn nearest_on_segment(point: Point, a: Point, b: Point) -> Point {
  (side, offset) = (b - a, point - a)
  if offset.dot(side) <= 0.0 { return a }
  if offset.dot(side) >= side.length_squared() { return b }

  // Going across from the point, and not along from a, leaves one that's on the segment unrounded.
  point - side.perpendicular() * (side.cross(offset) / side.length_squared())
}

pub fn distance_to_segment(point: Point, a: Point, b: Point) -> F64 {
  (nearest_on_segment(point, a, b) - point).length()
}

type Turn = left | straight | right

// Which way a path turns as it goes from a through b to c.
fn turn(a: Point, b: Point, c: Point) -> Turn {
  (plus, minus) = ((b.x - a.x) * (c.y - a.y), (b.y - a.y) * (c.x - a.x))
  rounding = 4.0 * F64.epsilon() * (plus.abs() + minus.abs()) + F64.smallest_normal()
  if plus - minus > rounding { return :left }
  if minus - plus > rounding { return :right }
  if a == c or b == c or a.x == b.x == c.x or a.y == b.y == c.y { return :straight }
  exact_turn(a, b, c)
}

fn exact_turn(a: Point, b: Point, c: Point) -> Turn {
  twice_area = math.exact_dot([a.x, b.x, c.x, -a.y, -b.y, -c.y], [b.y, c.y, a.y, b.x, c.x, a.x])
  if twice_area > 0.0 { :left } else if twice_area < 0.0 { :right } else { :straight }
}

// Whether a ray from `hub` meets a before b, as it turns counterclockwise from `start`. Neither
// may be in the direction of `start` itself.
pub fn is_swept_before(hub: Point, start: Point, a: Point, b: Point) -> Bool {
  (is_a_early, is_b_early) = (turn(hub, start, a) == :left, turn(hub, start, b) == :left)
  if is_a_early == is_b_early { turn(hub, a, b) == :left } else { is_a_early }
}

// Whether a point on the line through a and b is strictly between them.
fn is_between(point: Point, a: Point, b: Point) -> Bool {
  a.x < point.x < b.x or b.x < point.x < a.x or a.y < point.y < b.y or b.y < point.y < a.y
}

// Whether the range from a to b is wholly above or below the one from c to d.
fn are_disjoint(a: F64, b: F64, c: F64, d: F64) -> Bool {
  ((a < c) & (a < d) & (b < c) & (b < d)) | ((a > c) & (a > d) & (b > c) & (b > d))
}

// Whether the segments ab and cd cross, or one has an end partway along the other.
pub inline fn segments_cross(a: Point, b: Point, c: Point, d: Point) -> Bool {
  if are_disjoint(a.x, b.x, c.x, d.x) | are_disjoint(a.y, b.y, c.y, d.y) { return false }
  close_segments_cross(a, b, c, d)
}

fn close_segments_cross(a: Point, b: Point, c: Point, d: Point) -> Bool {
  (to_a, to_b, to_c, to_d) = (turn(c, d, a), turn(c, d, b), turn(a, b, c), turn(a, b, d))
  if to_a != :straight and to_b != :straight and to_c != :straight and to_d != :straight {
    return to_a != to_b and to_c != to_d
  }

  (to_a == :straight and is_between(a, c, d))
    or (to_b == :straight and is_between(b, c, d))
    or (to_c == :straight and is_between(c, a, b))
    or (to_d == :straight and is_between(d, a, b))
}

// Whether an outline goes counterclockwise around some area, without crossing or touching itself.
// A cell whose outline doesn't is folded.
pub fn is_simple(outline: [Point]) -> Bool {
  claim never panics
  claim terminates

  if outline.size < 3 or not outline.all(is_in_range) { return false }

  // The rounded area is tested because callers divide by it.
  area(outline) >= F64.smallest_normal() and (is_convex(outline) or is_untangled(outline))
}

// A shortcut for most cells. Turning left at every corner isn't enough, since a star does that too,
// so the outline must also change from falling to rising just once.
fn is_convex(outline: [Point]) -> Bool {
  var troughs = 0
  for at, corner in outline {
    (previous, next) = (before(outline, at), after(outline, at))
    if turn(previous, corner, next) != :left { return false }
    troughs += Int((previous.y >= corner.y) & (corner.y < next.y))
  }

  troughs == 1
}

fn is_untangled(outline: [Point]) -> Bool {
  if meets_itself(outline) { return false }

  var leftmost = 0
  for i, point in outline {
    best = outline[leftmost]
    if point.x < best.x or (point.x == best.x and point.y < best.y) { leftmost = i }
  }

  turn(before(outline, leftmost), outline[leftmost], after(outline, leftmost)) == :left
}

pub fn overlap(first: [Point], second: [Point]) -> Bool { Boxed.of(copy first).overlaps(second) }

// Whether a side that leaves the corner `at` for `goal` starts with the outline's inside on its
// left.
fn leads_inside(outline: [Point], at: Int, goal: Point) -> Bool {
  (previous, corner, next) = (before(outline, at), outline[at], after(outline, at))
  if goal == next { return true }
  if goal == previous { return false }
  is_past_next = turn(corner, next, goal) == :left
  is_short_of_previous = turn(corner, previous, goal) == :right
  if turn(previous, corner, next) == :left {
    is_past_next and is_short_of_previous
  } else {
    is_past_next or is_short_of_previous
  }
}

// Whether a point that isn't on a simple outline is inside it.
pub fn encloses(outline: [Point], point: Point) -> Bool {
  var is_inside = false
  for i, a in outline {
    if passes_right_of(a, after(outline, i), point) { is_inside = not is_inside }
  }

  is_inside
}

// Whether the side ab crosses a ray that goes right from the point.
fn passes_right_of(a: Point, b: Point, point: Point) -> Bool {
  (a.y > point.y) != (b.y > point.y) and (turn(a, b, point) == :left) == (b.y > a.y)
}

// Whether an outline, just as it was given, goes around some area without meeting itself.
pub fn is_sound(outline: [Point]) -> Bool {
  has_area(outline) and is_simple(counterclockwise(copy outline))
}

pub fn has_area(outline: [Point]) -> Bool {
  outline.all(is_in_range) and area(outline).abs() >= F64.smallest_normal()
}

// Also drops each point that's the same as the one before it.
pub fn counterclockwise(take outline: List<Point>) -> List<Point> {
  outline.dedup()
  if outline.first() == outline.last() { _ = outline.pop() }
  if area(outline) < 0.0 { outline.reverse() }
  outline
}
