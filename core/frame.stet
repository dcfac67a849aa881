// A rigid outline, and what counts as being inside it.

import ./nearby { Bounds }
import ./polygon { Point, after, before }

// The allowance for rounding, as a share of the frame's length.
const allowed_share = 1e-7

// Sides run counterclockwise, so the inside is on their left. `direction` has a length of 1.
pub data Side { start: Point, end: Point, direction: Point }

// How far a point is on the inner side of this side's line.
pub fn Side.height_of(self, point: Point) -> F64 { @direction.cross(point - @start) }

// The sides from `first` up to `end`. A run of several is followed by its first half's runs, and
// then its second half's.
data Run { bounds: Bounds, first: Size, end: Size }

fn Run.is_one_side(self) -> Bool { @end == @first + 1 }

// How many runs to skip, to pass this one and all of its parts.
fn Run.span(self) -> Int { 2 * (@end - @first) - 1 }

pub type Frame {
  pub readonly outline: List<Point>,  // just as it was given
  pub readonly sides: List<Side>,
  pub readonly allowance: F64,  // Anything that's this close to a side is touching it.
  pub readonly rounding: F64,   // how far off a point may be, if it's worked out to be on a side
  runs: List<Run>,
}

// Returns none if the outline crosses or touches itself, has no area, or is out of range.
pub fn Frame.around(outline: [Point]) -> Frame? {
  claim (result is not none) == polygon.is_sound(outline)
  claim if result is some(frame) { identical(frame.outline, outline) }

  if not polygon.is_sound(outline) { return none }
  bounds = Bounds.around(outline)
  length = bounds.longer_side()
  farthest = max(bounds.low.max_abs_component(), bounds.high.max_abs_component())
  sides = sides_of(polygon.counterclockwise(copy outline), 16.0 * F64.epsilon() * length)
  var runs = List<Run>()
  add_runs(edit runs, sides, 0, sides.size)
  Frame {
    outline: copy outline,
    sides,
    allowance: allowed_share * length,
    rounding: 8.0 * F64.epsilon() * farthest,
    runs,
  }
}

// Corners that only differ by `rounding` count as one, since the side between them could point in
// any direction.
fn sides_of(corners: [Point], rounding: F64) -> List<Side> {
  var kept: List<Point> = [corners[0]]
  for corner in corners {
    if (corner - kept[kept.size - 1]).max_abs_component() > rounding { kept.push(corner) }
  }

  while (kept[0] - kept[kept.size - 1]).max_abs_component() <= rounding { _ = kept.pop() }
  List.filled_by(kept.size, at => {
    along = after(kept, at) - kept[at]
    scaled = along / along.max_abs_component()  // A tiny side's square would underflow.
    Side { start: kept[at], end: after(kept, at), direction: scaled / scaled.length() }
  })
}

fn add_runs(edit runs: List<Run>, sides: [Side], first: Size, end: Size) {
  decreases end - first

  corners = sides[first..end].map(side => side.start) + [sides[end - 1].end]
  runs.push(Run { bounds: Bounds.around(corners), first, end })
  if end - first > 1 {
    add_runs(edit runs, sides, first, (first + end) / 2)
    add_runs(edit runs, sides, (first + end) / 2, end)
  }
}

// Whether the corner at the start of this side points into the frame.
pub fn Frame.is_dent(self, at: Size) -> Bool {
  before(@sides, at).direction.cross(@sides[at].direction) < 0.0
}

// The position of each side that anything in these bounds could be touching, in order.
pub fn Frame.sides_near(self, bounds: Bounds) -> List<Size> {
  reach = bounds.widened(2.0 * @allowance)
  var near = List<Size>(), at = 0
  while at < @runs.size {
    run = @runs[at]
    is_near = run.bounds.touches(reach)
    if is_near and run.is_one_side() { near.push(run.first) }
    at += if is_near { 1 } else { run.span() }
  }

  near
}

pub fn Frame.corners_near(self, point: Point, distance: F64) -> List<Point> {
  @sides_near(Bounds { low: point, high: point }.widened(distance))
    .map(at => @sides[at].start)
    .filter(corner => (corner - point).length() <= distance)
}

// Whether all of a simple outline, and all that it goes around, is inside or touching.
pub fn Frame.holds(self, outline: [Point]) -> Bool {
  near = @sides_near(Bounds.around(outline))
  if near.is_empty() { return @encloses(outline[0], Point.zero()) }
  for at, start in outline {
    if not @holds_among(near, start, after(outline, at)) { return false }
  }

  // Walls that are all inside can still go around a bay, if its mouth is within the allowance.
  near.all(at => {
    side = @sides[at]
    beyond = side.start.mix(side.end, 0.5) - side.direction.perpendicular() * (3.0 * @allowance)
    not polygon.encloses(outline, beyond) or @holds_point(beyond)
  })
}

pub fn Frame.holds_wall(self, start: Point, end: Point) -> Bool {
  @holds_among(@sides_near(Bounds.around([start, end])), start, end)
}

pub fn Frame.holds_point(self, point: Point) -> Bool { @holds_wall(point, point) }

// Whether a wall is touching for its whole length.
pub fn Frame.runs_along(self, start: Point, end: Point) -> Bool {
  @loose_middles(@sides_near(Bounds.around([start, end])), start, end).is_empty()
}

pub fn Frame.touches(self, point: Point) -> Bool { @runs_along(point, point) }

// A stretch that touches no side is all inside or all outside, so its middle tells which.
fn Frame.holds_among(self, near: [Size], start: Point, end: Point) -> Bool {
  @loose_middles(near, start, end).all(share => @encloses(start, (end - start) * share))
}

// The middle of each stretch of a wall that touches none of these sides, as a share of its length.
fn Frame.loose_middles(self, near: [Size], start: Point, end: Point) -> List<F64> {
  var touching = near.filter_map(at => @sides[at].stretch_within(@allowance, start, end))
  touching.sort_by(((from, _)) => from)
  var middles = List<F64>(), reached = 0.0
  for (from, to) in touching {
    if from > reached { middles.push((reached + from) / 2.0) }
    reached = max(reached, to)
  }

  if reached < 1.0 { middles.push((reached + 1.0) / 2.0) }
  middles
}

// The stretch of a wall that's in the box that goes `margin` past this side, in each direction.
fn Side.stretch_within(self, margin: F64, start: Point, end: Point) -> (F64, F64)? {
  across = try shares_between(@height_of(start), @height_of(end), -margin, margin)
  along = try shares_between(
    @direction.dot(start - @start),
    @direction.dot(end - @start),
    -margin,
    @direction.dot(@end - @start) + margin,
  )

  (from, to) = (max(across.0, along.0), min(across.1, along.1))
  if from <= to { (from, to) } else { none }
}

// The first and last shares of the way from `start` to `end` that are between `low` and `high`.
fn shares_between(start: F64, end: F64, low: F64, high: F64) -> (F64, F64)? {
  if (start < low and end < low) or (start > high and end > high) { return none }
  if start == end { return (0.0, 1.0) }
  ((start.clamp(low, high) - start) / (end - start), (end.clamp(low, high) - start) / (end - start))
}

// Whether base + offset, which touches no side, is inside. The sum isn't worked out, since far from
// the origin it could be rounded across a side.
fn Frame.encloses(self, base: Point, offset: Point) -> Bool {
  // This counts the crossings of a ray to the right. If a run is wholly to the right, its ends tell
  // whether it has an odd number of them.
  var is_inside = false, at = 0
  while at < @runs.size {
    run = @runs[at]
    bounds = Bounds { low: run.bounds.low - base, high: run.bounds.high - base }
    if bounds.has(offset) and not run.is_one_side() {
      at += 1
      continue
    }

    (first, last) = (@sides[run.first], @sides[run.end - 1])
    (from, to) = (first.start - base, last.end - base)
    if (from.y > offset.y) != (to.y > offset.y) {
      is_crossed = if bounds.has(offset) {
        (first.direction.cross(offset - from) > 0.0) == (to.y > from.y)
      } else {
        offset.x < bounds.low.x
      }

      if is_crossed { is_inside = not is_inside }
    }

    at += run.span()
  }

  is_inside
}
