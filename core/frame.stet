// A rigid outline, and what counts as being inside it.

import ./nearby { Bounds }
import ./polygon { Boxed, Point, after, before }
import ./stretches { Stretch }

// The allowance for rounding, as a share of the frame's length.
const allowed_share = 1e-7

// Sides run counterclockwise, so the inside is on their left.
pub data Side {
  start: Point,
  end: Point,
  direction: Point,  // of length 1
  starts_at_dent: Bool,
}

// How far a point is on the inner side of this side's line.
pub fn Side.height_of(self, point: Point) -> F64 { @direction.cross(point - @start) }

pub type Frame {
  pub readonly outline: List<Point>,  // just as it was given
  pub readonly sides: List<Side>,
  pub readonly allowance: F64,  // Anything that's this close to a side is touching it.
  pub readonly rounding: F64,  // how far off a point may be, if it's worked out to be on a side
  boxed: Boxed,  // of the same sides
  columns: Size,  // of a square grid over the frame, which answers quickly for most cells
  is_inland: List<Bool>,  // by square, row by row
}

// Returns none if the outline crosses or touches itself, has no area, or is out of range.
pub fn Frame.around(outline: [Point]) -> Frame? {
  claim (result is not none) == polygon.is_sound(outline)
  claim if result is some(frame) { identical(frame.outline, outline) }

  if not polygon.is_sound(outline) { return none }
  bounds = Bounds.around(outline)
  length = bounds.longer_side()
  sides = sides_of(polygon.counterclockwise(copy outline), 16.0 * F64.epsilon() * length)

  // A frame is boxed once and searched in every sweep, so it pays to split it down to single sides.
  boxed = Boxed.of(sides.map(side => side.start), longest: 1)
  var frame = Frame {
    outline: copy outline,
    sides,
    allowance: allowed_share * length,
    rounding: 8.0 * F64.epsilon() * bounds.farthest(),
    boxed,
    columns: 3 * sides.size.isqrt(),
    is_inland: [],
  }

  frame.is_inland = frame.inland_squares()
  frame
}

fn Frame.square_width(self) -> F64 { @boxed.bounds.longer_side() / F64(@columns) }

fn Frame.inland_squares(self) -> List<Bool> {
  List.filled_by(@columns * @columns, at => {
    place = Point { x: F64(at % @columns) + 0.5, y: F64(at / @columns) + 0.5 }
    middle = @boxed.bounds.low + place * @square_width()
    square = Bounds { low: middle, high: middle }.widened(@square_width() / 2.0 + @rounding)
    @sides_near(square).is_empty() and @encloses(middle, Point.zero())
  })
}

// Whether these bounds only reach squares that are well inside.
fn Frame.is_all_inland(self, bounds: Bounds) -> Bool {
  whole = @boxed.bounds
  if not whole.has(bounds.low) or not whole.has(bounds.high) { return false }
  (low, high) =
    ((bounds.low - whole.low) / @square_width(), (bounds.high - whole.low) / @square_width())
  last = @columns - 1
  for row in low.y.to_int_clamped(0, last)..=high.y.to_int_clamped(0, last) {
    for column in low.x.to_int_clamped(0, last)..=high.x.to_int_clamped(0, last) {
      if not @is_inland[row * @columns + column] { return false }
    }
  }

  true
}

// Corners that only differ by `rounding` count as one, since the side between them could point in
// any direction.
fn sides_of(corners: [Point], rounding: F64) -> List<Side> {
  var kept: List<Point> = [corners[0]]
  for corner in corners {
    if (corner - kept[kept.size - 1]).max_abs_component() > rounding { kept.push(corner) }
  }

  while (kept[0] - kept[kept.size - 1]).max_abs_component() <= rounding { _ = kept.pop() }
  directions = List.filled_by(kept.size, at => {
    along = after(kept, at) - kept[at]
    scaled = along / along.max_abs_component()  // A tiny side's square would underflow.
    scaled / scaled.length()
  })

  List.filled_by(kept.size, at => Side {
    start: kept[at],
    end: after(kept, at),
    direction: directions[at],
    starts_at_dent: before(directions, at).cross(directions[at]) < 0.0,
  })
}

// The position of each side that anything in these bounds could be touching, in order.
pub fn Frame.sides_near(self, bounds: Bounds) -> List<Size> {
  @boxed.sides_near(bounds.widened(2.0 * @allowance))
}

pub fn Frame.corners_near(self, point: Point, distance: F64) -> List<Point> {
  @sides_near(Bounds { low: point, high: point }.widened(distance))
    .map(at => @sides[at].start)
    .filter(corner => (corner - point).length() <= distance)
}

// Whether all of a simple outline, and all that it goes around, is inside or touching.
pub fn Frame.holds(self, outline: [Point]) -> Bool {
  bounds = Bounds.around(outline)
  if @is_all_inland(bounds) { return true }
  near = @sides_near(bounds)
  if near.is_empty() { return @encloses(outline[0], Point.zero()) }
  for at, start in outline {
    if not @holds_among(near, start, after(outline, at)) { return false }
  }

  // Walls that are all inside can still go around a bay, if its mouth is within the allowance.
  near.all(at => {
    side = @sides[at]
    beyond = side.start.mix(side.end, 0.5) - side.direction.perpendicular() * (3.0 * @allowance)
    not polygon.encloses(outline, beyond) or @holds_point(beyond)
  })
}

pub fn Frame.holds_wall(self, start: Point, end: Point) -> Bool {
  @holds_among(@sides_near(Bounds.between(start, end)), start, end)
}

pub fn Frame.holds_point(self, point: Point) -> Bool { @holds_wall(point, point) }

// Whether a wall is touching for its whole length.
pub fn Frame.runs_along(self, start: Point, end: Point) -> Bool {
  @runs_within(@allowance, start, end)
}

pub fn Frame.runs_within(self, margin: F64, start: Point, end: Point) -> Bool {
  near = @sides_near(Bounds.between(start, end).widened(margin))
  @loose_middles(near, margin, start, end).is_empty()
}

// A stretch that touches no side is all inside or all outside, so its middle tells which.
fn Frame.holds_among(self, near: [Size], start: Point, end: Point) -> Bool {
  @loose_middles(near, @allowance, start, end).all(share => @encloses(start, (end - start) * share))
}

// The middle of each stretch of a wall that's over `margin` from all of these sides, as a share of
// its length.
fn Frame.loose_middles(self, near: [Size], margin: F64, start: Point, end: Point) -> List<F64> {
  reach = Bounds.between(start, end).widened(2.0 * margin)
  var touching = List<Stretch>()
  for at in near {
    side = @sides[at]
    if not Bounds.between(side.start, side.end).touches(reach) { continue }

    // The overhang squares off the corners, which is why the allowance reaches further there.
    line = (side.start, side.end)
    stretch =
      stretches.beside((start, end), line, side.direction, margin, overhang: margin) else continue
    if stretch == (0.0, 1.0) { return [] }
    touching.push(stretch)
  }

  stretches.middles_between(touching)
}

// Whether base + offset, which touches no side, is inside. The sum isn't worked out, since far from
// the origin it could be rounded across a side. That rules out `Boxed.encloses`, which takes one
// point. This moves the frame by -base instead, which rounds by far less than the allowance.
fn Frame.encloses(self, base: Point, offset: Point) -> Bool {
  // This counts the crossings of a ray to the right. If a run is wholly to the right, its ends tell
  // whether it has an odd number of them.
  var is_inside = false, left = @boxed.runs.size
  while left > 0 {
    run = @boxed.runs[left - 1]
    bounds = Bounds { low: run.bounds.low - base, high: run.bounds.high - base }
    if bounds.has(offset) and not run.is_one_side() {
      left -= 1
      continue
    }

    (first, last) = (@sides[run.first], @sides[run.end - 1])
    (from, to) = (first.start - base, last.end - base)
    if (from.y > offset.y) != (to.y > offset.y) {
      is_crossed = if bounds.has(offset) {
        (first.direction.cross(offset - from) > 0.0) == (to.y > from.y)
      } else {
        offset.x < bounds.low.x
      }

      if is_crossed { is_inside = not is_inside }
    }

    left = run.rest
  }

  is_inside
}
