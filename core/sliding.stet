// Works out where a corner that's pushed against a frame ends up. This only proposes moves, and the
// sheet still checks them.

import ./frame { Frame, Side }
import ./nearby { Bounds }
import ./polygon { Point, after, before }
import ./sheet { Corner, Sheet }

// A corner stops once it's been turned this many times in a row without getting anywhere.
const max_stalls = 3

// On a very finely drawn frame, a corner leaves the rest of its slide to the next sweep.
const max_turns = 64

// A corner on the rim, with the far ends of the rim's walls that arrive at it and leave it.
pub data RimCorner { corner: Corner, behind: List<Corner>, ahead: List<Corner> }

pub fn rim_corners(sheet: Sheet) -> List<RimCorner> {
  starts = Set.of(sheet.rim_walls().map(wall => wall.start))
  starts.map(corner => RimCorner {
    corner,
    behind: sheet.spokes(corner).filter(spoke => sheet.is_rim_wall(spoke, corner)),
    ahead: sheet.spokes(corner).filter(spoke => sheet.is_rim_wall(corner, spoke)),
  })
}

// Something in a corner's way, at this share of its path. From there it makes for `onward`.
data Block { share: F64, onward: Point }

// A straight stretch of a corner's way to its goal.
data Leg { start: Point, end: Point, goal: Point }

// Where a corner gets to on its way to `goal`, while the other corners stay at `points`. It slides
// along the frame, and along the line of any wall of its own that comes up against a dent.
pub fn slide(
  frame: Frame,
  points: [Point],
  rim: RimCorner,
  goal: Point,
  short_length: F64,
) -> Point {
  start = points[rim.corner]
  if not polygon.is_in_range(goal) { return goal }

  // Each leg ends nearer to the goal than it began.
  var reach = Bounds { low: goal, high: goal }.widened((goal - start).length())
  for far_end in rim.behind { reach = reach.including(points[far_end]) }
  for far_end in rim.ahead { reach = reach.including(points[far_end]) }
  near = frame.sides_near(reach)

  var leg = Leg { start, end: goal, goal }, stalls = 0
  for _ in 0..max_turns {
    block = first_block(frame, near, points, rim, leg) else return leg.end
    stop = leg.start.mix(leg.end, block.share)
    stalls = if (stop - leg.start).length() > frame.rounding { 0 } else { stalls + 1 }
    if stalls > max_stalls { break }
    leg = Leg { start: stop, end: block.onward, goal }
    for far_end in rim.behind { leg.stop_short_of(points[far_end], short_length) }
    for far_end in rim.ahead { leg.stop_short_of(points[far_end], short_length) }
  }

  leg.start
}

// Corners that slide on one side, or into one tip, would otherwise meet and fold their cell. This
// still lets the wall between them get short enough to be swapped or dropped.
fn Leg.stop_short_of(edit self, neighbor: Point, short_length: F64) {
  distance = (neighbor - @start).length()
  room = max(min(distance / 2.0, distance - short_length / 4.0), 0.0)
  approach = (@end - @start).dot(neighbor - @start) / distance
  if approach > room { @end = @start.mix(@end, room / approach) }
}

fn first_block(frame: Frame, near: [Size], points: [Point], rim: RimCorner, leg: Leg) -> Block? {
  var first: Block? = none
  for at in near {
    first = earlier(first, block_by_side(frame, at, leg))
    if not frame.sides[at].starts_at_dent { continue }
    for far_end in rim.behind {
      first = earlier(first, block_by_dent(frame, at, points[far_end], true, leg))
    }

    for far_end in rim.ahead {
      first = earlier(first, block_by_dent(frame, at, points[far_end], false, leg))
    }
  }

  first
}

fn earlier(one: Block?, other: Block?) -> Block? {
  if one is some(a) and other is some(b) and b.share < a.share { other } else { one else other }
}

fn block_by_side(frame: Frame, at: Size, leg: Leg) -> Block? {
  side = frame.sides[at]
  (from, to) = (side.height_of(leg.start), side.height_of(leg.end))
  if from < -2.0 * frame.allowance or to >= min(from, 0.0) - frame.rounding { return none }
  share = max(from, 0.0) / (from - to)
  hit = leg.start.mix(leg.end, share)
  past_start = side.direction.dot(hit - side.start)
  short_of_end = side.direction.dot(side.end - hit)
  from_an_end = min(past_start, short_of_end)
  if from_an_end < -frame.allowance { return none }

  // A leg may brush past a dent, unless it ends behind both of its sides.
  if from_an_end <= frame.allowance {
    next = (at + 1) % frame.sides.size
    (end, adjoining) = if past_start < short_of_end {
      (at, before(frame.sides, at))
    } else {
      (next, frame.sides[next])
    }

    if frame.sides[end].starts_at_dent and adjoining.height_of(leg.end) >= -frame.rounding {
      return none
    }
  }

  Block { share, onward: leg.goal - side.direction.perpendicular() * side.height_of(leg.goal) }
}

// Where the wall that swings with a corner would cut into a dent. The wall arrives from `far_end`,
// or leaves for it.
fn block_by_dent(frame: Frame, at: Size, far_end: Point, is_arriving: Bool, leg: Leg) -> Block? {
  // A wall can't catch on a dent whose far side is in view.
  far_side = if is_arriving { frame.sides[at] } else { before(frame.sides, at) }
  if far_side.height_of(far_end) >= -frame.allowance / 4.0 { return none }

  dent = frame.sides[at].start - far_end
  outward = dent.perpendicular() * if is_arriving { -1.0 } else { 1.0 }
  (wall, swung) = (leg.start - far_end, leg.end - far_end)
  (from, to) = (outward.dot(wall), outward.dot(swung))
  if to <= 0.0 { return none }
  (depth, swung_depth) = (from / wall.length(), to / swung.length())
  if depth > 2.0 * frame.allowance or swung_depth <= max(depth, 0.0) + frame.rounding {
    return none
  }

  share = if from < 0.0 { from / (from - to) } else { 0.0 }
  hit = leg.start.mix(leg.end, share)
  along = (hit - far_end).normalize_or_zero()
  if along.dot(dent) <= 0.0 or along.dot(hit - far_end - dent) < -frame.allowance { return none }
  Block { share, onward: hit + along * along.dot(leg.goal - hit) }
}
