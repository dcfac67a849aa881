// Parts of a straight line, measured in shares of its length.

import ./polygon { Point }

// The points at its two ends.
pub type Line = (Point, Point)

// Where it begins and ends, from 0 to 1.
pub type Stretch = (F64, F64)

// Where a measure that goes steadily from `start` to `end` is between `low` and `high`.
pub fn between(start: F64, end: F64, low: F64, high: F64) -> Stretch? {
  if (start < low and end < low) or (start > high and end > high) { return none }
  if start == end { return (0.0, 1.0) }
  ((start.clamp(low, high) - start) / (end - start), (end.clamp(low, high) - start) / (end - start))
}

// The stretch of a line that's in a box around a side. The box goes `margin` to the side's left and
// right, and `overhang` past each of its ends. `direction` is the side's, and has a length of 1.
pub fn beside(line: Line, side: Line, direction: Point, margin: F64, overhang: F64) -> Stretch? {
  (start, end, length) = (line.0 - side.0, line.1 - side.0, direction.dot(side.1 - side.0))
  across = try between(direction.cross(start), direction.cross(end), -margin, margin)
  along = try between(direction.dot(start), direction.dot(end), -overhang, length + overhang)
  (from, to) = (max(across.0, along.0), min(across.1, along.1))
  if from <= to { (from, to) } else { none }
}

// The middle of each part of the line that none of these covers.
pub fn middles_between(take covered: List<Stretch>) -> List<F64> {
  covered.sort_by(((from, _)) => from)
  var middles = List<F64>(), reached = 0.0
  for (from, to) in covered {
    if from > reached { middles.push((reached + from) / 2.0) }
    reached = max(reached, to)
  }

  if reached < 1.0 { middles.push((reached + 1.0) / 2.0) }
  middles
}
