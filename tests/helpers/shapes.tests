// Outlines for the tests to start from.

import math
import tissue { Point }

pub fn shape(corners: [(F64, F64)]) -> List<Point> { corners.map(((x, y)) => Point { x, y }) }

pub fn whole(corners: [(Int, Int)]) -> List<Point> {
  corners.map(((x, y)) => Point { x: F64(x), y: F64(y) })
}

pub fn rectangle(x: F64, y: F64, width: F64, height: F64) -> List<Point> {
  shape([(x, y), (x + width, y), (x + width, y + height), (x, y + height)])
}

// Unit squares, row by row.
pub fn grid(columns: Size, rows: Size) -> List<List<Point>> {
  List.filled_by(columns * rows, i => rectangle(F64(i % columns), F64(i / columns), 1.0, 1.0))
}

pub fn small_l() -> List<Point> {
  shape([(0.0, 0.0), (4.0, 0.0), (4.0, 2.0), (2.0, 2.0), (2.0, 4.0), (0.0, 4.0)])
}

// Corners at even angles around the origin, each at the distance that `radius` gives for its angle.
pub fn round_shape(count: Size, radius: fn(F64) -> F64) -> List<Point> {
  List.filled_by(count, i => {
    angle = math.tau * F64(i) / F64(count)
    Point { x: angle.cos(), y: angle.sin() } * radius(angle)
  })
}

// Counterclockwise, about the origin.
pub fn turned(outline: [Point], degrees: F64) -> List<Point> {
  angle = degrees.to_radians()
  outline.map(point => point.rotate(Point { x: angle.cos(), y: angle.sin() }))
}
