// Outlines for the tests to start from. Every angle is in radians, and goes counterclockwise.

import math { tau }
import tissue { Point }
import vectors { vec2 }

pub fn shape(corners: [(F64, F64)]) -> List<Point> { corners.map(((x, y)) => Point { x, y }) }

pub fn whole(corners: [(Int, Int)]) -> List<Point> {
  corners.map(((x, y)) => Point { x: F64(x), y: F64(y) })
}

pub fn rectangle(x: F64, y: F64, width: F64, height: F64) -> List<Point> {
  shape([(x, y), (x + width, y), (x + width, y + height), (x, y + height)])
}

// Unit squares, row by row.
pub fn grid(columns: Size, rows: Size) -> List<List<Point>> {
  List.filled_by(columns * rows, i => rectangle(F64(i % columns), F64(i / columns), 1.0, 1.0))
}

pub fn small_l() -> List<Point> {
  shape([(0.0, 0.0), (4.0, 0.0), (4.0, 2.0), (2.0, 2.0), (2.0, 4.0), (0.0, 4.0)])
}

pub fn direction(angle: F64) -> Point { vec2(angle.cos(), angle.sin()) }

// Corners at even angles around the origin, each at the distance that `radius` gives for its angle.
pub fn round_shape(count: Size, radius: fn(F64) -> F64) -> List<Point> {
  List.filled_by(count, i => {
    angle = tau * F64(i) / F64(count)
    direction(angle) * radius(angle)
  })
}

// Turns an outline about the origin.
pub fn turned(outline: [Point], angle: F64) -> List<Point> {
  outline.map(point => point.rotate(direction(angle)))
}

// The start and end of each side.
pub fn sides(outline: [Point]) -> List<(Point, Point)> {
  List.filled_by(outline.size, i => (outline[i], outline[(i + 1) % outline.size]))
}
