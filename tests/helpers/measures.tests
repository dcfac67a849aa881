// Measures outlines and tissues, with none of the package's own geometry.

import math
import tissue { Point, Tissue, Wall }

pub fn is_inside(point: Point, outline: [Point]) -> Bool {
  var crossings = 0
  for i, a in outline {
    b = outline[(i + 1) % outline.size]
    if (a.y > point.y) == (b.y > point.y) { continue }

    // A jammed corner can be nearer to a wall than rounding could tell.
    (xs, ys) = ([a.x, b.x, point.x, -b.x, -point.x, -a.x], [b.y, point.y, a.y, a.y, b.y, point.y])
    if (math.exact_dot(xs, ys) > 0.0) == (b.y > a.y) { crossings += 1 }
  }

  crossings % 2 == 1
}

pub fn distance_to(point: Point, start: Point, end: Point) -> F64 {
  share = (point - start).dot(end - start) / (end - start).length_squared()
  (start.mix(end, share.clamp(0.0, 1.0)) - point).length()
}

pub fn distance_to_outline(point: Point, outline: [Point]) -> F64 {
  var least = F64.infinity()
  for i, start in outline {
    least = min(least, distance_to(point, start, outline[(i + 1) % outline.size]))
  }

  least
}

// The farthest that a corner of either outline, or the middle of a side, is from the other outline.
pub fn mismatch(one: [Point], other: [Point]) -> F64 {
  var most = 0.0
  for (from, to) in [(one, other), (other, one)] {
    for i, corner in from {
      middle = corner.mix(from[(i + 1) % from.size], 0.5)
      most = max(most, max(distance_to_outline(corner, to), distance_to_outline(middle, to)))
    }
  }

  most
}

// The larger of an outline's width and height.
pub fn length_of(outline: [Point]) -> F64 {
  (xs, ys) = (outline.map(p => p.x).sorted_by(x => x), outline.map(p => p.y).sorted_by(y => y))
  max(xs[xs.size - 1] - xs[0], ys[ys.size - 1] - ys[0])
}

pub fn total_area(sheet: Tissue<Int>) -> F64 { math.sum_of(sheet.cells(), cell => cell.area) }

pub fn rim_walls(sheet: Tissue<Int>) -> List<Wall> {
  sheet.walls().filter(wall => wall.right is none)
}

pub fn rim_size(sheet: Tissue<Int>) -> Size { rim_walls(sheet).size }

// By Euler's formula, which notices a hole however small it is.
pub fn has_no_holes(sheet: Tissue<Int>) -> Bool {
  corners = sheet.cells().flat_map(cell => cell.outline.map(at => (at.x.bits(), at.y.bits())))
  Set.of(corners).size - sheet.walls().size + sheet.cells().size == 1
}
