// Checks a whole tissue against the rules, using only what a user sees and none of the package's
// own geometry.

import math
import tissue { Amount, Point, Seed, Tissue, Wall }

pub fn shape(corners: [(F64, F64)]) -> List<Point> { corners.map(((x, y)) => Point { x, y }) }

pub fn whole(corners: [(Int, Int)]) -> List<Point> {
  corners.map(((x, y)) => Point { x: F64(x), y: F64(y) })
}

// Counterclockwise, about the origin.
pub fn turned(outline: [Point], degrees: F64) -> List<Point> {
  angle = degrees.to_radians()
  outline.map(point => point.rotate(Point { x: angle.cos(), y: angle.sin() }))
}

pub fn rectangle(x: F64, y: F64, width: F64, height: F64) -> List<Point> {
  shape([(x, y), (x + width, y), (x + width, y + height), (x, y + height)])
}

// Unit squares, row by row.
pub fn grid(columns: Size, rows: Size) -> List<List<Point>> {
  List.filled_by(columns * rows, i => rectangle(F64(i % columns), F64(i / columns), 1.0, 1.0))
}

// Each cell's data is its seed's number.
pub fn numbered(outlines: [List<Point>], snap: Amount? = none) -> Tissue<Int> {
  seeds = List.filled_by(outlines.size, i => Seed<Int> {
    outline: outlines[i],
    target_area: 1.0,
    data: i,
  })

  Tissue.new(seeds, snap)
}

// The new cell's data is its number.
pub fn plant(edit sheet: Tissue<Int>, outline: [Point]) -> Size {
  sheet.plant(Seed<Int> { outline: copy outline, target_area: 1.0, data: sheet.family.lives.size })
}

pub fn framed(outlines: [List<Point>], frame: [Point]) -> Tissue<Int> {
  var sheet = numbered(outlines)
  sheet.set_frame(frame)
  sheet
}

pub fn small_l() -> List<Point> {
  shape([(0.0, 0.0), (4.0, 0.0), (4.0, 2.0), (2.0, 2.0), (2.0, 4.0), (0.0, 4.0)])
}

// Corners at even angles around the origin, each at the distance that `radius` gives for its angle.
pub fn round_shape(count: Size, radius: fn(F64) -> F64) -> List<Point> {
  List.filled_by(count, i => {
    angle = math.tau * F64(i) / F64(count)
    Point { x: angle.cos(), y: angle.sin() } * radius(angle)
  })
}

// What the user is told, if these outlines are refused.
pub fn refusal(outlines: [List<Point>], snap: Amount? = none) -> Text? {
  _ = numbered(outlines, snap) catch e { return "{e}" }
  none
}

pub fn total_area(sheet: Tissue<Int>) -> F64 { math.sum_of(sheet.cells(), cell => cell.area) }

pub fn rim_size(sheet: Tissue<Int>) -> Size { sheet.walls().count(wall => wall.right is none) }

// By Euler's formula, which notices a hole however small it is.
pub fn has_no_holes(sheet: Tissue<Int>) -> Bool {
  corners = sheet.cells().flat_map(cell => cell.outline.map(at => (at.x.bits(), at.y.bits())))
  Set.of(corners).size - sheet.walls().size + sheet.cells().size == 1
}

pub fn audit(sheet: Tissue<Int>) {
  audit_walls(sheet)
  audit_shapes(sheet)
  audit_family(sheet)
  audit_frame(sheet)
}

fn key(start: Point, end: Point) -> (u64, u64, u64, u64) {
  (start.x.bits(), start.y.bits(), end.x.bits(), end.y.bits())
}

pub fn audit_walls(sheet: Tissue<Int>) {
  var owners = Map<(u64, u64, u64, u64), Size>(), adjacent = Set<(Size, Size)>()
  for cell in sheet.cells() {
    for i, start in cell.outline {
      side = key(start, cell.outline[(i + 1) % cell.outline.size])
      expect not owners.has(side)
      owners[side] = cell.id
    }
  }

  for wall in sheet.walls() {
    expect owners.swap_remove(key(wall.start, wall.end)) == wall.left
    expect owners.swap_remove(key(wall.end, wall.start)) == wall.right
    right = wall.right else continue
    expect wall.left < right
    adjacent.extend([(wall.left, right), (right, wall.left)])
  }

  expect owners.is_empty()
  expect sheet.cells().sum(cell => cell.neighbors.size) == adjacent.size
  expect sheet.cells().all(cell => cell.neighbors.all(other => adjacent.has((cell.id, other))))
}

fn audit_shapes(sheet: Tissue<Int>) {
  walls = sheet.walls().sorted_by(wall => min(wall.start.x, wall.end.x))
  for i, wall in walls {
    for other in walls[i + 1..] {
      if min(other.start.x, other.end.x) > max(wall.start.x, wall.end.x) { break }
      expect not (straddles(wall, other) and straddles(other, wall))
    }
  }

  rim = walls.filter(wall => wall.right is none).map(wall => wall.start)
  for cell in sheet.cells() {
    expect cell.area > 0.0
    expect cell.outline.all(point => cell.outline.count(other => other == point) == 1)
    expect rim.all(point => not is_inside(point, cell.outline) or cell.outline.has(point))
  }
}

// Whether a wall's ends are on opposite sides of another's line, by more than rounding.
fn straddles(wall: Wall, line: Wall) -> Bool {
  along = line.end - line.start
  (a, b) = (along.cross(wall.start - line.start), along.cross(wall.end - line.start))
  rounding = 1e-13 * along.length_squared()
  min(a, b) < -rounding and max(a, b) > rounding
}

pub fn is_inside(point: Point, outline: [Point]) -> Bool {
  var crossings = 0
  for i, a in outline {
    b = outline[(i + 1) % outline.size]
    if (a.y > point.y) == (b.y > point.y) { continue }

    // A jammed corner can be nearer to a wall than rounding could tell.
    (xs, ys) = ([a.x, b.x, point.x, -b.x, -point.x, -a.x], [b.y, point.y, a.y, a.y, b.y, point.y])
    if (math.exact_dot(xs, ys) > 0.0) == (b.y > a.y) { crossings += 1 }
  }

  crossings % 2 == 1
}

// A frame has no holes, so it holds whatever the rim goes around. Each wall of the rim is cut
// wherever it might cross the frame, and the end and middle of each piece are checked.
pub fn audit_frame(sheet: Tissue<Int>) {
  frame = sheet.frame() else return
  allowance = 2e-7 * length_of(frame)
  sides = List.filled_by(frame.size, i => (frame[i], frame[(i + 1) % frame.size]))
  for wall in sheet.walls() {
    if wall.right is not none { continue }
    var cuts: List<F64> = [0.0, 1.0]
    for (a, b) in sides {
      (from, to) = ((b - a).cross(wall.start - a), (b - a).cross(wall.end - a))
      if (from < 0.0) != (to < 0.0) { cuts.push(from / (from - to)) }
    }

    cuts.sort_by(share => share)
    for i in 1..cuts.size {
      for share in [cuts[i], (cuts[i - 1] + cuts[i]) / 2.0] {
        point = wall.start.mix(wall.end, share)
        expect is_inside(point, frame)
          or sides.any(((a, b)) => distance_to(point, a, b) <= allowance)
      }
    }
  }
}

pub fn distance_to(point: Point, start: Point, end: Point) -> F64 {
  share = (point - start).dot(end - start) / (end - start).length_squared()
  (start.mix(end, share.clamp(0.0, 1.0)) - point).length()
}

pub fn distance_to_outline(point: Point, outline: [Point]) -> F64 {
  var least = F64.infinity()
  for i, start in outline {
    least = min(least, distance_to(point, start, outline[(i + 1) % outline.size]))
  }

  least
}

// The farthest that a corner of either outline, or the middle of a side, is from the other outline.
pub fn mismatch(one: [Point], other: [Point]) -> F64 {
  var most = 0.0
  for (from, to) in [(one, other), (other, one)] {
    for i, corner in from {
      middle = corner.mix(from[(i + 1) % from.size], 0.5)
      most = max(most, max(distance_to_outline(corner, to), distance_to_outline(middle, to)))
    }
  }

  most
}

// The larger of an outline's width and height.
pub fn length_of(outline: [Point]) -> F64 {
  (xs, ys) = (outline.map(p => p.x).sorted_by(x => x), outline.map(p => p.y).sorted_by(y => y))
  max(xs[xs.size - 1] - xs[0], ys[ys.size - 1] - ys[0])
}

fn audit_family(sheet: Tissue<Int>) {
  tree = sheet.family
  expect sheet.cells().size == tree.lives.count(life => life.fate == :living)
  expect tree.founder_count == tree.lives.count(life => life.parent is none)
  for cell in sheet.cells() {
    expect tree.lives[cell.id].fate == :living
    var oldest = cell.id
    while tree.lives[oldest].parent is some(parent) { oldest = parent }
    expect tree.lives[oldest].generation == 0 and oldest == tree.lives[cell.id].founder
  }
}
