// Checks a whole tissue against the rules, using only what a user sees and none of the package's
// own geometry.

import tissue { Point, Tissue, Wall }
import ./measures { distance_to, is_inside, length_of, rim_walls }
import ./shapes { sides }

pub fn audit(sheet: Tissue<Int>) {
  audit_walls(sheet)
  audit_shapes(sheet)
  audit_family(sheet)
  audit_frame(sheet)
}

fn key(start: Point, end: Point) -> (u64, u64, u64, u64) {
  (start.x.bits(), start.y.bits(), end.x.bits(), end.y.bits())
}

pub fn audit_walls(sheet: Tissue<Int>) {
  var owners = Map<(u64, u64, u64, u64), Size>(), adjacent = Set<(Size, Size)>()
  for cell in sheet.cells() {
    for i, start in cell.outline {
      side = key(start, cell.outline[(i + 1) % cell.outline.size])
      expect not owners.has(side)
      owners[side] = cell.id
    }
  }

  for wall in sheet.walls() {
    expect owners.swap_remove(key(wall.start, wall.end)) == wall.left
    expect owners.swap_remove(key(wall.end, wall.start)) == wall.right
    right = wall.right else continue
    expect wall.left < right
    adjacent.extend([(wall.left, right), (right, wall.left)])
  }

  expect owners.is_empty()
  expect sheet.cells().sum(cell => cell.neighbors.size) == adjacent.size
  expect sheet.cells().all(cell => cell.neighbors.all(other => adjacent.has((cell.id, other))))
}

fn audit_shapes(sheet: Tissue<Int>) {
  walls = sheet.walls().sorted_by(wall => min(wall.start.x, wall.end.x))
  for i, wall in walls {
    for other in walls[i + 1..] {
      if min(other.start.x, other.end.x) > max(wall.start.x, wall.end.x) { break }
      expect not (straddles(wall, other) and straddles(other, wall))
    }
  }

  rim = rim_walls(sheet).map(wall => wall.start)
  for cell in sheet.cells() {
    expect cell.area > 0.0
    expect cell.outline.all(point => cell.outline.count(other => other == point) == 1)
    expect rim.all(point => not is_inside(point, cell.outline) or cell.outline.has(point))
  }
}

// Whether a wall's ends are on opposite sides of another's line, by more than rounding.
fn straddles(wall: Wall, line: Wall) -> Bool {
  along = line.end - line.start
  (a, b) = (along.cross(wall.start - line.start), along.cross(wall.end - line.start))
  rounding = 1e-13 * along.length_squared()
  min(a, b) < -rounding and max(a, b) > rounding
}

// A frame has no holes, so it holds whatever the rim goes around. Each wall of the rim is cut
// wherever it might cross the frame, and the end and middle of each piece are checked.
pub fn audit_frame(sheet: Tissue<Int>) {
  frame = sheet.frame() else return
  allowance = 2e-7 * length_of(frame)
  frame_sides = sides(frame)
  for wall in rim_walls(sheet) {
    var cuts: List<F64> = [0.0, 1.0]
    for (a, b) in frame_sides {
      (from, to) = ((b - a).cross(wall.start - a), (b - a).cross(wall.end - a))
      if (from < 0.0) != (to < 0.0) { cuts.push(from / (from - to)) }
    }

    cuts.sort_by(share => share)
    for i in 1..cuts.size {
      for share in [cuts[i], (cuts[i - 1] + cuts[i]) / 2.0] {
        point = wall.start.mix(wall.end, share)
        expect is_inside(point, frame)
          or frame_sides.any(((a, b)) => distance_to(point, a, b) <= allowance)
      }
    }
  }
}

fn audit_family(sheet: Tissue<Int>) {
  tree = sheet.family
  expect sheet.cells().size == tree.lives.count(life => life.fate == :living)
  expect tree.founder_count == tree.lives.count(life => life.parent is none)
  for cell in sheet.cells() {
    expect tree.lives[cell.id].fate == :living
    var oldest = cell.id
    while tree.lives[oldest].parent is some(parent) { oldest = parent }
    expect tree.lives[oldest].generation == 0 and oldest == tree.lives[cell.id].founder
  }
}
