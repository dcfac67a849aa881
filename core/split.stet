// Plans a cut across a cell's short width.

import math

import ../family { CellId }
import ./patch { Patch }
import ./polygon { Point, after, before }
import ./sheet { Corner, Sheet, insert_corner }

// Cuts are tried every five degrees.
const direction_count = 36

// A cut keeps this share of a wall's length away from its corners, so it leaves no stub of a wall.
const clearance = 0.1

// A point on the wall that starts at the cell's corner number `wall`.
data Spot { wall: Size, point: Point }

data Cut { start: Spot, end: Spot } where start.wall < end.wall

// The rings of a cell's two daughters, and of its neighbors at the ends of the cut. Returns none if
// every cut would leave one of them folded.
pub fn plan(edit sheet: Sheet, cell: CellId, first: CellId, second: CellId) -> Patch? {
  claim sheet.looks_like(old sheet)
  claim if result is some(rings) {
    rings.has(first) and rings.has(second) and every other, _ in rings {
      other == first or other == second or (other != cell and sheet.has(other))
    }
  }

  cut = try best_cut(sheet.outline(cell))
  var changes = Patch()
  start = add_junction(edit sheet, edit changes, cell, cut.start)
  end = add_junction(edit sheet, edit changes, cell, cut.end)
  (first_ring, second_ring) = cut.halves(sheet.rings[cell], start, end)
  changes[first] = first_ring
  changes[second] = second_ring
  changes
}

// Makes a corner partway along a cell's wall, and gives it to the neighbor on the other side.
fn add_junction(edit sheet: Sheet, edit changes: Patch, cell: CellId, spot: Spot) -> Corner {
  claim sheet.looks_like(old sheet)
  claim every other, _ in changes {
    (old changes).has(other) or (other != cell and sheet.has(other))
  }

  (start, end) = (sheet.rings[cell][spot.wall], after(sheet.rings[cell], spot.wall))
  junction = sheet.add_corner(spot.point)
  if sheet.left_of(end, start) is some(neighbor) {
    edit ring = changes.get_or_insert(neighbor, sheet.rings[neighbor])
    insert_corner(edit ring, junction, :before(start))  // The neighbor goes the other way along it.
  }

  junction
}

fn best_cut(outline: [Point]) -> Cut? {
  center = polygon.center(outline)

  // Starting square to the longest wall makes the cut independent of the axes, and exact for a
  // rectangle.
  walls = List.filled_by(outline.size, at => after(outline, at) - outline[at])
  square = (try walls.max_by(wall => wall.length())).perpendicular()

  var cuts = List<Cut>()
  for turn in 0..direction_count {
    angle = math.pi * F64(turn) / F64(direction_count)
    direction = square.rotate(Point { x: angle.cos(), y: angle.sin() })
    cuts.append(cuts_along(outline, center, direction))

    // Moving just a cut's ends away from corners slants it, and steeply so in a long cell.
    if sidestep(outline, center, direction) is some(through) {
      cuts.append(cuts_along(outline, through, direction))
    }
  }

  cuts.sort_by(cut => -cut.merit(outline))
  try cuts.first_where(cut => {
    (first, second) = cut.halves(outline, cut.start.point, cut.end.point)
    polygon.is_simple(first) and polygon.is_simple(second)
  })
}

// A point on the nearest parallel line that's clear of every corner, or none if this line is.
fn sidestep(outline: [Point], through: Point, direction: Point) -> Point? {
  leftward = direction.perpendicular().normalize_or_zero()
  offsets = outline.map(corner => leftward.dot(corner - through))
  left = first_clear_offset(offsets)
  if left == 0.0 { return none }
  right = first_clear_offset(offsets.map(offset => -offset))
  through + leftward * if left <= right { left } else { -right }
}

// The least offset, from 0 up, that's clear of corners with these offsets.
fn first_clear_offset(offsets: [F64]) -> F64 {
  var bands = List<(F64, F64)>()
  for at, offset in offsets {
    back = offset + clearance * (before(offsets, at) - offset)
    on = offset + clearance * (after(offsets, at) - offset)
    (low, high) = (min(offset, min(back, on)), max(offset, max(back, on)))
    if high > 0.0 { bands.push((low, high)) }
  }

  bands.sort_by(((low, _)) => low)
  var clear = 0.0
  for (low, high) in bands {
    if low < clear < high { clear = high }
  }

  clear
}

// The stretches of a line that are inside an outline. There can be several if it has a dent.
fn cuts_along(outline: [Point], through: Point, direction: Point) -> List<Cut> {
  var crossings = List<(F64, Spot)>()
  for wall, start in outline {
    end = after(outline, wall)
    (from, to) = (direction.cross(start - through), direction.cross(end - through))
    if (from > 0.0) == (to > 0.0) { continue }
    share = from / (from - to)
    point = start.mix(end, share.clamp(clearance, 1.0 - clearance))
    crossings.push((direction.dot(start.mix(end, share) - through), Spot { wall, point }))
  }

  crossings.sort_by(((distance, _)) => distance)
  crossings.chunks(2).map(pair => {
    (a, b) = (pair[0].1, pair[1].1)
    if a.wall < b.wall { Cut { start: a, end: b } } else { Cut { start: b, end: a } }
  })
}

// Short cuts are better. Evenness hardly varies in a convex cell, but it keeps a dented one from
// just losing a tip.
fn Cut.merit(self, outline: [Point]) -> F64 {
  length = (@end.point - @start.point).length()
  share = polygon.area(@halves(outline, @start.point, @end.point).0) / polygon.area(outline)
  if length > 0.0 { share * (1.0 - share) / length } else { 0.0 }
}

// Cuts a ring or an outline in two. `start` and `end` stand for the ends of the cut.
fn Cut.halves<T: Copy + Owned>(self, items: [T], start: T, end: T) -> (List<T>, List<T>) {
  (i, j) = (@start.wall + 1, @end.wall + 1)
  ([end] + items[j..] + items[..i] + [start], [start] + items[i..j] + [end])
}
