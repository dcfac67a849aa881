// Plans how a seed joins the rim. Unlike seeds at the start, the cells that are there can't give
// way, so it's the seed that moves.

import ../family { CellId }
import ./patch { Patch }
import ./polygon { Point, after, before, distance_to_segment, nearest_on_segment }
import ./sheet { Corner, Sheet, insert_corner }

// In allowances. A corner that touches both walls of a notch may be this far from its point.
const notch_reach = 4.0

// A wall with the outside on its right, and the places of its ends.
data RimWall { cell: CellId, start: Corner, end: Corner, from: Point, to: Point }

// Where a corner of the new cell meets the rim.
type Contact = free | at_corner(Corner) | on_wall(RimWall)

// A corner of the new cell.
pub data Stop { point: Point, contact: Contact }

// Joins a counterclockwise outline to these cells, wherever it comes within the allowance of their
// rim.
pub fn join(sheet: Sheet, hosts: [CellId], outline: [Point], allowance: F64) -> List<Stop> {
  rim = hosts.flat_map(host => rim_of(sheet, host))
  var stops = List<Stop>()
  for at in 0..outline.size { stops.append(landings(rim, outline, at, allowance)) }
  with_rim_corners(sheet, rim, without_repeats(stops, allowance), allowance)
}

fn rim_of(sheet: Sheet, cell: CellId) -> List<RimWall> {
  var rim = List<RimWall>()
  for at, start in sheet.rings[cell] {
    end = after(sheet.rings[cell], at)
    if sheet.is_rim_wall(start, end) {
      rim.push(RimWall { cell, start, end, from: sheet.points[start], to: sheet.points[end] })
    }
  }

  rim
}

fn RimWall.gap(self, point: Point) -> F64 { distance_to_segment(point, @from, @to) }

// What one of the seed's corners becomes. Parts of the rim that have met are still a hair apart, so
// each of its two sides goes to the wall that it runs along.
fn landings(rim: [RimWall], outline: [Point], at: Size, allowance: F64) -> List<Stop> {
  (previous, point, next) = (before(outline, at), outline[at], after(outline, at))
  touched = rim.filter(wall => wall.gap(point) <= allowance).sorted_by(wall => wall.gap(point))
  nearest = touched.first() else return [Stop { point, contact: :free }]
  borders = [(previous, point), (point, next)].filter_map(((start, end)) => {
    touched.first_where(wall => wall.runs_along(start, end, allowance))
  })

  if borders is [one, other]
      and one.start == other.end
      and (one.from - point).length() <= notch_reach * allowance {
    return [Stop { point: one.from, contact: :at_corner(one.start) }]
  }

  if borders.is_empty() { return [nearest.landing(point, allowance)] }
  borders.map(wall => wall.landing(point, allowance))
}

// Whether a wall faces one of the seed's sides, and touches it for more than a point.
fn RimWall.runs_along(self, start: Point, end: Point, allowance: F64) -> Bool {
  first = if @gap(start) <= allowance { start } else { @to }
  last = if @gap(end) <= allowance { end } else { @from }
  (end - start).dot(@to - @from) < 0.0
    and (last - first).length() > 2.0 * allowance
    and [first, last].all(point => distance_to_segment(point, start, end) <= allowance)
}

fn RimWall.landing(self, point: Point, allowance: F64) -> Stop {
  (to_start, to_end) = ((@from - point).length(), (@to - point).length())
  if min(to_start, to_end) > allowance {
    Stop { point: nearest_on_segment(point, @from, @to), contact: :on_wall(self) }
  } else if to_start < to_end {
    Stop { point: @from, contact: :at_corner(@start) }
  } else {
    Stop { point: @to, contact: :at_corner(@end) }
  }
}

// Drops each stop that only repeats the one before it, or that ends where the first began.
fn without_repeats(stops: [Stop], allowance: F64) -> List<Stop> {
  var kept: List<Stop> = [stops[0]]
  for stop in stops {
    if not stop.repeats(kept[kept.size - 1], allowance) { kept.push(stop) }
  }

  while kept.size > 1 and kept[kept.size - 1].repeats(kept[0], allowance) { _ = kept.pop() }
  kept
}

// Two corners of the sheet stay two, however close they are.
fn Stop.repeats(self, other: Stop, allowance: F64) -> Bool {
  @contact == other.contact and (@point - other.point).length() <= allowance
}

// Bends the seed's sides through the corners of the rim that touch them.
fn with_rim_corners(sheet: Sheet, rim: [RimWall], stops: [Stop], allowance: F64) -> List<Stop> {
  open_sides = List
    .filled_by(stops.size, at => Size(at))
    .filter(at => not lies_along_rim(sheet, stops[at], after(stops, at)))
  var gained = List.filled(stops.size, List<Stop>())
  for corner in Set.of(rim.map(wall => wall.start) + rim.map(wall => wall.end)) {
    stop = Stop { point: sheet.points[corner], contact: :at_corner(corner) }
    if stops.has(stop) { continue }
    at = open_sides.min_by(side => gap_to_side(stop.point, stops, side)) else break
    if gap_to_side(stop.point, stops, at) <= allowance { gained[at].push(stop) }
  }

  var all = List<Stop>()
  for at, start in stops {
    all.push(start)
    all.append(gained[at].sorted_by(stop => (stop.point - start.point).length()))
  }

  all
}

// Whether a side is already all or part of one of the rim's walls.
fn lies_along_rim(sheet: Sheet, start: Stop, end: Stop) -> Bool {
  match (start.contact, end.contact) {
    (:at_corner(a), :at_corner(b)) => sheet.is_rim_wall(b, a)
    (:at_corner(a), :on_wall(wall)) => a == wall.end
    (:on_wall(wall), :at_corner(b)) => b == wall.start
    (:on_wall(one), :on_wall(other)) => one == other
    else => false
  }
}

// It's infinite for a point that's off one of the side's ends.
fn gap_to_side(point: Point, stops: [Stop], side: Size) -> F64 {
  (start, end) = (stops[side].point, after(stops, side).point)
  is_partway = (point - start).dot(end - start) > 0.0 and (point - end).dot(start - end) > 0.0
  if is_partway { distance_to_segment(point, start, end) } else { F64.infinity() }
}

// The rings of the new cell, and of the cells that gain corners.
pub fn plan(edit sheet: Sheet, stops: [Stop], cell: CellId) -> Patch {
  claim sheet.looks_like(old sheet) and result.has(cell)
  claim every other, ring in result {
    other == cell or (sheet.has(other) and every corner in sheet.ring(other) { ring.has(corner) })
  }

  var ring = List<Corner>(), splices = List<(RimWall, Corner)>()
  for stop in stops {
    corner = if stop.contact is :at_corner(known) { known } else { sheet.add_corner(stop.point) }
    if stop.contact is :on_wall(wall) { splices.push((wall, corner)) }
    ring.push(corner)
  }

  // Each goes just after its wall's start, so the farthest from there goes first.
  splices.sort_by(((wall, corner)) => -sheet.distance(wall.start, corner))
  var changes = Patch()
  for (wall, corner) in splices {
    invariant every other, longer in changes {
      sheet.has(other) and every kept in sheet.ring(other) { longer.has(kept) }
    }

    edit grown = changes.get_or_insert(wall.cell, sheet.rings[wall.cell])
    insert_corner(edit grown, corner, :after(wall.start))
  }

  changes[cell] = ring
  changes
}
