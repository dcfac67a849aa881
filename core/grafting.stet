// Plans how a seed joins the rim. Unlike seeds at the start, the cells that are there can't give
// way, so it's the seed that moves.

import ../family { CellId }
import ./patch { Patch }
import ./polygon { Point, after, distance_to_segment, nearest_on_segment }
import ./sheet { Corner, Sheet, Wall }

// In snaps. A point that touches a wall this near to its end goes to that end. Otherwise it would
// leave a stub, or touch both walls of a notch.
const end_reach = 4.0

// A corner of the new cell, which the sheet may already have.
pub data Stop { point: Point, corner: Corner? = none }

// A wall of the rim, and the stops partway along it, in order. Each is a position in the stops.
data Splice { wall: Wall, stops: List<Size> }

pub data Graft { stops: List<Stop>, splices: List<Splice> }

// Joins a counterclockwise outline to these cells, wherever it comes within `snap` of their rim.
pub fn Graft.new(sheet: Sheet, hosts: [CellId], outline: [Point], snap: F64) -> Graft {
  rims = hosts.map(host => rim_of(sheet, host)).filter(rim => not rim.is_empty())
  rim = rims.flat_map(walls => copy walls)
  landed = without_stubs(outline.map(point => land(sheet, rim, point, snap)), snap)
  stops = with_rim_corners(sheet, rim, landed, snap)
  Graft { stops, splices: rims.flat_map(walls => splices_in(sheet, walls, stops, snap)) }
}

pub fn Graft.outline(self) -> List<Point> { @stops.map(stop => stop.point) }

fn rim_of(sheet: Sheet, cell: CellId) -> List<Wall> {
  var rim = List<Wall>()
  for at, start in sheet.rings[cell] {
    end = after(sheet.rings[cell], at)
    if sheet.is_rim_wall(start, end) { rim.push(Wall { start, end, left: cell, right: none }) }
  }

  rim
}

// The position of the side that's nearest to a point, if any is within `snap`.
fn side_touching(point: Point, count: Size, snap: F64, side: fn(Size) -> (Point, Point)) -> Size? {
  var nearest: Size? = none, least = snap
  for at in 0..count {
    (start, end) = side(at)
    gap = distance_to_segment(point, start, end)
    if gap <= least { (nearest, least) = (at, gap) }
  }

  nearest
}

fn wall_touching(sheet: Sheet, walls: [Wall], point: Point, snap: F64) -> Size? {
  side_touching(
    point,
    walls.size,
    snap,
    at => (sheet.points[walls[at].start], sheet.points[walls[at].end]),
  )
}

fn is_partway(point: Point, start: Point, end: Point) -> Bool {
  (point - start).dot(end - start) > 0.0 and (point - end).dot(start - end) > 0.0
}

// Moves one of the seed's corners onto the rim, if it touches it.
fn land(sheet: Sheet, rim: [Wall], point: Point, snap: F64) -> Stop {
  at = wall_touching(sheet, rim, point, snap) else return Stop { point }
  (start, end) = (sheet.points[rim[at].start], sheet.points[rim[at].end])
  (to_start, to_end) = ((start - point).length(), (end - point).length())
  if min(to_start, to_end) > end_reach * snap {
    return Stop { point: nearest_on_segment(point, start, end) }
  }

  corner = if to_start < to_end { rim[at].start } else { rim[at].end }
  Stop { point: sheet.points[corner], corner }
}

// Drops each stop that only repeats the one before it, or that ends where the first began.
fn without_stubs(stops: [Stop], snap: F64) -> List<Stop> {
  var kept: List<Stop> = [stops[0]]
  for stop in stops {
    if not stop.repeats(kept[kept.size - 1], snap) { kept.push(stop) }
  }

  while kept.size > 1 and kept[kept.size - 1].repeats(kept[0], snap) { _ = kept.pop() }
  kept
}

// Two corners of the sheet stay two, however close they are.
fn Stop.repeats(self, other: Stop, snap: F64) -> Bool {
  @corner == other.corner and (@point - other.point).length() <= snap
}

// Bends the seed's sides through the corners of the rim that touch them.
fn with_rim_corners(sheet: Sheet, rim: [Wall], stops: [Stop], snap: F64) -> List<Stop> {
  var gained = List.filled(stops.size, List<Stop>())
  var seen = Set.of(stops.filter_map(stop => stop.corner))
  for corner in rim.map(wall => wall.start) + rim.map(wall => wall.end) {
    if seen.has(corner) { continue }
    seen.add(corner)
    point = sheet.points[corner]
    at = side_touching(point, stops.size, snap, i => (stops[i].point, after(stops, i).point))
      else continue
    (start, end) = (stops[at], after(stops, at))
    is_shared = start.corner is some(a) and end.corner is some(b) and sheet.is_rim_wall(b, a)
    if not is_shared and is_partway(point, start.point, end.point) {
      gained[at].push(Stop { point, corner })
    }
  }

  var all = List<Stop>()
  for at, start in stops {
    all.push(start)
    all.append(gained[at].sorted_by(stop => (stop.point - start.point).length()))
  }

  all
}

// Bends one cell's walls on the rim through the stops that touch them.
fn splices_in(sheet: Sheet, rim: [Wall], stops: [Stop], snap: F64) -> List<Splice> {
  var gained = Map<Size, List<Size>>()
  for i, stop in stops {
    if stop.corner is some(corner) and sheet.rings[rim[0].left].has(corner) { continue }
    at = wall_touching(sheet, rim, stop.point, snap) else continue
    wall = rim[at]
    is_shared = stops.find_where(other => other.corner == wall.end) is some(j)
      and after(stops, j).corner == wall.start
    if not is_shared and is_partway(stop.point, sheet.points[wall.start], sheet.points[wall.end]) {
      gained.get_or_insert(at, []).push(i)
    }
  }

  gained.map((at, found) => Splice {
    wall: rim[at],
    stops: found.sorted_by(i => (stops[i].point - sheet.points[rim[at].start]).length()),
  })
}

// The rings of the new cell, and of the cells that gain corners.
pub fn plan(edit sheet: Sheet, graft: Graft, cell: CellId) -> Patch {
  ring = graft.stops.map(stop => stop.corner else sheet.add_corner(stop.point))
  var changes = Patch()
  for splice in graft.splices {
    host = splice.wall.left
    edit grown = changes.get_or_insert(host, sheet.rings[host])
    at = grown.find(splice.wall.start) else panic("a wall's cell has its start")
    grown = grown[..at + 1] + splice.stops.map(i => ring[i]) + grown[at + 1..]
  }

  changes[cell] = ring
  changes
}
