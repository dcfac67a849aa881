// Gives the rim the corners that it needs to follow a frame.

import ../family { CellId }
import ./frame { Frame }
import ./patch { Patch }
import ./polygon { Point }
import ./sheet { Corner, Sheet, Wall, insert_corner }

// A gap between a wall and the frame is slight if its depth is under this share of the wall's
// length, and a quarter of a short length. Chasing those would fill a curved margin with bends.
const slight_share = 0.01

// However small the short length is, bends are added at least this share of a cell's width apart.
const finest_share = 0.001

// Tension would leave every tip rounded. So once the wall across one is under this many short
// lengths long, and within this many of its own lengths of the point, the rest is filled at once.
const tip_reach = 4.0

// Puts a bend in each wall of the rim that its cell pushes on, and that the frame holds back.
pub fn add_bends(edit sheet: Sheet, short_length: F64, target_of: fn(CellId) -> F64) {
  claim sheet.has_same_cells(old sheet)

  for wall in sheet.rim_walls() {
    if not sheet.is_rim_wall(wall.start, wall.end) { continue }  // It has lost a spare end.
    area = sheet.area(wall.left)
    if area >= target_of(wall.left) { continue }
    spacing = max(short_length, finest_share * area.sqrt())
    bend = bend_for(sheet, wall, spacing) else continue
    changes = plan(edit sheet, wall, bend, spacing)
    patch.apply(edit sheet, changes) catch _ { continue }
  }
}

fn plan(edit sheet: Sheet, wall: Wall, bend: Point, spacing: F64) -> Patch {
  claim sheet.looks_like(old sheet) and every cell, _ in result { cell == wall.left }

  var ring = copy sheet.rings[wall.left]
  insert_corner(edit ring, sheet.add_corner(bend), :after(wall.start))
  for end in [wall.start, wall.end] {
    if is_spare(sheet, wall, end, bend, spacing) { ring.retain(corner => corner != end) }
  }

  Map.of_pairs([(wall.left, ring)])
}

// Whether the rim would run straight through this end of a wall to its new bend, and either along
// the frame or so soon after it that one of them has to go.
fn is_spare(sheet: Sheet, wall: Wall, end: Corner, bend: Point, spacing: F64) -> Bool {
  frame = sheet.frame else return false
  point = sheet.points[end]
  spokes = sheet.spokes(end).filter(spoke => spoke != wall.start and spoke != wall.end)
  spokes is [beyond]
    and polygon.distance_to_segment(point, sheet.points[beyond], bend) <= 2.0 * frame.allowance
    and ((bend - point).length() <= spacing or frame.runs_along(sheet.points[beyond], bend))
}

fn bend_for(sheet: Sheet, wall: Wall, spacing: F64) -> Point? {
  frame = try sheet.frame
  (start, end) = (sheet.points[wall.start], sheet.points[wall.end])
  (middle, length) = (start.mix(end, 0.5), (end - start).length())
  slack = spacing / 4.0
  if length <= spacing or not is_held_back(frame, start, end, slack) { return none }

  // The best place is a corner of the frame, but not so near to an end that it would be dropped.
  is_nearly_full = length < tip_reach * spacing
  corners = frame.corners_near(middle, if is_nearly_full { tip_reach * length } else { length })
    .filter(corner => [wall.start, wall.end].all(near => {
      distance = (corner - sheet.points[near]).length()
      distance > spacing
        or (distance > 2.0 * frame.allowance and is_spare(sheet, wall, near, corner, spacing))
    }))

  close = corners.filter(corner => polygon.distance_to_segment(corner, start, end) < spacing)
  for corner in if is_nearly_full { corners[..] } else { close[..] } {
    if frame.runs_along(start, corner) and frame.runs_along(corner, end) { return corner }
  }

  if frame.runs_within(min(slight_share * length, slack), start, end) { return none }
  if close.min_by(corner => (corner - middle).length()) is some(corner)
      and frame.holds_wall(start, corner)
      and frame.holds_wall(corner, end) {
    return corner
  }

  // Otherwise the forces take it from the wall's middle, or a little way out if the wall is short.
  if length > 2.0 * spacing { return middle }
  middle - (end - start).perpendicular() * (spacing / length)
}

// Whether a wall is caught on a dent, or bridges a tip or a bay, with at most `slack` to go at one
// end. One that only spans a straight channel can slide on as it is.
fn is_held_back(frame: Frame, start: Point, end: Point, slack: F64) -> Bool {
  corners = frame.corners_near(start.mix(end, 0.5), (end - start).length())
  if corners.is_empty() or frame.runs_along(start, end) { return false }
  is_bridge = [(start, end), (end, start)].any(((one, other)) => {
    frame.runs_along(one, one) and frame.runs_within(slack, other, other)
  })

  is_bridge or corners.any(corner => {
    polygon.distance_to_segment(corner, start, end) <= frame.allowance
      and min((corner - start).length(), (corner - end).length()) > 2.0 * frame.allowance
  })
}
