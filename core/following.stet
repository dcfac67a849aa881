// Gives the rim the corners that it needs to follow a frame.

import ../family { CellId }
import ./frame { Frame }
import ./patch
import ./polygon { Point }
import ./sheet { Sheet }

// Puts a bend in each wall of the rim that the frame keeps from going further.
pub fn add_bends(edit sheet: Sheet, short_length: F64, target_of: fn(CellId) -> F64) {
  claim sheet.has_same_cells(old sheet)

  if sheet.frame is none { return }
  for wall in sheet.rim_walls() {
    if sheet.area(wall.left) >= target_of(wall.left) { continue }
    frame = sheet.frame else return
    point =
      bend_for(frame, sheet.points[wall.start], sheet.points[wall.end], short_length) else continue
    var ring = copy sheet.rings[wall.left]
    at = ring.find(wall.start) else panic("a wall's cell has its start")
    ring.insert(at + 1, sheet.add_corner(point))
    patch.apply(edit sheet, Map.of_pairs([(wall.left, ring)])) catch _ { continue }
  }
}

fn bend_for(frame: Frame, start: Point, end: Point, spacing: F64) -> Point? {
  (middle, length) = (start.mix(end, 0.5), (end - start).length())
  if length <= 2.0 * spacing or frame.runs_along(start, end) { return none }

  corners = frame.corners_near(middle, length)
  is_caught = corners.any(corner => {
    polygon.distance_to_segment(corner, start, end) <= frame.allowance
      and is_clear_of(corner, start, end, 2.0 * frame.allowance)
  })

  is_bridge = not corners.is_empty() and frame.touches(start) and frame.touches(end)
  if not is_caught and not is_bridge { return none }

  in_reach = corners.filter(corner => {
    polygon.distance_to_segment(corner, start, end) < spacing
      and is_clear_of(corner, start, end, spacing)
  })

  if in_reach.min_by(corner => (corner - middle).length()) is some(corner)
      and frame.holds_wall(start, corner)
      and frame.holds_wall(corner, end) {
    return corner
  }

  middle
}

fn is_clear_of(point: Point, start: Point, end: Point, distance: F64) -> Bool {
  min((point - start).length(), (point - end).length()) > distance
}
