// Moves corners toward a balance of pressure and tension.
//
// A cell is a bubble of gas that would just fill its target area, so it pushes on its walls with a
// pressure of target / area - 1. A wall pulls its ends together with its tension.

import ./polygon { Point, after, before }
import ./sheet { Corner, Sheet }
import ./sliding { RimCorner }

pub data TautWall { start: Corner, end: Corner, tension: F64 }

// `stiffness` is an upper estimate of how fast the force changes as the corner and its neighbors
// move. So force / stiffness is a stable step in any units, and there's no time step to tune.
data Load { force: Point, stiffness: F64 }

// Takes `sweeps` steps of Nesterov's accelerated descent. Without its momentum, pressure would take
// far longer to cross a large sheet. Returns the number of moves that were declined.
pub fn relax(
  edit sheet: Sheet,
  walls: [TautWall],
  short_length: F64,
  sweeps: Size,
  target_of: fn(Size) -> F64,
) -> Size {
  claim sheet.rings == old sheet.rings

  cells = sheet.cells()
  rim = if sheet.frame is none { [] } else { sliding.rim_corners(sheet) }
  var declined: Size = 0
  var velocities = List.filled(sheet.points.size, Point.zero())
  for sweep in 0..sweeps {
    var loads = List.filled(sheet.points.size, Load { force: Point.zero(), stiffness: 0.0 })
    for cell in cells {
      add_pressure(edit loads, sheet.rings[cell], sheet.outline(cell), target_of(cell))
    }

    for wall in walls { add_tension(edit loads, wall, sheet.points, short_length) }

    momentum = F64(sweep) / F64(sweep + 3)
    var goals = copy sheet.points
    for corner, load in loads {
      if sheet.wedges[corner].is_empty() { continue }
      step = load.force / load.stiffness
      velocities[corner] = velocities[corner] * momentum + step
      goals[corner] += velocities[corner] * momentum + step
    }

    slide_rim(sheet, rim, short_length, edit goals, edit velocities)
    declined += sheet.move_corners(goals)
    for corner, goal in goals {
      if sheet.points[corner] != goal { velocities[corner] = Point.zero() }
    }
  }

  declined
}

// Turns aside the moves that run into the frame. The corners take turns, so that each can tell just
// where its walls will be.
fn slide_rim(
  sheet: Sheet,
  rim: [RimCorner],
  short_length: F64,
  edit goals: [Point],
  edit velocities: [Point],
) {
  frame = sheet.frame else return
  var points = copy sheet.points
  for place in rim {
    corner = place.corner
    points[corner] = sliding.slide(frame, points, place, goals[corner], short_length)
    if points[corner] == goals[corner] { continue }
    goals[corner] = points[corner]
    heading = (points[corner] - sheet.points[corner]).normalize_or_zero()
    velocities[corner] = heading * heading.dot(velocities[corner])
  }
}

fn add_pressure(edit loads: [Load], ring: [Corner], outline: [Point], target: F64) {
  area = polygon.area(outline)
  pressure = target / area - 1.0
  var perimeter = 0.0
  for at, point in outline { perimeter += (after(outline, at) - point).length() }
  firmness = max(target / area, 1.0) * perimeter / area

  for at, corner in ring {
    outward = (before(outline, at) - after(outline, at)).perpendicular() * 0.5
    loads[corner].force += outward * pressure
    loads[corner].stiffness += firmness * outward.length() + pressure.abs()
  }
}

// A short wall's pull fades, and at half of `short_length` it starts to push. Otherwise one that
// can't swap would shrink to nothing, and jam the corners at its ends.
fn add_tension(edit loads: [Load], wall: TautWall, points: [Point], short_length: F64) {
  along = points[wall.end] - points[wall.start]
  length = along.length()
  strength = if length < short_length { 2.0 * length / short_length - 1.0 } else { 1.0 }
  pull = along * (strength * wall.tension / length)
  stiffness = (if length < short_length { 4.0 } else { 2.0 }) * wall.tension / length
  loads[wall.start].force += pull
  loads[wall.end].force -= pull
  loads[wall.start].stiffness += stiffness
  loads[wall.end].stiffness += stiffness
}
