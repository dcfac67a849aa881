// The changes in which cells trade neighbors.

import ../family { CellId }
import ./patch { Patch }
import ./polygon { Point, after, before }
import ./sheet { Corner, Misfit, Ring, Sheet, without_repeats }

// A new wall is this much longer than a short one, so that it doesn't swap straight back.
const head_start = 1.5

// Replaces the corners of `hub` with a new wall. The walls that led from the hub to `pulled` go to
// its `near` end, and the rest to its `far` one.
pub data Parting { hub: List<Corner>, pulled: List<Corner>, near: Point, far: Point }

// Swaps each short wall that can be swapped, and returns how many were.
pub fn swap_short_walls(edit sheet: Sheet, short_length: F64) -> Size {
  claim sheet.has_same_cells(old sheet)

  var swaps: Size = 0
  for (start, end) in sheet.short_walls(short_length) {
    if sheet.left_of(start, end) is none { continue }  // The swap of an adjoining wall replaced it.
    parting = quarter_turn(sheet, start, end, head_start * short_length) else continue
    part_inside_frame(edit sheet, parting) catch _ { continue }
    swaps += 1
  }

  swaps
}

// Turns a wall a quarter turn and gives it a new length, so that the cells beside it part and the
// cells at its ends meet. The outside may be one of the four. Returns none if the cells at its
// ends wouldn't hold the sheet together, or if an end is only a bend.
pub fn quarter_turn(sheet: Sheet, start: Corner, end: Corner, length: F64) -> Parting? {
  (behind, ahead) = (spokes_after(sheet, start, end), spokes_after(sheet, end, start))
  if behind.size < 2 or ahead.size < 2 { return none }

  // Once two cells have parted, they're held together by those around an end that's off the rim.
  is_between_cells = sheet.left_of(end, start) is not none
  if is_between_cells and sheet.is_rim_corner(start) and sheet.is_rim_corner(end) { return none }

  // Where several cells are at one end, the middle one gets the wall.
  (i, j) = (behind.size / 2, ahead.size / 2)
  if sheet.left_of(start, behind[i - 1]) is none and sheet.left_of(end, ahead[j - 1]) is none {
    return none
  }

  (from, to) = (sheet.points[start], sheet.points[end])
  leftward = (to - from).perpendicular().normalize_or_zero() * (length / 2.0)
  middle = from.mix(to, 0.5)
  Parting {
    hub: [start, end],
    pulled: behind[..i] + ahead[j..],
    near: middle + leftward,
    far: middle - leftward,
  }
}

// A corner where four or more walls meet is a swap that's half done. This opens a new wall in each
// one that its tensions would pull open, and returns how many it did.
pub fn open_crowded_corners(
  edit sheet: Sheet,
  short_length: F64,
  tension: fn(CellId, CellId?) -> F64,
) -> Size {
  claim sheet.has_same_cells(old sheet)

  var opened: Size = 0
  for corner in 0..sheet.points.size {
    if sheet.wedges[corner].size < 2 or sheet.spokes(corner).size < 4 { continue }
    opening = best_opening(sheet, corner, tension) else continue
    offset = opening.direction * (head_start * short_length / 2.0)
    middle = sheet.points[corner]
    parting = Parting {
      hub: [corner],
      pulled: opening.pulled,
      near: middle + offset,
      far: middle - offset,
    }

    part_inside_frame(edit sheet, parting) catch _ { continue }
    opened += 1
  }

  opened
}

// The walls to `pulled` draw their end of the new wall in this direction.
data Opening { pulled: List<Corner>, direction: Point }

fn best_opening(sheet: Sheet, corner: Corner, tension: fn(CellId, CellId?) -> F64) -> Opening? {
  first = sheet.wedges[corner][0].next
  spokes = [first] + spokes_after(sheet, corner, first)
  cells = spokes.map(spoke => sheet.left_of(corner, spoke))
  pulls = List.filled_by(spokes.size, at => {
    (cell, other) = sides(cells[at], before(cells, at)) else panic("a wall has a cell")
    (sheet.points[spokes[at]] - sheet.points[corner]).normalize_or_zero() * tension(cell, other)
  })

  var total = Point.zero()
  for pull in pulls { total += pull }

  // Try each way of parting the walls that leaves at least two on each side.
  var best: Opening? = none, best_excess = 0.0
  for i in 1..spokes.size {
    var pull = pulls[i]
    for j in i + 1..min(spokes.size, i + spokes.size - 2) {
      pull += pulls[j]
      (cell, other) = sides(cells[i - 1], cells[j]) else continue
      apart = pull - total * 0.5
      excess = apart.length() - tension(cell, other)
      if excess > best_excess {
        best = Opening { pulled: copy spokes[i..j + 1], direction: apart.normalize_or_zero() }
        best_excess = excess
      }
    }
  }

  best
}

// The two sides of a wall, with a cell first. It's none if both are the outside.
fn sides(one: CellId?, other: CellId?) -> (CellId, CellId?)? {
  if one is some(cell) { (cell, other) } else { (try other, none) }
}

// The far ends of a corner's other walls, counterclockwise from its wall to `first`.
fn spokes_after(sheet: Sheet, corner: Corner, first: Corner) -> List<Corner> {
  (hub, start) = (sheet.points[corner], sheet.points[first])
  var spokes = sheet.spokes(corner).filter(spoke => spoke != first)
  spokes.sort_with((a, b) => polygon.is_swept_before(hub, start, sheet.points[a], sheet.points[b]))
  spokes
}

// A wall that's turned at the frame usually sticks out of it, so it's then moved to where it fits.
fn part_inside_frame(edit sheet: Sheet, parting: Parting) fails Misfit {
  claim sheet.has_same_cells(old sheet)

  changes = plan(edit sheet, parting)
  patch.apply(edit sheet, changes) catch :outside {
    var shifted = copy parting
    for shift in shifts_to_try(sheet, parting) {
      (shifted.near, shifted.far) = (parting.near + shift, parting.far + shift)
      retry = plan(edit sheet, shifted)
      patch.apply(edit sheet, retry) catch _ { continue }
      return
    }

    fail :outside
  }
}

// These put either end of the new wall in the middle of the hub, or at one of its corners. The last
// ones leave a notch in the rim, so that it can clear a dent.
fn shifts_to_try(sheet: Sheet, parting: Parting) -> List<Point> {
  anchors = [parting.near.mix(parting.far, 0.5)] + parting.hub.map(corner => sheet.points[corner])
  anchors.flat_map(anchor => [anchor - parting.near, anchor - parting.far])
    + [parting.near - parting.far, parting.far - parting.near]
}

pub fn plan(edit sheet: Sheet, parting: Parting) -> Patch {
  claim sheet.looks_like(old sheet) and patch.only_reshapes(result, sheet)

  (hub, pulled) = (parting.hub, parting.pulled)
  near = sheet.add_corner(parting.near)
  far = sheet.add_corner(parting.far)
  var changes = Patch()
  for cell in sheet.cells_at(hub) {
    ring = sheet.rings[cell]
    var rewired = Ring()
    for at, corner in ring {
      if not hub.has(corner) {
        rewired.push(corner)
        continue
      }

      for spoke in [before(ring, at), after(ring, at)] {
        if not hub.has(spoke) {
          rewired.push(if pulled.has(spoke) { near } else { far })
        }
      }
    }

    changes[cell] = without_repeats(rewired)
  }

  changes
}
