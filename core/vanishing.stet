// Takes cells, gaps and corners out of a sheet.

import ../family { CellId }
import ./patch { Patch }
import ./polygon { Point, after, before }
import ./sheet { Corner, Sheet, without_repeats }

// A cell is crushed if it's left with under this share of both its area and its target.
const crushed_share = 0.1

// Shrinks a cell to its center, so that its neighbors close in. If that would fold or crush one of
// them, or take it outside the frame, the cell leaves a gap instead.
pub fn remove_cell(edit sheet: Sheet, cell: CellId, target_of: fn(CellId) -> F64) {
  claim every other: CellId {
    sheet.has(other) == (other != cell and (old sheet).has(other))
  }

  center = polygon.center(sheet.outline(cell))
  var changes = plan_merge(edit sheet, sheet.rings[cell], center)
  _ = changes.swap_remove(cell)
  would_crush = changes.any((neighbor, ring) => {
    area = polygon.area(ring.map(corner => sheet.points[corner]))
    area < crushed_share * min(sheet.area(neighbor), target_of(neighbor))
  })

  if would_crush {
    sheet.lift(cell)
  } else {
    patch.apply(edit sheet, changes, removed: cell) catch _ { sheet.lift(cell) }
  }
}

// Closes each gap that has shrunk to a triangle of short walls, which can't swap any further.
pub fn close_small_gaps(edit sheet: Sheet, short_length: F64) {
  claim sheet.has_same_cells(old sheet)

  for (start, end) in sheet.short_walls(short_length) {
    if not sheet.is_rim_wall(start, end) { continue }
    spokes = sheet.spokes(end)
    apex = spokes.first_where(
      corner => sheet.is_rim_wall(end, corner) and sheet.is_rim_wall(corner, start)
    ) else continue
    if max(sheet.distance(start, apex), sheet.distance(end, apex)) >= short_length { continue }
    center = (sheet.points[start] + sheet.points[end] + sheet.points[apex]) / 3.0
    changes = plan_merge(edit sheet, [start, end, apex], center)
    patch.apply(edit sheet, changes) catch _ { continue }
  }
}

// A bend is a corner with only two walls. A short wall that ends at one has no neighbors to swap,
// so the bend is straightened out.
pub fn drop_close_bends(edit sheet: Sheet, short_length: F64) {
  claim sheet.has_same_cells(old sheet)

  ends = sheet.short_walls(short_length).map(((start, _)) => start)
  for cell in sheet.cells_at(ends) {
    drop_bends(edit sheet, close_bends(sheet, cell, short_length))
  }
}

// Going in order, and measuring back to the last corner that stays, thins a finely drawn curve
// evenly.
fn close_bends(sheet: Sheet, cell: CellId, short_length: F64) -> List<Corner> {
  ring = sheet.rings[cell]
  var bends = List<Corner>(), last_kept = before(ring, 0)
  for at, corner in ring {
    next = after(ring, at)
    is_close = sheet.distance(last_kept, corner) < short_length
      or (sheet.distance(corner, next) < short_length and not is_bend(sheet, next))
    if is_close and is_bend(sheet, corner) { bends.push(corner) } else { last_kept = corner }
  }

  bends
}

fn is_bend(sheet: Sheet, corner: Corner) -> Bool { sheet.spokes(corner).size == 2 }

// Checking a finely drawn cell is slow, so the bends go all at once if they can, or else by halves.
fn drop_bends(edit sheet: Sheet, bends: [Corner]) {
  claim sheet.has_same_cells(old sheet)
  decreases bends.size

  patch.apply(edit sheet, plan_drop(sheet, bends)) catch _ {
    if bends.size > 1 {
      drop_bends(edit sheet, bends[..bends.size / 2])
      drop_bends(edit sheet, bends[bends.size / 2..])
    }
  }
}

fn plan_drop(sheet: Sheet, bends: [Corner]) -> Patch {
  claim patch.only_reshapes(result, sheet)

  Map.of(
    sheet.cells_at(bends),
    cell => (cell, sheet.rings[cell].filter(corner => not bends.has(corner))),
  )
}

// Replaces several corners with one.
fn plan_merge(edit sheet: Sheet, corners: [Corner], point: Point) -> Patch {
  claim sheet.looks_like(old sheet) and patch.only_reshapes(result, sheet)

  merged = sheet.add_corner(point)
  var changes = Patch()
  for cell in sheet.cells_at(corners) {
    changes[cell] = without_repeats(sheet.rings[cell].map(corner => if corners.has(corner) {
      merged
    } else {
      corner
    }))
  }

  changes
}
