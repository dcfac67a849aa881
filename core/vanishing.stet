// Takes cells, gaps and corners out of a sheet.

import ../family { CellId }
import ./patch { Patch }
import ./polygon { Point }
import ./sheet { Corner, Sheet, without_repeats }

// Shrinks a cell to its center, so that its neighbors close in. If that would fold one of them, the
// cell leaves a gap instead.
pub fn remove_cell(edit sheet: Sheet, cell: CellId) {
  claim every other: CellId {
    sheet.has(other) == (other != cell and (old sheet).has(other))
  }

  center = polygon.center(sheet.outline(cell))
  var changes = plan_merge(edit sheet, sheet.rings[cell], center)
  _ = changes.swap_remove(cell)
  patch.apply(edit sheet, changes, removed: cell) catch _ { sheet.lift(cell) }
}

// Closes each gap that has shrunk to a triangle of short walls, which can't swap any further.
pub fn close_small_gaps(edit sheet: Sheet, short_length: F64) {
  claim sheet.has_same_cells(old sheet)

  for (start, end) in sheet.short_walls(short_length) {
    if not sheet.is_rim_wall(start, end) { continue }
    spokes = sheet.spokes(end)
    apex = spokes.first_where(
      corner => sheet.is_rim_wall(end, corner) and sheet.is_rim_wall(corner, start)
    ) else continue
    if max(sheet.distance(start, apex), sheet.distance(end, apex)) >= short_length { continue }
    center = (sheet.points[start] + sheet.points[end] + sheet.points[apex]) / 3.0
    changes = plan_merge(edit sheet, [start, end, apex], center)
    patch.apply(edit sheet, changes) catch _ { continue }
  }
}

// A bend is a corner with only two walls. A short wall that ends at one has no neighbors to swap,
// so the bend is straightened out.
pub fn drop_close_bends(edit sheet: Sheet, short_length: F64) {
  claim sheet.has_same_cells(old sheet)

  ends = sheet.short_walls(short_length).map(((start, _)) => start)
  for cell in sheet.cells_at(ends) {
    invariant sheet.has_same_cells(old sheet)

    // Going in order, and measuring back to the last corner that stayed, thins a finely drawn curve
    // evenly.
    for corner in copy sheet.rings[cell] {
      if not is_bend(sheet, corner) { continue }
      wedge = sheet.wedges[corner].first_where(each => each.cell == cell)
        else panic("a cell has a wedge at each of its corners")
      is_close = sheet.distance(wedge.previous, corner) < short_length
        or (sheet.distance(corner, wedge.next) < short_length and not is_bend(sheet, wedge.next))
      if is_close {
        patch.apply(edit sheet, plan_drop(sheet, corner)) catch _ { continue }
      }
    }
  }
}

fn is_bend(sheet: Sheet, corner: Corner) -> Bool { sheet.spokes(corner).size == 2 }

fn plan_drop(sheet: Sheet, bend: Corner) -> Patch {
  claim patch.only_reshapes(result, sheet)

  Map.of(
    sheet.wedges[bend],
    wedge => (wedge.cell, sheet.rings[wedge.cell].filter(corner => corner != bend)),
  )
}

// Replaces several corners with one.
fn plan_merge(edit sheet: Sheet, corners: [Corner], point: Point) -> Patch {
  claim sheet.looks_like(old sheet) and patch.only_reshapes(result, sheet)

  merged = sheet.add_corner(point)
  var changes = Patch()
  for cell in sheet.cells_at(corners) {
    changes[cell] = without_repeats(sheet.rings[cell].map(corner => if corners.has(corner) {
      merged
    } else {
      corner
    }))
  }

  changes
}
