// Takes cells and corners out of a sheet.

import ../family { CellId }
import ./patch { Patch }
import ./polygon { Point }
import ./sheet { Corner, Sheet, without_repeats }

// Shrinks a cell to its center, so that its neighbors close in. If that would fold one of them, the
// cell leaves a gap instead.
pub fn remove_cell(edit sheet: Sheet, cell: CellId) {
  center = polygon.center(sheet.outline(cell))
  var changes = plan_merge(edit sheet, sheet.rings[cell], center)
  changes[cell] = []
  patch.apply(edit sheet, changes) catch _ { sheet.lift(cell) }
}

// Replaces several corners with one.
fn plan_merge(edit sheet: Sheet, corners: [Corner], point: Point) -> Patch {
  merged = sheet.add_corner(point)
  var changes = Patch()
  for cell in sheet.cells_at(corners) {
    changes[cell] = without_repeats(sheet.rings[cell].map(corner => if corners.has(corner) {
      merged
    } else {
      corner
    }))
  }

  changes
}
