// Changes several cells of a sheet at once, or none of them.

import ../family { CellId }
import ./sheet { Misfit, Ring, Sheet }

// The new ring of each cell that changes. An empty ring removes its cell.
pub type Patch = Map<CellId, Ring>

// If any of the new rings doesn't fit, the sheet is left as it was.
pub fn apply(edit sheet: Sheet, patch: Patch) fails Misfit {
  var undo = Patch()
  for cell, _ in patch {
    undo[cell] = if sheet.has(cell) { sheet.rings[cell] } else { [] }
  }

  overwrite(edit sheet, patch) catch misfit {
    overwrite(edit sheet, undo) catch _ { panic("cells fit back where they were") }
    fail misfit
  }
}

fn overwrite(edit sheet: Sheet, patch: Patch) fails Misfit {
  for cell, _ in patch {
    if sheet.has(cell) { sheet.lift(cell) }
  }

  for cell, ring in patch {
    if not ring.is_empty() { sheet.place(cell, ring) }
  }
}
