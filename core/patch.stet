// Changes several cells of a sheet at once, or none of them.

import ../family { CellId }
import ./sheet { Misfit, Ring, Sheet }

// The ring of each cell that's changed or added.
pub type Patch = Map<CellId, Ring>

// Takes out the `removed` cell, and puts in the patch's rings. If any of them doesn't fit, the
// sheet is left as it was.
pub fn apply(edit sheet: Sheet, patch: Patch, removed: CellId? = none) fails Misfit {
  claim if fails { sheet.looks_like(old sheet) }
  claim if succeeds {
    every cell: CellId {
      sheet.has(cell) == (patch.has(cell) or (removed != cell and (old sheet).has(cell)))
    }
  }

  claim identical(sheet.points, old sheet.points)
  claim if succeeds {
    every cell: CellId {
      removed == cell or sheet.ring(cell) == (patch.get(cell) else (old sheet).ring(cell))
    }
  }

  var cells = patch.keys(), undo = Patch()
  if removed is some(cell) { cells.push(cell) }
  for at, cell in cells {
    invariant every other: CellId {
      undo.has(other) == (cells[..at].has(other) and sheet.has(other))
    }

    invariant every other, ring in undo { sheet.has(other) and ring == sheet.rings[other] }

    if sheet.has(cell) { undo[cell] = sheet.rings[cell] }
  }

  lift_all(edit sheet, cells)
  place_all(edit sheet, patch) catch misfit {
    lift_all(edit sheet, cells)
    place_all(edit sheet, undo) catch _ { panic("cells fit back where they were") }
    fail misfit
  }
}

// Whether a patch only changes cells that are already in the sheet.
pub spec fn only_reshapes(patch: Patch, sheet: Sheet) -> Bool {
  every cell, _ in patch { sheet.has(cell) }
}

fn lift_all(edit sheet: Sheet, cells: [CellId]) {
  claim identical(sheet.points, old sheet.points)
  claim every cell: CellId {
    sheet.ring(cell) == if cells.has(cell) { [] } else { (old sheet).ring(cell) }
  }

  for cell in cells {
    if sheet.has(cell) { sheet.lift(cell) }
  }
}

fn place_all(edit sheet: Sheet, patch: Patch) fails Misfit {
  claim identical(sheet.points, old sheet.points)
  claim every cell: CellId {
    patch.has(cell) or sheet.ring(cell) == (old sheet).ring(cell)
  }

  claim if succeeds {
    every cell, ring in patch { sheet.has(cell) and sheet.ring(cell) == ring }
  }

  for cell, ring in patch { sheet.place(cell, ring) }
}
