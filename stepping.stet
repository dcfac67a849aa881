// One step of a tissue's life.

part of tissue

// What happened in a step. The family tree has the daughters of the cells that divided.
pub data Report {
  divided: List<CellId> = [],
  vanished: List<CellId> = [],
  swaps: Size = 0,
  declined_moves: Size = 0,  // Many of these mean that the tissue is jammed, or grows too fast.
}

// Whether a report tells of exactly the cells that came and went between two family trees.
spec fn Report.is_account_of(self, earlier: FamilyTree, later: FamilyTree) -> Bool {
  born = earlier.lives.size
  later.lives.size == born + 2 * @divided.size
    and (every id in @vanished { earlier.is_living(id) and later.lives[id].fate == :vanished })
    and (every at, id in @divided {
      earlier.is_living(id)
        and later.lives[id].fate is :divided(first, second)
        and first == born + 2 * at
        and second == first + 1
    })
    and (every id in born..later.lives.size { later.is_living(id) })
    and every id in 0..born {
      @divided.has(id) or @vanished.has(id) or later.lives[id] == earlier.lives[id]
    }
}

// Relaxes the corners, removes small cells, swaps short walls, and divides large cells. Whatever is
// declined is tried again in the next step, if it's still called for. The two functions are those
// that `relax` and `divide` take.
pub fn Tissue.step(
  edit self,
  rules: Rules,
  tension: fn(T, read T?) -> Amount,
  inherit: fn(T, Division) -> (T, T),
) -> Report {
  claim result.is_account_of(old @family, @family)
  claim is_oldest_first(result.divided) and is_oldest_first(result.vanished)
  claim @keeps_values_of(old self)

  // A cell only divides or vanishes if its area, at that moment, is past the limit.
  claim before Tissue<T>.divide(now, id, _) {
    rules.split_area is some(limit) and now.sheet.has(id) and now.sheet.area(id) > limit
  }

  claim before Tissue<T>.vanish(now, id) { now.sheet.area(id) < rules.vanish_area }

  claim Tissue<T>.relax.calls.size == 1
  claim every Tissue<T>.relax(_, _, _) returned declined { result.declined_moves == declined }

  var report = Report {}
  @sheet.recycle_corners()

  // This comes first, as the short walls of a finely drawn seed would push apart and crumple it.
  vanishing.drop_close_bends(edit @sheet, rules.swap_length)
  report.declined_moves = @relax(rules, tension)
  cells = @sheet.cells()
  for at, id in cells {
    invariant report.divided.is_empty() and report.is_account_of(old @family, @family)
    invariant is_oldest_first(report.vanished) and @keeps_values_of(old self)
    invariant every gone in report.vanished {
      every i in at..cells.size { gone < cells[i] }
    }

    if @sheet.area(id) >= rules.vanish_area { continue }
    @vanish(id)
    report.vanished.push(id)
  }

  vanishing.close_small_gaps(edit @sheet, rules.swap_length)
  report.swaps = swapping.swap_short_walls(edit @sheet, rules.swap_length)
  report.swaps += swapping.open_crowded_corners(edit @sheet, rules.swap_length, (one, other) => {
    tension_between(@contents, one, other, tension)
  })

  survivors = @sheet.cells()
  for at, id in survivors {
    invariant report.is_account_of(old @family, @family)
    invariant is_oldest_first(report.vanished) and @keeps_values_of(old self)
    invariant is_oldest_first(report.divided)
    invariant every gone in report.divided {
      every i in at..survivors.size { gone < survivors[i] }
    }

    if rules.split_area is some(limit) and @sheet.area(id) > limit {
      _ = @divide(id, inherit) catch _ { continue }
      report.divided.push(id)
    }
  }

  report
}
