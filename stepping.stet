// One step of a tissue's life.

part of tissue

// A dying cell is stuck if a step's sweeps leave it more than this share of its area.
const stuck_share = 0.99

// What happened in a step. The family tree has the daughters of the cells that divided.
pub data Report {
  divided: List<CellId> = [],
  vanished: List<CellId> = [],
  swaps: Size = 0,
  declined_moves: Size = 0,  // Many of these mean that the tissue is jammed, or grows too fast.
}

// Whether two lists tell of exactly the cells that came and went between two family trees.
spec fn is_account_of(
  divided: [CellId],
  vanished: [CellId],
  earlier: FamilyTree,
  later: FamilyTree,
) -> Bool {
  born = earlier.lives.size
  later.lives.size == born + 2 * divided.size
    and (every id in vanished { earlier.is_living(id) and later.lives[id].fate == :vanished })
    and (every at, id in divided {
      earlier.is_living(id)
        and later.lives[id].fate is :divided(first, second)
        and first == born + 2 * at
        and second == first + 1
    })
    and (every id in born..later.lives.size { later.is_living(id) })
    and every id in 0..born {
      divided.has(id) or vanished.has(id) or later.lives[id] == earlier.lives[id]
    }
}

// Relaxes the corners, removes small cells, swaps short walls, and divides large cells. Whatever is
// declined is tried again in the next step, if it's still called for. The two functions are those
// that `relax` and `divide` take. In a frame, the rim first gains the corners that it needs.
pub fn Tissue.step(
  edit self,
  rules: Rules,
  tension: fn(T, read T?) -> Amount,
  inherit: fn(T, Division) -> (T, T),
) -> Report {
  claim is_account_of(result.divided, result.vanished, old @family, @family)
  claim is_oldest_first(result.divided) and is_oldest_first(result.vanished)
  claim @keeps_values_of(old self)

  // A cell only divides if its area, at that moment, is past the limit.
  claim before Tissue<T>.divide(now, id, _) {
    rules.split_area is some(limit) and now.sheet.has(id) and now.sheet.area(id) > limit
  }

  // The same goes for vanishing, unless the cell's target is under the limit, and this step's
  // sweeps shrank it by under 1%.
  claim before Tissue<T>.vanish(now, id) {
    now.sheet.area(id) < rules.vanish_area
      or (now.targets[id] < rules.vanish_area
        and rules.sweeps > 0
        and any Tissue<T>.areas_of_dying_cells(unswept, _) returned _ {
          any Tissue<T>.relax(swept, _, _) returned _ {
            swept.sheet.area(id) > 0.99 * unswept.sheet.area(id)
          }
        })
  }

  // Nothing but the sweeps comes between those two areas.
  claim Tissue<T>.areas_of_dying_cells.calls.size == 1
  claim before Tissue<T>.relax(now, _, _) {
    any Tissue<T>.areas_of_dying_cells(unswept, _) returned _ { identical(unswept, now) }
  }

  // `inherit` is asked once for each division, and the daughters still have what it gave them.
  claim ask_inherit<T>.calls.size == result.divided.size
  claim every id in result.divided {
    any ask_inherit<T>(mother, _, _) returned daughters { @has_passed_on(id, mother, daughters) }
  }

  claim Tissue<T>.relax.calls.size == 1
  claim every Tissue<T>.relax(_, _, _) returned declined { result.declined_moves == declined }

  @sheet.recycle_corners()

  // This comes first, as the short walls of a finely drawn seed would push apart and crumple it.
  vanishing.drop_close_bends(edit @sheet, rules.swap_length)
  if @sheet.frame is not none and rules.sweeps > 0 { @follow_frame(rules.swap_length, tension) }
  dying = @areas_of_dying_cells(rules)
  declined_moves = @relax(rules, tension)
  vanished = @remove_spent_cells(rules.vanish_area, @stuck_cells(dying))
  vanishing.close_small_gaps(edit @sheet, rules.swap_length)
  swaps = @trade_neighbors(rules.swap_length, tension)
  divided = @divide_large_cells(rules.split_area, inherit)
  Report { divided, vanished, swaps, declined_moves }
}

// Frees the rim wherever the frame would keep the sweeps from moving it.
fn Tissue.follow_frame(edit self, short_length: Amount, tension: fn(T, read T?) -> Amount) {
  claim @is_only_reshaped_from(old self)

  slipping.slip_junctions(
    edit @sheet,
    short_length,
    id => @targets[id],
    (one, other) => tension_between(@contents, one, other, tension),
  )

  // A junction that slips leaves a bend, which may be close to another.
  vanishing.drop_close_bends(edit @sheet, short_length)
  following.add_bends(edit @sheet, short_length, id => @targets[id])
}

// The cells that the sweeps ought to shrink away, with their areas. With no sweeps, there are none.
fn Tissue.areas_of_dying_cells(self, rules: Rules) -> Map<CellId, F64> {
  claim every id, area in result {
    @sheet.has(id)
      and @targets[id] < rules.vanish_area
      and rules.sweeps > 0
      and identical(area, @sheet.area(id))
  }

  var areas = Map<CellId, F64>()
  if rules.sweeps == 0 { return areas }
  for id in @sheet.cells() {
    if @targets[id] < rules.vanish_area { areas[id] = @sheet.area(id) }
  }

  areas
}

// A cell that collapses unevenly runs a corner into one of its own walls. Its moves are declined
// from then on, so it would never get small enough to vanish.
fn Tissue.stuck_cells(self, earlier_areas: Map<CellId, F64>) -> Set<CellId> {
  claim every id in result {
    earlier_areas.get(id) is some(area) and @sheet.area(id) > stuck_share * area
  }

  var stuck = Set<CellId>()
  for id, area in earlier_areas {
    if @sheet.area(id) > stuck_share * area { stuck.add(id) }
  }

  stuck
}

// Removes the cells that are smaller than `limit`, or stuck.
fn Tissue.remove_spent_cells(edit self, limit: Amount, stuck: Set<CellId>) -> List<CellId> {
  claim is_account_of([], result, old @family, @family)
  claim is_oldest_first(result) and @keeps_values_of(old self)

  // Each removal reshapes the neighbors, so a cell has to be small both at first and in its turn.
  small = Set.of(@sheet.cells().filter(id => @sheet.area(id) < limit))
  var vanished = List<CellId>()
  for id in @sheet.cells() {
    is_small = small.has(id) and @sheet.area(id) < limit
    if not is_small and not stuck.has(id) { continue }
    @vanish(id)
    vanished.push(id)
  }

  vanished
}

// Returns the number of swaps.
fn Tissue.trade_neighbors(
  edit self,
  short_length: Amount,
  tension: fn(T, read T?) -> Amount,
) -> Size {
  claim @is_only_reshaped_from(old self)

  swaps = swapping.swap_short_walls(edit @sheet, short_length)
  swaps + swapping.open_crowded_corners(edit @sheet, short_length, (one, other) => {
    tension_between(@contents, one, other, tension)
  })
}

// Returns the cells that divided, which leaves out any whose split was declined.
fn Tissue.divide_large_cells(
  edit self,
  split_area: Amount?,
  inherit: fn(T, Division) -> (T, T),
) -> List<CellId> {
  claim is_account_of(result, [], old @family, @family)
  claim is_oldest_first(result) and @keeps_values_of(old self)

  // `inherit` is asked once for each division, and the daughters still have what it gave them.
  claim ask_inherit<T>.calls.size == result.size
  claim every id in result {
    any ask_inherit<T>(mother, _, _) returned daughters { @has_passed_on(id, mother, daughters) }
  }

  var divided = List<CellId>()
  limit = split_area else return divided
  cells = @sheet.cells()
  for at, id in cells {
    invariant is_account_of(divided, [], old @family, @family)
    invariant every gone in divided {
      every i in at..cells.size { gone < cells[i] }
    }

    invariant ask_inherit<T>.calls.size == divided.size

    // A later division doesn't disturb what an earlier one passed on.
    invariant every gone in divided {
      any ask_inherit<T>(mother, _, _) returned daughters {
        @has_passed_on(gone, mother, daughters)
      }
    }

    if @sheet.area(id) > limit {
      _ = @divide(id, inherit) catch _ { continue }
      divided.push(id)
    }
  }

  divided
}
