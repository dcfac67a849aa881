// One step of a tissue's life.

part of tissue

// What happened in a step. The family tree has the daughters of the cells that divided.
pub data Report {
  divided: List<CellId> = [],
  vanished: List<CellId> = [],
  swaps: Size = 0,
  declined_moves: Size = 0,  // Many of these mean that the tissue is jammed, or grows too fast.
}

// Relaxes the corners, removes small cells, swaps short walls, and divides large cells. Whatever is
// declined is tried again in the next step, if it's still called for. The two functions are those
// that `relax` and `divide` take.
pub fn Tissue.step(
  edit self,
  rules: Rules,
  tension: fn(T, read T?) -> Amount,
  inherit: fn(T, Division) -> (T, T),
) -> Report {
  var report = Report {}
  @sheet.recycle_corners()

  // This comes first, as the short walls of a finely drawn seed would push apart and crumple it.
  vanishing.drop_close_bends(edit @sheet, rules.swap_length)
  report.declined_moves = @relax(rules, tension)
  for id in @sheet.cells() {
    if @sheet.area(id) >= rules.vanish_area { continue }
    @vanish(id)
    report.vanished.push(id)
  }

  vanishing.close_small_gaps(edit @sheet, rules.swap_length)
  report.swaps = swapping.swap_short_walls(edit @sheet, rules.swap_length)
  report.swaps += swapping.open_crowded_corners(edit @sheet, rules.swap_length, (one, other) => {
    tension_between(@contents, one, other, tension)
  })

  for id in @sheet.cells() {
    if rules.split_area is some(limit) and @sheet.area(id) > limit {
      _ = @divide(id, inherit) catch _ { continue }
      report.divided.push(id)
    }
  }

  report
}
