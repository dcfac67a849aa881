// Moves a sheet's corners all at once, apart from those that would cause a fold or an overlap, or
// take a cell outside the frame.

part of sheet

// `goals` has a point for each corner. Returns the number of corners whose moves were declined.
pub fn Sheet.move_corners(edit self, goals: [Point]) -> Size {
  require goals.size == @points.size
  claim is_goal_or_start(@points, goals, old @points)
  claim result == range_list(0, goals.size)
    .count(corner => @points[corner] != goals[corner] and not @wedges[corner].is_empty())
  claim every cell in @inner_cells { @is_surrounded(cell) }

  var moved = List.filled_by(goals.size, at => if polygon.is_in_range(goals[at]) {
    goals[at]
  } else {
    @points[at]
  })

  var index = @index.take() else panic("no other move is under way")

  // While no cell is folded, the number of cells over a spot only changes at the rim. So if any
  // cells overlap, a cell on the rim does.
  var changed = @undo_misfits(edit moved, @cells())
  var suspects = changed.filter(cell => @is_on_rim(cell))
  spec inner = range_list(0, @rings.size).filter(cell => @has(cell) and not suspects.has(cell))
  prove every cell in inner { @is_surrounded(cell) }
  prove are_all_apart(@rings, moved, inner, suspects)
  while not changed.is_empty() {
    // Each pair that's left to check has a suspect in it, and the loop only ends when there's none.
    invariant are_all_apart(@rings, moved, inner, suspects)
    invariant if changed.is_empty() { suspects.is_empty() }

    @refile(edit index, changed, moved)
    spec checked = moved
    blamed = @overlapping_corners(index, suspects, moved)
    held = @hold_back(blamed, edit moved)
    proof held_cells_are_the_suspects(self, checked, inner, suspects, blamed, held)
    spec were_held = held
    changed = @undo_misfits(edit moved, held)
    suspects = Set.of(changed).keys()
    prove every cell, ring in @rings {
      changed.has(cell) or is_filed(index, cell, ring, moved)
    } by {
      outline_stays(ring, checked, moved)
    }

    prove every cell in changed { suspects.has(cell) }
    proof only_moved_cells_become_suspects(@rings, checked, moved, inner, were_held, suspects)
  }

  prove are_all_apart(@rings, moved, inner, [])

  // A corner that no cell has may be left over from a failed plan, and not even be a number.
  var declined: Size = 0
  for corner, goal in goals {
    declined += Int(goal != moved[corner] and not @wedges[corner].is_empty())
  }

  @points = moved
  @index = index
  @inner_cells = proof_only(inner)
  declined
}

// Whether each corner has either gone all the way to its goal, or is exactly where it started.
spec fn is_goal_or_start(points: [Point], goals: [Point], starts: [Point]) -> Bool {
  points.size == goals.size == starts.size and every corner, point in points {
    identical(point, goals[corner]) or identical(point, starts[corner])
  }
}

// Whether each of a cell's walls has another cell on its far side.
spec fn Sheet.is_surrounded(self, cell: CellId) -> Bool {
  every at in 0..@ring(cell).size {
    any other in 0..@rings.size { @faces(cell, at, other) }
  }
}

pub fn Sheet.is_on_rim(self, cell: CellId) -> Bool {
  claim result == not @is_surrounded(cell)

  for at, corner in @rings[cell] {
    if @left_of(after(@rings[cell], at), corner) is none { return true }
  }

  false
}

// Holds corners back until no cell is folded or outside the frame, given that only `cells` may be.
// Returns those cells, and any others whose corners it held.
fn Sheet.undo_misfits(self, edit moved: List<Point>, take cells: List<CellId>) -> List<CellId> {
  proved require moved.size == @points.size and @only_misfits_in(cells, moved)
  claim moved.size == @points.size and every ring in @rings { @fits(ring, moved) }
  claim is_goal_or_start(moved, old moved, @points)
  claim every cell in old cells { result.has(cell) }
  claim every cell, ring in @rings { result.has(cell) or has_stayed(ring, old moved, moved) }

  var done = 0
  while done < cells.size {
    invariant every cell in old cells { cells.has(cell) }

    // Corners only go back to their starts, and their cells then join the list to be checked again.
    invariant every cell, ring in @rings { cells.has(cell) or has_stayed(ring, old moved, moved) }
    invariant moved.size == @points.size
      and 0 <= done <= cells.size
      and @only_misfits_in(cells[done..], moved)

    ring = @rings[cells[done]]
    outline = outline_of(ring, moved)
    if is_simple(outline) and @is_in_frame(outline) {
      done += 1
    } else {
      cells.append(@hold_back(@misfit_culprits(ring, moved), edit moved))
    }
  }

  cells
}

fn Sheet.refile(self, edit index: Index, cells: [CellId], moved: [Point]) {
  proved require every ring in @rings { is_unfolded(ring, moved) }
  proved require every cell, ring in @rings {
    cells.has(cell) or is_filed(index, cell, ring, moved)
  }

  claim every cell, ring in @rings { is_filed(index, cell, ring, moved) }

  for at, cell in cells {
    invariant every other, ring in @rings {
      cells[at..].has(other) or is_filed(index, other, ring, moved)
    }

    index.put(cell, Bounds.around(outline_of(@rings[cell], moved)))
  }
}

fn Sheet.overlapping_corners(
  self,
  index: Index,
  suspects: [CellId],
  moved: [Point],
) -> List<Corner> {
  proved require every cell, ring in @rings {
    is_unfolded(ring, moved) and is_filed(index, cell, ring, moved)
  }

  claim every cell in suspects {
    every other in 0..@rings.size { @is_apart_or_blamed(cell, other, moved, result) }
  }

  var corners = Set<Corner>()
  for done, cell in suspects {
    invariant every suspect in suspects[..done] {
      every other in 0..@rings.size { @is_apart_or_blamed(suspect, other, moved, corners.keys()) }
    }

    @blame_overlaps(index, cell, moved, edit corners)
  }

  corners.keys()
}

// Adds the corners that are to blame for each of one cell's overlaps.
fn Sheet.blame_overlaps(
  self,
  index: Index,
  cell: CellId,
  moved: [Point],
  edit blamed: Set<Corner>,
) {
  proved require every other, ring in @rings {
    is_unfolded(ring, moved) and is_filed(index, other, ring, moved)
  }

  claim every corner in old blamed { blamed.has(corner) }
  claim every other in 0..@rings.size { @is_apart_or_blamed(cell, other, moved, blamed.keys()) }

  ring = @rings[cell]
  boxed = Boxed.of(outline_of(ring, moved))
  near = index.near(boxed.bounds)
  prove every other, far in @rings { near.has(other) or are_apart(ring, far, moved) }
  for at, other in near {
    invariant every corner in old blamed { blamed.has(corner) }
    invariant every each in near[..at] { @is_apart_or_blamed(cell, each, moved, blamed.keys()) }

    if other != cell and clash(ring, boxed, @rings[other], moved) {
      culprits = @culprits(ring, @rings[other], moved)
      blamed.extend(culprits)
      prove blamed.keys().has(culprits[0])
      prove @is_apart_or_blamed(cell, other, moved, blamed.keys())
    }
  }
}

spec fn Sheet.is_apart_or_blamed(
  self,
  one: CellId,
  other: CellId,
  moved: [Point],
  blamed: [Corner],
) -> Bool {
  one == other
    or are_apart(@ring(one), @ring(other), moved)
    or any corner in blamed { @ring(one).has(corner) or @ring(other).has(corner) }
}

// The moves to blame for a clash between two rings, or a fold in one. Where walls cross, only their
// ends are blamed, or a cell that's pressed against something would be frozen whole.
fn Sheet.culprits(self, first: [Corner], second: [Corner], moved: [Point]) -> List<Corner> {
  claim not result.is_empty() and every corner in result { first.has(corner) or second.has(corner) }

  var blamed = Set<Corner>()
  for i, a in first {
    for j, c in second {
      (b, d) = (after(first, i), after(second, j))
      if polygon.segments_cross(moved[a], moved[b], moved[c], moved[d]) {
        blamed.extend(@moving([a, b, c, d], moved))
      }
    }
  }

  if blamed.is_empty() { blamed.extend(@moving(first + second, moved)) }
  if blamed.is_empty() { panic("the cells fitted before they moved") }
  blamed.keys()
}

// The moves to blame for a cell that's folded or outside the frame. A corner that has itself left
// the frame comes first, since the others may be fine once it's back.
fn Sheet.misfit_culprits(self, ring: [Corner], moved: [Point]) -> List<Corner> {
  around = @frame else return @culprits(ring, ring, moved)
  strays = @moving(ring, moved).filter(corner => not around.holds_point(moved[corner]))
  if not strays.is_empty() { return strays }

  var blamed = List<Corner>()
  for at, start in ring {
    end = after(ring, at)
    if not around.holds_wall(moved[start], moved[end]) {
      blamed.append(@moving([start, end], moved))
    }
  }

  if blamed.is_empty() { @culprits(ring, ring, moved) } else { blamed }
}

fn Sheet.moving(self, corners: [Corner], moved: [Point]) -> List<Corner> {
  corners.filter(corner => moved[corner] != @points[corner])
}

// Puts corners back where they were, and returns their cells.
fn Sheet.hold_back(self, corners: [Corner], edit moved: List<Point>) -> List<CellId> {
  proved require moved.size == @points.size
  claim moved.size == @points.size and is_goal_or_start(moved, old moved, @points)
  claim every cell, ring in @rings { result.has(cell) or has_stayed(ring, old moved, moved) }
  claim every cell, ring in @rings {
    if any corner in corners { ring.has(corner) } { result.has(cell) }
  }

  claim every cell, ring in @rings {
    if @fits(ring, old moved) and not result.has(cell) { @fits(ring, moved) }
  }

  for corner in corners {
    invariant every other in 0..moved.size {
      corners.has(other) or identical(moved[other], (old moved)[other])
    }

    moved[corner] = @points[corner]
  }

  @cells_at(corners)
}

spec fn Sheet.only_misfits_in(self, cells: [CellId], moved: [Point]) -> Bool {
  every cell, ring in @rings { @fits(ring, moved) or cells.has(cell) }
}

spec fn Sheet.fits(self, ring: [Corner], moved: [Point]) -> Bool {
  is_unfolded(ring, moved) and is_framed(ring, moved, @frame)
}
