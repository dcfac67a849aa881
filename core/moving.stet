// Moves a sheet's corners all at once, apart from those that would cause a fold or an overlap.

part of sheet

// `goals` has a point for each corner. Returns the number of corners whose moves were declined.
pub fn Sheet.move_corners(edit self, goals: [Point]) -> Size {
  require goals.size == @points.size
  claim is_goal_or_start(@points, goals, old @points)
  claim result == range_list(0, goals.size)
    .count(corner => @points[corner] != goals[corner] and not @wedges[corner].is_empty())

  var moved = List.filled_by(goals.size, at => if polygon.is_in_range(goals[at]) {
    goals[at]
  } else {
    @points[at]
  })

  var index = @index.take() else panic("no other move is under way")

  // While no cell is folded, the number of cells over a spot only changes at the rim. So if any
  // cells overlap, a cell on the rim does.
  var changed = @undo_folds(edit moved, @cells())
  var suspects = changed.filter(cell => @is_on_rim(cell))
  while not changed.is_empty() {
    invariant moved.size == @points.size and every ring in @rings { is_unfolded(ring, moved) }
    invariant is_goal_or_start(moved, goals, @points)
    invariant every cell, ring in @rings { changed.has(cell) or is_filed(index, cell, ring, moved) }

    @refile(edit index, changed, moved)
    held = @hold_back(@overlapping_corners(index, suspects, moved), edit moved)
    changed = @undo_folds(edit moved, held)
    suspects = Set.of(changed).keys()
  }

  // A corner that no cell has may be left over from a failed plan, and not even be a number.
  var declined: Size = 0
  for corner, goal in goals {
    declined += Int(goal != moved[corner] and not @wedges[corner].is_empty())
  }

  @points = moved
  @index = index
  declined
}

// Whether each corner has either gone all the way to its goal, or is exactly where it started.
spec fn is_goal_or_start(points: [Point], goals: [Point], starts: [Point]) -> Bool {
  points.size == goals.size == starts.size and every corner, point in points {
    identical(point, goals[corner]) or identical(point, starts[corner])
  }
}

pub fn Sheet.is_on_rim(self, cell: CellId) -> Bool {
  for at, corner in @rings[cell] {
    if @left_of(after(@rings[cell], at), corner) is none { return true }
  }

  false
}

// Holds corners back until no cell is folded, given that only `cells` may be. Returns those cells,
// and any others whose corners it held.
fn Sheet.undo_folds(self, edit moved: List<Point>, take cells: List<CellId>) -> List<CellId> {
  proved require moved.size == @points.size and @only_folds_in(cells, moved)
  claim moved.size == @points.size and every ring in @rings { is_unfolded(ring, moved) }
  claim is_goal_or_start(moved, old moved, @points)
  claim every cell in old cells { result.has(cell) }
  claim every cell, ring in @rings { result.has(cell) or has_stayed(ring, old moved, moved) }

  var done = 0
  while done < cells.size {
    invariant every cell in old cells { cells.has(cell) }
    invariant every cell, ring in @rings { cells.has(cell) or has_stayed(ring, old moved, moved) }
    invariant is_goal_or_start(moved, old moved, @points)
    invariant moved.size == @points.size
      and 0 <= done <= cells.size
      and @only_folds_in(cells[done..], moved)

    ring = @rings[cells[done]]
    if is_simple(outline_of(ring, moved)) {
      done += 1
    } else {
      cells.append(@hold_back(@culprits(ring, ring, moved), edit moved))
    }
  }

  cells
}

fn Sheet.refile(self, edit index: Index, cells: [CellId], moved: [Point]) {
  proved require every ring in @rings { is_unfolded(ring, moved) }
  proved require every cell, ring in @rings {
    cells.has(cell) or is_filed(index, cell, ring, moved)
  }

  claim every cell, ring in @rings { is_filed(index, cell, ring, moved) }

  for at, cell in cells {
    invariant every other, ring in @rings {
      cells[at..].has(other) or is_filed(index, other, ring, moved)
    }

    index.put(cell, Bounds.around(outline_of(@rings[cell], moved)))
  }
}

fn Sheet.overlapping_corners(
  self,
  index: Index,
  suspects: [CellId],
  moved: [Point],
) -> List<Corner> {
  var corners = Set<Corner>()
  for cell in suspects {
    ring = @rings[cell]
    for other in index.near(Bounds.around(outline_of(ring, moved))) {
      if other != cell and clash(ring, @rings[other], moved) {
        corners.extend(@culprits(ring, @rings[other], moved))
      }
    }
  }

  corners.keys()
}

// The moves to blame for a clash between two rings, or a fold in one. Where walls cross, only their
// ends are blamed, or a cell that's pressed against something would be frozen whole.
fn Sheet.culprits(self, first: [Corner], second: [Corner], moved: [Point]) -> List<Corner> {
  var blamed = Set<Corner>()
  for i, a in first {
    for j, c in second {
      (b, d) = (after(first, i), after(second, j))
      if polygon.segments_cross(moved[a], moved[b], moved[c], moved[d]) {
        blamed.extend(@moving([a, b, c, d], moved))
      }
    }
  }

  if blamed.is_empty() { blamed.extend(@moving(first + second, moved)) }
  if blamed.is_empty() { panic("the cells fitted before they moved") }
  blamed.keys()
}

fn Sheet.moving(self, corners: [Corner], moved: [Point]) -> List<Corner> {
  corners.filter(corner => moved[corner] != @points[corner])
}

// Puts corners back where they were, and returns their cells.
fn Sheet.hold_back(self, corners: [Corner], edit moved: List<Point>) -> List<CellId> {
  proved require moved.size == @points.size
  claim moved.size == @points.size and is_goal_or_start(moved, old moved, @points)
  claim every cell, ring in @rings { result.has(cell) or has_stayed(ring, old moved, moved) }
  claim every cell, ring in @rings {
    if is_unfolded(ring, old moved) and not result.has(cell) { is_unfolded(ring, moved) }
  } by {
    only_its_own_corners_matter(ring, old moved, moved)
  }

  for corner in corners {
    invariant every other in 0..moved.size {
      corners.has(other) or identical(moved[other], (old moved)[other])
    }

    moved[corner] = @points[corner]
  }

  @cells_at(corners)
}

spec fn Sheet.only_folds_in(self, cells: [CellId], moved: [Point]) -> Bool {
  every cell, ring in @rings { is_unfolded(ring, moved) or cells.has(cell) }
}
