// What it means for cells to overlap, and how the index keeps track of which ones might.

part of sheet

// Whether two cells overlap, or touch anywhere but at corners and walls that they share. The caller
// boxes the first one's outline, once for all of the cells near it.
fn clash(first: [Corner], one: Boxed, second: [Corner], points: [Point]) -> Bool {
  proved require is_unfolded(first, points) and is_unfolded(second, points)
  proved require identical(one.corners, first.map(corner => points[corner]))
  proved require identical(one, Boxed.of(one.corners))
  claim result or are_apart(first, second, points)

  other = outline_of(second, points)
  area = Bounds.around(other)
  if not one.bounds.touches(area) { return false }
  if one.overlaps(other) { return true }

  prove not polygon.overlap(one.corners, other)
  prove every corner in second { area.has(points[corner]) }
  near = one.sides_near(area)
  prove every at, corner in first { near.has(at) or not area.has(points[corner]) }
  near.any(at => second.any(corner => corner != first[at] and points[corner] == points[first[at]]))
}

// Whether two cells pass the overlap check, which may be given them in either order.
spec fn are_apart(first: [Corner], second: [Corner], points: [Point]) -> Bool {
  opaque

  if first.is_empty() or second.is_empty() { return true }
  if not has_places(first, points) or not has_places(second, points) { return false }
  (one, other) = (first.map(corner => points[corner]), second.map(corner => points[corner]))
  not Bounds.around(one).touches(Bounds.around(other))
    or (not (polygon.overlap(one, other) and polygon.overlap(other, one)) and every a in first {
      every b in second { a == b or points[a] != points[b] }
    })
}

spec fn has_places(ring: [Corner], points: [Point]) -> Bool {
  every corner in ring { corner < points.size }
}

// Whether the index knows where a cell is.
spec fn is_filed(index: Index, cell: CellId, ring: [Corner], points: [Point]) -> Bool {
  opaque

  ring.is_empty()
    or (has_places(ring, points)
      and index.covers(cell, Bounds.around(ring.map(corner => points[corner]))))
}

spec fn has_stayed(ring: [Corner], earlier: [Point], later: [Point]) -> Bool {
  every corner in ring {
    corner < min(earlier.size, later.size) and identical(earlier[corner], later[corner])
  }
}

proof fn outline_stays(ring: [Corner], earlier: [Point], later: [Point]) {
  claim if has_stayed(ring, earlier, later) {
    identical(ring.map(corner => earlier[corner]), ring.map(corner => later[corner]))
  }
}

// Whether every two cells are apart, unless both are inner cells or one is a suspect.
spec fn are_all_apart(rings: [Ring], points: [Point], inner: [CellId], suspects: [CellId]) -> Bool {
  opaque

  every one, first in rings {
    every other, second in rings {
      one == other
        or are_apart(first, second, points)
        or (inner.has(one) and inner.has(other))
        or suspects.has(one)
        or suspects.has(other)
    }
  }
}

proof fn order_is_ignored(first: [Corner], second: [Corner], points: [Point]) {
  claim are_apart(first, second, points) == are_apart(second, first, points)
}

proof fn all_that_stay_are_still_apart(rings: [Ring], earlier: [Point], later: [Point]) {
  claim every first in rings {
    every second in rings {
      if are_apart(first, second, earlier)
          and has_stayed(first, earlier, later)
          and has_stayed(second, earlier, later) {
        are_apart(first, second, later)
      }
    }
  }
}

// Once the suspects have been checked, any overlap that's left involves a cell that was held back.
proof fn held_cells_are_the_suspects(
  sheet: Sheet,
  moved: [Point],
  inner: [CellId],
  suspects: [CellId],
  blamed: [Corner],
  held: [CellId],
) {
  require are_all_apart(sheet.rings, moved, inner, suspects)
  require every cell in suspects {
    every other in 0..sheet.rings.size { sheet.is_apart_or_blamed(cell, other, moved, blamed) }
  }

  require every cell, ring in sheet.rings {
    if any corner in blamed { ring.has(corner) } { held.has(cell) }
  }

  claim are_all_apart(sheet.rings, moved, inner, held)

  prove every one, first in sheet.rings {
    every other, second in sheet.rings {
      if one != other and (suspects.has(one) or suspects.has(other)) {
        held.has(one) or held.has(other) or are_apart(first, second, moved)
      }
    }
  } by {
    order_is_ignored(first, second, moved)
  }
}

// Holding corners back can only cause an overlap for the cells that have those corners.
proof fn only_moved_cells_become_suspects(
  rings: [Ring],
  earlier: [Point],
  later: [Point],
  inner: [CellId],
  held: [CellId],
  suspects: [CellId],
) {
  require are_all_apart(rings, earlier, inner, held)
  require every cell in held { suspects.has(cell) }
  require every cell, ring in rings { suspects.has(cell) or has_stayed(ring, earlier, later) }
  claim are_all_apart(rings, later, inner, suspects)
}
