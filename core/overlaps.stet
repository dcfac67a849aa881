// What it means for cells to overlap, and how the index keeps track of which ones might.

part of sheet

// Whether two cells overlap, or touch anywhere but at corners and walls that they share.
fn clash(first: [Corner], second: [Corner], points: [Point]) -> Bool {
  claim result or are_apart(first, second, points)

  (one, other) = (outline_of(first, points), outline_of(second, points))
  if not Bounds.around(one).touches(Bounds.around(other)) { return false }
  polygon.overlap(one, other) or first.any(a => second.any(b => a != b and points[a] == points[b]))
}

// Whether two cells pass the overlap check, which may be given them in either order.
spec fn are_apart(first: [Corner], second: [Corner], points: [Point]) -> Bool {
  opaque

  if first.is_empty() or second.is_empty() { return true }
  if not has_places(first, points) or not has_places(second, points) { return false }
  (one, other) = (first.map(corner => points[corner]), second.map(corner => points[corner]))
  not Bounds.around(one).touches(Bounds.around(other))
    or (not (polygon.overlap(one, other) and polygon.overlap(other, one)) and every a in first {
      every b in second { a == b or points[a] != points[b] }
    })
}

spec fn has_places(ring: [Corner], points: [Point]) -> Bool {
  every corner in ring { corner < points.size }
}

// Whether the index knows where a cell is.
spec fn is_filed(index: Index, cell: CellId, ring: [Corner], points: [Point]) -> Bool {
  ring.is_empty()
    or (has_places(ring, points)
      and index.covers(cell, Bounds.around(ring.map(corner => points[corner]))))
}

spec fn has_stayed(ring: [Corner], earlier: [Point], later: [Point]) -> Bool {
  every corner in ring {
    corner < min(earlier.size, later.size) and identical(earlier[corner], later[corner])
  }
}
