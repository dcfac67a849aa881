// Cells that share corners. Only this module can change a Sheet, and it refuses any cell that's
// folded or doesn't fit, so the code that proposes changes can't damage one.

part moving

import ../family { CellId }
import ./nearby { Bounds, Index }
import ./polygon { Point, after, before, is_simple }

// A position in `points`.
pub type Corner = Size

// A cell's corners, counterclockwise. So the cell is on the left of each of its walls.
pub type Ring = List<Corner>

// Drops each corner that's the same as the one before it.
pub fn without_repeats(take ring: Ring) -> Ring {
  ring.dedup()
  if ring.size > 1 and ring[0] == ring[ring.size - 1] { _ = ring.pop() }
  ring
}

// One cell's share of a corner, between its walls from `previous` and to `next`.
pub data Wedge { cell: CellId, previous: Corner, next: Corner }

pub type Misfit = folded | overlaps(CellId)

pub type Sheet {
  pub readonly points: List<Point>,
  pub readonly wedges: List<List<Wedge>>,  // by corner
  pub readonly rings: List<Ring>,          // by cell, and empty for one that isn't in the sheet
  index: Index,
  spare_corners: List<Corner> = [],
}
  claim @wedges.size == @points.size
  claim every cell, ring in @rings { is_listed(cell, ring, @wedges) }
  // No cell is folded.
  claim every ring in @rings { is_unfolded(ring, @points) }

// Whether each of a cell's corners has its wedge.
spec fn is_listed(cell: CellId, ring: [Corner], wedges: [List<Wedge>]) -> Bool {
  every at, corner in ring {
    corner < wedges.size and wedges[corner].has(wedge_at(cell, ring, at))
  }
}

pub spec fn is_unfolded(ring: [Corner], points: [Point]) -> Bool {
  ring.is_empty()
    or ((every corner in ring { corner < points.size })
      and is_simple(ring.map(corner => points[corner])))
}

proof fn only_its_own_corners_matter(ring: [Corner], earlier: [Point], later: [Point]) {
  require later.size >= earlier.size
  claim if is_unfolded(ring, earlier)
      and (every corner in ring { identical(earlier[corner], later[corner]) }) {
    is_unfolded(ring, later)
  } by {
    prove identical(ring.map(corner => earlier[corner]), ring.map(corner => later[corner]))
  }
}

fn wedge_at(cell: CellId, ring: [Corner], at: Int) -> Wedge {
  Wedge { cell, previous: before(ring, at), next: after(ring, at) }
}

pub fn Sheet.new() -> Sheet {
  Sheet { points: [], wedges: [], rings: [], index: Index.new() }
}

pub fn Sheet.has(self, cell: Int) -> Bool {
  0 <= cell < @rings.size and not @rings[cell].is_empty()
}

pub fn Sheet.cells(self) -> List<CellId> {
  claim every cell in result { @has(cell) }
  claim every cell in 0..@rings.size {
    if @has(cell) { result.has(cell) }
  }

  var cells = List<CellId>()
  for cell, ring in @rings {
    if not ring.is_empty() { cells.push(cell) }
  }

  cells
}

pub fn Sheet.outline(self, cell: CellId) -> List<Point> { outline_of(@rings[cell], @points) }

fn outline_of(ring: [Corner], points: [Point]) -> List<Point> { ring.map(corner => points[corner]) }

pub fn Sheet.area(self, cell: CellId) -> F64 { polygon.area(@outline(cell)) }

pub fn Sheet.distance(self, start: Corner, end: Corner) -> F64 {
  (@points[end] - @points[start]).length()
}

// The cell that's on your left as you follow a wall. It's none if that's the outside.
pub fn Sheet.left_of(self, start: Corner, end: Corner) -> CellId? {
  @wedges[start].first_where(wedge => wedge.next == end)?.cell
}

pub fn Sheet.is_rim_wall(self, start: Corner, end: Corner) -> Bool {
  @left_of(start, end) is not none and @left_of(end, start) is none
}

// The far end of each wall that meets at a corner, in no particular order.
pub fn Sheet.spokes(self, corner: Corner) -> List<Corner> {
  var spokes: List<Corner> = @wedges[corner].map(wedge => wedge.next)
  for wedge in @wedges[corner] { spokes.push_unique(wedge.previous) }
  spokes
}

// Each cell that has any of these corners.
pub fn Sheet.cells_at(self, corners: [Corner]) -> List<CellId> {
  claim every corner in corners {
    every wedge in @wedges[corner] { result.has(wedge.cell) }
  }

  var cells = Set<CellId>()
  for corner in corners {
    for wedge in @wedges[corner] { cells.add(wedge.cell) }
  }

  cells.keys()
}

// The start and end of each wall that has these cells on its left and right.
pub fn Sheet.walls_between(self, left: CellId, right: CellId) -> List<(Corner, Corner)> {
  ring = @rings[left]
  walls = List.filled_by(ring.size, at => (ring[at], after(ring, at)))
  walls.filter(((start, end)) => @left_of(end, start) == right)
}

// Each cell that shares a wall with this one, once, counterclockwise.
pub fn Sheet.neighbors(self, cell: CellId) -> List<CellId> {
  var neighbors = List<CellId>()
  for at, corner in @rings[cell] {
    if @left_of(after(@rings[cell], at), corner) is some(other) { neighbors.push_unique(other) }
  }

  neighbors
}

// Calls `visit(start, end, left, right)` once for each wall. The older cell is on the left.
pub fn Sheet.each_wall(self, visit: fn(Corner, Corner, CellId, CellId?)) {
  for cell, ring in @rings {
    for at, start in ring {
      end = after(ring, at)
      right = @left_of(end, start)
      if right is some(other) and other < cell { continue }
      visit(start, end, cell, right)
    }
  }
}

// The start and end of each wall that's shorter than `limit`.
pub fn Sheet.short_walls(self, limit: F64) -> List<(Corner, Corner)> {
  var walls = List<(Corner, Corner)>()
  @each_wall((start, end, _, _) => if @distance(start, end) < limit { walls.push((start, end)) })
  walls
}

// Makes a corner that no cell has yet.
pub fn Sheet.add_corner(edit self, point: Point) -> Corner {
  if @spare_corners.pop() is some(corner) {
    if not @wedges[corner].is_empty() { panic("a corner was used after it had been recycled") }
    @points[corner] = point
    prove every ring in @rings { is_unfolded(ring, @points) } by {
      only_its_own_corners_matter(ring, old @points, @points)
    }

    return corner
  }

  @points.push(point)
  @wedges.push([])
  prove every ring in @rings { is_unfolded(ring, @points) } by {
    only_its_own_corners_matter(ring, old @points, @points)
  }

  @points.size - 1
}

// Lets `add_corner` reuse the corners that no cell has, so that endless swaps don't use ever more
// memory and time.
pub fn Sheet.recycle_corners(edit self) {
  @spare_corners.clear()
  for corner, wedges in @wedges {
    if wedges.is_empty() { @spare_corners.push(corner) }
  }
}

// Adds a cell, if it fits.
pub fn Sheet.place(edit self, cell: CellId, ring: [Corner]) fails Misfit {
  require not @has(cell)

  outline = outline_of(ring, @points)
  if not is_simple(outline) { fail :folded }
  for at, corner in ring {
    if @left_of(corner, after(ring, at)) is some(other) { fail :overlaps(other) }
  }

  bounds = Bounds.around(outline)
  for other in @index.near(bounds) {
    if clash(ring, @rings[other], @points) { fail :overlaps(other) }
  }

  for at, corner in ring {
    invariant @wedges.size == old @wedges.size
    invariant every i in 0..at { @wedges[ring[i]].has(wedge_at(cell, ring, i)) }
    invariant every i, wedges in old @wedges {
      every wedge in wedges { @wedges[i].has(wedge) }
    }

    @wedges[corner].push(wedge_at(cell, ring, at))
  }

  if cell >= @rings.size { @rings.grow_to(cell + 1, []) }
  @rings[cell] = copy ring
  @index.put(cell, bounds)
}

// Takes a cell out, which leaves a gap.
pub fn Sheet.lift(edit self, cell: CellId) {
  require @has(cell)

  for corner in @rings[cell] { @wedges[corner].retain(wedge => wedge.cell != cell) }
  @rings[cell] = []
  @index.remove(cell)
}

// Whether two cells overlap, or touch anywhere but at corners and walls that they share.
fn clash(first: [Corner], second: [Corner], points: [Point]) -> Bool {
  (one, other) = (outline_of(first, points), outline_of(second, points))
  if not Bounds.around(one).touches(Bounds.around(other)) { return false }
  polygon.overlap(one, other) or first.any(a => second.any(b => a != b and points[a] == points[b]))
}
