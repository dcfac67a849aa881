// Cells that share corners. Only this module can change a Sheet, and it refuses any cell that's
// folded or doesn't fit, so the code that proposes changes can't damage one.

part framing, moving, overlaps

import ../family { CellId }
import ./frame { Frame }
import ./nearby { Bounds, Index }
import ./polygon { Boxed, Point, after, before, is_simple }

// A position in `points`.
pub type Corner = Size

// A cell's corners, counterclockwise. So the cell is on the left of each of its walls.
pub type Ring = List<Corner>

// Drops each corner that's the same as the one before it.
pub fn without_repeats(take ring: Ring) -> Ring {
  ring.dedup()
  if ring.size > 1 and ring[0] == ring[ring.size - 1] { _ = ring.pop() }
  ring
}

// Names a wall of a ring by one of its ends. Either end will do, but on the wall that closes the
// ring, `after` puts a corner last and `before` puts it first. A user sees where an outline starts,
// and its area is rounded by that.
pub type Place = after(Corner) | before(Corner)

// Puts a corner partway along one of a ring's walls.
pub fn insert_corner(edit ring: Ring, corner: Corner, place: Place) {
  claim every kept in old ring { ring.has(kept) }

  (known, offset) = match place {
    :after(start) => (start, 1)
    :before(end) => (end, 0)
  }

  at = ring.find(known) else panic("a wall's cells have both of its ends")
  ring.insert(at + offset, corner)
}

// One cell's share of a corner, between its walls from `previous` and to `next`.
pub data Wedge { cell: CellId, previous: Corner, next: Corner }

pub data Wall { start: Corner, end: Corner, left: CellId, right: CellId? }

pub type Misfit = folded | overlaps(CellId) | outside

pub type Sheet {
  pub readonly points: List<Point>,
  pub readonly wedges: List<List<Wedge>>,  // by corner
  pub readonly rings: List<Ring>,          // by cell, and empty for one that isn't in the sheet
  pub readonly frame: Frame? = none,
  index: Index?,  // none only while `move_corners` has it out, as it then runs ahead of `points`
  spare_corners: List<Corner> = [],
  added_since_recycling: Size = 0,
  inner_cells: ProofOnly<List<CellId>> = proof_only([]),  // those off the rim at the last move
}
  claim @wedges.size == @points.size
  claim every cell, ring in @rings { is_listed(cell, ring, @wedges) }
  // No wedge is left over from a cell that has changed or gone.
  claim every corner, wedges in @wedges {
    every wedge in wedges {
      wedge.cell < @rings.size and has_wall(@rings[wedge.cell], corner, wedge.next)
    }
  }
  // Each side of a wall has at most one cell, and no cell comes to a corner twice.
  claim every wedges in @wedges {
    every a in wedges {
      every b in wedges {
        if a.next == b.next { a.cell == b.cell }
      }
    }
  }
  claim every ring in @rings { has_no_repeats(ring) }
  // No cell is folded.
  claim every ring in @rings { is_unfolded(ring, @points) }
  // No part of any cell is outside the frame.
  claim every ring in @rings { is_framed(ring, @points, @frame) }
  claim every pub method except [set_frame, remove_frame] { identical(@frame, old @frame) }
  claim if @index is some(index) {
    every cell, ring in @rings { is_filed(index, cell, ring, @points) }
  }
  // No two cells overlap. For two inner cells that's left to the argument in `move_corners`.
  claim are_all_apart(@rings, @points, @inner_cells, [])
  claim every pub method except [move_corners] { @inner_cells == old @inner_cells }
  // Nothing else changes a cell's shape.
  claim every pub method except [move_corners, place, lift] { @looks_like(old self) }

// Whether a ring goes directly from one corner to the other.
pub spec fn has_wall(ring: [Corner], start: Int, end: Int) -> Bool {
  any at in 0..ring.size { ring[at] == start and after(ring, at) == end }
}

pub spec fn has_no_repeats(ring: [Corner]) -> Bool {
  every i in 0..ring.size {
    every j in 0..i { ring[i] != ring[j] }
  }
}

fn has_a_repeat(ring: [Corner]) -> Bool {
  claim result == not has_no_repeats(ring)

  var seen = Set<Corner>()
  for at, corner in ring {
    invariant every other: Corner {
      seen.has(other) == any i in 0..at { ring[i] == other }
    }

    if seen.has(corner) { return true }
    seen.add(corner)
  }

  false
}

// Whether each of a cell's corners has its wedge.
spec fn is_listed(cell: CellId, ring: [Corner], wedges: [List<Wedge>]) -> Bool {
  every at, corner in ring {
    corner < wedges.size and wedges[corner].has(wedge_at(cell, ring, at))
  }
}

pub spec fn is_unfolded(ring: [Corner], points: [Point]) -> Bool {
  ring.is_empty()
    or ((every corner in ring { corner < points.size })
      and is_simple(ring.map(corner => points[corner])))
}

fn wedge_at(cell: CellId, ring: [Corner], at: Int) -> Wedge {
  Wedge { cell, previous: before(ring, at), next: after(ring, at) }
}

pub fn Sheet.new() -> Sheet {
  Sheet { points: [], wedges: [], rings: [], index: Index.new() }
}

pub fn Sheet.has(self, cell: Int) -> Bool {
  0 <= cell < @rings.size and not @rings[cell].is_empty()
}

pub spec fn Sheet.ring(self, cell: CellId) -> [Corner] {
  if cell < @rings.size { @rings[cell] } else { [] }
}

pub spec fn Sheet.has_same_cells(self, other: Sheet) -> Bool {
  every cell: CellId { @has(cell) == other.has(cell) }
}

// Whether every cell has the same corners as it did, in the same places.
pub spec fn Sheet.looks_like(self, earlier: Sheet) -> Bool {
  (every cell: CellId { @ring(cell) == earlier.ring(cell) })
    and @points.size >= earlier.points.size
    and every ring in earlier.rings {
      every corner in ring { identical(@points[corner], earlier.points[corner]) }
    }
}

// Whether every cell still has all of its corners, in the same places.
pub spec fn Sheet.only_adds_to(self, earlier: Sheet) -> Bool {
  @points.size >= earlier.points.size and every cell, ring in earlier.rings {
    every corner in ring {
      @ring(cell).has(corner) and identical(@points[corner], earlier.points[corner])
    }
  }
}

// Whether the ids rise, so that none is there twice.
pub spec fn is_oldest_first(cells: [CellId]) -> Bool {
  every later in 0..cells.size {
    every earlier in 0..later { cells[earlier] < cells[later] }
  }
}

pub fn Sheet.cells(self) -> List<CellId> {
  claim every cell in result { @has(cell) }
  claim every cell in 0..@rings.size {
    if @has(cell) { result.has(cell) }
  }

  claim is_oldest_first(result)

  var cells = List<CellId>()
  for cell, ring in @rings {
    if not ring.is_empty() { cells.push(cell) }
  }

  cells
}

// The cells whose bounds touch these, oldest first.
pub fn Sheet.cells_near(self, bounds: Bounds) -> List<CellId> {
  claim every cell in result { @has(cell) }

  index = @index else panic("no move is under way")
  index.near(bounds)
    .filter(cell => @has(cell) and Bounds.around(@outline(cell)).touches(bounds))
    .sorted()
}

pub fn Sheet.outline(self, cell: CellId) -> List<Point> { outline_of(@rings[cell], @points) }

fn outline_of(ring: [Corner], points: [Point]) -> List<Point> { ring.map(corner => points[corner]) }

pub fn Sheet.area(self, cell: CellId) -> F64 { polygon.area(@outline(cell)) }

pub fn Sheet.distance(self, start: Corner, end: Corner) -> F64 {
  (@points[end] - @points[start]).length()
}

// The cell that's on your left as you follow a wall. It's none if that's the outside.
pub fn Sheet.left_of(self, start: Corner, end: Corner) -> CellId? {
  claim if result is some(cell) { @has(cell) }
  claim every cell, ring in @rings { (result == cell) == has_wall(ring, start, end) }

  // The same cell is never on the right too.
  claim if result is some(cell) { not has_wall(@rings[cell], end, start) }

  @wedges[start].first_where(wedge => wedge.next == end)?.cell
}

pub fn Sheet.is_rim_wall(self, start: Corner, end: Corner) -> Bool {
  @left_of(start, end) is not none and @left_of(end, start) is none
}

pub fn Sheet.is_rim_corner(self, corner: Corner) -> Bool {
  @wedges[corner].any(wedge => @is_rim_wall(corner, wedge.next))
}

// The far end of each wall that meets at a corner, in no particular order.
pub fn Sheet.spokes(self, corner: Corner) -> List<Corner> {
  var spokes: List<Corner> = @wedges[corner].map(wedge => wedge.next)
  for wedge in @wedges[corner] { spokes.push_unique(wedge.previous) }
  spokes
}

// Each cell that has any of these corners.
pub fn Sheet.cells_at(self, corners: [Corner]) -> List<CellId> {
  claim every cell in result { @has(cell) }
  claim every corner in corners {
    every wedge in @wedges[corner] { result.has(wedge.cell) }
  }

  var cells = Set<CellId>()
  for corner in corners {
    for wedge in @wedges[corner] { cells.add(wedge.cell) }
  }

  cells.keys()
}

// The start and end of each wall that has these cells on its left and right.
pub fn Sheet.walls_between(self, left: CellId, right: CellId) -> List<(Corner, Corner)> {
  ring = @rings[left]
  walls = List.filled_by(ring.size, at => (ring[at], after(ring, at)))
  walls.filter(((start, end)) => @left_of(end, start) == right)
}

// Each cell that shares a wall with this one, once, counterclockwise.
pub fn Sheet.neighbors(self, cell: CellId) -> List<CellId> {
  claim every other: CellId { result.has(other) == @borders(cell, other) }

  claim has_no_repeats(result)

  var neighbors = List<CellId>()
  for at, corner in @rings[cell] {
    invariant every other: CellId {
      neighbors.has(other) == any i in 0..at { @faces(cell, i, other) }
    }

    if @left_of(after(@rings[cell], at), corner) is some(other) { neighbors.push_unique(other) }
  }

  neighbors
}

// Whether a cell's outline goes directly from one place to the other.
pub spec fn Sheet.has_side(self, cell: CellId, start: Point, end: Point) -> Bool {
  @has(cell) and any at, corner in @rings[cell] {
    identical(@points[corner], start) and identical(@points[after(@rings[cell], at)], end)
  }
}

pub spec fn Sheet.borders(self, cell: CellId, other: CellId) -> Bool {
  any at in 0..@ring(cell).size { @faces(cell, at, other) }
}

// Whether the other cell is across the wall that starts at a cell's corner number `at`.
spec fn Sheet.faces(self, cell: CellId, at: Int, other: CellId) -> Bool {
  ring = @ring(cell)
  0 <= at < ring.size and has_wall(@ring(other), after(ring, at), ring[at])
}

// Each wall once, with the older cell on the left.
pub fn Sheet.walls(self) -> List<Wall> {
  claim every wall in result { @has_just_its_cells(wall) }
  claim @has_no_wall_missing(result) and has_no_wall_twice(result)

  var walls = List<Wall>()
  for left, ring in @rings {
    for at, start in ring {
      invariant every wall in walls {
        @has_just_its_cells(wall)
          and (wall.left < left or (wall.left == left and any i in 0..at { ring[i] == wall.start }))
      }

      invariant has_no_wall_twice(walls)
      invariant every cell in 0..left {
        every i in 0..@rings[cell].size { @lists_side(walls, cell, i) }
      }

      invariant every i in 0..at { @lists_side(walls, left, i) }

      end = after(ring, at)
      right = @left_of(end, start)
      if right is some(other) and other < left { continue }
      prove @left_of(start, end) == left
      walls.push(Wall { start, end, left, right })
    }
  }

  walls
}

// The cells that a wall names are different, each has the wall, and no other cell does.
pub spec fn Sheet.has_just_its_cells(self, wall: Wall) -> Bool {
  @has(wall.left)
    and (if wall.right is some(right) { @has(right) and wall.left < right })
    and every cell, ring in @rings {
      has_wall(ring, wall.start, wall.end) == (wall.left == cell)
        and has_wall(ring, wall.end, wall.start) == (wall.right == cell)
    }
}

pub spec fn Sheet.has_no_wall_missing(self, walls: [Wall]) -> Bool {
  every cell, ring in @rings {
    every at in 0..ring.size { @lists_side(walls, cell, at) }
  }
}

// Whether the wall that starts at a cell's corner number `at` is listed, in either direction.
spec fn Sheet.lists_side(self, walls: [Wall], cell: Int, at: Int) -> Bool {
  0 <= cell < @rings.size
    and 0 <= at < @rings[cell].size
    and any wall in walls { joins(wall, @rings[cell][at], after(@rings[cell], at)) }
}

pub spec fn has_no_wall_twice(walls: [Wall]) -> Bool {
  every later, wall in walls {
    every earlier in 0..later { not joins(walls[earlier], wall.start, wall.end) }
  }
}

spec fn joins(wall: Wall, one: Int, other: Int) -> Bool {
  (wall.start == one and wall.end == other) or (wall.start == other and wall.end == one)
}

pub proof fn walls_name_the_neighbors(sheet: Sheet, walls: [Wall], cell: CellId, other: CellId) {
  require sheet.has_no_wall_missing(walls)
  require every wall in walls { sheet.has_just_its_cells(wall) }
  claim sheet.borders(cell, other) == any wall in walls { names(wall, cell, other) }

  ring = sheet.ring(cell)
  prove every at in 0..ring.size {
    if sheet.faces(cell, at, other) {
      any wall in walls { names(wall, cell, other) }
    }
  } by {
    prove sheet.lists_side(walls, cell, at)
  }
}

pub spec fn names(wall: Wall, one: CellId, other: CellId) -> Bool {
  (wall.left == one and wall.right == other) or (wall.left == other and wall.right == one)
}

// The start and end of each wall that's shorter than `limit`.
pub fn Sheet.short_walls(self, limit: F64) -> List<(Corner, Corner)> {
  @walls()
    .filter(wall => @distance(wall.start, wall.end) < limit)
    .map(wall => (wall.start, wall.end))
}

pub fn Sheet.rim_walls(self) -> List<Wall> { @walls().filter(wall => wall.right is none) }

// Makes a corner that no cell has yet.
pub fn Sheet.add_corner(edit self, point: Point) -> Corner {
  claim @looks_like(old self) and @rings == old @rings

  @added_since_recycling += 1
  if @spare_corners.pop() is some(corner) {
    if not @wedges[corner].is_empty() { panic("a corner was used after it had been recycled") }
    @points[corner] = point
    proof all_that_stay_are_still_apart(@rings, old @points, @points)

    return corner
  }

  @points.push(point)
  @wedges.push([])
  proof all_that_stay_are_still_apart(@rings, old @points, @points)

  @points.size - 1
}

// Lets `add_corner` reuse the corners that no cell has, so that endless swaps don't use ever more
// memory and time.
pub fn Sheet.recycle_corners(edit self) {
  @added_since_recycling = 0
  @spare_corners.clear()
  for corner, wedges in @wedges {
    if wedges.is_empty() { @spare_corners.push(corner) }
  }
}

// Recycling visits every corner, so a small change only does it once that's worth the time.
pub fn Sheet.recycle_corners_if_due(edit self) {
  if @added_since_recycling > @points.size / 2 { @recycle_corners() }
}

// Adds a cell, if it fits.
pub fn Sheet.place(edit self, cell: CellId, ring: [Corner]) fails Misfit {
  require not @has(cell)
  claim if succeeds { @has(cell) and @ring(cell) == ring }
  claim every other: CellId { other == cell or @ring(other) == (old self).ring(other) }
  claim if succeeds {
    every other in old @rings { are_apart(ring, other, @points) }
  }

  // The geometry would also catch a repeated corner or a wall that's taken, but the claims about
  // walls shouldn't rest on floats.
  outline = outline_of(ring, @points)
  if has_a_repeat(ring) or not is_simple(outline) { fail :folded }
  if not @is_in_frame(outline) { fail :outside }
  if @owner_of_a_wall(ring) is some(other) { fail :overlaps(other) }

  edit index = @index else panic("no move is under way")
  boxed = Boxed.of(outline)
  near = index.near(boxed.bounds)
  for at, other in near {
    invariant every checked in near[..at] {
      checked < @rings.size and are_apart(ring, @rings[checked], @points)
    }

    if clash(ring, boxed, @rings[other], @points) { fail :overlaps(other) }
  }

  for at, corner in ring {
    invariant @wedges.size == old @wedges.size
    invariant every i, wedges in @wedges {
      every wedge in wedges {
        (old @wedges)[i].has(wedge) or (wedge.cell == cell and has_wall(ring, i, wedge.next))
      }
    }

    invariant every i in 0..at { @wedges[ring[i]].has(wedge_at(cell, ring, i)) }
    invariant every i, wedges in old @wedges {
      every wedge in wedges { @wedges[i].has(wedge) }
    }

    @wedges[corner].push(wedge_at(cell, ring, at))
  }

  if cell >= @rings.size { @rings.grow_to(cell + 1, []) }
  prove every other in old @rings { are_apart(other, ring, @points) } by {
    order_is_ignored(ring, other, @points)
  }

  @rings[cell] = copy ring
  index.put(cell, boxed.bounds)

  // Without this, the claim that every cell is filed only passes a long search.
  prove is_filed(index, cell, ring, @points) by { prove boxed.bounds.is_proper() }
}

// A cell that's already on the inner side of one of a ring's walls.
fn Sheet.owner_of_a_wall(self, ring: [Corner]) -> CellId? {
  claim if result is none {
    every corner, wedges in @wedges {
      every wedge in wedges { not has_wall(ring, corner, wedge.next) }
    }
  }

  for at, corner in ring {
    if @left_of(corner, after(ring, at)) is some(cell) { return cell }
  }

  none
}

// Takes a cell out, which leaves a gap.
pub fn Sheet.lift(edit self, cell: CellId) {
  require @has(cell)
  claim not @has(cell)
  claim every other: CellId { other == cell or @ring(other) == (old self).ring(other) }

  for at, corner in @rings[cell] {
    invariant every i in 0..at {
      every wedge in @wedges[@rings[cell][i]] { wedge.cell != cell }
    }

    @wedges[corner].retain(wedge => wedge.cell != cell)
  }

  @rings[cell] = []
  edit index = @index else panic("no move is under way")
  index.remove(cell)
}
