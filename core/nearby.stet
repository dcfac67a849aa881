// Finds the outlines near a place, however much they differ in size.

import vectors { vec2 }
import ./polygon { Point }

// An upright rectangle, including its edges.
pub data Bounds { low: Point, high: Point }

pub fn Bounds.around(points: [Point]) -> Bounds {
  var low = points[0], high = points[0]
  for point in points { (low, high) = (low.min(point), high.max(point)) }
  Bounds { low, high }
}

pub fn Bounds.longer_side(self) -> F64 { (@high - @low).max_abs_component() }

pub fn Bounds.widened(self, margin: F64) -> Bounds {
  Bounds { low: @low - vec2(margin, margin), high: @high + vec2(margin, margin) }
}

pub fn Bounds.touches(self, other: Bounds) -> Bool {
  @low.x <= other.high.x
    and other.low.x <= @high.x
    and @low.y <= other.high.y
    and other.low.y <= @high.y
}

pub fn Bounds.has(self, point: Point) -> Bool {
  @low.x <= point.x <= @high.x and @low.y <= point.y <= @high.y
}

// Each id is filed with some room to spare, so that a small move costs nothing. There's a grid for
// each power of two, and an id goes in the finest one whose squares are larger than its room.
pub type Index { rooms: List<Bounds?>, grids: Map<Int, Grid> }

// An id is listed in the one square that has the low corner of its room.
type Grid { side: F64, squares: Map<(Int, Int), List<Size>> }

pub fn Index.new() -> Index { Index { rooms: [], grids: Map() } }

// Adds an id, or says where it is now.
pub fn Index.put(edit self, id: Size, bounds: Bounds) {
  if id >= @rooms.size { @rooms.grow_to(id + 1, none) }
  size = bounds.longer_side()
  if @rooms[id] is some(kept) {
    if kept.has(bounds.low) and kept.has(bounds.high) and kept.longer_side() < 2.0 * size { return }
    @remove(id)
  }

  room = bounds.widened(size / 8.0)
  level = level_of(room)
  edit grid = @grids.get_or_insert(level, Grid { side: F64(1).ldexp(level), squares: Map() })
  square = grid.square_at(room.low)
  grid.squares.get_or_insert(square, []).push(id)
  @rooms[id] = room
}

pub fn Index.remove(edit self, id: Size) {
  room = @rooms[id].take() else panic("only an id that was put is removed")
  edit grid = @grids.get(level_of(room)) else panic("every room has a grid")
  square = grid.square_at(room.low)
  edit ids = grid.squares.get(square) else panic("every room has a square")
  ids.retain(other => other != id)
  if ids.is_empty() { _ = grid.squares.swap_remove(square) }
}

// Every id whose bounds touch these, and perhaps some that nearly do.
pub fn Index.near(self, bounds: Bounds) -> List<Size> {
  var found = List<Size>()
  for _, grid in @grids { grid.collect(bounds, edit found) }
  found.retain(id => @rooms[id] is some(room) and room.touches(bounds))
  found
}

fn level_of(room: Bounds) -> Int { room.longer_side().frexp().1 }

fn Grid.square_at(self, point: Point) -> (Int, Int) {
  // No room is this many of its own widths from the origin, as a float has only 53 bits.
  edge = 1 << 60
  (
    (point.x / @side).floor().to_int_clamped(-edge, edge),
    (point.y / @side).floor().to_int_clamped(-edge, edge),
  )
}

fn Grid.collect(self, bounds: Bounds, edit found: List<Size>) {
  (low, high) = (@square_at(bounds.low), @square_at(bounds.high))
  (left, bottom) = (low.0 - 1, low.1 - 1)  // A room reaches into the squares after its own.
  if F64(high.0 - left) * F64(high.1 - bottom) > F64(@squares.size) {
    for _, ids in @squares { found.extend(ids) }
    return
  }

  for x in left..=high.0 {
    for y in bottom..=high.1 {
      if @squares.get((x, y)) is some(ids) { found.extend(ids) }
    }
  }
}
