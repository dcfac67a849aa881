// Finds the outlines near a place, however much they differ in size.

import vectors { vec2 }
import ./polygon { Point, is_in_range }

// An upright rectangle, including its edges.
pub data Bounds { low: Point, high: Point }

pub fn Bounds.around(points: [Point]) -> Bounds {
  claim if points.all(is_in_range) {
    result.is_proper() and every point in points { result.has(point) }
  }

  var low = points[0], high = points[0]
  for point in points { (low, high) = (low.min(point), high.max(point)) }
  Bounds { low, high }
}

pub fn Bounds.between(a: Point, b: Point) -> Bounds { Bounds { low: a.min(b), high: a.max(b) } }

pub spec fn Bounds.is_proper(self) -> Bool {
  is_in_range(@low) and is_in_range(@high) and @low.x <= @high.x and @low.y <= @high.y
}

pub fn Bounds.longer_side(self) -> F64 { (@high - @low).max_abs_component() }

// The size of its largest coordinate, which says how coarse floats are here.
pub fn Bounds.farthest(self) -> F64 { max(@low.max_abs_component(), @high.max_abs_component()) }

pub fn Bounds.widened(self, margin: F64) -> Bounds {
  Bounds { low: @low - vec2(margin, margin), high: @high + vec2(margin, margin) }
}

pub fn Bounds.including(self, point: Point) -> Bounds {
  Bounds { low: @low.min(point), high: @high.max(point) }
}

pub fn Bounds.touches(self, other: Bounds) -> Bool {
  @low.x <= other.high.x
    and other.low.x <= @high.x
    and @low.y <= other.high.y
    and other.low.y <= @high.y
}

pub fn Bounds.has(self, point: Point) -> Bool {
  @low.x <= point.x <= @high.x and @low.y <= point.y <= @high.y
}

// Each id is filed with some room to spare, so that a small move costs nothing. There's a grid for
// each power of two, and an id goes in the finest one whose squares are larger than its room.
pub type Index { rooms: List<Bounds?>, grids: Map<Int, Grid> }
  claim every id, kept in @rooms {
    if kept is some(room) {
      @grids.get(level_of(room)) is some(grid) and grid.lists(id, room)
    }
  }

// An id is listed in the one square that has the low corner of its room.
type Grid { width: SquareWidth, squares: Map<(Int, Int), List<Size>> }

type SquareWidth = F64 where it > 0.0 and it.is_finite()

spec fn Grid.lists(self, id: Size, room: Bounds) -> Bool {
  fits(room, @width) and @squares.get(square_at(room.low, @width)) is some(ids) and ids.has(id)
}

pub spec fn Index.room(self, id: Size) -> Bounds? {
  if id < @rooms.size { @rooms[id] } else { none }
}

// Whether an id is filed so that any search that touches these bounds will find it.
pub spec fn Index.covers(self, id: Size, bounds: Bounds) -> Bool {
  @room(id) is some(room) and room.has(bounds.low) and room.has(bounds.high)
}

pub fn Index.new() -> Index { Index { rooms: [], grids: Map() } }

// Adds an id, or says where it is now.
pub fn Index.put(edit self, id: Size, bounds: Bounds) {
  claim if bounds.is_proper() { @covers(id, bounds) }
  claim every other: Size {
    other == id or identical(@room(other), (old self).room(other))
  }

  if id >= @rooms.size { @rooms.grow_to(id + 1, none) }
  size = bounds.longer_side()
  if @rooms[id] is some(kept) {
    if kept.has(bounds.low) and kept.has(bounds.high) and kept.longer_side() < 2.0 * size { return }
    @remove(id)
  }

  room = bounds.widened(size / 8.0)
  level = level_of(room)
  edit grid = @grids.get_or_insert(level, Grid { width: F64(1).ldexp(level), squares: Map() })

  // The prover can't follow `frexp` and `ldexp`, and `near` would miss a room that didn't fit.
  if not fits(room, grid.width) { panic("a room is smaller than the squares of its grid") }
  square = square_at(room.low, grid.width)
  grid.squares.get_or_insert(square, []).push(id)
  @rooms[id] = room
}

pub fn Index.remove(edit self, id: Size) {
  claim @room(id) is none and @rooms.size == old @rooms.size
  claim every other: Size {
    other == id or identical(@room(other), (old self).room(other))
  }

  room = @rooms[id].take() else panic("only an id that was put is removed")
  edit grid = @grids.get(level_of(room)) else panic("every room has a grid")
  square = square_at(room.low, grid.width)
  edit ids = grid.squares.get(square) else panic("every room has a square")
  ids.retain(other => other != id)
  if ids.is_empty() { _ = grid.squares.swap_remove(square) }
}

// Every id whose bounds touch these, and perhaps some that nearly do.
pub fn Index.near(self, bounds: Bounds) -> List<Size> {
  claim every id, kept in @rooms {
    if kept is some(room) and room.touches(bounds) { result.has(id) }
  }

  var found = List<Size>()
  for _, grid in @grids {
    invariant every id, kept in @rooms {
      if kept is some(room) and room.touches(bounds) and not _rest.has(level_of(room)) {
        found.has(id)
      }
    }

    grid.collect(bounds, edit found)
  }

  found.retain(id => @rooms[id] is some(room) and room.touches(bounds))
  found
}

fn level_of(room: Bounds) -> Int { room.longer_side().frexp().1 }

fn square_at(point: Point, width: SquareWidth) -> (Int, Int) {
  (line_at(point.x, width), line_at(point.y, width))
}

// No room is this many of its own widths from the origin, as a float has only 53 bits.
const edge = 1 << 60

// The column or row that a coordinate is in.
fn line_at(coordinate: F64, width: SquareWidth) -> Int {
  (coordinate / width).floor().to_int_clamped(-edge, edge)
}

proof fn lines_are_in_order(low: F64, high: F64, width: SquareWidth) {
  claim if low <= high { line_at(low, width) <= line_at(high, width) }

  prove if low <= high { low / width <= high / width }
  prove if low <= high { (low / width).floor() <= (high / width).floor() }

  clamping_keeps_order((low / width).floor(), (high / width).floor())
}

proof fn clamping_keeps_order(low: F64, high: F64) {
  claim if low <= high {
    low.to_int_clamped(-edge, edge) <= high.to_int_clamped(-edge, edge)
  }
}

// Whether a room reaches no further than the squares that come just after its own.
fn fits(room: Bounds, width: SquareWidth) -> Bool {
  (low, high) = (square_at(room.low, width), square_at(room.high, width))
  high.0 <= low.0 + 1 and high.1 <= low.1 + 1
}

fn Grid.collect(self, bounds: Bounds, edit found: List<Size>) {
  claim every id in old found { found.has(id) }
  claim every id: Size {
    every room: Bounds {
      if @lists(id, room) and room.touches(bounds) { found.has(id) }
    }
  } by {
    lines_are_in_order(room.low.x, bounds.high.x, @width)
    lines_are_in_order(room.low.y, bounds.high.y, @width)
    lines_are_in_order(bounds.low.x, room.high.x, @width)
    lines_are_in_order(bounds.low.y, room.high.y, @width)
  }

  (low, high) = (square_at(bounds.low, @width), square_at(bounds.high, @width))

  // A room reaches into the next squares.
  @collect_between((low.0 - 1, low.1 - 1), high, edit found)
}

// Adds the ids in a block of squares, and perhaps others.
fn Grid.collect_between(self, low: (Int, Int), high: (Int, Int), edit found: List<Size>) {
  claim every id in old found { found.has(id) }
  claim every square, ids in @squares {
    if low.0 <= square.0 <= high.0 and low.1 <= square.1 <= high.1 {
      every id in ids { found.has(id) }
    }
  }

  if F64(high.0 - low.0) * F64(high.1 - low.1) > F64(@squares.size) {
    for _, ids in @squares { found.extend(ids) }
    return
  }

  for x in low.0..high.0 + 1 {
    for y in low.1..high.1 + 1 {
      if @squares.get((x, y)) is some(ids) { found.extend(ids) }
    }
  }
}
