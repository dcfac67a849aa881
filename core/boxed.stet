// An outline with a box around each run of its sides. A question about one place skips the other
// runs, so a cell with thousands of neighbors needn't try all of its sides against each of them.

part of polygon

const run_length = 32

pub type Boxed {
  pub readonly corners: List<Point>,
  pub readonly bounds: Bounds,
  boxes: List<Bounds>,  // by run
}
  claim identical(@bounds, Bounds.around(@corners))
  claim @boxes.size == @corners.size.ceil_div(run_length)
  claim if @corners.all(is_in_range) {
    every at, corner in @corners { @boxes[at / run_length].has(corner) }
  }

pub fn Boxed.of(take corners: List<Point>) -> Boxed {
  boxes = List.filled_by(corners.size.ceil_div(run_length), run => box_of(corners, run))
  Boxed { bounds: Bounds.around(corners), corners, boxes }
}

// The positions of a run's first side, and of the one past its last.
fn ends_of(outline: [Point], run: Int) -> (Size, Size) {
  (run * run_length, min((run + 1) * run_length, outline.size))
}

fn box_of(outline: [Point], run: Int) -> Bounds {
  (first, end) = ends_of(outline, run)
  Bounds.around(outline[first..end]).including(after(outline, end - 1))
}

pub fn Boxed.side(self, at: Size) -> (Point, Point) { (@corners[at], after(@corners, at)) }

// The position of each side whose bounds touch an area, in order.
pub fn Boxed.sides_near(self, area: Bounds) -> List<Size> {
  claim @lists_corners_in(area, near: result, upto: @corners.size)

  var near = List<Size>()
  for run, box in @boxes {
    if not box.touches(area) { continue }
    (first, end) = ends_of(@corners, run)
    for at in first..end {
      invariant @lists_corners_in(area, near, upto: at)

      if Bounds.between(@corners[at], after(@corners, at)).touches(area) { near.push(at) }
    }
  }

  near
}

spec fn Boxed.lists_corners_in(self, area: Bounds, near: [Size], upto: Int) -> Bool {
  if @corners.all(is_in_range) {
    every at, corner in @corners {
      if at < upto and area.has(corner) { near.has(at) }
    }
  }
}

// Whether a point that isn't on a simple outline is inside it.
pub fn Boxed.encloses(self, point: Point) -> Bool {
  if not @bounds.has(point) { return false }
  ray = Bounds { low: point, high: Point { x: @bounds.high.x, y: point.y } }
  @sides_near(ray).count(at => passes_right_of(@corners[at], after(@corners, at), point)) % 2 == 1
}

// Whether two simple outlines have anything in common besides whole sides and corners.
pub fn Boxed.overlaps(self, other: [Point]) -> Bool {
  var share_a_corner = false
  for i in @sides_near(Bounds.around(other)) {
    (a, b) = @side(i)
    for j, c in other {
      d = after(other, j)
      if segments_cross(a, b, c, d) { return true }
      if a == c {
        if leads_inside(@corners, i, d) or leads_inside(other, j, b) { return true }
        share_a_corner = true
      }
    }
  }

  not share_a_corner and (@encloses(other[0]) or encloses(other, @corners[0]))
}

// Whether any two sides cross or touch, or start at the same place.
fn meets_itself(outline: [Point]) -> Bool {
  for run in 0..outline.size.ceil_div(run_length) {
    (first, end) = ends_of(outline, run)
    for at in first..end {
      if meets_any(outline, at, at + 1, end) { return true }
    }

    if run == 0 { continue }  // Most cells have no other, and so need no box.
    box = box_of(outline, run)
    for at in 0..first {
      is_near = Bounds.between(outline[at], outline[at + 1]).touches(box)
      if is_near and meets_any(outline, at, first, end) { return true }
    }
  }

  false
}

// Whether one side meets any of those from `first` up to `end`.
inline fn meets_any(outline: [Point], at: Int, first: Int, end: Int) -> Bool {
  (a, b) = (outline[at], after(outline, at))
  for other in first..end {
    if a == outline[other] or segments_cross(a, b, outline[other], after(outline, other)) {
      return true
    }
  }

  false
}
