// An outline with a box around each run of its sides. A question about one place skips the runs
// that are elsewhere, so it stays quick for a cell or a frame that has thousands of sides.

part of polygon

// The sides from `first` up to `end`. A search goes backward through the list of runs, and meets a
// split run just before its first half's runs, and then its second half's. To skip all of those, it
// goes on with the first `rest` runs of the list.
pub data Run { bounds: Bounds, first: Size, end: Size, rest: Size }

pub fn Run.is_one_side(self) -> Bool { @end == @first + 1 }

pub type Boxed {
  pub readonly corners: List<Point>,
  pub readonly bounds: Bounds,
  pub readonly runs: List<Run>,
}
  claim identical(@bounds, Bounds.around(@corners))
  claim are_runs_of(@runs, @corners) and next_side(@runs, @runs.size, @corners) == 0

// The side that a search has got to, when it has `left` runs to go.
spec fn next_side(runs: [Run], left: Int, outline: [Point]) -> Int {
  if 0 < left <= runs.size { runs[left - 1].first } else { outline.size }
}

// Whether each run's box holds its corners, and a search misses no side by entering or skipping it.
spec fn are_runs_of(runs: [Run], outline: [Point]) -> Bool {
  opaque

  every at, run in runs {
    run.end <= outline.size
      and run.rest <= at
      and next_side(runs, run.rest, outline) == run.end
      and (run.rest == at or next_side(runs, at, outline) == run.first)
      and if outline.all(is_in_range) {
        run.bounds.is_proper()
          and every side in run.first..run.end { run.bounds.has(outline[side]) }
      }
  }
}

// A run is split in two if it has more sides than `longest`. The default suits a cell, which is
// boxed afresh for a few searches, and then usually has just one run.
pub fn Boxed.of(take corners: List<Point>, longest: Size = 16) -> Boxed {
  require longest > 0

  bounds = Bounds.around(corners)
  if corners.size <= longest {
    whole = Run { bounds, first: 0, end: corners.size, rest: 0 }
    return Boxed { corners, bounds, runs: [whole] }
  }

  var runs = List<Run>()
  _ = add_runs(edit runs, corners, 0, corners.size, longest)
  Boxed { corners, bounds, runs }
}

// Lists a run after any halves that it has, and returns its box.
fn add_runs(
  edit runs: List<Run>,
  outline: [Point],
  first: Size,
  end: Size,
  longest: Size,
) -> Bounds {
  require first < end <= outline.size and longest > 0
  proved require are_runs_of(runs, outline) and next_side(runs, runs.size, outline) == end
  claim are_runs_of(runs, outline) and next_side(runs, runs.size, outline) == first
  claim runs.size > old runs.size and every at, run in old runs { identical(runs[at], run) }
  claim if outline.all(is_in_range) {
    result.is_proper() and every side in first..end { result.has(outline[side]) }
  }

  decreases end - first

  rest = runs.size
  bounds = if end - first <= longest {
    box_of(outline, first, end)
  } else {
    middle = (first + end) / 2
    second_half = add_runs(edit runs, outline, middle, end, longest)
    add_runs(edit runs, outline, first, middle, longest)
      .including(second_half.low)
      .including(second_half.high)
  }

  runs.push(Run { bounds, first, end, rest })
  bounds
}

fn box_of(outline: [Point], first: Int, end: Int) -> Bounds {
  Bounds.around(outline[first..end]).including(after(outline, end - 1))
}

pub fn Boxed.side(self, at: Size) -> (Point, Point) { (@corners[at], after(@corners, at)) }

// The position of each side whose bounds touch an area, in order.
pub fn Boxed.sides_near(self, area: Bounds) -> List<Size> {
  claim @lists_corners_in(area, near: result, upto: @corners.size)

  var near = List<Size>(), left = @runs.size
  while left > 0 {
    // The search goes through the sides in order, and has missed none before the one that it's at.
    invariant @lists_corners_in(area, near, upto: next_side(@runs, left, @corners))

    left -= 1
    run = @runs[left]
    if not run.bounds.touches(area) {
      left = run.rest
      continue
    }

    if run.rest < left { continue }  // It's split, and its halves come next.
    for at in run.first..run.end {
      invariant @lists_corners_in(area, near, upto: at)

      if run.is_one_side() or Bounds.between(@corners[at], after(@corners, at)).touches(area) {
        near.push(at)
      }
    }
  }

  near
}

spec fn Boxed.lists_corners_in(self, area: Bounds, near: [Size], upto: Int) -> Bool {
  if @corners.all(is_in_range) {
    every at, corner in @corners {
      if at < upto and area.has(corner) { near.has(at) }
    }
  }
}

// Whether a point that isn't on a simple outline is inside it. Like the overlap check that uses
// it, this is exact, which `Frame.encloses` can't be.
pub fn Boxed.encloses(self, point: Point) -> Bool {
  if not @bounds.has(point) { return false }
  ray = Bounds { low: point, high: Point { x: @bounds.high.x, y: point.y } }
  @sides_near(ray).count(at => passes_right_of(@corners[at], after(@corners, at), point)) % 2 == 1
}

// Whether two simple outlines have anything in common besides whole sides and corners.
pub fn Boxed.overlaps(self, other: [Point]) -> Bool {
  var share_a_corner = false
  for i in @sides_near(Bounds.around(other)) {
    (a, b) = @side(i)
    for j, c in other {
      d = after(other, j)
      if segments_cross(a, b, c, d) { return true }
      if a == c {
        if leads_inside(@corners, i, d) or leads_inside(other, j, b) { return true }
        share_a_corner = true
      }
    }
  }

  not share_a_corner and (@encloses(other[0]) or encloses(other, @corners[0]))
}

const batch_size = 32

// Whether any two sides cross or touch, or start at the same place. The fold check asks this of
// each dented cell in every sweep, so it allocates no runs, and just boxes a batch of sides at a
// time.
fn meets_itself(outline: [Point]) -> Bool {
  for batch in 0..outline.size.ceil_div(batch_size) {
    (first, end) = (batch * batch_size, min((batch + 1) * batch_size, outline.size))
    for at in first..end {
      if meets_any(outline, at, at + 1, end) { return true }
    }

    if batch == 0 { continue }  // Most cells have no other, and so need no box.
    box = box_of(outline, first, end)
    for at in 0..first {
      is_near = Bounds.between(outline[at], outline[at + 1]).touches(box)
      if is_near and meets_any(outline, at, first, end) { return true }
    }
  }

  false
}

// Whether one side meets any of those from `first` up to `end`.
inline fn meets_any(outline: [Point], at: Int, first: Int, end: Int) -> Bool {
  (a, b) = (outline[at], after(outline, at))
  for other in first..end {
    if a == outline[other] or segments_cross(a, b, outline[other], after(outline, other)) {
      return true
    }
  }

  false
}
