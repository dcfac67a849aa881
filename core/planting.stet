// Adds a seed to a sheet that already has cells.

import ../family { CellId }
import ./grafting
import ./nearby { Bounds }
import ./patch
import ./polygon { Point, after }
import ./sheet { Sheet }
import ./weld { default_snap, is_deep_in }

// Why a seed wasn't planted. The tissue is as it was.
pub type BadPlanting = not_simple | overlapping(CellId) | outside_frame | too_fine

pub BadPlanting is Shown {
  fn text(self) -> Text {
    match self {
      :not_simple => "the seed crosses or touches itself, has no area, or has a coordinate that isn't within 1e150 of 0"
      :overlapping(cell) => "the seed overlaps cell {cell}"
      :outside_frame => "part of the seed is outside the frame"
      :too_fine => "the seed, or what it touches, has detail that's too fine to tell from rounding"
    }
  }
}

pub fn plant(edit sheet: Sheet, cell: CellId, outline: [Point]) fails BadPlanting {
  require not sheet.has(cell)
  claim if succeeds {
    every other: CellId {
      sheet.has(other) == (other == cell or (old sheet).has(other))
    }
  }

  claim sheet.only_adds_to(old sheet)
  claim if fails { sheet.looks_like(old sheet) }
  claim if fails and not (fails :too_fine) { identical(sheet, old sheet) }
  claim if fails :not_simple { not polygon.is_sound(outline) }
  claim if fails :overlapping(other) { sheet.has(other) }

  if not polygon.has_area(outline) { fail :not_simple }
  bounds = Bounds.around(outline)
  near = sheet.cells_near(bounds.widened(default_snap * bounds.longer_side()))
  var smallest = bounds.longer_side()
  for other in near {
    smallest = min(smallest, Bounds.around(sheet.outline(other)).longer_side())
  }

  snap = default_snap * smallest

  seed = untangled(outline, snap) else fail :not_simple
  for other in near {
    if overlap_deeply(seed, sheet.outline(other), snap) { fail :overlapping(other) }
  }

  // Joining may bring a corner back inside.
  stops = grafting.join(sheet, near, seed, snap)
  if not sheet.is_in_frame(seed) and not sheet.is_in_frame(stops.map(stop => stop.point)) {
    fail :outside_frame
  }

  sheet.recycle_corners_if_due()
  changes = grafting.plan(edit sheet, stops, cell)
  patch.apply(edit sheet, changes) catch _ { fail :too_fine }
}

// Makes an outline simple and counterclockwise. As at the start, it may cross itself by a snap.
fn untangled(outline: [Point], snap: F64) -> List<Point>? {
  if polygon.is_sound(outline) { return polygon.counterclockwise(copy outline) }
  alone = weld.weld([copy outline], snap) catch _ { return none }
  alone.outline(0)
}

// Whether two simple outlines overlap by more than `depth`. The sheet would refuse any overlap, but
// it might blame a cell that the seed only touches.
fn overlap_deeply(seed: [Point], other: [Point], depth: F64) -> Bool {
  polygon.overlap(seed, other)
    and (runs_through(seed, other, depth)
      or runs_through(other, seed, depth)
      or share_an_inside(other, seed, depth))
}

// Whether a corner of one outline is deep in another, or the middle of any piece that the other
// cuts its sides into.
fn runs_through(guest: [Point], host: [Point], depth: F64) -> Bool {
  for at, start in guest {
    end = after(guest, at)
    if is_deep_in(start, host, depth) { return true }
    cuts = ([0.0, 1.0] + crossings(start, end, host)).sorted_by(share => share)
    for i in 1..cuts.size {
      if is_deep_in(start.mix(end, (cuts[i - 1] + cuts[i]) / 2.0), host, depth) { return true }
    }
  }

  false
}

// Where a side crosses the lines of an outline's sides, as shares of its length.
fn crossings(start: Point, end: Point, outline: [Point]) -> List<F64> {
  reach = Bounds.between(start, end)
  var shares = List<F64>()
  for at, a in outline {
    b = after(outline, at)
    if not Bounds.between(a, b).touches(reach) { continue }
    (from, to) = ((b - a).cross(start - a), (b - a).cross(end - a))
    if (from < 0.0) != (to < 0.0) { shares.push(from / (from - to)) }
  }

  shares
}

// Two copies of an outline don't run through each other, so this tries a point inside each side.
fn share_an_inside(one: [Point], other: [Point], depth: F64) -> Bool {
  inset = polygon.mean_width(one) / 4.0
  for at, start in one {
    end = after(one, at)
    point = start.mix(end, 0.5) + (end - start).perpendicular().normalize_or_zero() * inset
    if is_deep_in(point, one, depth) and is_deep_in(point, other, depth) { return true }
  }

  false
}
