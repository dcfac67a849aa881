// Adds a seed to a sheet that already has cells.

import ../family { CellId }
import ./allowance { allowance_for }
import ./clearance { is_thinner_than, overlap_deeply }
import ./grafting
import ./nearby { Bounds }
import ./patch
import ./polygon { Boxed, Point }
import ./sheet { Sheet }
import ./weld

// Why a seed wasn't planted. The tissue is as it was.
pub type BadPlanting = not_simple | overlapping(CellId) | outside_frame | too_fine

pub BadPlanting is Shown {
  fn text(self) -> Text {
    match self {
      :not_simple => "the seed crosses or touches itself, has no area, or has a coordinate that isn't within 1e150 of 0"
      :overlapping(cell) => "the seed overlaps cell {cell}"
      :outside_frame => "part of the seed is outside the frame"
      :too_fine => "the seed, or what it touches, has detail that's too fine to tell from rounding"
    }
  }
}

pub fn plant(edit sheet: Sheet, cell: CellId, outline: [Point]) fails BadPlanting {
  require not sheet.has(cell)
  claim if succeeds {
    every other: CellId {
      sheet.has(other) == (other == cell or (old sheet).has(other))
    }
  }

  claim sheet.only_adds_to(old sheet)
  claim if fails { sheet.looks_like(old sheet) }
  claim if fails and not (fails :too_fine) { identical(sheet, old sheet) }
  claim if fails :not_simple { not polygon.is_sound(outline) }
  claim if fails :overlapping(other) { sheet.has(other) }

  if not polygon.has_area(outline) { fail :not_simple }
  bounds = Bounds.around(outline)
  near = sheet.cells_near(bounds.widened(allowance_for([bounds])))
  allowance = allowance_for(near.map(other => Bounds.around(sheet.outline(other))) + [bounds])
  seed = untangled(outline, allowance) else fail :not_simple

  // The sheet would refuse any overlap, but it might blame a cell that the seed only touches.
  boxed = Boxed.of(seed)
  for other in near {
    host = sheet.outline(other)
    if boxed.overlaps(host) and overlap_deeply(boxed, Boxed.of(host), allowance) {
      fail :overlapping(other)
    }
  }

  // Joining may bring a corner back inside.
  stops = grafting.join(sheet, near, seed, allowance)
  if not sheet.is_in_frame(seed) and not sheet.is_in_frame(stops.map(stop => stop.point)) {
    fail :outside_frame
  }

  if is_thinner_than(outline, allowance) { fail :too_fine }

  sheet.recycle_corners_if_due()
  changes = grafting.plan(edit sheet, stops, cell)
  patch.apply(edit sheet, changes) catch _ { fail :too_fine }
}

// Makes an outline simple and counterclockwise. It may cross itself by the allowance, as it may
// by the snap at the start.
fn untangled(outline: [Point], allowance: F64) -> List<Point>? {
  if polygon.is_sound(outline) { return polygon.counterclockwise(copy outline) }
  alone = weld.weld([copy outline], allowance) catch _ { return none }
  alone.outline(0)
}
