// Joins separate polygons into one sheet.

part refusing

import ./allowance { allowance_for }
import ./clearance { is_thinner_than, overlap_deeply, stay_close }
import ./draft { Draft, SeedId }
import ./drawing { Drawing }
import ./gathering { gather }
import ./holes { seed_beside_a_new_hole }
import ./mending { is_past_mending, mend }
import ./nearby { Bounds }
import ./polygon { Boxed, Point, after }
import ./sheet { Corner, Ring, Sheet }
import ./trimming { loses_too_much }
import ../family { CellId }

// Points that are exactly a snap apart, but for rounding, are still joined.
const snap_stretch = 1.0 + 1e-9

// Makes a sheet whose cell n has outline n. Outlines are joined where they come within the snap.
//
// The order of the checks decides which refusal a user gets. Each goes through all of the seeds, in
// order, before the next one starts.
pub fn weld(outlines: [List<Point>], given_snap: F64?) -> Sheet fails BadSeed {
  claim if succeeds {
    every cell: CellId { result.has(cell) == (cell < outlines.size) }
  }

  claim if fails :not_simple(seed) {
    seed < outlines.size
      and (not polygon.is_sound(outlines[seed])
        or (given_snap is none and is_thinner_than(outlines[seed], default_snap(outlines))))
  }

  // A seed's own faults come first. Nothing can be measured against a seed that has no area, and a
  // scribble could take minutes to mend, only to be refused then.
  refuse_specks(outlines, given_snap)
  drawing = Drawing.new(outlines, (given_snap else default_snap(outlines)) * snap_stretch)
  var draft = Draft.new(outlines, drawing.snap / 2.0)
  refuse_scribbles(drawing, draft)

  // Mending could hide a deep overlap a little at a time, or spread it to innocent seeds.
  refuse_deep_overlaps(drawing)

  gather(edit draft, drawing)
  mend(edit draft, drawing)

  // These two fail for a seed that can't be a cell by itself, and then for one that doesn't fit.
  bodies = List.filled_by(outlines.size, seed => body_of(drawing, draft, seed))
  (sheet, numbers) = sheet_of(drawing, draft, bodies)

  // Thinness comes after that, as mending can thin a seed whose real fault is an overlap. A sliver
  // that has any of the faults above is refused for that fault.
  refuse_heavy_trimming(drawing, draft, bodies)
  if given_snap is none { refuse_slivers(outlines) }

  // No repair knows of the others, so it's their result that's compared with the drawing. These are
  // last because they can only blame the snap.
  refuse_mismatches(drawing, sheet)
  refuse_new_holes(drawing, draft, rim_of(sheet, numbers))
  sheet
}

fn default_snap(outlines: [List<Point>]) -> F64 {
  allowance_for(outlines.map(outline => Bounds.around(outline)))
}

// A seed's ring, without any thin parts that have closed up. It fails if joining has collapsed the
// seed, or pinched it in two.
fn body_of(drawing: Drawing, draft: Draft, seed: SeedId) -> Ring fails BadSeed {
  (body, offcuts) = draft.body_and_offcuts(seed)
  if polygon.area(draft.outline(body)) <= 0.0 { fail :snap_too_large(seed) }
  if offcuts.first_where(ring => ring.size > 2) is some(ring) {
    // Pinching a neck leaves a lobe outside the body, and pinching a notch leaves a hole inside it.
    offcut = draft.outline(ring)
    is_hole = polygon.area(offcut) < 0.0
    is_inside = polygon.overlap(draft.outline(body), polygon.counterclockwise(offcut))
    fail refusal(seed, drawing.outlines[seed], is_twisted: is_hole != is_inside)
  }

  body
}

// The sheet's number for each of the draft's corners, or none for one that was merged away.
type Numbers = List<Corner?>

// Makes a cell of each body. It fails at the first that's folded, or overlaps an earlier one.
fn sheet_of(drawing: Drawing, draft: Draft, bodies: [Ring]) -> (Sheet, Numbers) fails BadSeed {
  var sheet = Sheet.new(), numbers = Numbers()
  for corner, point in draft.points {
    numbers.push(if draft.seeds_at[corner].is_empty() { none } else { sheet.add_corner(point) })
  }

  for seed, body in bodies {
    invariant every cell: CellId { sheet.has(cell) == (cell < seed) }

    ring = body.map(corner => numbers[corner] else panic("a ring's corners are in use"))
    sheet.place(seed, ring) catch misfit {
      match misfit {
        :folded => fail refusal(seed, drawing.outlines[seed], is_twisted: true)
        :overlaps(other) => fail overlap_refusal(drawing, draft, other, seed)
        :outside => panic("a new sheet has no frame")
      }
    }
  }

  (sheet, numbers)
}

// The draft's corners that have ended up on the sheet's rim, or on a hole's edge.
fn rim_of(sheet: Sheet, numbers: Numbers) -> List<Corner> {
  var rim = List<Corner>()
  for corner, number in numbers {
    if number is some(placed) and sheet.is_rim_corner(placed) { rim.push(corner) }
  }

  rim
}
