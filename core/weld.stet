// Joins separate polygons into one sheet.

import ./allowance { allowance_for }
import ./clearance { is_thinner_than, overlap_deeply, stay_close }
import ./draft { Draft, SeedId }
import ./drawing { Drawing }
import ./gathering { gather }
import ./holes { seed_beside_a_new_hole }
import ./mending { is_past_mending, mend }
import ./nearby { Bounds }
import ./polygon { Boxed, Point, after }
import ./sheet { Corner, Ring, Sheet }
import ./trimming { loses_too_much }
import ../family { CellId }

// Each number is a position in the list of seeds.
pub type BadSeed = not_simple(Size) | overlapping(Size, Size) | snap_too_large(Size)

pub BadSeed is Shown {
  fn text(self) -> Text {
    match self {
      :not_simple(seed) => "seed {seed} crosses or touches itself, has no area, or has a coordinate that isn't within 1e150 of 0"
      :overlapping(first, second) => "seeds {first} and {second} overlap"
      :snap_too_large(seed) => "the snap is too large for seed {seed}"
    }
  }
}

// In snaps. Trimming may take six from a tip, and joining another two. README.md promises this.
const max_mismatch = 8.0

// Makes a sheet whose cell n has outline n. Outlines are joined where they come within the snap.
pub fn weld(outlines: [List<Point>], given_snap: F64?) -> Sheet fails BadSeed {
  claim if succeeds {
    every cell: CellId { result.has(cell) == (cell < outlines.size) }
  }

  claim if fails :not_simple(seed) {
    seed < outlines.size
      and (not polygon.is_sound(outlines[seed])
        or (given_snap is none and is_thinner_than(outlines[seed], default_snap(outlines))))
  }

  for seed, outline in outlines {
    if not polygon.has_area(outline) { fail :not_simple(seed) }
    if given_snap is some(given) and Bounds.around(outline).longer_side() <= given {
      fail :snap_too_large(seed)
    }
  }

  // The excess is for points that are exactly a snap apart, but for rounding.
  snap = (given_snap else default_snap(outlines)) * (1.0 + 1e-9)
  drawing = Drawing.new(outlines, snap)

  var draft = Draft.new(outlines, snap / 2.0)
  for seed, outline in outlines {
    // A scribble would be refused after mending too, but that could take minutes.
    if is_past_mending(draft, seed, snap) { fail refusal(seed, outline, is_twisted: true) }
  }

  refuse_deep_overlaps(drawing, 2.0 * snap)
  gather(edit draft, drawing)
  mend(edit draft, drawing)

  var bodies = List<Ring>()
  for seed, outline in outlines { bodies.push(body_of(draft, seed, outline)) }

  var sheet = Sheet.new(), numbers = List<Corner?>()
  for corner, point in draft.points {
    numbers.push(if draft.seeds_at[corner].is_empty() { none } else { sheet.add_corner(point) })
  }

  for seed, body in bodies {
    invariant every cell: CellId { sheet.has(cell) == (cell < seed) }

    ring = body.map(corner => numbers[corner] else panic("a ring's corners are in use"))
    sheet.place(seed, ring) catch misfit {
      match misfit {
        :folded => fail refusal(seed, outlines[seed], is_twisted: true)
        :overlaps(other) => fail overlap_refusal(drawing, draft, other, seed)
        :outside => panic("a new sheet has no frame")
      }
    }
  }

  // This comes late, since mending can also thin a seed whose real fault is an overlap.
  for seed, outline in outlines {
    if loses_too_much(draft, bodies, seed, snap) { fail refusal(seed, outline, is_twisted: false) }
  }

  // Rounding gives a straight line some area, and joining may leave it a triangle.
  if given_snap is none {
    least_width = default_snap(outlines)
    for seed, outline in outlines {
      if is_thinner_than(outline, least_width) { fail :not_simple(seed) }
    }
  }

  // No repair knows of the others, so it's their result that's compared with the drawing.
  for seed, outline in drawing.shapes {
    cell = Boxed.of(sheet.outline(seed))
    if not stay_close(cell, outline, max_mismatch * snap) { fail :snap_too_large(seed) }
  }

  var rim = List<Corner>()
  for corner, number in numbers {
    if number is some(placed) and sheet.is_rim_corner(placed) { rim.push(corner) }
  }

  if seed_beside_a_new_hole(drawing, draft, rim) is some(seed) { fail :snap_too_large(seed) }

  sheet
}

fn default_snap(outlines: [List<Point>]) -> F64 {
  allowance_for(outlines.map(outline => Bounds.around(outline)))
}

// Mending could hide a deep overlap a little at a time, or spread it to innocent seeds.
fn refuse_deep_overlaps(drawing: Drawing, depth: F64) fails BadSeed {
  for seed, others in drawing.near {
    for other in others {
      if other < seed and overlap_deeply(drawing.shapes[seed], drawing.shapes[other], depth) {
        fail :overlapping(other, seed)
      }
    }
  }
}

// A seed's ring, without any thin parts that have closed up.
fn body_of(draft: Draft, seed: SeedId, outline: [Point]) -> Ring fails BadSeed {
  (body, offcuts) = draft.body_and_offcuts(seed)
  if polygon.area(draft.outline(body)) <= 0.0 { fail :snap_too_large(seed) }
  if offcuts.first_where(ring => ring.size > 2) is some(ring) {
    // Pinching a neck leaves a lobe outside the body, and pinching a notch leaves a hole inside it.
    offcut = draft.outline(ring)
    is_hole = polygon.area(offcut) < 0.0
    is_inside = polygon.overlap(draft.outline(body), polygon.counterclockwise(offcut))
    fail refusal(seed, outline, is_twisted: is_hole != is_inside)
  }

  body
}

// Says why a seed couldn't be made into a cell. Tracing can make the sides of a thin part cross, so
// the outline is only blamed for a crossing that left the seed twisted, or for an exact touch.
fn refusal(seed: SeedId, outline: [Point], is_twisted: Bool) -> BadSeed {
  if not polygon.is_sound(outline) and (is_twisted or touches_itself(outline)) {
    :not_simple(seed)
  } else {
    :snap_too_large(seed)
  }
}

// Says why two cells overlap. If their outlines don't, then mending dragged their corners or one
// was too thin to trace, and the snap is too large for the thinnest seed there.
fn overlap_refusal(drawing: Drawing, draft: Draft, first: SeedId, second: SeedId) -> BadSeed {
  Drawing { shapes, snap, .. } = drawing
  is_real = overlap_deeply(shapes[first], shapes[second], snap)
  corners = draft.rings[first] + draft.rings[second]
  dragged = corners.filter(corner => draft.drift(corner) > snap / 2.0)
  involved = dragged.flat_map(corner => copy draft.seeds_at[corner])
    + [first, second].filter(seed => polygon.mean_width(shapes[seed].corners) < snap)
  if not is_real
      and involved.min_by(seed => polygon.mean_width(shapes[seed].corners)) is some(seed) {
    return :snap_too_large(seed)
  }

  :overlapping(first, second)
}

fn touches_itself(outline: [Point]) -> Bool {
  corners = polygon.counterclockwise(copy outline)
  corners.any(point => sides_through(corners, point) > 2)
}

fn sides_through(outline: [Point], point: Point) -> Int {
  var count = 0
  for at, start in outline {
    if polygon.distance_to_segment(point, start, after(outline, at)) == 0.0 { count += 1 }
  }

  count
}
