// The reasons for refusing seeds at the start. `weld` says which comes first.

part of weld

// Each number is a position in the list of seeds.
pub type BadSeed = not_simple(Size) | overlapping(Size, Size) | snap_too_large(Size)

pub BadSeed is Shown {
  fn text(self) -> Text {
    match self {
      :not_simple(seed) => "seed {seed} crosses or touches itself, has no area, or has a coordinate that isn't within 1e150 of 0"
      :overlapping(first, second) => "seeds {first} and {second} overlap"
      :snap_too_large(seed) => "the snap is too large for seed {seed}"
    }
  }
}

// In snaps. A point of an outline that's this far inside another seed is always found, and so is
// any other point that's 1.5 times as far. README.md promises those two and three snaps.
const max_overlap = 2.0

// In snaps. Trimming may take six from a tip, and joining another two. README.md promises this.
const max_mismatch = 8.0

// Refuses a seed that has no area, or that's no larger than a snap that was given.
fn refuse_specks(outlines: [List<Point>], given_snap: F64?) fails BadSeed {
  for seed, outline in outlines {
    if not polygon.has_area(outline) { fail :not_simple(seed) }
    if given_snap is some(snap) and Bounds.around(outline).longer_side() <= snap {
      fail :snap_too_large(seed)
    }
  }
}

fn refuse_scribbles(drawing: Drawing, draft: Draft) fails BadSeed {
  for seed, outline in drawing.outlines {
    if is_past_mending(draft, seed, drawing.snap) { fail refusal(seed, outline, is_twisted: true) }
  }
}

fn refuse_deep_overlaps(drawing: Drawing) fails BadSeed {
  depth = max_overlap * drawing.snap
  for seed, others in drawing.near {
    for other in others {
      if other < seed and overlap_deeply(drawing.shapes[seed], drawing.shapes[other], depth) {
        fail :overlapping(other, seed)
      }
    }
  }
}

fn refuse_heavy_trimming(drawing: Drawing, draft: Draft, bodies: [Ring]) fails BadSeed {
  for seed, outline in drawing.outlines {
    if loses_too_much(draft, bodies, seed, drawing.snap) {
      fail refusal(seed, outline, is_twisted: false)
    }
  }
}

// Rounding gives a straight line some area, and joining may leave it a triangle.
fn refuse_slivers(outlines: [List<Point>]) fails BadSeed {
  snap = default_snap(outlines)
  for seed, outline in outlines {
    if is_thinner_than(outline, snap) { fail :not_simple(seed) }
  }
}

fn refuse_mismatches(drawing: Drawing, sheet: Sheet) fails BadSeed {
  for seed, shape in drawing.shapes {
    cell = Boxed.of(sheet.outline(seed))
    if not stay_close(cell, shape, max_mismatch * drawing.snap) { fail :snap_too_large(seed) }
  }
}

fn refuse_new_holes(drawing: Drawing, draft: Draft, rim: [Corner]) fails BadSeed {
  if seed_beside_a_new_hole(drawing, draft, rim) is some(seed) { fail :snap_too_large(seed) }
}

// Says why a seed couldn't be made into a cell. Tracing can make the sides of a thin part cross, so
// the outline is only blamed for a crossing that left the seed twisted, or for an exact touch.
fn refusal(seed: SeedId, outline: [Point], is_twisted: Bool) -> BadSeed {
  if not polygon.is_sound(outline) and (is_twisted or touches_itself(outline)) {
    :not_simple(seed)
  } else {
    :snap_too_large(seed)
  }
}

// Says why two cells overlap. If their outlines don't, then mending dragged their corners or one
// was too thin to trace, and the snap is too large for the thinnest seed there.
fn overlap_refusal(drawing: Drawing, draft: Draft, first: SeedId, second: SeedId) -> BadSeed {
  Drawing { shapes, snap, .. } = drawing
  is_real = overlap_deeply(shapes[first], shapes[second], snap)
  corners = draft.rings[first] + draft.rings[second]
  dragged = corners.filter(corner => draft.drift(corner) > snap / 2.0)
  involved = dragged.flat_map(corner => copy draft.seeds_at[corner])
    + [first, second].filter(seed => polygon.mean_width(shapes[seed].corners) < snap)
  if not is_real
      and involved.min_by(seed => polygon.mean_width(shapes[seed].corners)) is some(seed) {
    return :snap_too_large(seed)
  }

  :overlapping(first, second)
}

fn touches_itself(outline: [Point]) -> Bool {
  corners = polygon.counterclockwise(copy outline)
  corners.any(point => sides_through(corners, point) > 2)
}

fn sides_through(outline: [Point], point: Point) -> Int {
  var count = 0
  for at, start in outline {
    if polygon.distance_to_segment(point, start, after(outline, at)) == 0.0 { count += 1 }
  }

  count
}
