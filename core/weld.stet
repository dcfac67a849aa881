// Joins separate polygons into one sheet.

import ./nearby { Bounds, Index }
import ./polygon { Point, after }
import ./sheet { Corner, Ring, Sheet, without_repeats }
import ../family { CellId }

// Each number is a position in the list of seeds.
pub type BadSeed = not_simple(Size) | overlapping(Size, Size) | snap_too_large(Size)

pub BadSeed is Shown {
  fn text(self) -> Text {
    match self {
      :not_simple(seed) => "seed {seed} crosses or touches itself, has no area, or has a coordinate that isn't within 1e150 of 0"
      :overlapping(first, second) => "seeds {first} and {second} overlap"
      :snap_too_large(seed) => "the snap is too large for seed {seed}"
    }
  }
}

// As a share of the smallest outline's size. It's enough to hide the rounding in sines and cosines.
const default_snap = 1e-6

// Makes a sheet whose cell n has outline n. Points no farther apart than `snap` count as the same.
pub fn weld(outlines: [List<Point>], snap: F64?) -> Sheet fails BadSeed {
  claim if succeeds {
    every cell: CellId { result.has(cell) == (cell < outlines.size) }
  }

  claim if fails :not_simple(seed) { seed < outlines.size and not is_sound(outlines[seed]) }

  var index = Index.new(), smallest = F64.infinity()
  for seed, outline in outlines {
    if not has_area(outline) { fail :not_simple(seed) }

    bounds = Bounds.around(outline)
    index.put(seed, bounds)
    smallest = min(smallest, bounds.longer_side())
  }

  reach = snap else (smallest * default_snap)
  near = outlines.map(outline => index.near(Bounds.around(outline).widened(2.0 * reach)))

  var sheet = Sheet.new(), rings = List<Ring>()
  for seed, outline in outlines {
    known = near[seed].filter(other => other < seed).flat_map(other => copy rings[other])
    rings.push(trace_ring(edit sheet, outline, known, reach))
  }

  for seed, ring in rings {
    invariant every cell: CellId { sheet.has(cell) == (cell < seed) }

    others = Set.of(near[seed].flat_map(other => copy rings[other])).difference(Set.of(ring)).keys()
    sheet.place(seed, with_junctions(ring, others, sheet.points, reach)) catch misfit {
      match misfit {
        :folded if is_sound(outlines[seed]) => fail :snap_too_large(seed)
        :folded => fail :not_simple(seed)
        :overlaps(other) => fail :overlapping(other, seed)
      }
    }
  }

  sheet
}

// Whether an outline, just as it was given, goes around some area without meeting itself.
fn is_sound(outline: [Point]) -> Bool {
  has_area(outline) and polygon.is_simple(counterclockwise(copy outline))
}

fn has_area(outline: [Point]) -> Bool {
  outline.all(polygon.is_in_range) and polygon.area(outline).abs() >= F64.smallest_normal()
}

// Also drops each point that's the same as the one before it.
fn counterclockwise(take outline: List<Point>) -> List<Point> {
  outline.dedup()
  if outline.first() == outline.last() { _ = outline.pop() }
  if polygon.area(outline) < 0.0 { outline.reverse() }
  outline
}

// Turns an outline into a counterclockwise ring, using the `known` corners where it can.
fn trace_ring(edit sheet: Sheet, outline: [Point], take known: List<Corner>, reach: F64) -> Ring {
  var ring = Ring()
  for point in outline {
    if known.find_where(corner => (sheet.points[corner] - point).length() <= reach) is some(at) {
      ring.push(known[at])
    } else {
      corner = sheet.add_corner(point)
      known.push(corner)
      ring.push(corner)
    }
  }

  ring = without_repeats(ring)
  if polygon.area(outline) < 0.0 { ring.reverse() }
  ring
}

// Adds to a ring the corners of other cells that lie along its sides, as they do in a brick wall.
fn with_junctions(ring: [Corner], others: [Corner], points: [Point], reach: F64) -> Ring {
  var joined = Ring()
  for at, corner in ring {
    (start, end) = (points[corner], points[after(ring, at)])
    along = others.filter(other => is_beside(points[other], start, end, reach))
    joined.push(corner)
    joined.extend(along.sorted_by(other => (points[other] - start).dot(end - start)))
  }

  joined
}

fn is_beside(point: Point, start: Point, end: Point, reach: F64) -> Bool {
  (side, offset) = (end - start, point - start)
  0.0 < offset.dot(side) < side.length_squared()
    and side.cross(offset).abs() <= reach * side.length()
}
