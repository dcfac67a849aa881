// Merges the corners that were traced close together.

import ./draft { Draft }
import ./drawing { Drawing }
import ./nearby { Bounds }
import ./sheet { Corner }

// The closest go first, so the order of the seeds hardly matters. No group grows wider than the
// snap, or a finely drawn curve would run together into one point.
pub fn gather(edit draft: Draft, drawing: Drawing) {
  var became = List.filled_by(draft.points.size, corner => corner)
  for (first, second) in close_pairs(draft, drawing) {
    var a = first, b = second
    while became[a] != a { a = became[a] }
    while became[b] != b { b = became[b] }
    if a != b and not would_pinch(draft, a, b) and were_traced_close(draft, a, b, drawing.snap) {
      merged = draft.merge(a, b)
      became[a] = merged
      became[b] = merged
    }
  }
}

fn close_pairs(draft: Draft, drawing: Drawing) -> List<(Corner, Corner)> {
  snap = drawing.snap
  var pairs = List<(Corner, Corner)>()
  for seed, ring in draft.rings {
    bounds = Bounds.around(draft.outline(ring)).widened(2.0 * snap)
    by_x = ring.sorted_by(corner => draft.points[corner].x)
    for other in drawing.near[seed] {
      if other > seed { continue }
      for a in draft.rings[other] {
        point = draft.points[a]
        if not bounds.has(point) { continue }
        for b in by_x[by_x.partition_point(corner => point.x - draft.points[corner].x > snap)..] {
          if draft.points[b].x - point.x > snap { break }
          if a < b and draft.distance(a, b) <= snap { pairs.push((a, b)) }
        }
      }
    }
  }

  // Distances sort as their bits do, and this is the faster sort.
  pairs.sort_by_int(((a, b)) => Int(draft.distance(a, b).bits()))
  pairs
}

// Whether some seed has both corners, with no wall between them.
fn would_pinch(draft: Draft, a: Corner, b: Corner) -> Bool {
  draft.seeds_at[a].any(seed => {
    draft.seeds_at[b].has(seed) and not (draft.has_wall(seed, a, b) or draft.has_wall(seed, b, a))
  })
}

fn were_traced_close(draft: Draft, a: Corner, b: Corner, snap: F64) -> Bool {
  others = draft.all_traced_at(b)
  draft.all_traced_at(a).all(point => others.all(other => (point - other).length() <= snap))
}
