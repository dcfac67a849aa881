// Finds the holes between joined seeds, and tells one that was drawn from one that joining opened.

import ./clearance { has_gap }
import ./draft { Draft, SeedId }
import ./drawing { Drawing }
import ./polygon { Boxed, mean_width }
import ./sheet { Corner, Ring }

// A gap is measured by a circle, but a triangle can be a snap wide and have no room for one that
// is. So a small hole needs less. This is three quarters of the largest circle in a triangle.
const least_gap_per_width = 1.5

// The first seed that's beside a hole where the seeds left no gap as wide as the snap. `rim` has
// every corner of the rim, and of the holes' edges.
pub fn seed_beside_a_new_hole(drawing: Drawing, draft: Draft, rim: [Corner]) -> SeedId? {
  for edge in holes_of(draft, rim) {
    // An edge that has hardly moved can't have made the hole, however narrow that is.
    hole = Boxed.of(draft.outline(edge).reversed())
    width = mean_width(hole.corners)
    if edge.all(corner => draft.drift(corner) <= min(width, drawing.snap) / 4.0) { continue }

    gap = min(drawing.snap, least_gap_per_width * width)
    around = Set.of(edge.flat_map(corner => copy draft.seeds_at[corner])).keys()
    if not around.any(seed => has_gap(hole, drawing.shapes, seed, drawing.near[seed], gap)) {
      return around.min()
    }
  }

  none
}

// The clockwise edge of each hole that has any of these corners.
fn holes_of(draft: Draft, corners: [Corner]) -> List<Ring> {
  draft.unpaired_loops(corners, :right).filter(ring => polygon.area(draft.outline(ring)) < 0.0)
}
