// Where a seed is thinner than the snap, its two sides may be joined to each other. That part is
// then trimmed off, unless the user would miss it.

import ./draft { Draft, SeedId }
import ./nearby { Bounds }
import ./polygon { Point, after, mean_width }
import ./sheet { Corner, Ring }

// In snaps. Sides that were traced a snap apart may truly be two apart, which those of a 30° tip
// are at four snaps from its point. The rest allows for error. README.md's limit comes from this.
const max_lost_border = 4.5

// More may be trimmed where nothing borders the seed, as no neighbor is lost there.
const max_lost_whisker = 6.0

// Whether making do with a seed's body would cut off a whisker, or part it from a neighbor. Each of
// its offcuts has to be a single wall.
pub fn loses_too_much(draft: Draft, bodies: [Ring], seed: SeedId, snap: F64) -> Bool {
  body = bodies[seed]
  is_trimmed = body.size < draft.rings[seed].size

  // A seed this slender is far beyond the limit, so it isn't given the benefit of the doubt.
  if mean_width(draft.outline(body)) < snap {
    return is_trimmed or body.any(corner => draft.drift(corner) > snap)
  }

  is_trimmed
    and (loses_a_whisker(draft, bodies, seed, max_lost_whisker * snap)
      or loses_a_neighbor(draft, bodies, seed, max_lost_border * snap))
}

fn loses_a_whisker(draft: Draft, bodies: [Ring], seed: SeedId, limit: F64) -> Bool {
  ring = draft.rings[seed]
  kept = ring.filter(corner => draft.seeds_at[corner].any(other => bodies[other].has(corner)))
  ring.any(corner => kept.all(other => draft.distance(corner, other) > limit))
}

fn loses_a_neighbor(draft: Draft, bodies: [Ring], seed: SeedId, limit: F64) -> Bool {
  (_, offcuts) = draft.body_and_offcuts(seed)
  var borders = Map<SeedId, List<Corner>>()
  for wall in offcuts {
    (a, b) = (wall[0], wall[1])
    owners = [(a, b), (b, a)].filter_map(((start, end)) => owner(draft, bodies, start, end))

    // The neighbors here may have been joined to each other by another route.
    if owners.is_empty() and draft.distance(a, b) > limit { return true }
    for other in owners {
      if other != seed { borders.get_or_insert(other, []).extend(wall) }
    }
  }

  for at, start in bodies[seed] {
    neighbor = owner(draft, bodies, after(bodies[seed], at), start) else continue
    _ = borders.swap_remove(neighbor)
  }

  // A border that only joining has made long isn't a loss.
  borders.any((_, corners) => {
    traced = corners.flat_map(corner => draft.traced_at(corner, [seed]))
    span(draft.outline(corners)) > limit and span(traced) > limit
  })
}

// The seed whose body has this wall.
fn owner(draft: Draft, bodies: [Ring], start: Corner, end: Corner) -> SeedId? {
  draft.seeds_at[start].first_where(seed => {
    bodies[seed].find(start) is some(at) and after(bodies[seed], at) == end
  })
}

fn span(points: [Point]) -> F64 {
  bounds = Bounds.around(points)
  (bounds.high - bounds.low).length()
}
