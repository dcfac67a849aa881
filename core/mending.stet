// Mends the flaws that are left once close corners have been merged.
//
// Every repair joins a corner to a wall, for all of the seeds there at once, so they always agree.
// It either removes a corner or replaces a wall with two shorter ones, so mending comes to an end.

import ./draft { Draft, Hand, SeedId }
import ./drawing { Drawing, search_range }
import ./nearby { Bounds }
import ./polygon { after, before, distance_to_segment, mean_width, segments_cross }
import ./sheet { Corner, Ring }

// In the order that they're mended, since mending one kind removes most of the later ones.
type Flaw = crack | crossing | sliver | contested_wall

pub fn mend(edit draft: Draft, drawing: Drawing) {
  var suspects = Flaw.all.map(_ => List.filled_by(draft.rings.size, seed => Size(seed)))
  while suspects.find_where(seeds => not seeds.is_empty()) is some(at) {
    seeds = Set.of(replace(edit suspects[at], [])).keys()
    joined = match Flaw.all[at] {
      :crack => close_cracks(edit draft, seeds, drawing)
      :crossing => undo_crossings(edit draft, seeds, drawing)
      :sliver => shrink_slivers(edit draft, seeds, drawing.snap)
      :contested_wall => collapse_contested_walls(edit draft, seeds)
    }

    changed = Set.of(joined.flat_map(corner => copy draft.seeds_at[corner])).keys()
    affected = Set.of(changed.flat_map(seed => copy drawing.near[seed])).keys()
    for edit waiting in suspects { waiting.extend(affected) }
  }
}

// A corner, and a wall that it might be joined to.
data Joint { corner: Corner, start: Corner, end: Corner }

fn Joint.gap(self, draft: Draft) -> F64 {
  distance_to_segment(draft.points[@corner], draft.points[@start], draft.points[@end])
}

// Whether the corner is partway along the wall, and not off one of its ends.
fn Joint.is_partway(self, draft: Draft) -> Bool {
  max(draft.distance(@corner, @start), draft.distance(@corner, @end)) < draft.distance(@start, @end)
}

// Whether unpaired walls go along the joint's wall, and then turn back to its corner.
fn Joint.doubles_back(self, draft: Draft) -> Bool {
  @is_partway(draft)
    and (draft.unpaired_ends(@end).has(@corner) or draft.unpaired_ends(@corner).has(@start))
}

fn Joint.nearer_end(self, draft: Draft) -> Corner {
  if draft.distance(@corner, @start) < draft.distance(@corner, @end) { @start } else { @end }
}

// Returns the corner where they now meet.
fn join(edit draft: Draft, joint: Joint) -> Corner {
  if not joint.is_partway(draft) { return draft.merge(joint.corner, joint.nearer_end(draft)) }
  draft.bend(joint.start, joint.end, joint.corner)
  joint.corner
}

// Joins corners to the walls that they were traced beside. Both have to be open, so that a corner
// isn't pulled through a thin part of a cell, to a wall that already fits.
fn close_cracks(edit draft: Draft, seeds: [SeedId], drawing: Drawing) -> List<Corner> {
  snap = drawing.snap
  var open_corners = Map<SeedId, List<Corner>>(), cracks = List<(Joint, SeedId)>()
  for seed in seeds {
    if open_corners_of(draft, seed).is_empty() { continue }
    bounds = Bounds.around(draft.outline(draft.rings[seed])).widened(search_range * snap)
    var nearby = Set<Corner>()
    for other in drawing.near[seed] {
      for corner in open_corners.get_or_insert_by(other, () => open_corners_of(draft, other)) {
        if other != seed and bounds.has(draft.points[corner]) { nearby.add(corner) }
      }
    }

    for corner in nearby {
      if find_crack(draft, corner, seed, snap) is some(joint) { cracks.push((joint, seed)) }
    }
  }

  var joined = List<Corner>()
  for (crack, seed) in cracks.sorted_by(((joint, _)) => joint.gap(draft)) {
    // Closing a narrower crack may have closed this one, or changed its wall.
    joint = find_crack(draft, crack.corner, seed, snap) else continue
    joined.push(join(edit draft, joint))
  }

  joined
}

fn open_corners_of(draft: Draft, seed: SeedId) -> List<Corner> {
  var corners = List<Corner>()
  for at, start in draft.rings[seed] {
    end = after(draft.rings[seed], at)
    if draft.is_open(seed, start, end) { corners.extend([start, end]) }
  }

  corners.dedup()
  corners
}

// The nearest of a seed's walls that has a crack between it and a corner.
fn find_crack(draft: Draft, corner: Corner, seed: SeedId, snap: F64) -> Joint? {
  var joints = List<Joint>()
  for at, start in draft.rings[seed] {
    joint = Joint { corner, start, end: after(draft.rings[seed], at) }
    if joint.gap(draft) <= search_range * snap { joints.push_unique(joint) }
  }

  joints.sort_by(joint => joint.gap(draft))
  joints.first_where(joint => is_crack(draft, joint, seed, snap))
}

fn is_crack(draft: Draft, joint: Joint, seed: SeedId, snap: F64) -> Bool {
  Joint { corner, start, end } = joint
  if corner == start or corner == end or not draft.is_open(seed, start, end) { return false }

  // A corner on this seed's own rim may be near its other walls, with no crack between them.
  if draft.is_open_at(seed, corner) and not joint.doubles_back(draft) { return false }

  var others = draft.seeds_at[corner].filter(other => other != seed)
  others.retain(other => draft.is_open_at(other, corner))
  if not joint.is_partway(draft) {
    // A seed that already meets this one at the wall's end is just carrying on along the rim.
    others.retain(other => not draft.seeds_at[joint.nearer_end(draft)].has(other))
  }

  draft.traced_gap(draft.traced_at(corner, others), seed, start, end) <= snap
}

// A wall as one of the seeds beside it has it.
data HalfWall { seed: SeedId, start: Corner, end: Corner }

// Where two walls cross slightly, joins an end of one to the other. A deep crossing is left alone.
fn undo_crossings(edit draft: Draft, seeds: [SeedId], drawing: Drawing) -> List<Corner> {
  var found = seeds.flat_map(seed => crossings(draft, seed, drawing.near[seed]))
  found.sort_by(((one, other)) => ways_to_uncross(draft, one, other)[0].0.gap(draft))

  var joined = List<Corner>()
  for (one, other) in found {
    if not [one, other].all(wall => draft.has_wall(wall.seed, wall.start, wall.end)) { continue }
    if slight_repair(draft, one, other, drawing.snap) is some(joint) {
      joined.push(join(edit draft, joint))
    }
  }

  joined
}

// In snaps. README.md only promises to accept seeds that are at least this wide.
const promised_width = 5.0

// A scribble's crossings grow with the square of its corners, so a long one is far past this.
const max_crossings_per_corner = 10

// Whether a seed has two walls that cross too deeply to be mended, or is just a small, dense knot.
pub fn is_past_mending(draft: Draft, seed: SeedId, snap: F64) -> Bool {
  (ring, found) = (draft.rings[seed], crossings(draft, seed, [seed]))
  is_knot = found.size > max_crossings_per_corner * ring.size
    and Bounds.around(draft.outline(ring)).longer_side() < promised_width * snap
  is_knot or found.any(((a, b)) => slight_repair(draft, a, b, snap) is none)
}

// Where a seed crosses itself or an earlier one.
fn crossings(draft: Draft, seed: SeedId, near: [SeedId]) -> List<(HalfWall, HalfWall)> {
  area = Bounds.around(draft.outline(draft.rings[seed]))
  var walls = List<(HalfWall, Bounds)>()
  for other in near {
    if other > seed { continue }
    for at, start in draft.rings[other] {
      end = after(draft.rings[other], at)
      bounds = Bounds.around([draft.points[start], draft.points[end]])
      if bounds.touches(area) { walls.push((HalfWall { seed: other, start, end }, bounds)) }
    }
  }

  // Going from left to right, each wall is only tried against those that start before it ends.
  walls.sort_by(((_, bounds)) => bounds.low.x)
  own = walls.filter(((wall, _)) => wall.seed == seed)
  var found = Set<(HalfWall, HalfWall)>(), own_passed = 0
  for at, (one, bounds) in walls {
    own_passed += Int(one.seed == seed)
    rest = if one.seed == seed { walls[at + 1..] } else { own[own_passed..] }
    for (other, later) in rest {
      if later.low.x > bounds.high.x { break }
      if cross(draft, one, other) { found.add((one, other)) }
    }
  }

  found.keys()
}

// Touching counts too, unless it's at a corner that they share.
fn cross(draft: Draft, one: HalfWall, other: HalfWall) -> Bool {
  if one.start == other.end and one.end == other.start { return false }
  (a, b) = (draft.points[one.start], draft.points[one.end])
  (c, d) = (draft.points[other.start], draft.points[other.end])
  segments_cross(a, b, c, d) or (a == c and one.start != other.start)
}

// Each end of each wall with the other wall and its seed, nearest first.
fn ways_to_uncross(draft: Draft, one: HalfWall, other: HalfWall) -> List<(Joint, SeedId)> {
  var ways = List<(Joint, SeedId)>()
  for (crosser, wall) in [(one, other), (other, one)] {
    for corner in [crosser.start, crosser.end] {
      if corner == wall.start or corner == wall.end { continue }
      ways.push((Joint { corner, start: wall.start, end: wall.end }, wall.seed))
    }
  }

  ways.sorted_by(((joint, _)) => joint.gap(draft))
}

fn slight_repair(draft: Draft, one: HalfWall, other: HalfWall, snap: F64) -> Joint? {
  ways = ways_to_uncross(draft, one, other)
  ways.first_where(((joint, seed)) => is_slight(draft, joint, seed, snap))?.0
}

// Whether tracing, or moving the corners since, could have put a corner across a seed's wall.
fn is_slight(draft: Draft, joint: Joint, seed: SeedId, snap: F64) -> Bool {
  Joint { corner, start, end } = joint
  traced_gap = draft.traced_gap(draft.all_traced_at(corner), seed, start, end)
  slack = [snap, draft.drift(corner), draft.drift(start), draft.drift(end)]
  traced_gap <= snap or slack.any(limit => traced_gap + joint.gap(draft) <= 2.0 * limit)
}

// Takes a corner out of each thin loop that joining has left: one that was pinched off a seed, or a
// gap or an overlap between seeds.
fn shrink_slivers(edit draft: Draft, seeds: [SeedId], snap: F64) -> List<Corner> {
  offcuts = seeds.flat_map(seed => draft.body_and_offcuts(seed).1)
  slivers = offcuts.filter(ring => mean_width(draft.outline(ring)) < 2.0 * snap)
    + open_loops(draft, seeds).filter(ring => is_sliver(draft, ring, snap))

  var joined = List<Corner>()
  for ring in slivers {
    if ring.size < 3 { continue }
    var joints = List<Joint>()
    for at, middle in ring {
      joints.push(Joint { corner: before(ring, at), start: middle, end: after(ring, at) })
      joints.push(Joint { corner: after(ring, at), start: before(ring, at), end: middle })
    }

    // Shrinking another loop may have changed this one.
    is_intact = joints.all(joint => draft.wall_count(joint.start, joint.end) > 0)
    if is_intact and joints.min_by(joint => joint.gap(draft)) is some(best) {
      joined.push(join(edit draft, best))
    }
  }

  joined
}

// Whether a gap or an overlap is thin enough to have come from moving its corners.
fn is_sliver(draft: Draft, ring: [Corner], snap: F64) -> Bool {
  width = mean_width(draft.outline(ring))
  width < snap and ring.any(corner => width <= 2.0 * draft.drift(corner))
}

// The loops of unpaired walls that pass these seeds.
fn open_loops(draft: Draft, seeds: [SeedId]) -> List<Ring> {
  starts = seeds.flat_map(seed => open_corners_of(draft, seed))
  Hand.all.flat_map(hand => draft.unpaired_loops(starts, hand))
}

// Makes a corner of each wall that has two seeds on the same side, if it's short enough to have
// come from moving its ends.
fn collapse_contested_walls(edit draft: Draft, seeds: [SeedId]) -> List<Corner> {
  var joined = List<Corner>()
  for seed in seeds {
    ring = copy draft.rings[seed]
    for at, start in ring {
      end = after(ring, at)
      rivals = draft.seeds_at[start].count(other => {
        draft.has_wall(other, start, end) and not draft.has_wall(other, end, start)
      })

      if rivals > 1 and draft.distance(start, end) <= draft.drift(start) + draft.drift(end) {
        joined.push(draft.merge(start, end))
      }
    }
  }

  joined
}
