// Seeds that are partway to being joined. Unlike a Sheet's cells, they may cross, overlap and
// double back. Each remembers where it was traced, so that small moves can't add up to a large one.

import math { tau }
import ./polygon { Point, after, before, distance_to_segment, nearest_on_segment }
import ./sheet { Corner, Ring }

// A position in the list of seeds.
pub type SeedId = Size

// The stretch of a seed's outline that has become one corner.
type Trace = List<Point>

pub type Draft {
  pub readonly points: List<Point> = [],
  pub readonly seeds_at: List<List<SeedId>> = [],  // by corner, and empty for one that was merged
  pub readonly rings: List<Ring> = [],             // by seed
  traces: List<List<Trace>> = [],                  // by seed, and then in the order of its ring
}

// No corner is shared yet. A run of points within `grain` of its first becomes one corner.
pub fn Draft.new(outlines: [List<Point>], grain: F64) -> Draft {
  var draft = Draft {}
  for outline in outlines { draft.add(outline, grain) }
  draft
}

fn Draft.add(edit self, outline: [Point], grain: F64) {
  seed = @rings.size
  var ring = Ring(), traces = List<Trace>()
  for point in outline {
    if ring.last() is some(last) and (@points[last] - point).length() <= grain {
      traces[ring.size - 1].push(point)
    } else {
      ring.push(@points.size)
      traces.push([point])
      @points.push(point)
      @seeds_at.push([seed])
    }
  }

  (first, last) = (ring[0], before(ring, 0))
  @rings.push(ring)
  @traces.push(traces)
  if first != last and @distance(first, last) <= grain { _ = @merge(first, last) }
  if polygon.area(outline) < 0.0 {
    @rings[seed].reverse()
    @traces[seed].reverse()
    for edit trace in @traces[seed] { trace.reverse() }
  }
}

pub fn Draft.outline(self, ring: [Corner]) -> List<Point> { ring.map(corner => @points[corner]) }

pub fn Draft.distance(self, a: Corner, b: Corner) -> F64 { (@points[a] - @points[b]).length() }

fn Draft.find_wall(self, seed: SeedId, start: Corner, end: Corner) -> Size? {
  ring = @rings[seed]
  for at, corner in ring {
    if corner == start and after(ring, at) == end { return at }
  }

  none
}

pub fn Draft.has_wall(self, seed: SeedId, start: Corner, end: Corner) -> Bool {
  @find_wall(seed, start, end) is not none
}

// How many times the seeds go directly from one corner to the other.
pub fn Draft.wall_count(self, start: Corner, end: Corner) -> Int {
  var count = 0
  for seed in @seeds_at[start] {
    for at, corner in @rings[seed] {
      if corner == start and after(@rings[seed], at) == end { count += 1 }
    }
  }

  count
}

// Whether a seed's wall has no other seed to pair with on its far side.
pub fn Draft.is_open(self, seed: SeedId, start: Corner, end: Corner) -> Bool {
  not @seeds_at[start].any(other => other != seed and @has_wall(other, end, start))
    or @wall_count(start, end) > @wall_count(end, start)
}

// Whether any of a seed's walls at this corner is open.
pub fn Draft.is_open_at(self, seed: SeedId, corner: Corner) -> Bool {
  ring = @rings[seed]
  for at, other in ring {
    if other != corner { continue }
    if @is_open(seed, before(ring, at), corner) { return true }
    if @is_open(seed, corner, after(ring, at)) { return true }
  }

  false
}

// The far end of each wall that leaves a corner, less one for each wall that comes back from there.
pub fn Draft.unpaired_ends(self, corner: Corner) -> List<Corner> {
  var ends = List<Corner>(), starts = List<Corner>()
  for seed in @seeds_at[corner] {
    for at, other in @rings[seed] {
      if other != corner { continue }
      ends.push(after(@rings[seed], at))
      starts.push(before(@rings[seed], at))
    }
  }

  for start in starts {
    if ends.find(start) is some(at) { _ = ends.swap_remove(at) }
  }

  ends
}

pub type Hand = left | right

// The loops of unpaired walls that pass these corners. Where several such walls meet, keeping to
// the right goes around a gap, and keeping to the left goes around an overlap.
pub fn Draft.unpaired_loops(self, starts: [Corner], hand: Hand) -> List<Ring> {
  var loops = List<Ring>(), unwalked = Map<Corner, List<Corner>>()
  for first in starts {
    var path = Ring(), corner = first
    loop {
      edit ends = unwalked.get_or_insert_by(corner, () => @unpaired_ends(corner))
      back = @points[path.last() else corner] - @points[corner]
      at = ends.find_min_by(end => sweep(hand, back, @points[end] - @points[corner])) else break
      path.push(corner)
      corner = ends.remove(at)
    }

    if not path.is_empty() { loops.append(loops_of(path)) }
  }

  loops
}

// The angle between the way back and the way on, on one side of a path.
fn sweep(hand: Hand, back: Point, on: Point) -> F64 {
  angle = back.cross(on).atan2(back.dot(on)) * if hand == :right { 1.0 } else { -1.0 }
  if angle < 0.0 { angle + tau } else { angle }
}

// The points of these seeds' outlines that have become this corner.
pub fn Draft.traced_at(self, corner: Corner, seeds: [SeedId]) -> List<Point> {
  var traced = List<Point>()
  for seed in seeds {
    for at, other in @rings[seed] {
      if other == corner { traced.extend(@traces[seed][at]) }
    }
  }

  traced
}

pub fn Draft.all_traced_at(self, corner: Corner) -> List<Point> {
  @traced_at(corner, @seeds_at[corner])
}

// The farthest that a point was moved to become this corner.
pub fn Draft.drift(self, corner: Corner) -> F64 {
  @all_traced_at(corner).map(point => (point - @points[corner]).length()).max() else 0.0
}

// How near these points come to the stretch of a seed's outline that has become this wall.
pub fn Draft.traced_gap(self, points: [Point], seed: SeedId, start: Corner, end: Corner) -> F64 {
  at = @find_wall(seed, start, end) else panic("the seed has this wall")
  stretch = @traces[seed][at] + after(@traces[seed], at)
  var gap = F64.infinity()
  for i in 1..stretch.size {
    for point in points {
      gap = min(gap, distance_to_segment(point, stretch[i - 1], stretch[i]))
    }
  }

  gap
}

// Makes two corners into one, and returns it. It has the number and the place of the earlier.
pub fn Draft.merge(edit self, one: Corner, other: Corner) -> Corner {
  require one != other

  (kept, gone) = (min(one, other), max(one, other))
  for seed in replace(edit @seeds_at[gone], []) {
    @seeds_at[kept].push_unique(seed)
    edit ring = @rings[seed]
    edit traces = @traces[seed]
    for edit corner in ring {
      if corner == gone { corner = kept }
    }

    for at in reverse 0..ring.size {
      if ring[at] != kept or after(ring, at) != kept or ring.size == 1 { continue }
      ring.remove(at)
      var joined = traces.remove(at)
      joined.extend(traces[at % ring.size])
      traces[at % ring.size] = joined
    }
  }

  kept
}

// Bends a wall to pass through a corner, for the seeds on both of its sides.
pub fn Draft.bend(edit self, start: Corner, end: Corner, corner: Corner) {
  require corner != start and corner != end

  for seed in copy @seeds_at[start] {
    for (from, to) in [(start, end), (end, start)] {
      while @find_wall(seed, from, to) is some(at) {
        edit traces = @traces[seed]
        foot = nearest_on_segment(@points[corner], before(traces[at], 0), after(traces, at)[0])
        traces.insert(at + 1, [foot])
        @rings[seed].insert(at + 1, corner)
        @seeds_at[corner].push_unique(seed)
      }
    }
  }
}

// Cuts a closed path wherever it comes back to a corner. Going out and back makes a loop of two.
fn loops_of(path: [Corner]) -> List<Ring> {
  var loops = List<Ring>(), rest = Ring(), seen = Set<Corner>()
  for corner in path {
    if seen.has(corner) and rest.find(corner) is some(at) { loops.push(rest.split_off(at)) }
    rest.push(corner)
    seen.add(corner)
  }

  loops.push(rest)
  loops
}

// The largest loop of a seed's ring, and any others that were pinched off from it.
pub fn Draft.body_and_offcuts(self, seed: SeedId) -> (Ring, List<Ring>) {
  var loops = loops_of(@rings[seed])
  at = loops.find_max_by(ring => polygon.area(@outline(ring))) else panic("a path has a loop")
  body = loops.remove(at)
  (body, loops)
}
