// A slow, plain model of folds, overlaps and frames, in whole numbers. It shares nothing with
// polygon.stet, and goes by the middles of sides where that goes by the angles at corners.

import random

pub type Spot = (Int, Int)

// It may be folded.
pub fn random_outline(edit rng: random.Rng, span: Int) -> List<Spot> {
  List.filled_by(3 + rng.below(5), _ => (rng.below(span), rng.below(span)))
}

pub fn is_unfolded(outline: [Spot]) -> Bool {
  sides(outline).sum(((a, b)) => twice_area((0, 0), a, b)) > 0
    and Set.of(outline).size == outline.size
    and not do_sides_meet(outline, outline)
}

// Whether two unfolded outlines have more in common than corners, and sides that they face across.
pub fn do_overlap(one: [Spot], other: [Spot]) -> Bool {
  do_sides_meet(one, other)
    or sides(one).any(side => sides(other).has(side))
    or has_a_side_in(one, other)
    or has_a_side_in(other, one)
}

// Makes a corner of each spot along a side, so that `do_overlap` doesn't count a touch.
pub fn with_every_spot(outline: [Spot]) -> List<Spot> {
  var spots = List<Spot>()
  for at, (x, y) in outline {
    next = outline[(at + 1) % outline.size]
    (across, up) = (next.0 - x, next.1 - y)
    count = across.gcd(up)
    for i in 0..count { spots.push((x + across * i / count, y + up * i / count)) }
  }

  spots
}

// Whether every part of one unfolded outline is inside another, or on its edge.
pub fn is_within(guest: [Spot], host: [Spot]) -> Bool {
  sides(guest).all(((a, b)) => {
    // If a side crosses none of the host's, it can only leave at one of the host's corners.
    stops = [a, b] + host.filter(spot => is_partway(spot, a, b))
    not sides(host).any(((c, d)) => straddles(a, b, c, d) and straddles(c, d, a, b))
      and stops.all(one => stops.all(other => has_middle_of(host, one, other)))
  })
}

fn has_middle_of(host: [Spot], a: Spot, b: Spot) -> Bool {
  doubled = host.map(((x, y)) => (2 * x, 2 * y))
  middle = (a.0 + b.0, a.1 + b.1)
  winding(doubled, middle) != 0
    or sides(doubled).any(((c, d)) => c == middle or is_partway(middle, c, d))
}

fn sides(outline: [Spot]) -> List<(Spot, Spot)> {
  List.filled_by(outline.size, i => (outline[i], outline[(i + 1) % outline.size]))
}

fn twice_area(a: Spot, b: Spot, c: Spot) -> Int {
  (b.0 - a.0) * (c.1 - a.1) - (b.1 - a.1) * (c.0 - a.0)
}

fn is_partway(spot: Spot, a: Spot, b: Spot) -> Bool {
  twice_area(a, b, spot) == 0
    and (a.0 - spot.0) * (b.0 - spot.0) + (a.1 - spot.1) * (b.1 - spot.1) < 0
}

fn straddles(a: Spot, b: Spot, c: Spot, d: Spot) -> Bool {
  twice_area(a, b, c).sign() * twice_area(a, b, d).sign() < 0
}

fn do_sides_meet(one: [Spot], other: [Spot]) -> Bool {
  others = sides(other)
  sides(one).any(((a, b)) => others.any(((c, d)) => {
    is_partway(a, c, d) or is_partway(c, a, b) or (straddles(a, b, c, d) and straddles(c, d, a, b))
  }))
}

// Given that their sides don't meet, a side that isn't shared is all inside or all outside.
fn has_a_side_in(guest: [Spot], host: [Spot]) -> Bool {
  doubled = host.map(((x, y)) => (2 * x, 2 * y))
  sides(guest).any(((a, b)) => {
    not sides(host).has((b, a)) and winding(doubled, (a.0 + b.0, a.1 + b.1)) != 0
  })
}

// How many times an outline goes around a spot, by the sides that pass over it.
fn winding(outline: [Spot], spot: Spot) -> Int {
  sides(outline).sum(((a, b)) => {
    Int(b.0 <= spot.0 < a.0 and twice_area(a, b, spot) > 0)
      - Int(a.0 <= spot.0 < b.0 and twice_area(a, b, spot) < 0)
  })
}
