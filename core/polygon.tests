import random
import vectors { vec2 }
import ./exact
import ../tests/helpers/shapes { whole }

fn square(x: Int, y: Int, side: Int) -> List<Point> {
  whole([(x, y), (x + side, y), (x + side, y + side), (x, y + side)])
}

test "area and center keep their precision far from the origin" {
  far = square(1_000_000_000_000, 0, 2)
  expect area(far) == 4.0 and area(far.reversed()) == -4.0
  expect center(far) == vec2(1_000_000_000_001.0, 1.0)
}

test "a turn too slight for plain floats is still seen" {
  nudge = F64(each(1..20)) * F64.epsilon() / 2.0
  expect turn(vec2(0.5, 0.5 + nudge), vec2(12.0, 12.0), vec2(24.0, 24.0)) == :left
  expect turn(vec2(0.5 + nudge, 0.5), vec2(12.0, 12.0), vec2(24.0, 24.0)) == :right
  expect turn(vec2(0.5 + nudge, 0.5 + nudge), vec2(12.0, 12.0), vec2(24.0, 24.0)) == :straight
}

test "rounding never makes a turn go the wrong way" {
  (b, c) = (vec2(12.0, 12.0), vec2(24.0, 24.0))
  for i in 0..64 {
    for j in 0..64 {
      a = vec2(0.5, 0.5) + vec2(F64(i), F64(j)) * (F64.epsilon() / 2.0)
      expected: Turn = if j > i { :left } else if j < i { :right } else { :straight }
      expect turn(a, b, c) == expected and turn(b, c, a) == expected and turn(c, a, b) == expected
    }
  }
}

test "a clockwise sliver is folded, even if its area rounds to more than 0" {
  sliver = [
    vec2(0.5 + 48.0 * F64.epsilon() / 2.0, 0.5 + 41.0 * F64.epsilon() / 2.0),
    vec2(12.0, 12.0),
    vec2(24.0, 24.0),
  ]
  expect area(sliver) > 0.0 and not is_simple(sliver)
}

test "dents and straight corners aren't folds" {
  expect is_simple(whole([(0, 0), (4, 0), (4, 4), (2, 1), (0, 4)]))
  expect is_simple(whole([(0, 0), (2, 0), (4, 0), (0, 4), (0, 2)]))
}

test "each kind of fold is found" {
  expect not is_simple(square(0, 0, 1).reversed())
  expect not is_simple(whole([(0, 0), (1, 0)]))
  expect not is_simple(whole([(0, 0), (1, 1), (2, 2)]))                          // flat
  expect not is_simple(whole([(0, 0), (9, 0), (3, 4), (5, 4)]))                  // bow tie
  expect not is_simple(whole([(0, 0), (4, 0), (4, 4), (2, 0), (0, 4)]))          // corner on a side
  expect not is_simple(whole([(0, 0), (6, 0), (4, 0), (0, 4)]))                  // spike
  expect not is_simple(whole([(0, 0), (2, 2), (4, 0), (4, 4), (2, 2), (0, 4)]))  // pinch
  expect not is_simple(whole([(0, 3), (5, 0), (3, 5), (1, 0), (6, 3)]))          // star
  expect not is_simple([vec2(0.0, 0.0), vec2(1.0, 0.0), vec2(0.0, each(F64.nan(), 1e200))])
}

test "the shortcut for convex outlines lets no fold through" {
  var rng = random.new(1), convex = 0
  for _ in 0..30_000 {
    outline = whole(List.filled_by(3 + rng.below(4), _ => (rng.below(4), rng.below(4))))
    if not is_convex(outline) { continue }
    expect is_untangled(outline)
    convex += 1
  }

  expect convex > 1000
}

test "sharing a side or a corner isn't overlapping" {
  expect not overlap(square(0, 0, 2), square(2, each(0, 2, 3), 2))
  dented = whole([(0, 0), (4, 0), (4, 4), (2, 1), (0, 4)])
  expect not overlap(dented, whole([(2, 1), (4, 4), (0, 4)]))
}

test "a cell that hangs inside another, from the corner of a dent, overlaps it" {
  dented = whole([(0, 0), (8, 0), (8, 8), (4, 4), (0, 8)])
  inner = whole(each([(4, 4), (1, 5), (1, 4)], [(4, 4), (3, 1), (5, 1)], [(4, 4), (7, 4), (7, 5)]))
  expect overlap(dented, inner) and overlap(inner, dented)
}

test "each kind of overlap is found" {
  hexagon = whole([(0, 2), (2, 0), (6, 0), (8, 2), (6, 4), (2, 4)])
  other = each(
    copy hexagon,
    square(3, 1, 1),
    square(5, 3, 4),
    square(3, 4, 1),
    whole([(0, 2), (6, 0), (6, 4)]),
  )

  expect overlap(hexagon, other) and overlap(other, hexagon)
}

// These two are a plain model for triangles with small whole coordinates, where floats are exact.
fn has_separating_side(a: [Point], b: [Point]) -> Bool {
  [0, 1, 2].any(i => b.all(p => (a[(i + 1) % 3] - a[i]).cross(p - a[i]) <= 0.0))
}

fn has_corner_on_side(a: [Point], b: [Point]) -> Bool {
  [0, 1, 2].any(i => b.any(p => {
    (back, ahead) = (a[i] - p, a[(i + 1) % 3] - p)
    back.cross(ahead) == 0.0 and back.dot(ahead) < 0.0
  }))
}

test "triangles overlap unless a line separates them" {
  var rng = random.new(1)
  for _ in 0..30_000 {
    a = whole(List.filled_by(3, _ => (rng.below(4), rng.below(4))))
    b = whole(List.filled_by(3, _ => (rng.below(4), rng.below(4))))
    expect is_simple(a) == ((a[1] - a[0]).cross(a[2] - a[0]) > 0.0)
    if not is_simple(a) or not is_simple(b) { continue }
    are_separate = has_separating_side(a, b) or has_separating_side(b, a)
    do_touch = has_corner_on_side(a, b) or has_corner_on_side(b, a)
    expect overlap(a, b) == (do_touch or not are_separate)
  }
}

// A scale and an offset that keep whole numbers exact: plain, tiny, huge and far away.
const placings: List<(F64, F64)> = [
  (1.0, 0.0),
  (F64(1).ldexp(-500), 0.0),
  (F64(1).ldexp(490), 0.0),
  (1.0, F64(1 << 52)),
]

fn placed(outline: [exact.Spot], placing: (F64, F64)) -> List<Point> {
  (scale, offset) = placing
  whole(outline).map(point => point * scale + vec2(offset, -offset))
}

test "the fold check agrees with an exact model" {
  var rng = random.new(1), sound = 0
  for i in 0..40_000 {
    outline = exact.random_outline(edit rng, 5)
    expect is_simple(placed(outline, placings[i % 4])) == exact.is_unfolded(outline)
    sound += Int(outline.size > 4 and exact.is_unfolded(outline))
  }

  expect sound > 500
}

test "the overlap check agrees with an exact model, on dented outlines too" {
  var rng = random.new(1), outlines = List<List<exact.Spot>>(), apart = 0
  while outlines.size < 300 {
    outline = exact.random_outline(edit rng, 4)
    if exact.is_unfolded(outline) { outlines.push(outline) }
  }

  for i, one in outlines {
    for other in outlines {
      expected = exact.do_overlap(one, other)
      expect overlap(placed(one, placings[i % 4]), placed(other, placings[i % 4])) == expected
      apart += Int(not expected)
    }
  }

  expect apart > 1000
}

// The same shape, with enough corners for several boxes, starting from any of them.
fn finely_cut(edit rng: random.Rng, outline: [exact.Spot]) -> List<exact.Spot> {
  spots = exact.with_every_spot(outline.map(((x, y)) => (13 * x, 13 * y)))
  first = rng.below(spots.size + 1)
  spots[first..] + spots[..first]
}

test "both checks agree with the model on outlines of many corners" (draw: u32) {
  var rng = random.new(draw), sound = List<List<exact.Spot>>()
  while sound.size < 3 {
    outline = finely_cut(edit rng, exact.random_outline(edit rng, 4))
    expect is_simple(whole(outline)) == exact.is_unfolded(outline)
    if exact.is_unfolded(outline) { sound.push(outline) }
  }

  for _ in 0..10 {
    (x, y) = (rng.below(40), rng.below(40))
    sound.push([(x, y), (x + 1, y), (x, y + 1)])
  }

  for other in sound {
    expected = exact.do_overlap(sound[0], other)
    expect overlap(whole(sound[0]), whole(other)) == expected
    expect overlap(whole(other), whole(sound[0])) == expected
  }
}

test "the sides near an area are those whose bounds touch it, however long a run is" (draw: u32) {
  var rng = random.new(draw)
  spots = List.filled_by(rng.between(1, 100), i => (i / 2 + rng.below(4), rng.below(9)))
  (left, bottom) = (rng.below(50), rng.below(9))
  (right, top) = (left + rng.below(9), bottom + rng.below(3))
  expected = List.filled_by(spots.size, at => Size(at)).filter(at => {
    (a, b) = (spots[at], spots[(at + 1) % spots.size])
    max(a.0, b.0) >= left
      and min(a.0, b.0) <= right
      and max(a.1, b.1) >= bottom
      and min(a.1, b.1) <= top
  })

  area = Bounds.around(whole([(left, bottom), (right, top)]))
  expect Boxed.of(whole(spots), longest: each(1, 3, 16)).sides_near(area) == expected
}
