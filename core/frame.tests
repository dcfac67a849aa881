import math { tau }
import random
import vectors { vec2 }
import ./exact
import ../tests/helpers/shapes { rectangle, shape, whole }

fn frame_of(outline: [Point]) -> Frame { Frame.around(outline) else panic("the outline is sound") }

// Plain, slanted, tiny, huge and far away.
fn placed(outline: [exact.Spot], placing: Int) -> List<Point> {
  whole(outline).map(point => {
    match placing % 5 {
      0 => point
      1 => point.rotate(vec2(0.6, 0.8)) + vec2(0.1, 1000.0)
      2 => point * F64(1).ldexp(-500)
      3 => point * F64(1).ldexp(490)
      else => point + vec2(F64(1 << 52), -F64(1 << 52))
    }
  })
}

fn sound_outlines(edit rng: random.Rng, count: Size) -> List<List<exact.Spot>> {
  var outlines = List<List<exact.Spot>>()
  while outlines.size < count {
    outline = exact.random_outline(edit rng, 4)
    if exact.is_unfolded(outline) { outlines.push(outline) }
  }

  outlines
}

test "the frame check agrees with an exact model, on dented outlines too" {
  var rng = random.new(1), held = 0, cut_across = 0
  cells = sound_outlines(edit rng, 150)
  for i, outline in sound_outlines(edit rng, 1600).filter(outline => outline.size > 4) {
    frame = frame_of(placed(outline, i))
    for cell in cells {
      expected = exact.is_within(cell, outline)
      expect frame.holds(placed(cell, i)) == expected
      held += Int(expected)
      cut_across += Int(not expected and placed(cell, i).all(point => frame.holds_point(point)))
    }
  }

  expect held > 500 and cut_across > 500
}

test "a point is inside within a ten-millionth of the frame's length, and never past twice that" {
  frame = frame_of(rectangle(0.0, 0.0, 10.0, 1.0))
  (edge, outward) = each((vec2(5.0, 0.0), vec2(0.0, -1.0)), (vec2(10.0, 1.0), vec2(0.6, 0.8)))
  expect frame.holds_point(edge + outward * 0.99e-6)
  expect not frame.holds_point(edge + outward * 2e-6)
}

test "a bay is outside, however narrow its mouth" {
  bay = shape([(2.0, 1.0), (1.0, 2.0), (3.0, 2.0)])
  frame = frame_of(
    shape([(0.0, 0.0), (2.0, 0.0)])
      + bay
      + shape([(2.0 + 1e-9, 1.0), (2.0 + 1e-9, 0.0), (4.0, 0.0), (4.0, 4.0), (0.0, 4.0)])
  )

  expect not frame.holds(each(bay.reversed(), rectangle(0.5, 0.5, 3.0, 3.0)))
  expect frame.holds(rectangle(1.0, 0.0, 1.0, 1.0))
}

test "a frame of many sides knows its inside, and may end where it began" {
  frame = frame_of(List.filled_by(1001, i => {
    angle = tau * F64(i) / 1000.0
    vec2(angle.cos(), angle.sin()) * (2.0 + (7.0 * angle).cos())
  }))

  expect frame.sides.size == 1000
  var rng = random.new(1)
  for _ in 0..5000 {
    point = vec2(rng.normal(), rng.normal()) * 2.0
    depth = 2.0 + (7.0 * point.y.atan2(point.x)).cos() - point.length()
    expect depth.abs() < 0.01 or frame.holds_point(point) == (depth > 0.0)
  }
}
