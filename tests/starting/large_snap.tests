// A seed that's too small or thin for the snap is refused, and the snap is blamed.

import math { tau }
import random
import vectors { vec2 }
import ../helpers/shapes { rectangle, shape }
import ../helpers/tissues { numbered, refusal }

test "a seed that's smaller than the snap is told so" {
  squares = [rectangle(0.0, 0.0, 100.0, 100.0), rectangle(100.0, 0.0, 2.0, 2.0)]
  expect refusal(squares, 3.0) == "the snap is too large for seed 1"
}

test "only the snap is ever blamed for refusing a sound outline" (draw: u32) {
  var rng = random.new(draw)
  (count, squash) = (rng.between(3, 40), rng.float() * each(-1.0, 1.0))
  star = List.filled_by(count, i => {
    angle = tau * F64(i) / F64(count)
    vec2(angle.cos(), angle.sin() * squash) * (0.01 + rng.float())
  })

  if refusal([star], 2.0 * rng.float().powi(3)) is some(message) {
    expect message == "the snap is too large for seed 0"
  }
}

test "a thin part that can't be kept is blamed on the snap" {
  outline = each(
    // A strip, a neck and a whisker whose sides were traced across each other.
    shape([(0.0, 0.0), (100.0, 2.0), (100.0, 0.0), (0.0, 1.0)]),
    shape([(0.0, 0.0), (50.0, 51.0), (100.0, 0.0), (100.0, 90.0), (50.0, 50.0), (0.0, 90.0)]),
    shape([(0.0, 0.0), (90.0, 0.0), (49.0, 50.0), (50.0, 90.0), (50.0, 50.0)]),
  )

  expect refusal([outline], 3.0) == "the snap is too large for seed 0"
}

test "a neighbor along a thin tip is kept if it fits, and never silently lost" {
  height = each(0.5, -0.5)
  outlines = [
    shape([(0.0, 0.0), (1000.0, 0.0), (1000.0, 100.0), (30.0, height)]),
    rectangle(0.0, -100.0, 1000.0, 100.0),
    shape([(0.0, 0.0), (30.0, height), (0.0, 100.0)]),
  ]

  if height < 0.0 {
    expect refusal(outlines, 3.0) == "the snap is too large for seed 0"
  } else {
    expect numbered(outlines, 3.0).cell(0)?.neighbors == [1, 2]
  }
}
