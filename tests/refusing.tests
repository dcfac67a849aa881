import math { tau }
import random
import vectors { vec2 }
import ./audit { rectangle, refusal }

test "a seed that's smaller than the snap is told so" {
  squares = [rectangle(0.0, 0.0, 100.0, 100.0), rectangle(100.0, 0.0, 2.0, 2.0)]
  expect refusal(squares, 3.0) == "the snap is too large for seed 1"
}

test "only the snap is ever blamed for refusing a sound outline" (draw: u32) {
  var rng = random.new(draw)
  (count, squash) = (rng.between(3, 40), rng.float() * each(-1.0, 1.0))
  star = List.filled_by(count, i => {
    angle = tau * F64(i) / F64(count)
    vec2(angle.cos(), angle.sin() * squash) * (0.01 + rng.float())
  })

  if refusal([star], 2.0 * rng.float().powi(3)) is some(message) {
    expect message == "the snap is too large for seed 0"
  }
}
