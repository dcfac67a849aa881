import math { tau }
import random
import tissue { Point }
import vectors { vec2 }
import ./helpers/mosaics { finely_drawn, trace }
import ./helpers/shapes { direction, grid, rectangle, shape }
import ./helpers/tissues { numbered, refusal }

test "a seed that's smaller than the snap is told so" {
  squares = [rectangle(0.0, 0.0, 100.0, 100.0), rectangle(100.0, 0.0, 2.0, 2.0)]
  expect refusal(squares, 3.0) == "the snap is too large for seed 1"
}

test "only the snap is ever blamed for refusing a sound outline" (draw: u32) {
  var rng = random.new(draw)
  (count, squash) = (rng.between(3, 40), rng.float() * each(-1.0, 1.0))
  star = List.filled_by(count, i => {
    angle = tau * F64(i) / F64(count)
    vec2(angle.cos(), angle.sin() * squash) * (0.01 + rng.float())
  })

  if refusal([star], 2.0 * rng.float().powi(3)) is some(message) {
    expect message == "the snap is too large for seed 0"
  }
}

test "an outline that really crosses or touches itself is refused, whatever the snap" {
  bow_tie = shape([(0.0, 0.0), (100.0, 0.0), (20.0, 100.0), (80.0, 100.0)])
  var rng = random.new(1)
  outline = each(
    bow_tie,
    finely_drawn(edit rng, bow_tie, 2.0),
    shape([(0.0, 0.0), (90.0, 0.0), (50.0, 50.0), (80.0, 90.0), (20.0, 90.0), (50.0, 50.0)]),
    shape([(0.0, 0.0), (90.0, 0.0), (90.0, 90.0), (50.0, each(0.0, -9.0)), (0.0, 90.0)]),
    shape([(0.0, 0.0), (90.0, 0.0), (50.0, 50.0), (50.0, 90.0), (50.0, 50.0)]),
  )

  expect refusal([outline], each(none, 0.0, 3.0))?.starts_with("seed 0 crosses or touches") == true
}

// Four outlines that jump around a small lattice.
fn scribbles(draw: Int, span: Int) -> List<List<Point>> {
  var rng = random.new(draw)
  List.filled_by(4, _ => List.filled_by(300, _ => vec2(F64(rng.below(span)), F64(rng.below(span)))))
}

// This runs out of time if they're mended first.
test "scribbles that are barely larger than the snap are refused promptly" {
  expect numbered(scribbles(7, 6), 3.0) fails :not_simple(_)
}

test "so are scribbles of any size" {
  (draw, span) = (each(0..8), each(4, 6, 9, 15, 30))
  expect numbered(scribbles(draw, span), each(1.0, 3.0, 4.0)) fails _
}

test "seeds that overlap by well over the snap are refused" {
  second = each(
    rectangle(90.0, 0.0, 100.0, 100.0),
    rectangle(95.0, 0.0, 100.0, 100.0),
    rectangle(95.0, 95.0, 100.0, 100.0),
    shape([(94.0, 50.0), (150.0, 0.0), (150.0, 100.0)]),
    rectangle(0.0, 0.0, 100.0, 100.0),
    rectangle(1.0, 1.0, 30.0, 30.0),
  )

  expect refusal([rectangle(0.0, 0.0, 100.0, 100.0), second], 3.0) == "seeds 0 and 1 overlap"
}

// Pushes the middle square of a grid by four snaps.
fn expect_overlap(draw: u32, spacing: F64) {
  var rng = random.new(draw), squares = grid(3, 3)
  push = direction(tau * rng.float()) * 0.2
  squares[4] = squares[4].map(point => point + push)
  traced = squares.map(square => {
    drawn = finely_drawn(edit rng, square, spacing)
    trace(edit rng, drawn, 0.025)
  })

  expect refusal(traced, 0.05) is some(message)
    and message.contains("4")
    and message.ends_with("overlap")
}

test "small repairs don't add up to hide an overlap" (draw: u32) {
  expect_overlap(draw, each(0.1, 100.0))
}

test "a deep overlap isn't mended away, or blamed on the snap or on other seeds" {
  expect_overlap(3, 100.0)
  expect_overlap(17, 0.1)
  expect_overlap(221394266, 0.1)
}

test "a thin part that can't be kept is blamed on the snap" {
  outline = each(
    // A strip, a neck and a whisker whose sides were traced across each other.
    shape([(0.0, 0.0), (100.0, 2.0), (100.0, 0.0), (0.0, 1.0)]),
    shape([(0.0, 0.0), (50.0, 51.0), (100.0, 0.0), (100.0, 90.0), (50.0, 50.0), (0.0, 90.0)]),
    shape([(0.0, 0.0), (90.0, 0.0), (49.0, 50.0), (50.0, 90.0), (50.0, 50.0)]),
  )

  expect refusal([outline], 3.0) == "the snap is too large for seed 0"
}

test "a neighbor along a thin tip is kept if it fits, and never silently lost" {
  height = each(0.5, -0.5)
  outlines = [
    shape([(0.0, 0.0), (1000.0, 0.0), (1000.0, 100.0), (30.0, height)]),
    rectangle(0.0, -100.0, 1000.0, 100.0),
    shape([(0.0, 0.0), (30.0, height), (0.0, 100.0)]),
  ]

  if height < 0.0 {
    expect refusal(outlines, 3.0) == "the snap is too large for seed 0"
  } else {
    expect numbered(outlines, 3.0).cell(0)?.neighbors == [1, 2]
  }
}
