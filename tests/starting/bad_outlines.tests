// A seed that crosses or touches itself, has no area or is out of range is refused.

import random
import tissue { Point }
import vectors { vec2 }
import ../helpers/mosaics { finely_drawn }
import ../helpers/shapes { rectangle, shape }
import ../helpers/tissues { numbered, refusal }

test "a bad outline is named" {
  bad = each(
    shape([]),
    shape([(5.0, 0.0), (6.0, 0.0)]),
    shape([(5.0, 0.0), (9.0, 0.0), (6.0, 2.0), (7.0, 2.0)]),
    rectangle(5.0, 0.0, F64.nan(), 1.0),
    rectangle(5.0, 0.0, F64.infinity(), 1.0),
    rectangle(0.0, -1e-160, 1e-160, 1e-160),
  )

  expect numbered([rectangle(0.0, 2.0, 1.0, 1.0), bad]) fails :not_simple(1)
}

test "an outline that really crosses or touches itself is refused, whatever the snap" {
  bow_tie = shape([(0.0, 0.0), (100.0, 0.0), (20.0, 100.0), (80.0, 100.0)])
  var rng = random.new(1)
  outline = each(
    bow_tie,
    finely_drawn(edit rng, bow_tie, 2.0),
    shape([(0.0, 0.0), (90.0, 0.0), (50.0, 50.0), (80.0, 90.0), (20.0, 90.0), (50.0, 50.0)]),
    shape([(0.0, 0.0), (90.0, 0.0), (90.0, 90.0), (50.0, each(0.0, -9.0)), (0.0, 90.0)]),
    shape([(0.0, 0.0), (90.0, 0.0), (50.0, 50.0), (50.0, 90.0), (50.0, 50.0)]),
  )

  expect refusal([outline], each(none, 0.0, 3.0))?.starts_with("seed 0 crosses or touches") == true
}

// Four outlines that jump around a small lattice.
fn scribbles(draw: Int, span: Int) -> List<List<Point>> {
  var rng = random.new(draw)
  List.filled_by(4, _ => List.filled_by(300, _ => vec2(F64(rng.below(span)), F64(rng.below(span)))))
}

// This runs out of time if they're mended first.
test "scribbles that are barely larger than the snap are refused promptly" {
  expect numbered(scribbles(7, 6), 3.0) fails :not_simple(_)
}

test "so are scribbles of any size" {
  (draw, span) = (each(0..8), each(4, 6, 9, 15, 30))
  expect numbered(scribbles(draw, span), each(1.0, 3.0, 4.0)) fails _
}
