// Which fault is named, if the seeds have more than one.

import tissue { Point }
import ../helpers/shapes { rectangle, shape, whole }
import ../helpers/tissues { numbered }

fn line() -> List<Point> { whole([(5, 0), (6, 0), (7, 0)]) }
fn bow_tie() -> List<Point> { whole([(5, 0), (14, 0), (8, 4), (10, 4)]) }
fn speck() -> List<Point> { rectangle(5.0, 0.0, 0.05, 0.05) }

fn after_an_overlap(third: [Point]) -> List<List<Point>> {
  [rectangle(0.0, 0.0, 2.0, 2.0), rectangle(1.0, 1.0, 2.0, 2.0), copy third]
}

test "a seed's own shape or size comes before an overlap of earlier seeds" {
  expect numbered(after_an_overlap(each(line(), bow_tie()))) fails :not_simple(2)
  expect numbered(after_an_overlap(speck()), 0.1) fails :snap_too_large(2)
}

test "an overlap comes before a sliver" {
  sliver = shape([(5.0, 0.0), (7.0, 0.0), (6.0, 1e-9)])
  expect numbered(after_an_overlap(sliver)) fails :overlapping(0, 1)
}

test "of a seed with no area and one that's smaller than the snap, the earlier is named" {
  expect numbered([speck(), line()], 0.1) fails :snap_too_large(0)
  expect numbered([line(), speck()], 0.1) fails :not_simple(0)
}

test "a seed with no area comes before an earlier one that crosses itself" {
  expect numbered([bow_tie(), line()]) fails :not_simple(1)
}

test "of two overlaps, the one whose later seed comes first is named" {
  corners = whole([(0, 0), (10, 0), (11, 1), (1, 1)])
  expect numbered(corners.map(low => rectangle(low.x, low.y, 2.0, 2.0))) fails :overlapping(1, 2)
}
