import ../tests/helpers/shapes { rectangle }

// 3 2 7 6
// 0 1 4 5
fn two_seeds() -> Draft {
  Draft.new([rectangle(0.0, 0.0, 10.0, 10.0), rectangle(11.0, 0.0, 10.0, 10.0)], 0.0)
}

test "merging both ends of a wall closes it" {
  var draft = two_seeds()
  expect draft.merge(4, 1) == 1 and draft.is_open(0, 1, 2)
  expect draft.merge(2, 7) == 2 and not draft.is_open(0, 1, 2)
  expect draft.rings == [[0, 1, 2, 3], [1, 5, 6, 2]]
  expect draft.unpaired_ends(1) == [5] and draft.is_open_at(0, 1) and draft.drift(1) == 1.0
}

test "a wall that's bent remembers where it was traced" {
  var draft = two_seeds()
  draft.bend(2, 1, 5)
  expect draft.rings[0] == [0, 1, 5, 2, 3]
  expect draft.traced_gap([draft.points[6]], 0, 5, 2) == 11.0
}

test "a tip that doubles back is an offcut" {
  var draft = two_seeds()
  draft.bend(0, 1, 2)
  expect draft.body_and_offcuts(0) == ([0, 2, 3], [[2, 1]])
}
