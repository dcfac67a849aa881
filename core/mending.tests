import ../tests/helpers/shapes { rectangle, shape }

fn rings_with_tip_at(x: F64) -> List<Ring> {
  outlines = [rectangle(0.0, 0.0, 10.0, 10.0), shape([(x, 5.0), (20.0, 0.0), (20.0, 10.0)])]
  var draft = Draft.new(outlines, 0.0)
  mend(edit draft, Drawing.new(outlines, 1.0))
  draft.rings
}

test "a corner is joined to a wall from either side, but only within the snap" {
  expect rings_with_tip_at(each(9.0, 10.0, 11.0)) == [[0, 1, 4, 2, 3], [4, 5, 6]]
  expect rings_with_tip_at(each(8.5, 11.5)) == [[0, 1, 2, 3], [4, 5, 6]]
}

test "a short wall that was traced backward is untangled" {
  outlines = [shape([(0.0, 0.0), (10.0, 0.0), (4.8, 10.0), (5.2, 10.0)])]
  var draft = Draft.new(outlines, 0.0)
  mend(edit draft, Drawing.new(outlines, 1.0))
  expect polygon.is_simple(draft.outline(draft.body_and_offcuts(0).0))
}
