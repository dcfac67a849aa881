import ./polygon { Point }
import ../tests/helpers/shapes { rectangle, shape }

fn gathered_rings(outlines: [List<Point>], snap: F64) -> List<List<Corner>> {
  var draft = Draft.new(outlines, 0.0)
  gather(edit draft, Drawing.new(outlines, snap))
  draft.rings
}

test "a corner goes with the nearest, and a group stays within the snap" {
  outlines = [
    rectangle(0.0, 0.0, 10.0, 10.0),
    rectangle(12.5, -5.0, 10.0, 15.0),
    rectangle(13.5, 10.0, 20.0, 10.0),
  ]

  expect gathered_rings(outlines, 3.0) == [[0, 1, 2, 3], [4, 5, 6, 7], [7, 9, 10, 11]]
}

test "a narrow neck isn't pinched" {
  outline = shape([(0.0, 0.0), (5.0, 4.0), (9.0, 0.0), (9.0, 9.0), (5.0, 5.0), (0.0, 9.0)])
  expect gathered_rings([outline], 2.0) == [[0, 1, 2, 3, 4, 5]]
}
