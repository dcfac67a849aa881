import ../tests/helpers/shapes { rectangle, shape }

test "a corner goes with the nearest, and a group stays within the snap" {
  var draft = Draft.new(
    [
      rectangle(0.0, 0.0, 10.0, 10.0),
      rectangle(12.5, -5.0, 10.0, 15.0),
      rectangle(13.5, 10.0, 20.0, 10.0),
    ],
    0.0,
  )
  gather(edit draft, [[0], [0, 1], [0, 1, 2]], 3.0)
  expect draft.rings == [[0, 1, 2, 3], [4, 5, 6, 7], [7, 9, 10, 11]]
}

test "a narrow neck isn't pinched" {
  var draft = Draft.new(
    [shape([(0.0, 0.0), (5.0, 4.0), (9.0, 0.0), (9.0, 9.0), (5.0, 5.0), (0.0, 9.0)])],
    0.0,
  )
  gather(edit draft, [[0]], 2.0)
  expect draft.rings == [[0, 1, 2, 3, 4, 5]]
}
