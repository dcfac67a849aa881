// Joining keeps to what was drawn, or else says that it can't.

import ./audit { numbered, whole }

test "a sharp tip isn't silently given to the cell beside it" {
  outlines = [
    whole([(825, 0), (826, 60), (0, 0)]),
    whole([(819, 209), (190, 6), (828, 58)]),
    whole([(188, 9), (196, 13), (826, 211), (818, 252), (646, 244)]),
    whole([(188, 6), (4, -1), (-201, -6), (-97, 176), (430, 129)]),
  ]

  expect numbered(outlines, 10.0) fails :snap_too_large(0)
}
