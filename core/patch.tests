import ./helpers { two_squares }

test "a patch can change, remove and add cells together" {
  var sheet = two_squares()
  apply(edit sheet, Map.of_pairs([(0, [0, 2, 5]), (2, [0, 5, 3])]), removed: 1)
  expect sheet.rings == [[0, 2, 5], [], [0, 5, 3]]
}

test "a patch whose last cell doesn't fit is undone" {
  var sheet = two_squares()
  patch: Patch = Map.of_pairs([(0, [0, 2, 5]), (2, [0, 2, 3])])
  expect apply(edit sheet, patch, removed: 1) fails :overlaps(0)
  expect sheet.rings == two_squares().rings
  expect sheet.left_of(4, 1) == 1 and sheet.left_of(5, 0) is none
}
