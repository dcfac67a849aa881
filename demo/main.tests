test "every cell of the leaf and the foam is drawn" {
  sheet = each(grow_leaf(60), age_foam(1, 5))
  expect sheet.cells().size >= 7
  expect panel(sheet, 0).text().count("<polygon") == sheet.cells().size
}

expect grow_leaf(1).frame() == leaf_outline()
