import tissue { Tissue }
import ./audit { audit, numbered, shape, total_area }

fn rim_size(sheet: Tissue<Int>) -> Size { sheet.walls().count(wall => wall.right is none) }

fn are_neighbors(sheet: Tissue<Int>, one: Int, other: Size) -> Bool {
  sheet.cell(one) is some(cell) and cell.neighbors.has(other)
}

test "a snap doesn't spoil polygons that fit exactly" {
  sheet = numbered(
    [
      shape([(0.0, 0.0), (100.0, 0.0), (97.0, 2.0), (50.0, 60.0)]),
      shape([(0.0, 0.0), (50.0, -60.0), (100.0, 0.0)]),
      shape([(100.0, 0.0), (150.0, 60.0), (50.0, 60.0), (97.0, 2.0)]),
    ],
    each(1.0, 2.0, 3.0, 4.0),
  )
  audit(sheet)
  expect sheet.cell(0)?.neighbors == [1, 2] and rim_size(sheet) == 5
}

test "the cells around a short wall agree about it, in any order" {
  (bottom, top, left) = each((48.0, 48.0, 49.0), (49.0, 47.0, 48.0))
  outlines = [
    shape([(0.0, 0.0), (100.0, 0.0), (52.0, 50.0), (bottom, 50.0)]),
    shape([(100.0, 0.0), (100.0, 100.0), (52.0, 50.0)]),
    shape([(100.0, 100.0), (0.0, 100.0), (top, 50.0), (52.0, 50.0)]),
    shape([(0.0, 100.0), (0.0, 0.0), (left, 50.0)]),
  ]

  var order = List<Int>()
  for seed in 0..4 { order.insert(each(0..seed + 1), seed) }
  sheet = numbered(order.map(seed => copy outlines[seed]), 3.0)
  audit(sheet)
  expect rim_size(sheet) == 4 and total_area(sheet) == 10000.0
  for cell, seed in order {
    for other, other_seed in order {
      if seed % 2 != other_seed % 2 { expect are_neighbors(sheet, cell, other) }
    }
  }
}
