// Planting beside a cell that has many corners.

import ./audit { numbered, plant, rectangle }

// This runs out of time if each seed costs the square of the long cell's corners.
test "a row of 2,000 seeds is planted promptly along one cell" {
  set_time_limit(30s)
  var sheet = numbered([rectangle(0.0, -10.0, 2000.0, 10.0)])
  for i in 0..2000 { _ = plant(edit sheet, rectangle(F64(i), 0.0, 1.0, 1.0)) }
  expect sheet.cell(0)?.neighbors.size == 2000 and sheet.cell(0)?.area == 20000.0
  expect sheet.walls().size == 6004 and sheet.walls().count(wall => wall.right is none) == 2005
}
