// A planted seed becomes a starting cell, with its own number, shape, target and data.

import tissue { Life, Seed, Tissue }
import ../helpers/audit { audit }
import ../helpers/shapes { grid, rectangle, shape, small_l }
import ../helpers/tissues { divide, numbered, plant, step }

test "a seed may stand alone" {
  var sheet = Tissue.new([Seed<Text> { outline: grid(1, 1)[0], target_area: 1.0, data: "A" }])
  outline = shape([(3.0, 0.0), (3.0, 1.0), (4.0, 1.0), (4.0, 0.0)])
  expect sheet.plant(Seed<Text> { outline, target_area: 2.0, data: "B" }) == 1
  cell = sheet.cell(1) else panic("it was planted")
  expect cell.area == 1.0 and cell.target_area == 2.0 and cell.data == "B"
  expect cell.neighbors.is_empty()
  expect sheet.family.lives[1] == Life { parent: none, founder: 1, generation: 0, fate: :living }
  expect sheet.walls().size == 8 and sheet.walls().all(wall => wall.right is none)
}

test "a planted cell's descendants trace back to it" {
  var sheet = numbered(grid(1, 1))
  expect divide(edit sheet, 0) == (1, 2)
  expect plant(edit sheet, rectangle(5.0, 0.0, 2.0, 1.0)) == 3
  expect divide(edit sheet, 3) == (4, 5)
  expect sheet.family.lives[5].generation == 1 and sheet.family.lives[5].founder == 3
  expect sheet.family.lineage(5) == [5, 3] and sheet.family.lineage(2) == [2, 0]
  audit(sheet)
}

test "a tissue that has died out can start over" {
  var sheet = numbered(grid(1, 1))
  sheet.remove(0)
  expect sheet.plant(Seed<Int> { outline: grid(1, 1)[0], target_area: 3.0, data: 1 }) == 1
  expect sheet.family.lives[0].fate == :vanished
  for _ in 0..100 { _ = step(edit sheet) }

  expect sheet.cells().size >= 2
  expect sheet.cells().all(cell => sheet.family.lives[cell.id].founder == 1)
  audit(sheet)
}

test "an outline may have dents, repeat a corner, or end about where it began" {
  var sheet = numbered([])
  ending = shape([each((0.0, 4.0), (0.0, 0.0), (1e-9, -1e-9))])
  outline = small_l()[..2] + small_l()[1..] + ending
  expect plant(edit sheet, each(copy outline, outline.reversed())) == 0
  expect sheet.walls().size == 6 and sheet.cells()[0].area.is_near(12.0, 1e-7)
  audit(sheet)
}

test "an outline that retraces a side is the shape that it draws" {
  var sheet = numbered([])
  outline = shape([(3.0, 0.0), (5.0, 0.0), (4.0, 0.0), (5.0, 0.0), (5.0, 1.0)])
  expect plant(edit sheet, outline) == 0 and sheet.cell(0)?.area == 1.0
  expect numbered([outline], each(none, 0.0)).cell(0)?.area == 1.0
}
