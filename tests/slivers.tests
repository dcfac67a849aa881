// Seeds that are too thin to tell from a line.

import ./audit { grid, numbered, plant, shape, turned, whole }

test "a straight line is refused at any angle, and uses up no number" {
  var sheet = numbered(grid(1, 1))
  var lines = List.filled_by(360, degrees => turned(whole([(3, 0), (4, 0), (5, 0)]), F64(degrees)))
  lines.push(shape([(3.0, 0.1), (4.0, 0.2), (5.0, 0.3)]))
  lines.push(shape([(3.0, 0.0), (5.0, 0.0), (4.0, 1e-9)]))
  for line in lines {
    expect plant(edit sheet, line) fails :not_simple | :too_fine
    expect numbered([copy line]) fails :not_simple(0) | :snap_too_large(0)
  }

  expect plant(edit sheet, shape([(3.0, 0.0), (5.0, 0.0), (4.0, 0.001)])) == 1
  expect sheet.cell(1)?.area == 0.001
}
