// Planting stays prompt beside a cell that has many corners.

import math { tau }
import random
import ../helpers/measures { rim_size }
import ../helpers/shapes { rectangle, turned }
import ../helpers/tissues { numbered, plant }

// This runs out of time if each seed costs the square of the long cell's corners.
test "a row of 2,000 seeds is planted promptly along one cell" {
  set_time_limit(30s)
  var sheet = numbered([rectangle(0.0, -10.0, 2000.0, 10.0)])
  for i in 0..2000 { _ = plant(edit sheet, rectangle(F64(i), 0.0, 1.0, 1.0)) }
  expect sheet.cell(0)?.neighbors.size == 2000 and sheet.cell(0)?.area == 20000.0
  expect sheet.walls().size == 6004 and rim_size(sheet) == 2005
}

// A slanted cell's bounds take in its neighbors, and cells that don't touch it at all.
test "planting stays prompt at any angle, with gaps, and with a second row behind the first" {
  set_time_limit(120s)
  var rng = random.new(each(0..4))
  (angle, width) = (tau * rng.float(), min(0.5 + rng.float(), 1.0))
  rows = List.filled_by(8000, i => rectangle(F64(i / 2), F64(i % 2), width, 1.0))
  outlines = ([rectangle(0.0, -10.0, 4000.0, 10.0)] + rows).map(seed => turned(seed, angle))
  var sheet = numbered(outlines[..7800])
  for outline in outlines[7800..] { _ = plant(edit sheet, outline) }
  expect sheet.cell(0)?.neighbors.size == 4000
}
