// The first step thins finely drawn seeds. The largest tests run out of time if that takes
// far longer than joining the seeds did.

import math
import random
import vectors { vec2 }
import ../helpers/audit { audit }
import ../helpers/measures { total_area }
import ../helpers/shapes { direction, grid, round_shape, shape }
import ../helpers/tissues { numbered, step, still }

test "a leaf that's drawn with 4,000 corners is thinned promptly" {
  leaf = round_shape(4000, angle => 0.55 + 0.1 * (5.0 * angle).sin())
  var sheet = numbered([leaf])
  area = total_area(sheet)
  _ = step(edit sheet, still)
  expect 40 < sheet.walls().size < 60 and total_area(sheet).is_near(area, 0.02)
}

// Thins up to four wavy squares.
fn try_thinning(draw: Int, per_side: Size) {
  var rng = random.new(draw)
  wave = 0.1 * rng.float()
  var sheet = numbered(grid(2, 2).filter(_ => rng.chance(0.8)).map(square => {
    List.filled_by(4 * per_side, i => {
      side = i / per_side
      p = square[side].mix(square[(side + 1) % 4], F64(i % per_side) / F64(per_side))
      p + vec2((7.0 * p.y).sin(), (5.0 * p.x).sin()) * wave
    })
  }))

  earlier = sheet.cells().map(cell => (cell.neighbors.sorted(), cell.area))
  _ = step(edit sheet, still, tension: 0.0)
  audit(sheet)
  expect sheet.cells().size == earlier.size
  for cell in sheet.cells() {
    (neighbors, area) = earlier[cell.id]
    expect cell.neighbors.sorted() == neighbors and cell.area.is_near(area, 0.03)
    expect cell.outline.size < 60
  }
}

test "thinning keeps each cell's neighbors, and nearly its area" (draw: u32) {
  try_thinning(draw, 30)
}

test "mosaics with 2,000 corners to a cell are thinned promptly" { try_thinning(each(0..3), 500) }

test "a bend that can't be dropped doesn't keep the others" {
  // Straightening the notch in the top side would run it through the spike above.
  bottom = List.filled_by(101, i => vec2(F64(i) / 100.0, 0.0))
  top = shape([(1.0, 1.0), (0.55, 1.0), (0.5, 0.95), (0.4, 1.0), (0.0, 1.0)])
  spike = shape([(0.5, 0.96), (0.6, 2.0), (0.4, 2.0)])
  var sheet = numbered([bottom + top, spike])
  _ = step(edit sheet, still)
  audit(sheet)
  expect sheet.cell(0) is some(cell) and cell.outline.has(top[2]) and cell.outline.size < 20
}

test "a finely drawn circle is thinned, and stays round" {
  turn = each(-1.0, 1.0) * math.tau / 150.0
  circle = List.filled_by(150, i => direction(F64(i) * turn) * 0.5)
  var sheet = numbered([circle])
  _ = step(edit sheet)
  [cell] = sheet.cells() else panic("there's one cell")
  expect 30 < cell.outline.size < 40
  expect cell.outline.all(point => point.length().is_near(0.5, 0.03))
}
