// A cell that's removed or dies vanishes, and doesn't harm its neighbors.

import random
import tissue { Report, Rules, honeycomb }
import vectors { vec2 }
import ../helpers/audit { audit }
import ../helpers/measures { rim_size, total_area }
import ../helpers/shapes { grid, shape }
import ../helpers/tissues { numbered, step, still, unsplit, usual }

test "the neighbors of a removed cell fill its place" {
  var comb = numbered(honeycomb(1))
  comb.remove(3)
  audit(comb)
  expect comb.cells().map(cell => cell.outline.size) == [5, 5, 5, 5, 5, 5]
  expect total_area(comb).is_near(7.0, 1e-12)
  expect comb.cells().all(cell => cell.outline.any(corner => corner.length() < 1e-12))
  expect comb.family.lives[3].fate == :vanished and comb.data(3) == 3
  expect comb.remove(each(-1, 3, 7)) fails :not_living
}

test "the other cells keep their targets and their data when one is removed" {
  var comb = numbered(honeycomb(1))
  comb.set_targets(cell => 2.0 + F64(cell.id))
  comb.remove(each(0, 3))
  expect comb.cells().all(cell => cell.target_area == 2.0 + F64(cell.id) and cell.data == cell.id)
}

test "a cell leaves a gap rather than flatten a triangle, and the last cell can go too" {
  triangle = shape([(1.0, 0.0), (2.0, 0.5), (1.0, 1.0)])
  var sheet = numbered(grid(1, 1) + [copy triangle])
  sheet.remove(0)
  expect sheet.cell(1)?.outline == triangle
  sheet.remove(1)
  expect sheet.cells().is_empty() and sheet.walls().is_empty()
}

test "removing a cell never crushes another" (draw: u32) {
  var rng = random.new(draw), sheet = numbered(grid(4, 4))
  _ = sheet.move_corners(p => p + vec2(rng.normal(), rng.normal()) * 0.3)
  while rng.choice(sheet.cells())?.id is some(id) {
    areas = Map.of(sheet.cells(), cell => (cell.id, cell.area))
    sheet.remove(id)
    for cell in sheet.cells() {
      area = areas.get(cell.id) else panic("no cell is new")
      expect cell.area >= 0.1 * min(area, cell.target_area)
    }
  }
}

test "a cell with no target vanishes, and leaves no gap" {
  var comb = numbered(honeycomb(2)), vanished = List<Size>()
  comb.set_targets(cell => if cell.id == 9 { 0.0 } else { 1.0 })
  for _ in 0..10 { vanished.append(step(edit comb).vanished) }

  expect vanished == [9] and rim_size(comb) == 30
  audit(comb)
}

test "two neighbors with no target both vanish, and the rest settle" {
  var comb = numbered(honeycomb(2))
  comb.set_targets(cell => if cell.id == 9 or cell.id == 10 { 0.0 } else { 1.0 })
  for _ in 0..20 { _ = step(edit comb) }
  expect [9, 10].filter(id => comb.family.is_living(id)) == []
  expect comb.cells().size == 17 and step(edit comb) == Report {}
  audit(comb)
}

test "a dying cell isn't removed while it's still shrinking" {
  var comb = numbered(honeycomb(1)), last_area = 1.0
  comb.set_targets(cell => if cell.id == 3 { 0.0 } else { 1.0 })
  while comb.cell(3)?.area is some(area) {
    last_area = area
    _ = step(edit comb, Rules { ..usual, sweeps: 1 })
  }

  expect last_area < 2.0 * usual.vanish_area
}

fn try_dying(draw: u32) {
  var rng = random.new(draw)
  var sheet = numbered(if rng.chance(0.5) { grid(4, 4) } else { honeycomb(2) })
  (share, tension) = (rng.float(), [0.0, 0.03, 0.1, 0.2][rng.below(4)])
  sheet.set_targets(_ => if rng.chance(share) { [0.0, 0.01][rng.below(2)] } else { 1.0 })
  healthy = sheet.cells().filter(cell => cell.target_area == 1.0).map(cell => cell.id)
  paced = Rules { ..unsplit, sweeps: rng.between(1, 20) }
  for _ in 0..400 {
    if sheet.cells().size <= healthy.size { break }
    _ = step(edit sheet, paced, tension)
  }

  expect sheet.cells().map(cell => cell.id) == healthy
}

test "whichever cells are given too small a target die, and no others" (draw: u32) {
  set_time_limit(120s)
  try_dying(draw)
}

test "a healthy cell outlives the neighbors that collapse around it" {
  try_dying(each(3569927155, 827, 24541, 24834, 29907))
}

test "a sliver that vanishes doesn't take its neighbor with it" {
  sliver = shape([(0.0, -1.0), (0.0, 1.0), (-0.01, 0.0)])
  kite = shape([(0.0, -1.0), (0.5, -0.01), (1.0, 0.0), (0.0, 1.0)])
  var sheet = numbered([sliver, kite])
  expect step(edit sheet, still).vanished == [0]
}
