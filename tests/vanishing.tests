import random
import tissue { Tissue, honeycomb }
import vectors { vec2 }
import ./helpers/audit { audit }
import ./helpers/measures { total_area }
import ./helpers/shapes { grid, shape, small_l }
import ./helpers/tissues { divide, framed, numbered }

test "the neighbors of a removed cell fill its place" {
  var comb = numbered(honeycomb(1))
  comb.remove(3)
  audit(comb)
  expect comb.cells().map(cell => cell.outline.size) == [5, 5, 5, 5, 5, 5]
  expect total_area(comb).is_near(7.0, 1e-12)
  expect comb.cells().all(cell => cell.outline.any(corner => corner.length() < 1e-12))
  expect comb.family.lives[3].fate == :vanished and comb.data(3) == 3
  expect comb.remove(each(-1, 3, 7)) fails :not_living
}

test "the other cells keep their targets and their data when one is removed" {
  var comb = numbered(honeycomb(1))
  comb.set_targets(cell => 2.0 + F64(cell.id))
  comb.remove(each(0, 3))
  expect comb.cells().all(cell => cell.target_area == 2.0 + F64(cell.id) and cell.data == cell.id)
}

test "a cell leaves a gap rather than flatten a triangle, and the last cell can go too" {
  triangle = shape([(1.0, 0.0), (2.0, 0.5), (1.0, 1.0)])
  var sheet = numbered(grid(1, 1) + [copy triangle])
  sheet.remove(0)
  expect sheet.cell(1)?.outline == triangle
  sheet.remove(1)
  expect sheet.cells().is_empty() and sheet.walls().is_empty()
}

test "removing a cell never crushes another" (draw: u32) {
  var rng = random.new(draw), sheet = numbered(grid(4, 4))
  _ = sheet.move_corners(p => p + vec2(rng.normal(), rng.normal()) * 0.3)
  while rng.choice(sheet.cells())?.id is some(id) {
    areas = Map.of(sheet.cells(), cell => (cell.id, cell.area))
    sheet.remove(id)
    for cell in sheet.cells() {
      area = areas.get(cell.id) else panic("no cell is new")
      expect cell.area >= 0.1 * min(area, cell.target_area)
    }
  }
}

// Each number picks one of the living cells, or one of its neighbors.
type Edit = divide(u8) | swap(u8, u8) | remove(u8) | shake(u8)

// Returns the change in the number of cells that's expected.
fn make(edit sheet: Tissue<Int>, change: Edit) -> Int {
  ids = sheet.cells().map(cell => cell.id)
  match change {
    :divide(pick) => {
      _ = divide(edit sheet, ids[Int(pick) % ids.size])
      return 1
    }
    :remove(pick) => {
      sheet.remove(ids[Int(pick) % ids.size])
      return -1
    }
    :swap(pick, side) => {
      id = ids[Int(pick) % ids.size]
      others = (sheet.cell(id)?.neighbors else []) + [id]
      sheet.swap(id, others[Int(side) % others.size])
    }
    :shake(seed) => {
      var rng = random.new(seed)
      _ = sheet.move_corners(p => p + vec2(rng.normal(), rng.normal()) * 0.2)
    }
  }

  0
}

test "any edits keep the rules, and declined ones change nothing" (
  is_square: Bool,
  edits: List<Edit>,
) {
  try_edits(numbered(if is_square { grid(3, 3) } else { honeycomb(1) }), edits)
}

test "the same goes inside a frame" (edits: List<Edit>) {
  squares = grid(4, 4).filter(square => min(square[0].x, square[0].y) < 2.0)
  try_edits(framed(squares, small_l()), edits)
}

fn try_edits(take sheet: Tissue<Int>, edits: [Edit]) {
  for change in edits {
    (walls, lives, count) = (sheet.walls(), copy sheet.family.lives, sheet.cells().size)
    if count == 0 { return }
    growth = make(edit sheet, change) catch _ {
      expect sheet.walls() == walls and sheet.family.lives == lives
      0
    }

    expect sheet.cells().size == count + growth
    audit(sheet)
  }
}
