// The rules that `audit` checks hold through random changes of every kind.

import random
import tissue { Tissue, honeycomb }
import vectors { vec2 }
import ../helpers/audit { audit }
import ../helpers/shapes { grid, small_l }
import ../helpers/tissues { divide, framed, numbered, usual }

// Each number picks one of the living cells, or one of its neighbors.
type Edit = divide(u8) | swap(u8, u8) | remove(u8) | shake(u8)

// Returns the change in the number of cells that's expected.
fn make(edit sheet: Tissue<Int>, change: Edit) -> Int {
  ids = sheet.cells().map(cell => cell.id)
  match change {
    :divide(pick) => {
      _ = divide(edit sheet, ids[Int(pick) % ids.size])
      return 1
    }
    :remove(pick) => {
      sheet.remove(ids[Int(pick) % ids.size])
      return -1
    }
    :swap(pick, side) => {
      id = ids[Int(pick) % ids.size]
      others = (sheet.cell(id)?.neighbors else []) + [id]
      sheet.swap(id, others[Int(side) % others.size])
    }
    :shake(seed) => {
      var rng = random.new(seed)
      _ = sheet.move_corners(p => p + vec2(rng.normal(), rng.normal()) * 0.2)
    }
  }

  0
}

fn try_edits(take sheet: Tissue<Int>, edits: [Edit]) {
  for change in edits {
    (walls, lives, count) = (sheet.walls(), copy sheet.family.lives, sheet.cells().size)
    if count == 0 { return }
    growth = make(edit sheet, change) catch _ {
      expect sheet.walls() == walls and sheet.family.lives == lives
      0
    }

    expect sheet.cells().size == count + growth
    audit(sheet)
  }
}

test "any edits keep the rules, and declined ones change nothing" (
  is_square: Bool,
  edits: List<Edit>,
) {
  try_edits(numbered(if is_square { grid(3, 3) } else { honeycomb(1) }), edits)
}

test "the same goes inside a frame" (edits: List<Edit>) {
  squares = grid(4, 4).filter(square => min(square[0].x, square[0].y) < 2.0)
  try_edits(framed(squares, small_l()), edits)
}

test "the rules hold through uneven growth, death and collisions" {
  set_time_limit(120s)
  var rng = random.new(each(0..4))
  var sheet = numbered(each(grid(4, 4), honeycomb(2)).filter(_ => rng.chance(0.6)))
  tensions = List.filled_by(7, _ => rng.float().powi(3) * 0.5)
  for _ in 0..25 {
    sheet.set_targets(cell => if rng.chance(0.03) {
      0.0
    } else {
      cell.target_area * (1.0 + 0.2 * rng.float())
    })

    count = sheet.cells().size
    report = sheet.step(usual, (a, b) => tensions[(a + (b else 3)) % 7], (n, _) => (n, n + 1))
    expect sheet.cells().size == count + report.divided.size - report.vanished.size
    audit(sheet)
  }
}
