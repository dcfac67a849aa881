// No change leaves two cells overlapping, as judged by the exact model.
//
// Far from the origin every float is a whole number. So corners often land exactly on walls and on
// each other, many changes have to be declined, and a model in whole numbers can judge the rest.

import random
import tissue { Point, Rules, Tissue }
import vectors { vec2 }
import ../../core/exact
import ../helpers/audit { audit_walls }
import ../helpers/shapes { grid }
import ../helpers/tissues { numbered }

const far = F64(3 << 51)

fn spots(outline: [Point]) -> List<exact.Spot> {
  outline.map(point => ((point.x - far).to_int_clamped(), (point.y - far).to_int_clamped()))
}

// Unlike the package, this compares every pair of cells, on the rim or not.
fn audit_exactly(sheet: Tissue<Int>) {
  audit_walls(sheet)
  outlines = sheet.cells().map(cell => spots(cell.outline))
  for i, outline in outlines {
    expect exact.is_unfolded(outline)
    expect not outlines[..i].any(other => exact.do_overlap(outline, other))
  }
}

// All that a user can see of a tissue.
fn picture(sheet: Tissue<Int>) -> Text {
  cells = sheet.cells()
    .map(cell => (cell.id, spots(cell.outline), cell.neighbors, cell.target_area, cell.data))
  "{cells} {sheet.family.lives.map(life => life.fate)}"
}

fn shake(edit rng: random.Rng, edit sheet: Tissue<Int>) {
  before = sheet.cells().flat_map(cell => copy cell.outline)
  var moves = List<(Point, Point)>()
  reach = rng.between(1, 6)
  declined = sheet.move_corners(point => {
    goal = point + vec2(F64(rng.between(-reach, reach)), F64(rng.between(-reach, reach)))
    moves.push((point, goal))
    goal
  })

  // Each corner was asked about once, and is at its goal or where it was.
  after = sheet.cells().flat_map(cell => copy cell.outline)
  expect moves.size == Set.of(spots(before)).size
  var held = 0
  for (start, goal) in moves {
    at = before.find(start) else panic("only corners are asked about")
    expect after[at] == goal or after[at] == start
    held += Int(after[at] != goal)
  }

  expect declined == held
}

// Returns the number of splits that were declined.
fn change_at_random(draw: Int, rounds: Int) -> Int {
  var rng = random.new(draw), declined_splits = 0
  (side, fill) = (F64(rng.between(3, 9)), 0.7 + 0.4 * rng.float())
  squares = grid(4, 4).filter(_ => rng.chance(fill))
  var sheet = numbered(squares.map(square => square.map(p => p * side + vec2(far, far))))
  for _ in 0..rounds {
    cells = sheet.cells()
    cell = rng.choice(cells) else break
    (id, neighbor) = (cell.id, rng.choice(cell.neighbors) else cell.id)
    earlier = picture(sheet)
    match rng.below(10) {
      0..=2 => shake(edit rng, edit sheet)
      3..=5 => _ = sheet.divide(id, (n, _) => (n, n + 1)) catch e {
        expect e == :would_fold and picture(sheet) == earlier
        declined_splits += 1
      }
      6 | 7 => sheet.swap(id, neighbor) catch _ { expect picture(sheet) == earlier }
      8 => sheet.remove(id)
      else => {
        area = side * side
        sheet.set_targets(_ => 2.0 * area * rng.float())
        rules = Rules { split_area: area, vanish_area: 1.0, swap_length: side / 2.0, sweeps: 3 }
        _ = sheet.step(rules, (_, _) => 0.1 * side, (n, _) => (n, n + 1))
      }
    }

    audit_exactly(sheet)
  }

  declined_splits
}

test "no two cells overlap, even by a touch, whatever is done to them" (draw: u32) {
  set_time_limit(120s)
  _ = change_at_random(draw, 20)
}

test "a long run declines some splits, and they change nothing" {
  set_time_limit(120s)
  expect change_at_random(each(0..3), 100) > 0
}
