// Planting in tissues that have grown, and growing them afterward.

import random
import tissue { Point, Tissue, honeycomb }
import vectors { vec2 }
import ../helpers/audit { audit }
import ../helpers/measures { rim_walls }
import ../helpers/shapes { rectangle, small_l }
import ../helpers/tissues { framed, numbered, plant, step }

// The edge of the gap that's nearest to the origin, as a user would read it from the walls.
fn wound(sheet: Tissue<Int>) -> List<Point> {
  rim = rim_walls(sheet)
  first = rim.min_by(wall => wall.start.length()) else panic("there's a rim")
  var outline: List<Point> = [first.start], next = first.end
  while next != first.start {
    outline.push(next)
    next = rim.first_where(wall => wall.start == next)?.end else panic("a rim is closed")
  }

  outline
}

test "a wound that has begun to close is patched, and no cell changes shape" (draw: u32) {
  set_time_limit(120s)
  var rng = random.new(draw)
  var sheet = numbered(honeycomb(3).filter(outline => outline.all(p => p.length() > 0.7)))
  sheet.set_targets(_ => 0.7 + 0.6 * rng.float())
  for _ in 0..rng.below(3) { _ = step(edit sheet) }
  (edge, walls) = (wound(sheet), sheet.walls())
  id = plant(edit sheet, edge.map(p => p + vec2(rng.float(), rng.float()) * 1e-8))
  expect sheet.walls().map(wall => (wall.start, wall.end))
    == walls.map(wall => (wall.start, wall.end))
  expect sheet.walls().count(wall => wall.right == id) == edge.size
  expect sheet.cell(id)?.outline.size == edge.size
}

test "a planted cell grows just as one that was there at the start" {
  var outlines = honeycomb(1)
  last = outlines.remove(each(0, 3))
  var early = numbered(outlines + [copy last]), late = numbered(outlines)
  _ = plant(edit late, last)
  for _ in 0..15 {
    early.set_targets(cell => cell.target_area * (1.02 + F64(cell.data) / 200.0))
    late.set_targets(cell => cell.target_area * (1.02 + F64(cell.data) / 200.0))
    expect step(edit late) == step(edit early)
  }

  expect late.walls() == early.walls() and late.family.lives == early.family.lives
}

test "the rules hold as buds are planted on the rim of a growing tissue, in a frame" {
  set_time_limit(120s)
  var rng = random.new(each(0..6)), planted = 0
  var sheet = framed([rectangle(0.0, 0.0, 1.0, 1.0)], small_l().map(p => p * 1.5))
  for _ in 0..30 {
    wall = rng.choice(rim_walls(sheet)) else break
    along = wall.end - wall.start
    (from, to) = (wall.start + along * [0.0, 0.3, -0.2][rng.below(3)], wall.end)
    (walls, next) = (sheet.walls(), sheet.family.lives.size)
    id = plant(edit sheet, [from, to, from.mix(to, 0.5) - along.perpendicular()]) catch reason {
      expect reason is :overlapping(_) | :outside_frame
      expect sheet.walls() == walls and sheet.family.lives.size == next
      continue
    }

    expect id == next and sheet.cell(id)?.neighbors.has(wall.left) == true
    planted += 1
    audit(sheet)
    sheet.set_targets(cell => if rng.chance(0.03) { 0.0 } else { cell.target_area * 1.03 })
    _ = step(edit sheet)
    audit(sheet)
  }

  expect planted >= 3
}
