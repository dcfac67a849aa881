// Lets the wall between two cells slip past a corner of the frame.
//
// Such a wall meets the rim at a junction. A junction can't slide past a corner of the frame, since
// the rim has to keep a corner there, and it passes from one cell to the other. Left alone, the
// margin would snag on every dent.

import ../family { CellId }
import ./patch { Patch }
import ./polygon { Point }
import ./sheet { Corner, Ring, Sheet }

// A junction that slips onto a wall lands this many short lengths along it, so that the bend that
// it has passed isn't dropped.
const head_start = 2.0

// One way that a junction could go. Each ring starts at the junction, and ends at the far end of
// the wall between the two cells, so one of them is clockwise.
data Way { giver: Part, taker: Part, tension: F64 }

data Part { cell: CellId, ring: Ring, is_clockwise: Bool, target: F64, rim_tension: F64 }

// The junction goes to the giver's corner number `at`, or else to a point on the wall after that.
data Slip { at: Size, beyond: Point?, energy: F64 }

// Moves each junction that's snagged along the rim, if the forces favor that.
pub fn slip_junctions(
  edit sheet: Sheet,
  short_length: F64,
  target_of: fn(CellId) -> F64,
  tension: fn(CellId, CellId?) -> F64,
) {
  claim sheet.has_same_cells(old sheet)

  for wall in sheet.rim_walls() {
    invariant sheet.has_same_cells(old sheet)

    junction = wall.start
    if not is_snagged(sheet, junction, short_length) { continue }
    (one, other) = (sheet.wedges[junction][0].cell, sheet.wedges[junction][1].cell)
    parts = [
      part_at(sheet, junction, one, target_of(one), tension(one, none)),
      part_at(sheet, junction, other, target_of(other), tension(other, none)),
    ]

    between = tension(one, other)
    for i in 0..2 {
      invariant sheet.has_same_cells(old sheet) and sheet.has(one) and sheet.has(other)

      way = Way { giver: parts[i], taker: parts[1 - i], tension: between }
      slip = best_slip(sheet, way, short_length) else continue
      changes = plan(edit sheet, way, slip)
      patch.apply(edit sheet, changes) catch _ { continue }
      break
    }
  }
}

// Whether a junction is at a corner of the frame, or just where the rim leaves the frame.
fn is_snagged(sheet: Sheet, corner: Corner, short_length: F64) -> Bool {
  frame = sheet.frame else return false
  spokes = sheet.spokes(corner)
  if sheet.wedges[corner].size != 2 or spokes.size != 3 { return false }
  not frame.corners_near(sheet.points[corner], short_length + frame.allowance).is_empty()
    or spokes.count(spoke => sheet.is_along_frame(corner, spoke)) == 1
}

fn part_at(sheet: Sheet, junction: Corner, cell: CellId, target: F64, rim_tension: F64) -> Part {
  claim result.cell == cell

  ring = sheet.rings[cell]
  at = ring.find(junction) else panic("a junction's cells have it")
  others = ring[at + 1..] + ring[..at]
  is_clockwise = not sheet.is_rim_wall(junction, others[0])
  onward = if is_clockwise { others.reversed() } else { others }
  Part { cell, ring: [junction] + onward, is_clockwise, target, rim_tension }
}

// Goes along the giver's part of the rim until it's clear of the snag, and then while that pays.
fn best_slip(sheet: Sheet, way: Way, short_length: F64) -> Slip? {
  ring = way.giver.ring
  stay = slip_to(sheet, way, 0, none)
  var best = stay
  for at in 0..ring.size - 2 {
    (from, to) = (sheet.points[ring[at]], sheet.points[ring[at + 1]])
    length = (to - from).length()
    if length > (head_start + 1.0) * short_length {
      landing = from.mix(to, head_start * short_length / length)
      best = better(best, slip_to(sheet, way, at, landing))
    }

    if sheet.wedges[ring[at + 1]].size > 1 { break }
    best = better(best, slip_to(sheet, way, at + 1, none))
    if best.at <= at and sheet.distance(ring[0], ring[at + 1]) > head_start * short_length { break }
  }

  if best.energy < stay.energy { best } else { none }
}

fn better(one: Slip, other: Slip) -> Slip {
  if other.energy < one.energy { other } else { one }
}

// The energy is what the forces descend, less whatever the slip doesn't change.
fn slip_to(sheet: Sheet, way: Way, at: Size, beyond: Point?) -> Slip {
  giver = way.giver.ring.map(corner => sheet.points[corner])
  taker = way.taker.ring.map(corner => sheet.points[corner])
  (passed, kept) = cut(giver, at, beyond)
  var energy = way.tension * (kept[0] - kept[kept.size - 1]).length()
  for i in 1..passed.size {
    energy += (way.taker.rim_tension - way.giver.rim_tension) * (passed[i] - passed[i - 1]).length()
  }

  energy += way.giver.gas_energy(kept) + way.taker.gas_energy(passed.reversed() + taker[1..])
  Slip { at, beyond, energy }
}

fn Part.gas_energy(self, outline: [Point]) -> F64 {
  area = polygon.area(@counterclockwise(outline))
  if area > 0.0 { area - @target * area.ln() } else { F64.infinity() }
}

fn Part.counterclockwise<T: Copy + Owned>(self, items: [T]) -> List<T> {
  if @is_clockwise { items.reversed() } else { copy items }
}

// The giver's corners up to the new junction, and from it on.
fn cut<T: Copy + Owned>(items: [T], at: Size, beyond: T?) -> (List<T>, List<T>) {
  junction = beyond else return (copy items[..at + 1], copy items[at..])
  (items[..at + 1] + [junction], [junction] + items[at + 1..])
}

fn plan(edit sheet: Sheet, way: Way, slip: Slip) -> Patch {
  claim sheet.looks_like(old sheet)
  claim if sheet.has(way.giver.cell) and sheet.has(way.taker.cell) {
    patch.only_reshapes(result, sheet)
  }

  beyond: Corner? = if slip.beyond is some(point) { sheet.add_corner(point) } else { none }
  (passed, kept) = cut(way.giver.ring, slip.at, beyond)
  var changes = Patch()
  changes[way.giver.cell] = way.giver.counterclockwise(kept)
  changes[way.taker.cell] = way.taker.counterclockwise(passed.reversed() + way.taker.ring[1..])
  changes
}
