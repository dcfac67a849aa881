// How a planted seed is joined to the cells that it touches.

import math { tau }
import random { Rng }
import tissue { Point, Tissue, honeycomb }
import vectors { vec2 }
import ../../core/exact
import ../helpers/audit { audit }
import ../helpers/measures { length_of, mismatch, rim_size }
import ../helpers/mosaics { Mosaic }
import ../helpers/shapes { grid, rectangle, shape, small_l, turned, whole }
import ../helpers/tissues { framed, numbered, plant, step }

// The numbers of walls in all, and on the rim.
fn wall_counts(sheet: Tissue<Int>) -> (Int, Int) { (sheet.walls().size, rim_size(sheet)) }

// Plants a seed, and checks that it keeps its shape, and that other cells have at most gained
// corners.
fn plant_gently(edit sheet: Tissue<Int>, outline: [Point]) -> Size {
  earlier = copy sheet
  id = plant(edit sheet, outline)
  planted = sheet.cell(id) else panic("it was planted")
  expect mismatch(planted.outline, outline) <= 5e-6 * length_of(outline)
  for was in earlier.cells() {
    now = sheet.cell(was.id) else panic("planting removes no cell")
    expect now.outline.filter(point => was.outline.has(point)) == was.outline
    expect now.target_area == was.target_area and now.data == was.data
  }

  expect sheet.family.lives[..id] == earlier.family.lives
  id
}

test "a seed borders a cell that it's beside, and not one that it meets at a point" {
  var sheet = numbered(grid(1, 1))
  expect plant_gently(edit sheet, rectangle(1.0, 0.0, 1.0, 1.0)) == 1
  expect sheet.cell(0)?.neighbors == [1] and sheet.cell(1)?.neighbors == [0]
  expect wall_counts(sheet) == (7, 6)
  expect plant_gently(edit sheet, rectangle(2.0, 1.0, 1.0, 1.0)) == 2
  expect sheet.cell(2)?.neighbors == [] and sheet.walls().size == 11
  audit(sheet)
}

test "a cell gains corners where a seed lies partway along its wall" {
  var sheet = numbered([rectangle(0.0, 0.0, 2.0, 2.0)])
  _ = plant_gently(edit sheet, rectangle(2.0 + each(0.0, 1e-7, -1e-7), 0.5, 1.0, 1.0))
  host = sheet.cell(0) else panic("it's living")
  expect host.neighbors == [1] and host.outline.size == 6 and host.area == 4.0
  expect wall_counts(sheet) == (9, 8)
  audit(sheet)
}

test "a cell whose last wall is planted against still starts where it did" {
  var sheet = numbered([rectangle(0.0, 0.0, 3.0, 3.0)])
  _ = plant_gently(edit sheet, rectangle(-1.0, 1.0, 1.0, 1.0))
  expect sheet.cell(0)?.outline == rectangle(0.0, 0.0, 3.0, 3.0) + whole([(0, 2), (0, 1)])
}

test "a seed patches a hole that it only fits to within rounding" {
  var outlines = honeycomb(1)
  middle = outlines.remove(3)
  var sheet = numbered(outlines)
  expect wall_counts(sheet) == (30, 24)
  expect plant_gently(edit sheet, middle) == 6
  expect sheet.cell(6)?.neighbors.sorted() == [0, 1, 2, 3, 4, 5]
  expect wall_counts(sheet) == (30, 18)
  audit(sheet)
}

test "a seed gains the corners that lie along its sides" {
  var sheet = numbered(grid(3, 1))
  _ = plant_gently(edit sheet, rectangle(-1.0, 1.0, 3.5, 1.0))
  expect sheet.cell(3)?.neighbors == [0, 1, 2] and sheet.cell(3)?.outline.size == 7
  audit(sheet)
}

test "a tip that touches a wall is joined there, but makes no neighbors" {
  pair = [rectangle(0.0, 0.0, 1.0, 1.0), shape([(1.0, 0.5), (2.0, 0.0), (2.0, 1.0)])]
  first = each(0, 1)
  var sheet = numbered([copy pair[first]])
  _ = plant_gently(edit sheet, pair[1 - first])
  expect wall_counts(sheet) == (8, 8)
  audit(sheet)
}

test "a millionth of the smaller length is forgiven, at any scale, and no more" {
  (unit, larger) = (each(1e-100, 1.0, 1e100), each((1.0, 1e3), (1e3, 1.0)))
  host = rectangle(0.0, 0.0, -larger.0 * unit, larger.0 * unit)
  for gap in [-2e-6, -0.9e-6, 0.9e-6, 2e-6] {
    var sheet = numbered([copy host])
    seed = rectangle(gap * unit, 0.0, larger.1 * unit, larger.1 * unit)
    if gap < -1e-6 {
      expect plant(edit sheet, seed) fails :overlapping(0)
    } else {
      _ = plant_gently(edit sheet, seed)
      expect sheet.cell(1)?.neighbors.size == Size(gap < 1e-6)
    }
  }
}

test "a seed that's slightly too small or large for a notch fills it" {
  var sheet = numbered([small_l()])

  // The first is within the allowance of the notch's corner, and the second only of its walls.
  error = each(-1.4e-6, 1.8e-6)
  _ = plant_gently(edit sheet, rectangle(2.0 + error, 2.0 + error, 2.0 - error, 2.0 - error))
  expect wall_counts(sheet) == (8, 6)
}

test "a seed is in the frame if it is once it's joined" {
  var sheet = framed(grid(1, 1), rectangle(0.0, 0.0, 2.0, 1.0))
  _ = plant_gently(edit sheet, shape([(1.0, -5e-7), (2.0, 0.0), (2.0, 1.0), (1.0, 1.0)]))
  expect sheet.walls().count(wall => wall.is_along_frame) == 6
}

fn random_mosaic(edit rng: Rng) -> Mosaic {
  match rng.below(5) {
    0 => mosaics.scattered(edit rng, 12)
    1 => mosaics.near_grid(edit rng)
    2 => mosaics.rosette(edit rng)
    3 => mosaics.bricks(edit rng)
    else => mosaics.shards(edit rng, 0.05, 5.0)
  }
}

fn neighbors(sheet: Tissue<Int>) -> List<List<Size>> {
  sheet.cells().map(cell => cell.neighbors.sorted())
}

// A mosaic's cells in any order, turned, and traced to within rounding.
fn traced_mosaic(draw: u32) -> Mosaic {
  var rng = random.new(draw)
  var mosaic = random_mosaic(edit rng)
  rng.shuffle(edit mosaic)
  (angle, error) = (tau * rng.float(), F64(0.1).powi(rng.between(9, 17)))
  mosaic.map(outline => {
    drawn = if rng.chance(0.2) {
      mosaics.finely_drawn(edit rng, outline, 0.5)
    } else {
      copy outline
    }

    mosaics.trace(edit rng, turned(drawn, angle), error)
  })
}

fn plant_a_mosaic(traced: Mosaic) {
  var sheet = numbered([])
  for id, outline in traced { expect plant_gently(edit sheet, outline) == id }
  audit(sheet)

  // No cell is over 4 long, so only a border of a few allowances may be just a point in one.
  (late, early) = (borders(sheet), borders(numbered(traced)))
  for pair in late.keys() + early.keys() {
    expect ((late.get(pair) else 0.0) - (early.get(pair) else 0.0)).abs() < 1.6e-5
  }
}

// The length of wall between each two cells, and between each cell and the outside.
fn borders(sheet: Tissue<Int>) -> Map<(Size, Size?), F64> {
  var lengths = Map<(Size, Size?), F64>()
  for wall in sheet.walls() {
    lengths.get_or_insert((wall.left, wall.right), 0.0) += (wall.end - wall.start).length()
  }

  lengths
}

// Whether two corners are further apart than they were traced, but by under five allowances. The
// later one may be moved, which can put it out of reach of a smaller seed that comes after it.
fn has_fine_detail(traced: Mosaic) -> Bool {
  corners = traced.flat_map(outline => copy outline)
  corners.any(one => corners.any(other => 2e-9 < (one - other).length() < 2e-5))
}

fn plant_what_fits(traced: Mosaic) {
  var sheet = numbered([])
  for outline in traced {
    _ = plant_gently(edit sheet, outline) catch reason {
      expect reason is :too_fine | :overlapping(_)
    }
  }

  audit(sheet)
}

test "a mosaic that's planted a cell at a time is joined as at the start" (draw: u32) {
  set_time_limit(120s)
  traced = traced_mosaic(draw)
  if has_fine_detail(traced) { plant_what_fits(traced) } else { plant_a_mosaic(traced) }
}

test "so is one with a wall that's shorter than the allowance" {
  plant_a_mosaic(traced_mosaic(904319))
}

test "a tip that's a few allowances short of a corner isn't dragged across another cell" {
  plant_a_mosaic(traced_mosaic(2489944528))
}

test "detail that's about as fine as the allowance may spoil a fit, but never the tissue" {
  traced = traced_mosaic(each(1947, 3622, 18627))
  expect has_fine_detail(traced)
  plant_what_fits(traced)
}

// On a small lattice, corners often land on walls and on each other.
fn plant_on_a_lattice(draw: u32) {
  var rng = random.new(draw), sheet = numbered([])
  var planted = Mosaic(), models = List<List<exact.Spot>>()
  angle = if rng.chance(0.5) { 0.0 } else { tau * rng.float() }
  for _ in 0..60 {
    (left, bottom) = (rng.below(4), rng.below(4))
    spots = exact.random_outline(edit rng, 3).map(((x, y)) => (left + x, bottom + y))
    if not exact.is_unfolded(spots) { continue }
    outline = turned(whole(spots), angle)
    model = exact.with_every_spot(spots)
    if models.find_where(other => exact.do_overlap(other, model)) is some(oldest) {
      expect plant(edit sheet, outline) fails :overlapping(named) and named == oldest
      continue
    }

    _ = plant_gently(edit sheet, outline)
    planted.push(outline)
    models.push(model)
    at_once = numbered(planted)
    expect neighbors(sheet) == neighbors(at_once) and wall_counts(sheet) == wall_counts(at_once)
  }

  audit(sheet)
}

test "a seed is planted just if it overlaps no cell, and is joined as at the start" (draw: u32) {
  set_time_limit(120s)
  plant_on_a_lattice(draw)
}

test "an overlap is found on a slanted lattice, however its corners are rounded" {
  plant_on_a_lattice(1053058161)
}

// Two cells that have met, and are a hair apart.
fn pressed_together(other: [Point], hair: F64) -> Tissue<Int> {
  var sheet = numbered([rectangle(0.0, 0.0, 2.0, 2.0), other.map(p => p + vec2(1.0, 0.0))])
  expect sheet.move_corners(p => if p.x > 2.5 { p - vec2(1.0 - hair, 0.0) } else { p }) == 0
  sheet
}

test "a seed is joined to both sides of a hairline crack, which stays open" {
  var sheet = pressed_together(rectangle(2.0, 0.0, 2.0, 2.0), each(1e-7, 1e-13))
  sheet.set_frame(rectangle(0.0, 0.0, 4.0, 4.0))
  outline =
    each(rectangle(1.0, 2.0, 2.0, 1.0), shape([(1.0, 2.0), (2.0, 2.0), (3.0, 2.0), (2.0, 3.0)]))
  _ = plant_gently(edit sheet, outline)
  expect neighbors(sheet) == [[2], [2], [0, 1]]
  audit(sheet)
}

test "a seed fills the wedge where a corner has run into a wall" {
  var sheet = pressed_together(shape([(2.0, 1.0), (3.0, 0.0), (3.0, 2.0)]), each(1e-7, 1e-13))
  _ = plant_gently(edit sheet, shape([(2.0, 1.0), (3.0, 2.0), (2.0, 2.0)]))
  _ = plant_gently(edit sheet, shape([(2.0, 1.0), (2.0, 0.0), (3.0, 0.0)]))
  expect sheet.cells()[2..].all(cell => cell.neighbors.has(0) and cell.neighbors.has(1))
  audit(sheet)
  for _ in 0..20 { _ = step(edit sheet) }

  audit(sheet)
}
