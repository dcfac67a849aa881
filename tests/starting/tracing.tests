// A rough tracing is joined as the mosaic that was traced, with its neighbors and no cracks.

import random { Rng }
import tissue { Point, Tissue, honeycomb }
import vectors { vec2 }
import ../helpers/audit { audit }
import ../helpers/measures { distance_to, has_no_holes, rim_size, rim_walls, total_area }
import ../helpers/mosaics { Mosaic, finely_drawn, trace, width }
import ../helpers/shapes { rectangle, round_shape, shape }
import ../helpers/tissues { numbered }

const snap = 0.02
const min_width = 5.0 * snap

// For tips beyond README.md's limit. Joining may take two snaps of a border, and trimming 4.5 more.
const sharp_tip_slack = 6.5 * snap

fn are_neighbors(sheet: Tissue<Int>, one: Int, other: Size) -> Bool {
  sheet.cell(one) is some(cell) and cell.neighbors.has(other)
}

test "a snap doesn't spoil polygons that fit exactly" {
  sheet = numbered(
    [
      shape([(0.0, 0.0), (100.0, 0.0), (97.0, 2.0), (50.0, 60.0)]),
      shape([(0.0, 0.0), (50.0, -60.0), (100.0, 0.0)]),
      shape([(100.0, 0.0), (150.0, 60.0), (50.0, 60.0), (97.0, 2.0)]),
    ],
    each(1.0, 2.0, 3.0, 4.0),
  )
  audit(sheet)
  expect sheet.cell(0)?.neighbors == [1, 2] and rim_size(sheet) == 5
}

test "two triangles that share a slanted side are joined with a snap of 0" {
  (a, b) = (vec2(0.1, 0.2), vec2(0.7, 0.9))
  sheet = numbered([[a, b, vec2(0.0, 1.0)], [b, a, vec2(1.0, 0.0)]], 0.0)
  expect are_neighbors(sheet, 0, 1)
}

test "a tissue's own outlines make the same tissue, however small the snap" (draw: u32) {
  var rng = random.new(draw), sheet = numbered(honeycomb(2).filter(_ => rng.chance(0.9)))
  _ = sheet.move_corners(p => p + vec2(rng.normal(), rng.normal()) * 0.3)
  offset = vec2(rng.normal(), rng.normal()) * F64(10).powi(rng.below(13))
  unit = F64(10).powi(rng.between(-9, 9))
  _ = sheet.move_corners(p => (p + offset) * unit)
  again = numbered(sheet.cells().map(cell => copy cell.outline), each(0.0, 1e-12) * unit)
  expect again.walls() == sheet.walls()
}

test "the cells around a short wall agree about it, in any order" {
  (bottom, top, left) = each((48.0, 48.0, 49.0), (49.0, 47.0, 48.0))
  outlines = [
    shape([(0.0, 0.0), (100.0, 0.0), (52.0, 50.0), (bottom, 50.0)]),
    shape([(100.0, 0.0), (100.0, 100.0), (52.0, 50.0)]),
    shape([(100.0, 100.0), (0.0, 100.0), (top, 50.0), (52.0, 50.0)]),
    shape([(0.0, 100.0), (0.0, 0.0), (left, 50.0)]),
  ]

  var order = List<Int>()
  for seed in 0..4 { order.insert(each(0..seed + 1), seed) }
  sheet = numbered(order.map(seed => copy outlines[seed]), 3.0)
  audit(sheet)
  expect rim_size(sheet) == 4 and total_area(sheet) == 10000.0
  for cell, seed in order {
    for other, other_seed in order {
      if seed % 2 != other_seed % 2 { expect are_neighbors(sheet, cell, other) }
    }
  }
}

test "a gap that's wider than the snap stays a gap" {
  squares = [rectangle(0.0, 0.0, 100.0, 100.0), rectangle(each(103.5, 110.0), 0.0, 100.0, 100.0)]
  var rng = random.new(1)
  sheet = numbered(each(squares, squares.map(square => finely_drawn(edit rng, square, 3.0))), 3.0)
  expect sheet.cells().all(cell => cell.neighbors.is_empty())
}

test "sides that are exactly a snap apart are joined" {
  expect rim_size(numbered([rectangle(0.0, 0.0, 0.99, 1.0), rectangle(1.01, 0.0, 1.0, 1.0)], 0.02))
    == 6
}

test "corners near another seed's side are joined to it" {
  sheet = numbered(
    [
      rectangle(0.0, 0.0, 100.0, 50.0),
      rectangle(0.0, 51.0, 50.0, 50.0),
      rectangle(50.0, 51.0, 50.0, 50.0),
    ],
    3.0,
  )
  audit(sheet)
  expect sheet.cells().all(cell => cell.neighbors.size == 2)
}

test "a finely drawn curve keeps its shape" {
  circle = round_shape(300, _ => 50.0)
  expect (total_area(numbered([circle], 3.0)) - 7854.0).abs() < 78.54
}

// Checks a tissue against the mosaic that was traced. Its rim must be within `slack` of the true
// one, and only a wall that's shorter than that may be lost.
fn compare(sheet: Tissue<Int>, truth: Mosaic, slack: F64, bend: F64 = 0.0) {
  audit(sheet)
  true_walls = mosaics.walls_of(truth)
  true_rim = true_walls.filter(wall => wall.right is none)
  for wall in rim_walls(sheet) {
    for point in [wall.start, wall.start.mix(wall.end, 0.5)] {
      expect true_rim.any(rim => distance_to(bent(point, -bend), rim.start, rim.end) <= slack)
    }
  }

  var borders = Map<(Size, Size), F64>()
  for wall in true_walls {
    right = wall.right else continue
    borders.get_or_insert((wall.left, right), 0.0) += (wall.end - wall.start).length()
  }

  for (one, other), length in borders {
    if not are_neighbors(sheet, one, other) { expect length <= slack }
  }
}

fn bent(point: Point, bend: F64) -> Point { point + vec2(0.0, bend * (5.0 * point.x).sin()) }

test "a traced mosaic of 300 cells has no cracks" {
  var rng = random.new(each(0..10))
  truth = mosaics.scattered(edit rng, 300)
  if truth.any(outline => width(outline) <= min_width) { return }
  traced = truth.map(outline => outline.map(at => at.map(x => x + 0.01 * (rng.float() - 0.5))))
  sheet = numbered(traced, snap)
  compare(sheet, truth, 2.0 * snap)
  expect has_no_holes(sheet)
}

type Pattern = scattered | near_grid | rosette | bricks | shards

fn Pattern.slack(self) -> F64 {
  if self == :rosette { sharp_tip_slack } else { 4.0 * snap }
}

fn draw_mosaic(edit rng: Rng, pattern: Pattern) -> Mosaic {
  loop {
    var mosaic = match pattern {
      :scattered => mosaics.scattered(edit rng, 16)
      :near_grid => mosaics.near_grid(edit rng)
      :rosette => mosaics.rosette(edit rng)
      :bricks => mosaics.bricks(edit rng)
      :shards => mosaics.shards(edit rng, min_width)
    }

    rng.shuffle(edit mosaic)
    if mosaic.all(outline => width(outline) > min_width) { return mosaic }
  }
}

test "any tracing of a mosaic is joined as the mosaic is" (draw: u32) {
  var rng = random.new(draw)
  pattern = each(Pattern.all)
  truth = draw_mosaic(edit rng, pattern)
  error = each(0.0, snap / 2.0)
  sheet = numbered(truth.map(outline => trace(edit rng, outline, error)), snap)
  compare(sheet, truth, pattern.slack())
  expect has_no_holes(sheet)
}

fn try_with_gaps(draw: u32, pattern: Pattern) {
  var rng = random.new(draw)
  truth = draw_mosaic(edit rng, pattern).filter(_ => rng.chance(0.7))
  sheet = numbered(truth.map(outline => trace(edit rng, outline, snap / 2.0)), snap)
  compare(sheet, truth, pattern.slack())
}

test "a tracing of a mosaic with gaps has no others" (draw: u32, pattern: Pattern) {
  try_with_gaps(draw, pattern)
}

test "a sliver that touches the rim at both ends is closed" { try_with_gaps(4194309, :bricks) }

test "curved walls are joined, though each side has its own corners" (draw: u32, pattern: Pattern) {
  if pattern == :rosette { return }  // Corners along its sharp tips would put it beyond the limit.
  var rng = random.new(draw)
  truth = draw_mosaic(edit rng, pattern)

  // Drawing a curve with straight sides uses up the rest of the half snap.
  traced = truth.map(outline => {
    curved = finely_drawn(edit rng, outline, 2.0 * snap).map(point => bent(point, 0.1))
    trace(edit rng, curved, 0.47 * snap)
  })

  sheet = numbered(traced, snap)
  compare(sheet, truth, 4.0 * snap, bend: 0.1)
  expect has_no_holes(sheet)
}

fn try_too_fine(draw: u32) {
  var rng = random.new(draw)
  truth = mosaics.scattered(edit rng, 16).map(outline => outline.map(point => point * (3.0 * snap)))
  sheet = numbered(truth.map(outline => trace(edit rng, outline, snap / 2.0)), snap) catch bad {
    expect bad is :snap_too_large(seed) and width(truth[seed]) < min_width
    return
  }

  compare(sheet, truth, 4.0 * snap)
  expect has_no_holes(sheet)
}

test "a mosaic that's too fine is joined soundly, or the snap is blamed" (draw: u32) {
  try_too_fine(draw)
}

test "a slender seed doesn't silently lose a neighbor" {
  try_too_fine(each(2095350518, 3750882604))
}

test "thin seeds that fit aren't said to overlap" {
  try_too_fine(each(1799097, 15497032, 202442868))
}

fn try_sharp_tips(draw: u32) {
  var rng = random.new(draw), truth = mosaics.shards(edit rng, min_width, min_degrees: 0.0)
  rng.shuffle(edit truth)
  sheet = numbered(truth.map(outline => trace(edit rng, outline, snap / 2.0)), snap) catch bad {
    expect bad is :snap_too_large(_)
    return
  }

  compare(sheet, truth, sharp_tip_slack)
}

test "a tip that's too sharp is joined soundly, or the snap is blamed" (draw: u32) {
  try_sharp_tips(draw)
}

test "a tip isn't silently trimmed once its neighbors have joined across it" {
  try_sharp_tips(each(3027695203, 4224937235, 409447454))
}
