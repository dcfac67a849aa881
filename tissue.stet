// Grows a sheet of polygonal cells that swell, divide, trade neighbors and vanish, and passes your
// data down each cell's lineage.

pub module

part stepping

import math
import vectors { vec2 }
import ./core/polygon
import ./core/sheet { Sheet, has_no_repeats, has_no_wall_twice, is_oldest_first }
import ./core/split
import ./core/following
import ./core/forces { TautWall }
import ./core/patch
import ./core/planting
import ./core/slipping
import ./core/swapping
import ./core/vanishing
import ./core/weld
import ./family

pub type Point = polygon.Point
pub type BadSeed = weld.BadSeed
pub type BadPlanting = planting.BadPlanting
pub type BadFrame = sheet.BadFrame
pub type CellId = family.CellId
pub type FamilyTree = family.FamilyTree
pub type Life = family.Life
pub type Fate = family.Fate

// An area, a length or a tension. To check a number from outside, use `Amount.of(x)`.
pub type Amount = F64 where it >= 0.0 and it.is_finite()

// A starting cell. Its outline may run in either direction.
pub data Seed<T: Owned> { outline: List<Point>, target_area: Amount, data: T }

// A living cell, as it is now.
pub data Cell<T: Owned> {
  id: CellId,
  outline: List<Point>,     // counterclockwise, if y points up
  neighbors: List<CellId>,  // each cell that shares a wall with it, once, in the same direction
  area: F64,
  center: Point,
  target_area: Amount,
  data: read T,
}

// `left` is on your left as you go from `start` to `end`. On the rim, nothing is on the right.
pub data Wall {
  start: Point,
  end: Point,
  left: CellId,
  right: CellId?,
  is_along_frame: Bool = false,  // for its whole length, which only a wall on the rim can be
}

// How a cell was cut. The first daughter got `first_share` of its area, and the second the rest.
pub data Division { first_share: F64, first_center: Point, second_center: Point }

// What a step does. Start from `Rules.for_cells`.
pub data Rules {
  split_area: Amount?,  // A cell that's larger than this divides. With none, no cell does.
  // A cell vanishes once it's smaller than this, or is stuck on its way there.
  vanish_area: Amount,
  swap_length: Amount,  // A wall that's shorter than this has shrunk away.
  sweeps: Size = 20,    // Each sweep moves every corner once. More of them get closer to a balance.
}

// Rules that suit cells of about this area.
pub fn Rules.for_cells(area: Amount) -> Rules {
  Rules { split_area: 1.4 * area, vanish_area: 0.03 * area, swap_length: 0.08 * area.sqrt() }
}

// Why a change wasn't made. The tissue is as it was.
pub type Declined = not_living | would_fold | would_tear | no_single_wall | would_leave_frame

pub Declined is Shown {
  fn text(self) -> Text {
    match self {
      :not_living => "no living cell has that id"
      :would_fold => "it would fold a cell over itself or another"
      :would_tear => "it would tear the tissue, as both ends of the wall are on the rim"
      :no_single_wall => "the cells don't share exactly one wall"
      :would_leave_frame => "it would put part of a cell outside the frame"
    }
  }
}

table reason_for(misfit: sheet.Misfit) -> Declined {
  :folded or :overlaps(_) => :would_fold
  :outside                => :would_leave_frame
}

pub type Tissue<T: Owned> {
  pub readonly family: FamilyTree,
  sheet: Sheet,
  targets: List<Amount>,  // by cell
  contents: List<T>,      // by cell
}
  // The cells in the mosaic are exactly those that the family tree calls living.
  claim every id: CellId { @sheet.has(id) == @family.is_living(id) }
  claim @targets.size == @family.lives.size and @contents.size == @family.lives.size
  claim every pub method except [set_frame, remove_frame, data] {
    identical(@sheet.frame, old @sheet.frame)
  }

// Seed n becomes cell n. Seeds are joined where they come within `snap` of each other, so each
// corner may be off by half of that. By default it's a millionth of the smallest seed's length, and
// a seed that's nowhere thicker than that has no area. A seed that's under five snaps wide may be
// refused, as README.md explains.
pub fn Tissue.new(take seeds: List<Seed<T>>, snap: Amount? = none) -> Tissue<T> fails BadSeed {
  claim if succeeds { result.family.founder_count == old seeds.size }
  claim if succeeds { result.family.lives.all(life => life.parent is none) }
  claim if succeeds {
    every id: CellId { result.family.is_living(id) == (id < old seeds.size) }
  }

  claim if succeeds {
    every id, seed in old seeds {
      identical(result.targets[id], seed.target_area) and identical(result.contents[id], seed.data)
    }
  }

  sheet = weld.weld(seeds.map(seed => seed.outline), snap)
  targets: List<Amount> = seeds.map(seed => seed.target_area)
  var contents = List<T>()
  for seed in take seeds { contents.push(take seed.data) }
  Tissue { family: FamilyTree.new(contents.size), sheet, targets, contents }
}

// Adds one more starting cell, and returns its number. It's joined wherever it touches the rim or a
// gap's edge, to within a millionth of its length or of the smallest nearby cell's. No corner
// moves, though a cell that it touches may gain some.
pub fn Tissue.plant(edit self, take seed: Seed<T>) -> CellId fails BadPlanting {
  claim if succeeds {
    result == old @family.lives.size
      and @family.lives
        == old @family.lives
          + [Life { parent: none, founder: result, generation: 0, fate: :living }]
      and identical(@targets[result], old seed.target_area)
      and identical(@contents[result], old seed.data)
  }

  claim @keeps_values_of(old self) and @sheet.only_adds_to(old @sheet)
  claim if fails { @is_unchanged_from(old self) }
  claim if fails :not_simple { not polygon.is_sound(old seed.outline) }
  claim if fails :overlapping(cell) { @family.is_living(cell) }

  id = @family.lives.size
  planting.plant(edit @sheet, id, seed.outline)
  @targets.push(seed.target_area)
  @contents.push(take seed.data)
  @family.record_planting()
  id
}

// Outlines to start from: a hexagon at the origin, inside that many rings of others.
pub fn honeycomb(rings: Size, cell_area: Amount = 1.0) -> List<List<Point>> {
  side = (cell_area / (1.5 * F64(3).sqrt())).sqrt()
  hexagon = List.filled_by(6, i => {
    angle = F64(i) * math.tau / 6.0
    vec2(angle.cos(), angle.sin()) * side
  })

  var outlines = List<List<Point>>()
  for column in -rings..=rings {
    for row in max(-rings, -rings - column)..=min(rings, rings - column) {
      center = (hexagon[0] + hexagon[1]) * F64(column) + (hexagon[1] + hexagon[2]) * F64(row)
      outlines.push(hexagon.map(corner => center + corner))
    }
  }

  outlines
}

spec fn Tissue.is_unchanged_from(self, earlier: Tissue<T>) -> Bool {
  @sheet.looks_like(earlier.sheet) and @is_only_reshaped_from(earlier)
}

// Whether the family tree, and each cell's target and data, are as they were.
spec fn Tissue.is_only_reshaped_from(self, earlier: Tissue<T>) -> Bool {
  identical(@family, earlier.family)
    and identical(@targets, earlier.targets)
    and identical(@contents, earlier.contents)
}

// Whether each cell that had been born still has the same target and data, living or not.
spec fn Tissue.keeps_values_of(self, earlier: Tissue<T>) -> Bool {
  @targets.size >= earlier.targets.size
    and @contents.size >= earlier.contents.size
    and (every id, target in earlier.targets { identical(@targets[id], target) })
    and every id, content in earlier.contents { identical(@contents[id], content) }
}

// Returns none unless the cell is living.
pub fn Tissue.cell(self, id: Int) -> Cell<T>? {
  claim (result is not none) == @family.is_living(id)
  claim if result is some(cell) { cell.id == id and polygon.is_simple(cell.outline) }
  claim if result is some(cell) { @is_shown_by(cell) }

  if @sheet.has(id) { @view(id) } else { none }
}

// The mosaic: every living cell, oldest first.
pub fn Tissue.cells(self) -> List<Cell<T>> {
  claim every cell in result {
    @family.is_living(cell.id) and polygon.is_simple(cell.outline)
  }

  claim every id: CellId {
    if @family.is_living(id) { result.any(cell => cell.id == id) }
  }

  claim is_oldest_first(result.map(cell => cell.id))
  claim every cell in result { @is_shown_by(cell) }

  @sheet.cells().map(id => @view(id))
}

// Whether what a user is told of a cell is what the tissue holds for it.
spec fn Tissue.is_shown_by(self, cell: Cell<T>) -> Bool {
  @sheet.has(cell.id)
    and identical(cell.outline, @sheet.rings[cell.id].map(corner => @sheet.points[corner]))
    and (every other: CellId { cell.neighbors.has(other) == @sheet.borders(cell.id, other) })
    and has_no_repeats(cell.neighbors)
    and (if @sheet.frame is some(frame) { frame.holds(cell.outline) })
    and identical(cell.target_area, @targets[cell.id])
    and identical(cell.data, @contents[cell.id])
}

fn Tissue.view(self, id: CellId) -> Cell<T> {
  claim result.id == id and if @sheet.has(id) { polygon.is_simple(result.outline) }
  claim if @sheet.has(id) { @is_shown_by(result) }

  outline = @sheet.outline(id)
  Cell {
    id,
    neighbors: @sheet.neighbors(id),
    area: polygon.area(outline),
    center: polygon.center(outline),
    outline,
    target_area: @targets[id],
    data: @contents[id],
  }
}

// Every wall, once. The older of its cells is on the left.
pub fn Tissue.walls(self) -> List<Wall> {
  claim @lists_every_wall(result, @sheet.walls())

  // The same holds of places: each wall is a side of its cells, and each side of a cell is a wall.
  claim every wall in result {
    @sheet.has_side(wall.left, wall.start, wall.end)
      and if wall.right is some(right) {
        wall.left < right and @sheet.has_side(right, wall.end, wall.start)
      }
  }

  claim every cell, ring in @sheet.rings {
    every at, corner in ring {
      any wall in result {
        wall.is_side(cell, @sheet.points[corner], @sheet.points[polygon.after(ring, at)])
      }
    }
  }

  // Two cells are neighbors just if a wall names them both.
  claim every cell: CellId {
    every other: CellId {
      @sheet.borders(cell, other) == any wall in result { wall.is_between(cell, other) }
    }
  } by {
    sheet.walls_name_the_neighbors(@sheet, @sheet.walls(), cell, other)
  }

  @sheet.walls().map(wall => Wall {
    start: @sheet.points[wall.start],
    end: @sheet.points[wall.end],
    left: wall.left,
    right: wall.right,
    is_along_frame: wall.right is none and @sheet.is_along_frame(wall.start, wall.end),
  })
}

// Whether `numbered` has each wall once, with just its cells, and `placed` is the same list with
// places for its corners' numbers.
spec fn Tissue.lists_every_wall(self, placed: [Wall], numbered: [sheet.Wall]) -> Bool {
  @sheet.has_no_wall_missing(numbered)
    and has_no_wall_twice(numbered)
    and placed.size == numbered.size
    and every at, wall in numbered {
      @sheet.has_just_its_cells(wall)
        and placed[at].left == wall.left
        and placed[at].right == wall.right
        and max(wall.start, wall.end) < @sheet.points.size
        and identical(placed[at].start, @sheet.points[wall.start])
        and identical(placed[at].end, @sheet.points[wall.end])
    }
}

spec fn Wall.is_side(self, cell: CellId, start: Point, end: Point) -> Bool {
  (@left == cell and identical(@start, start) and identical(@end, end))
    or (@right == cell and identical(@start, end) and identical(@end, start))
}

spec fn Wall.is_between(self, one: CellId, other: CellId) -> Bool {
  (@left == one and @right == other) or (@left == other and @right == one)
}

// A cell's data, which you can edit in place. It's kept after the cell has divided or vanished.
pub fn Tissue.data(self, id: Int) -> edit T? { @contents.get(id) }

// Gives each living cell the target area that `target_of` returns for it.
pub fn Tissue.set_targets(edit self, target_of: fn(Cell<T>) -> Amount) {
  claim identical(self, Tissue { ..old self, targets: @targets })

  for id in @sheet.cells() { @targets[id] = target_of(@view(id)) }
}

// Gives the tissue a rigid, slippery outline that it can fill and can't leave, in place of any that
// it had. The outline may run in either direction, and must already hold every living cell.
pub fn Tissue.set_frame(edit self, outline: [Point]) fails BadFrame {
  claim @is_unchanged_from(old self)
  claim if succeeds {
    @frame() is some(kept) and identical(kept, outline)
  } else {
    identical(self, old self)
  }

  @sheet.set_frame(outline)
}

pub fn Tissue.remove_frame(edit self) {
  claim @is_unchanged_from(old self) and @frame() is none

  @sheet.remove_frame()
}

// The frame's outline, just as you gave it.
pub fn Tissue.frame(self) -> List<Point>? { copy (try @sheet.frame).outline }

// Moves each corner to the point that `goal_of` returns for it, as to stretch, shake or poke the
// tissue. A move that would fold a cell, push it over another or put any of it outside the frame is
// declined, and that corner stays where it was. Returns the number that were declined.
pub fn Tissue.move_corners(edit self, goal_of: fn(Point) -> Point) -> Size {
  claim @is_only_reshaped_from(old self) and @sheet.rings == old @sheet.rings

  claim every corner, start in old @sheet.points {
    identical(@sheet.points[corner], start) or any ask_goal(asked, _) returned goal {
      identical(asked, start) and identical(@sheet.points[corner], goal)
    }
  }

  var goals = copy @sheet.points
  for corner, wedges in @sheet.wedges {
    invariant goals.size == @sheet.points.size
    invariant every other, start in @sheet.points {
      identical(goals[other], start)
        or (other < corner and any ask_goal(asked, _) returned goal {
          identical(asked, start) and identical(goals[other], goal)
        })
    }

    if not wedges.is_empty() { goals[corner] = ask_goal(goals[corner], goal_of) }
  }

  @sheet.move_corners(goals)
}

// A claim can't name a closure's calls, so they all go through here.
fn ask_goal(corner: Point, goal_of: fn(Point) -> Point) -> Point { goal_of(corner) }

// Cuts a cell across its short width, and returns its two daughters. They share its target area in
// proportion to their own areas. `inherit` returns their data, and is only called if the cut is
// made.
pub fn Tissue.divide(edit self, id: Int, inherit: fn(T, Division) -> (T, T)) -> (CellId, CellId)
    fails Declined {
  claim if fails { @is_unchanged_from(old self) }
  claim if succeeds {
    result.0 == old @family.lives.size
      and result.1 == result.0 + 1
      and @family.lives[id].fate == :divided(result.0, result.1)
  }

  // The two new cells replace this one, and no other comes or goes.
  claim if succeeds {
    every other: CellId {
      @sheet.has(other)
        == (other == result.0 or other == result.1 or (other != id and (old @sheet).has(other)))
    }
  }

  claim @family.only_differs_at(id, old @family)
  claim if succeeds { @family.lives.size == old @family.lives.size + 2 }

  // `inherit` is asked once, about this cell, and each daughter gets the data that's meant for her.
  claim ask_inherit.calls.size == Int(succeeds)
  claim if succeeds {
    every ask_inherit<T>(mother, division, _) returned daughters {
      @has_passed_on(id, mother, daughters)
        and identical(division.first_center, polygon.center(@sheet.outline(result.0)))
        and identical(division.second_center, polygon.center(@sheet.outline(result.1)))
    }
  }

  claim @keeps_values_of(old self)

  if not @sheet.has(id) { fail :not_living }
  @sheet.recycle_corners_if_due()
  (first, second) = @family.next_daughters()
  changes = split.plan(edit @sheet, id, first, second) else fail :would_fold
  patch.apply(edit @sheet, changes, removed: id) catch misfit { fail reason_for(misfit) }

  division = Division.between(@sheet.outline(first), @sheet.outline(second))
  (first_data, second_data) = ask_inherit(@contents[id], division, inherit)
  @contents.push(first_data)
  @contents.push(second_data)
  @targets.push(@targets[id] * division.first_share)
  @targets.push(@targets[id] * (1.0 - division.first_share))
  @family.record_division(id)
  (first, second)
}

// Whether a cell has divided, and it and its daughters have this data.
spec fn Tissue.has_passed_on(self, id: Int, mother: T, daughters: (T, T)) -> Bool {
  0 <= id < @family.lives.size
    and @family.lives[id].fate is :divided(first, second)
    and identical(mother, @contents[id])
    and identical(daughters, (@contents[first], @contents[second]))
}

// A claim can't name a closure's calls, so they all go through here.
fn ask_inherit<T: Owned>(
  mother: T,
  division: Division,
  inherit: fn(T, Division) -> (T, T),
) -> (T, T) {
  inherit(mother, division)
}

fn Division.between(first: [Point], second: [Point]) -> Division {
  Division {
    first_share: polygon.area(first) / (polygon.area(first) + polygon.area(second)),
    first_center: polygon.center(first),
    second_center: polygon.center(second),
  }
}

// Gives the wall between two cells a quarter turn, so that they part and the cells at its ends
// meet.
pub fn Tissue.swap(edit self, one: Int, other: Int) fails Declined {
  claim if fails { @is_unchanged_from(old self) }
  claim @sheet.has_same_cells(old @sheet) and @is_only_reshaped_from(old self)

  if not @sheet.has(one) or not @sheet.has(other) { fail :not_living }
  walls = @sheet.walls_between(one, other)
  [(start, end)] = walls else fail :no_single_wall
  @sheet.recycle_corners_if_due()
  parting =
    swapping.quarter_turn(@sheet, start, end, @sheet.distance(start, end)) else fail :would_tear
  changes = swapping.plan(edit @sheet, parting)
  patch.apply(edit @sheet, changes) catch misfit { fail reason_for(misfit) }
}

// Makes a cell vanish. Its neighbors close in on its center, or leave a gap if that would fold or
// crush one of them, or take it outside the frame. It's only declined if the cell isn't living.
pub fn Tissue.remove(edit self, id: Int) fails Declined {
  claim fails == not (old @family).is_living(id)
  claim every other: CellId {
    @sheet.has(other) == (other != id and (old @sheet).has(other))
  }

  claim if fails { @is_unchanged_from(old self) } else { @family.lives[id].fate == :vanished }
  claim @keeps_values_of(old self)

  if not @sheet.has(id) { fail :not_living }
  @sheet.recycle_corners_if_due()
  @vanish(id)
}

fn Tissue.vanish(edit self, id: CellId) {
  require @sheet.has(id)
  claim @family.only_differs_at(id, old @family) and @family.lives.size == old @family.lives.size
  claim @family.lives[id].fate == :vanished and @keeps_values_of(old self)

  vanishing.remove_cell(edit @sheet, id, cell => @targets[cell])
  @family.record_vanishing(id)
}

// Moves the corners toward a balance of forces, without changing who borders whom. `tension` gets
// the data of the cells on either side of a wall, older first, with none for the outside. Returns
// the number of moves that were declined. A corner that slides along the frame isn't one of them.
pub fn Tissue.relax(edit self, rules: Rules, tension: fn(T, read T?) -> Amount) -> Size {
  claim @is_only_reshaped_from(old self) and @sheet.rings == old @sheet.rings

  walls = @sheet.walls().map(wall => TautWall {
    start: wall.start,
    end: wall.end,
    tension: tension_between(@contents, wall.left, wall.right, tension),
  })

  forces.relax(edit @sheet, walls, rules.swap_length, rules.sweeps, id => @targets[id])
}

fn tension_between<T: Owned>(
  contents: [T],
  one: CellId,
  other: CellId?,
  tension: fn(T, read T?) -> Amount,
) -> F64 {
  id = other else return tension(contents[one], none)
  tension(contents[min(one, id)], contents[max(one, id)])
}
