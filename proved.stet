// This file is only here for the proofs, and users can't import it.
//
// A function that takes a closure is proved for the closures that this package passes. Those here
// ask a port, which may give any answer at any time, so they stand for whatever a user passes.

import ./tissue { Amount, CellId, Division, Point, Report, Rules, Tissue }

pub port User {
  tension(one: Int, other: Int?) -> Amount
  inherit(mother: Int, division: Division) -> (Int, Int)
  target(cell: CellId) -> Amount
  goal(corner: Point) -> Point
}

pub fn set_targets(edit sheet: Tissue<Int>) { sheet.set_targets(cell => User.target(cell.id)) }

pub fn move_corners(edit sheet: Tissue<Int>) -> Size {
  sheet.move_corners(corner => User.goal(corner))
}

pub fn divide(edit sheet: Tissue<Int>, id: Int) -> (CellId, CellId) {
  sheet.divide(id, (mother, division) => User.inherit(mother, division))
}

pub fn relax(edit sheet: Tissue<Int>, rules: Rules) -> Size {
  sheet.relax(rules, (one, other) => User.tension(one, other.map(n => n)))
}

pub fn step(edit sheet: Tissue<Int>, rules: Rules) -> Report {
  sheet.step(
    rules,
    (one, other) => User.tension(one, other.map(n => n)),
    (mother, division) => User.inherit(mother, division),
  )
}
