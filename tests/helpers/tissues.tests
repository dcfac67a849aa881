// Makes tissues whose data is a number, and changes them in the usual ways.

import tissue { Amount, Division, Point, Report, Rules, Seed, Tissue }

pub const usual = Rules.for_cells(1.0)
pub const unsplit = Rules { ..usual, split_area: none }

// With no sweeps nothing moves, so a step sees the areas and lengths that a test gave it.
pub const still = Rules { ..usual, sweeps: 0 }
pub const still_unsplit = Rules { ..still, split_area: none }

// Each cell's data is its seed's number.
pub fn numbered(outlines: [List<Point>], snap: Amount? = none) -> Tissue<Int> {
  seeds = List.filled_by(outlines.size, i => Seed<Int> {
    outline: outlines[i],
    target_area: 1.0,
    data: i,
  })

  Tissue.new(seeds, snap)
}

// What the user is told, if these outlines are refused.
pub fn refusal(outlines: [List<Point>], snap: Amount? = none) -> Text? {
  _ = numbered(outlines, snap) catch e { return "{e}" }
  none
}

pub fn framed(outlines: [List<Point>], frame: [Point]) -> Tissue<Int> {
  var sheet = numbered(outlines)
  sheet.set_frame(frame)
  sheet
}

// The new cell's data is its number.
pub fn plant(edit sheet: Tissue<Int>, outline: [Point]) -> Size {
  sheet.plant(Seed<Int> { outline: copy outline, target_area: 1.0, data: sheet.family.lives.size })
}

// Gives both daughters their mother's data.
pub fn same_data(mother: Int, _division: Division) -> (Int, Int) { (mother, mother) }

pub fn divide(edit sheet: Tissue<Int>, id: Int) -> (Size, Size) { sheet.divide(id, same_data) }

// Every wall has the same tension.
pub fn step(edit sheet: Tissue<Int>, rules: Rules = usual, tension: Amount = 0.1) -> Report {
  sheet.step(rules, (_, _) => tension, same_data)
}
