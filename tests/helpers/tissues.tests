// Makes tissues whose data is a number, and changes them in the usual ways.

import tissue { Amount, Point, Seed, Tissue }

// Each cell's data is its seed's number.
pub fn numbered(outlines: [List<Point>], snap: Amount? = none) -> Tissue<Int> {
  seeds = List.filled_by(outlines.size, i => Seed<Int> {
    outline: outlines[i],
    target_area: 1.0,
    data: i,
  })

  Tissue.new(seeds, snap)
}

// What the user is told, if these outlines are refused.
pub fn refusal(outlines: [List<Point>], snap: Amount? = none) -> Text? {
  _ = numbered(outlines, snap) catch e { return "{e}" }
  none
}

pub fn framed(outlines: [List<Point>], frame: [Point]) -> Tissue<Int> {
  var sheet = numbered(outlines)
  sheet.set_frame(frame)
  sheet
}

// The new cell's data is its number.
pub fn plant(edit sheet: Tissue<Int>, outline: [Point]) -> Size {
  sheet.plant(Seed<Int> { outline: copy outline, target_area: 1.0, data: sheet.family.lives.size })
}
