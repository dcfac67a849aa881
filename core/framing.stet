// Gives a sheet a frame, which its cells then can't leave.

part of sheet

// Why a frame was refused. The tissue is as it was, with any earlier frame.
pub type BadFrame = not_simple | cell_outside(CellId)

pub BadFrame is Shown {
  fn text(self) -> Text {
    match self {
      :not_simple => "the frame crosses or touches itself, has no area, or has a coordinate that isn't within 1e150 of 0"
      :cell_outside(cell) => "part of cell {cell} is outside the frame"
    }
  }
}

pub fn Sheet.set_frame(edit self, outline: [Point]) fails BadFrame {
  claim identical(self, if succeeds { Sheet { ..old self, frame: @frame } } else { old self })
  claim if succeeds { @frame is some(kept) and identical(kept.outline, outline) }
  claim (fails :not_simple) == not polygon.is_sound(outline)

  // A sound frame is only refused for a cell that it doesn't hold, and that's the oldest.
  claim if fails :cell_outside(cell) {
    Frame.around(outline) is some(refused)
      and @has(cell)
      and not refused.holds(@outline(cell))
      and every older in 0..cell { is_framed(@rings[older], @points, refused) }
  }

  offered = Frame.around(outline) else fail :not_simple
  for cell, ring in @rings {
    if not ring.is_empty() and not offered.holds(@outline(cell)) { fail :cell_outside(cell) }
  }

  @frame = offered
}

pub fn Sheet.remove_frame(edit self) {
  claim identical(self, Sheet { ..old self, frame: none })

  @frame = none
}

pub fn Sheet.is_along_frame(self, start: Corner, end: Corner) -> Bool {
  @frame?.runs_along(@points[start], @points[end]) else false
}

pub fn Sheet.is_in_frame(self, outline: [Point]) -> Bool { @frame?.holds(outline) else true }

// Whether a cell passes the frame check, if there's a frame.
spec fn is_framed(ring: [Corner], points: [Point], around: Frame?) -> Bool {
  if around is some(given) and not ring.is_empty() {
    has_places(ring, points) and given.holds(ring.map(corner => points[corner]))
  }
}
