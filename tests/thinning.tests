// The first step thins finely drawn seeds. The largest tests run out of time if that takes
// far longer than joining the seeds did.

import math { tau }
import tissue { Rules }
import vectors { vec2 }

import ./audit { numbered, total_area }

const still = Rules { ..Rules.for_cells(1.0), sweeps: 0 }

test "a leaf that's drawn with 4,000 corners is thinned promptly" {
  leaf = List.filled_by(4000, i => {
    angle = tau * F64(i) / 4000.0
    vec2(angle.cos(), angle.sin()) * (0.55 + 0.1 * (5.0 * angle).sin())
  })

  var sheet = numbered([leaf])
  area = total_area(sheet)
  _ = sheet.step(still, (_, _) => 0.1, (n, _) => (n, n))
  expect 40 < sheet.walls().size < 60 and total_area(sheet).is_near(area, 0.02)
}
