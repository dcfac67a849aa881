// Every cell stays within eight snaps of its seed, or else the seeds are refused.

import random { Rng }
import vectors { vec2 }
import ../helpers/measures { mismatch }
import ../helpers/mosaics { Mosaic, trace }
import ../helpers/shapes { shape, whole }
import ../helpers/tissues { numbered }

const snap = 10.0

test "a sharp tip isn't silently given to the cell beside it" {
  outlines = [
    whole([(825, 0), (826, 60), (0, 0)]),
    whole([(819, 209), (190, 6), (828, 58)]),
    whole([(188, 9), (196, 13), (826, 211), (818, 252), (646, 244)]),
    whole([(188, 6), (4, -1), (-201, -6), (-97, 176), (430, 129)]),
  ]

  expect numbered(outlines, snap) fails :snap_too_large(0)
}

// A sharp tip, and blunt wedges that meet along its thin part, which is beyond README.md's limit.
fn tip_under_wedges(edit rng: Rng) -> Mosaic {
  length = 100.0 + 200.0 * rng.float()
  depth = (1.0 + rng.float()) * snap * (600.0 + length) / length
  var mosaic: Mosaic = [shape([(-length, 0.0), (600.0, -depth), (600.0, 0.0)])]
  var hub = vec2(0.0, 0.0), rim = vec2(600.0, 0.0)
  for height in [50.0, 250.0] {
    next_hub = hub - vec2(snap * rng.float(), 0.0)
    next_rim = vec2(600.0, height + 150.0 * rng.float())
    mosaic.push([hub, rim, next_rim, next_hub])
    (hub, rim) = (next_hub, next_rim)
  }

  mosaic + [[hub, rim, vec2(-length, 0.0)]]
}

test "every cell is within eight snaps of its seed, or the snap is blamed" (draw: u32) {
  set_time_limit(120s)
  var rng = random.new(draw)
  for round in 0..40 {
    var truth = if round > 0 {
      tip_under_wedges(edit rng)
    } else {
      mosaics.shards(edit rng, 0.1, min_degrees: 0.0)
        .map(shard => shard.map(point => point * 500.0))
    }

    rng.shuffle(edit truth)
    traced = truth.map(outline => trace(edit rng, outline, snap / 2.0))
    sheet = numbered(traced, snap) catch bad {
      expect bad is :snap_too_large(_)
      continue
    }

    for cell in sheet.cells() { expect mismatch(cell.outline, traced[cell.id]) <= 8.0 * snap }
  }
}
