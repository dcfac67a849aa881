// Grows a leaf in a frame and ages a foam, and prints both as one SVG picture.

import markup
import math
import random
import tissue { Point, Rules, Seed, Tissue, honeycomb }

data Pigment { hue: F64, lightness: F64 }

// A heart-shaped blade that's 36 long, with an area of about 620.
fn leaf_outline() -> List<Point> {
  half = List.filled_by(61, i => {
    share = F64(i) / 60.0
    width = 14.5 * (math.pi * share.pow(0.8)).sin() * (1.0 - 0.4 * share * share)
    Point { x: width, y: 48.0 * share - 30.0 + 14.0 * (-7.0 * share).exp() }
  })

  half + half[1..60].reversed().map(point => Point { x: -point.x, y: point.y })
}

// Seven cells grow into seven patches. Each division makes one daughter a little lighter and the
// other a little darker, so close relatives look alike.
fn grow_leaf(steps: Size) -> Tissue<Pigment> {
  var rng = random.new(1), seeds = List<Seed<Pigment>>()
  hues = [95.0, 165.0, 50.0, 20.0, 75.0, 140.0, 190.0]
  for i, outline in honeycomb(1) {
    seeds.push(Seed { outline, target_area: 1.0, data: Pigment { hue: hues[i], lightness: 60.0 } })
  }

  var leaf = Tissue.new(seeds)
  leaf.set_frame(leaf_outline())
  for _ in 0..steps {
    leaf.set_targets(cell => cell.target_area * (1.0 + 0.02 * rng.float()))
    _ = leaf.step(
      Rules.for_cells(1.0),
      (_, _) => 0.1,
      (pigment, _) => (shade(pigment, 3.5), shade(pigment, -3.5)),
    )
  }

  leaf
}

fn shade(pigment: Pigment, change: F64) -> Pigment {
  Pigment { hue: pigment.hue - change, lightness: pigment.lightness + change }
}

// Von Neumann's law: bubbles with more than six sides gain gas, and those with fewer lose it.
fn age_foam(rings: Size, steps: Size) -> Tissue<Pigment> {
  var rng = random.new(2)
  var foam = Tissue.new(honeycomb(rings).map(outline => {
    data = Pigment { hue: 190.0 + 70.0 * rng.float(), lightness: 72.0 + 18.0 * rng.float() }
    Seed { outline, target_area: 0.1 + 2.0 * rng.float(), data }
  }))

  rules = Rules { ..Rules.for_cells(1.0), split_area: none }
  for _ in 0..steps {
    foam.set_targets(cell => {
      is_on_rim = cell.neighbors.size < cell.outline.size
      max(cell.target_area + 0.02 * F64(cell.outline.size + Int(is_on_rim) - 6), 0.0)
    })

    _ = foam.step(rules, (_, _) => 0.1, (pigment, _) => (pigment, pigment))
  }

  foam
}

// Draws a tissue to fit a square of 700 pixels.
fn panel(sheet: Tissue<Pigment>, left: Int) -> Html {
  var reach = 0.0
  for wall in sheet.walls() { reach = max(reach, wall.start.max_abs_component()) }
  var polygons = List<Html>()
  for cell in sheet.cells() {
    pixels = cell.outline.map(point => point * (335.0 / reach))
    points = pixels.map(pixel => "{pixel.x.to_fixed(1)},{(-pixel.y).to_fixed(1)}").join(" ")
    color = "hsl({cell.data.hue.round()}, 50%, {cell.data.lightness.round()}%)"
    polygons.push("<polygon points='{points}' fill='{color}'/>\n")
  }

  "<g transform='translate({left + 350} 350)' stroke='#26323c' stroke-linejoin='round'>\n{polygons}</g>"
}

fn main() {
  panels = [panel(grow_leaf(560), 0), panel(age_foam(14, 100), 700)]
  picture: Html = "<svg xmlns='http://www.w3.org/2000/svg' viewBox='0 0 1400 700'>{panels}</svg>"
  Console.print(picture.text())
}
