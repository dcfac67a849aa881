import random

fn random_bounds(edit rng: random.Rng) -> Bounds {
  low = vec2(F64(rng.between(-40, 40)), F64(rng.between(-40, 40))) / 2.0
  size = vec2(F64(1).ldexp(rng.between(-3, 4)), F64(1).ldexp(rng.between(-3, 2)))
  Bounds { low, high: low + size }
}

test "it finds all that a search of the whole list would, once each" {
  var rng = random.new(1), index = Index.new(), model = Map<Size, Bounds>()
  for _ in 0..3000 {
    id: Size = rng.below(400)
    if model.has(id) and rng.chance(0.3) {
      index.remove(id)
      _ = model.swap_remove(id)
    } else {
      bounds = random_bounds(edit rng)
      index.put(id, bounds)
      model[id] = bounds
    }

    wanted = random_bounds(edit rng)
    found = index.near(wanted)
    expect Set.of(found).size == found.size and found.all(other => model.has(other))
    for other, bounds in model {
      if bounds.touches(wanted) { expect found.has(other) }
      if not bounds.widened(bounds.longer_side()).touches(wanted) { expect not found.has(other) }
    }
  }
}

test "a huge search finds a tiny outline" {
  var index = Index.new()
  index.put(0, Bounds.around([vec2(0.0, 0.0), vec2(1e-100, 1e-100)]))
  expect index.near(Bounds.around([vec2(0.0, 0.0)]).widened(1e150)) == [0]
}
