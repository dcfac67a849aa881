// The seeds as the user drew them. Joining leaves these alone and works on a Draft, so that what it
// makes can be judged against them.

import ./draft { SeedId }
import ./nearby { Index }
import ./polygon { Boxed, Point }

// How far to search, in snaps. It's over one since joining can part corners that were traced close.
pub const search_range = 4.0

// Each list is by seed.
pub type Drawing {
  pub readonly outlines: [List<Point>],   // just as they were given
  pub readonly shapes: List<Boxed>,       // the same, counterclockwise and ready to be searched
  pub readonly near: List<List<SeedId>>,  // the seeds that may be in range, which include itself
  pub readonly snap: F64,
}

// Every outline must have some area.
pub fn Drawing.new(outlines: [List<Point>], snap: F64) -> Drawing {
  shapes = outlines.map(outline => Boxed.of(polygon.counterclockwise(copy outline)))
  var index = Index.new()
  for seed, shape in shapes { index.put(seed, shape.bounds) }
  near = shapes.map(shape => index.near(shape.bounds.widened(search_range * snap)))
  Drawing { outlines, shapes, near, snap }
}
