// How far apart a seed and its neighbor may be and still touch, if the user gives no distance. It's
// the allowance in planting, and the default snap at the start. A frame has its own allowance.

import ./nearby { Bounds }

// It's enough to hide the rounding in sines and cosines.
const allowed_share = 1e-6

// The allowance among outlines that have these bounds goes by the length of the smallest.
pub fn allowance_for(outlines: [Bounds]) -> F64 {
  var smallest = F64.infinity()
  for bounds in outlines { smallest = min(smallest, bounds.longer_side()) }
  allowed_share * smallest
}
