// How far apart the floats are, and how many lie between two points. Steps and boxes can't be finer
// than their spacing, and the proofs that each loop ends count them.

import ./complex { Complex }

// The spacing of the floats at whichever of these is further from 0, or up to twice that.
pub fn widest_spacing(a: F64, b: F64) -> F64 {
  F64.epsilon() * max(max(a.abs(), b.abs()), F64.smallest_normal())
}

// The spacing of the floats at a point, along the axis on which it's wider.
pub fn spacing_at(z: Complex) -> F64 { widest_spacing(z.re, z.im) }

// Numbers the floats in order. The two zeros are equal, so they get the same number.
pub spec fn rank(x: F64) -> Int {
  if x == 0 { F64(0).ordered_bits() } else { x.ordered_bits() }
}

// How many floats there are to pass, across and up or down.
pub spec fn floats_between(a: Complex, b: Complex) -> Int {
  (rank(a.re) - rank(b.re)).abs() + (rank(a.im) - rank(b.im)).abs()
}
