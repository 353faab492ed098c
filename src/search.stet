// Divides a region until each of its zeros is located, or is in a box that can't be divided.

import ./complex { Complex }
import ./rectangle { Rectangle }
import ./split { Reason, split }
import ./winding { Survey }

// Exactly `multiplicity` zeros were counted in `box`, all of which is within the tolerance of `at`.
pub data Zero { at: Complex, multiplicity: Int, box: Rectangle }

// A box whose zeros were counted, but couldn't be located to within the tolerance.
pub data Unresolved { box: Rectangle, count: Int, reason: Reason }

pub data Findings {
  // The count for the whole region, which the multiplicities and the unresolved counts add up to.
  count: Int,
  // In order of real part, and then of imaginary part.
  zeros: List<Zero>,
  unresolved: List<Unresolved>,
}

pub fn search<E>(
  f: fn(Complex) -> Complex fails E,
  whole: Survey,
  tolerance: F64,
  max_step: F64,
) -> Findings fails E {
  var zeros = List<Zero>(), unresolved = List<Unresolved>(), pending: List<Survey> = [whole]
  while pending.pop() is some(next) {
    if next.count == 0 { continue }
    center = next.box.center()
    if next.box.is_within(tolerance, center) {
      zeros.push(Zero { at: center, multiplicity: next.count, box: next.box })
      continue
    }

    match split(f, next, max_step) {
      :parts(low, high) => {
        pending.push(high)
        pending.push(low)
      }
      :refused(reason) => unresolved.push(Unresolved { box: next.box, count: next.count, reason })
    }
  }

  zeros.sort_by(zero => (zero.at.re, zero.at.im))
  Findings { count: whole.count, zeros, unresolved }
}
