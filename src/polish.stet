// Homes in on a box's only zero, which may be a repeated one. The answer is just a proposal, which
// the search confirms by counting.

import ./complex { Complex }
import ./rectangle { Rectangle }
import ./walk { log_change }
import ./winding { Survey }

// Near a zero, each round doubles the correct digits. If this many aren't enough, the box is better
// split.
const max_rounds = 16

// Returns a point of the box that seems to be within `tolerance` of all of its zeros.
//
// Near a zero r of multiplicity m, f(z) is about c (z - r)^m. So the m-th root of f is nearly a
// straight line, and each round takes a secant step on that. No derivative is needed.
pub fn polish<E>(f: fn(Complex) -> Complex fails E, survey: Survey, tolerance: F64) -> Complex?
    fails E {
  box = survey.box
  multiplicity = F64(survey.count)
  var at = box.nearest(survey.centroid), error = box.longer_side() / 256
  var value = f(at)
  for _ in 0..max_rounds {
    if value.is_zero() { return at }
    if error <= F64.epsilon() * min(at.abs(), tolerance) { break }

    // The probe is so close that the angle of f barely changes, which settles which root to take.
    probe = nudge(box, at, max(error / (4 * multiplicity), F64.epsilon() * at.abs()))
    ratio = (log_change(value.ln(), f(probe).ln()) / multiplicity).exp()
    step = (probe - at) / (1 - ratio)
    if not step.is_finite() { break }

    next = box.nearest(at + step)
    next_value = f(next)
    if next_value.abs() < value.abs() {
      error = step.abs() * (next_value.abs() / value.abs()).pow(1 / multiplicity)
      at = next
      value = next_value
    } else if step.abs() < error / 2 {
      // The zero is nearer than was thought, so the probe was too far away.
      error = step.abs()
    } else {
      break
    }
  }

  if error <= tolerance { at } else { none }
}

// Moves a point along the box's longer side, toward the middle, where there's room.
fn nudge(box: Rectangle, at: Complex, length: F64) -> Complex {
  inward = box.center() - at
  box.nearest(
    at
      + if box.width() >= box.height() {
        Complex(length.copysign(inward.re), 0.0)
      } else {
        Complex(0.0, length.copysign(inward.im))
      }
  )
}
