// What a search returns, and the rules that it's proved to meet.

import ./complex { Complex }
import ./rectangle { Rectangle }
import ./split { Reason }
import ./winding { mirrors_counted, was_counted }

// Exactly `multiplicity` zeros were counted in `box`, all of which is within the tolerance of `at`.
pub data Zero { at: Complex, multiplicity: Int, box: Rectangle }

internal fn Zero.conj(self) -> Zero { Zero { ..self, at: @at.conj(), box: @box.conj() } }

internal proof fn conj_is_as_precise(zero: Zero, tolerance: F64) {
  require zero.is_precise(tolerance)
  claim zero.conj().is_precise(tolerance)

  // The heights above the bottom and below the top just change places.
  negating_swaps(zero.at.im, zero.box.top)
  negating_swaps(zero.box.bottom, zero.at.im)
}

proof fn negating_swaps(a: F64, b: F64) {
  claim identical((-a) - (-b), b - a)

  prove identical(b + (-a), b - a)
}

// A box whose zeros were counted, but couldn't be located to within the tolerance.
pub data Unresolved { box: Rectangle, count: Int, reason: Reason }

internal fn Unresolved.conj(self) -> Unresolved { Unresolved { ..self, box: @box.conj() } }

pub data Findings {
  // The count for the whole region, which the multiplicities and the unresolved counts add up to.
  count: Int,
  // In order of real part, and then of imaginary part.
  zeros: List<Zero>,
  unresolved: List<Unresolved>,
}

// Every zero of the region's count is reported, and every report is of at least one zero.
pub spec fn Findings.adds_up(self) -> Bool {
  @zeros.sum(zero => zero.multiplicity) + @unresolved.sum(rest => rest.count) == @count
    and (every zero in @zeros { zero.multiplicity >= 1 })
    and (every rest in @unresolved { rest.count >= 1 })
}

// Each reported box was walked round, and what's reported for it is that walk's count.
pub spec fn Findings.was_all_counted(self) -> Bool {
  (every zero in @zeros { was_counted(zero.box, zero.multiplicity) })
    and (every rest in @unresolved { was_counted(rest.box, rest.count) })
}

// The same, except that a box may be the mirror image of one that was walked round.
pub spec fn Findings.was_all_counted_or_mirrored(self) -> Bool {
  (every zero in @zeros {
    was_counted(zero.box, zero.multiplicity) or mirrors_counted(zero.box, zero.multiplicity)
  })
    and (every rest in @unresolved {
      was_counted(rest.box, rest.count) or mirrors_counted(rest.box, rest.count)
    })
}

pub spec fn Findings.has_exact_real_zeros(self) -> Bool {
  every zero in @zeros { zero.is_real_just_on_axis() }
}

// Its imaginary part is positive zero if the real axis runs through its box, and otherwise isn't 0.
internal spec fn Zero.is_real_just_on_axis(self) -> Bool {
  if @box.bottom < 0 < @box.top { identical(@at.im, 0.0) } else { @at.im != 0 }
}

pub spec fn Findings.has_exact_pairs(self, region: Rectangle) -> Bool {
  every zero in @zeros { zero.has_conjugate_in(@zeros, region) }
}

// Its exact mirror image is listed too, unless that's as high or low as the region's sides.
internal spec fn Zero.has_conjugate_in(self, zeros: [Zero], region: Rectangle) -> Bool {
  not (region.bottom < -@at.im < region.top) or any other in zeros {
    identical(other.at.re, @at.re)
      and other.at.im == -@at.im
      and other.multiplicity == @multiplicity
  }
}

pub spec fn Findings.is_in(self, region: Rectangle) -> Bool {
  (every zero in @zeros { region.encloses(zero.box) and region.contains(zero.at) })
    and (every rest in @unresolved { region.encloses(rest.box) })
}

pub spec fn Findings.is_precise(self, tolerance: F64) -> Bool {
  every zero in @zeros { zero.is_precise(tolerance) }
}

// The zero is in its box, and no corner of that is further away than the tolerance.
internal spec fn Zero.is_precise(self, tolerance: F64) -> Bool {
  @box.contains(@at) and every re in [@box.left, @box.right] {
    every height in [@at.im - @box.bottom, @box.top - @at.im] {
      (re - @at.re).hypot(height) <= tolerance
    }
  }
}

// The zeros go by real part, and then by imaginary part.
pub spec fn Findings.is_in_order(self) -> Bool {
  every i in 1..@zeros.size { may_precede(@zeros[i - 1].at, @zeros[i].at) }
}

internal spec fn may_precede(a: Complex, b: Complex) -> Bool {
  a.re < b.re or (a.re == b.re and a.im <= b.im)
}

// No point is inside two of the reported boxes.
pub spec fn Findings.has_no_overlap(self) -> Bool {
  every z: Complex { boxes_round(z, @zeros, @unresolved) <= 1 }
}

internal spec fn boxes_round(z: Complex, zeros: [Zero], unresolved: [Unresolved]) -> Int {
  zeros.count(zero => zero.box.surrounds(z)) + unresolved.count(rest => rest.box.surrounds(z))
}
