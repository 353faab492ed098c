// Counts and locates the zeros of an analytic function in a rectangle of the complex plane, and
// shows where they enter and leave it as a parameter changes.

pub module

// Without `must terminate`, a program that adds the package would be warned of its loops.
must only panic explicitly
must terminate

import ./src/complex
import ./src/crossings
import ./src/findings
import ./src/interval
import ./src/pace { Pace }
import ./src/problem
import ./src/rectangle
import ./src/search
import ./src/spans
import ./src/split
import ./src/sweep as sweeping
import ./src/winding

pub type Complex = complex.Complex
pub type Rectangle = rectangle.Rectangle
pub type Problem = problem.Problem
pub type Findings = findings.Findings
pub type Zero = findings.Zero
pub type Unresolved = findings.Unresolved
pub type Reason = split.Reason
pub type Interval = interval.Interval
pub type Span = spans.Span
pub type SpanKind = spans.SpanKind
pub type Crossing = crossings.Crossing
pub type GapReason = spans.GapReason

// Returns how many zeros `f` has in the region, with each counted as often as it's repeated. `f`
// has to be analytic in the region and on its boundary. If it fails, so does this call. So does a
// zero on the boundary, which a simple one is if it's within 1e-15 of the longer side from it.
//
// Samples are taken closer together wherever `f` changes quickly. With no `max_step`, a simple pole
// outside doesn't hide a simple zero that's at least 1/10,000 of the region's longer side from it.
// For a closer pair, or another feature so narrow that nothing shows a little way off, pass its
// width as `max_step`. Any `max_step` replaces that rule, so an infinite one is the cheapest.
pub fn count<E>(f: fn(Complex) -> Complex fails E, region: Rectangle, max_step: F64? = none) -> Int
    fails Problem | E {
  claim if succeeds {
    last winding.survey_region(region: region, max_step: max_step) returned whole
      and whole.count == result
  }

  claim if fails Problem(problem) and problem.place() is some(z) { region.has_on_boundary(z) }
  claim terminates

  winding.survey_region(f, region, max_step).count
}

// Counts the zeros as `count` does, and locates each to within `tolerance`, which is a distance.
// Zeros that are all that near one point may be reported as one repeated zero. Those that can't be
// located so closely are returned as unresolved boxes.
//
// `is_real` is a promise, which isn't checked, that `f(z.conj())` is `f(z).conj()`. A real zero
// then has an imaginary part of exactly 0, and the two zeros of a pair are exact mirror images.
pub fn find<E>(
  f: fn(Complex) -> Complex fails E,
  region: Rectangle,
  tolerance: F64,
  max_step: F64? = none,
  is_real: Bool = false,
) -> Findings fails Problem | E {
  claim if succeeds {
    last winding.survey_region(region: region, max_step: max_step) returned whole
      and whole.count == result.count
  }

  claim (fails :bad_tolerance) == not (0 < tolerance < F64.infinity())
  claim if succeeds { result.adds_up() }
  claim if succeeds and not is_real { result.was_all_counted() }
  claim if succeeds { result.was_all_counted_or_mirrored() }
  claim if succeeds and is_real {
    result.has_exact_real_zeros() and result.has_exact_pairs(region)
  }

  claim if succeeds { result.is_in(region) and result.is_precise(tolerance) }
  claim if succeeds { result.has_no_overlap() }
  claim if succeeds { result.is_in_order() }
  claim if fails Problem(problem) and problem.place() is some(z) { region.has_on_boundary(z) }
  claim terminates

  if not (tolerance > 0 and tolerance.is_finite()) { fail :bad_tolerance }
  whole = winding.survey_region(f, region, max_step)
  search.search(f, whole, tolerance, Pace.of_region(region, max_step), is_real)
}

// Shows how the region's count changes as `f`'s real parameter goes through a range. Returns
// stretches and gaps, which alternate and cover the range in rising order. `f` has to be continuous
// in the parameter, and at each value has to be as `count` needs. If it fails, so does this call,
// but a value at which the region can't be counted just gives an unresolved gap.
//
// A count is seen if it holds for 1/500 of the range, or for `max_parameter_step` if that's given.
// Crossings that cancel within less may be missed. `max_step` is `count`'s, at every value.
pub fn sweep<E>(
  f: fn(Complex, F64) -> Complex fails E,
  region: Rectangle,
  range: Interval,
  parameter_tolerance: F64,
  place_tolerance: F64,
  max_step: F64? = none,
  max_parameter_step: F64? = none,
) -> List<Span> fails Problem | E {
  claim if succeeds { spans.cover(result, range) and spans.alternate(result) }
  claim if succeeds { spans.add_up(result) }
  claim if succeeds {
    every span in result { span.is_sound(region, parameter_tolerance) }
  }

  claim (fails :bad_range) == not (-F64.infinity() < range.from < range.to < F64.infinity())
  claim if succeeds {
    0 < parameter_tolerance < F64.infinity() and 0 < place_tolerance < F64.infinity()
  }

  claim if fails :bad_parameter_tolerance { not (0 < parameter_tolerance < F64.infinity()) }
  claim if fails :bad_place_tolerance { not (0 < place_tolerance < F64.infinity()) }
  claim terminates

  sweeping.sweep(
    f, region, range, parameter_tolerance, place_tolerance, max_step, max_parameter_step,
  )
}
