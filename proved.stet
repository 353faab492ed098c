// A function that takes a closure is proved for the closures that it's given. This one may answer
// anything at each call, or fail, so the proofs hold for whatever function a caller passes.
import ./zeros { Complex, Findings, Interval, Problem, Rectangle, Span }

pub port AnyFunction {
  value(z: Complex) -> Complex?
  value_with(z: Complex, parameter: F64) -> Complex?
}

pub data Failed {}

// The first claim of each is that the function is never called outside the region, even by a call
// that goes on to fail.
pub fn count_for_any_function(region: Rectangle, max_step: F64?) -> Int {
  claim before AnyFunction.value(z) { region.contains(z) }
  claim never panics

  zeros.count(z => AnyFunction.value(z) else fail Failed {}, region, max_step)
}

pub fn find_for_any_function(
  region: Rectangle,
  tolerance: F64,
  max_step: F64?,
  is_real: Bool,
) -> Findings {
  claim before AnyFunction.value(z) { region.contains(z) }
  claim never panics

  zeros.find(z => AnyFunction.value(z) else fail Failed {}, region, tolerance, max_step, is_real)
}

// A sweep keeps to its range too, and only fails with a problem before the function is called.
pub fn sweep_for_any_function(
  region: Rectangle,
  range: Interval,
  parameter_tolerance: F64,
  place_tolerance: F64,
  max_step: F64?,
  max_parameter_step: F64?,
) -> List<Span> {
  claim before AnyFunction.value_with(z, p) { region.contains(z) and range.from <= p <= range.to }
  claim if fails Problem(_) { AnyFunction.value_with never called }
  claim never panics

  zeros.sweep(
    (z, p) => AnyFunction.value_with(z, p) else fail Failed {},
    region,
    range,
    parameter_tolerance,
    place_tolerance,
    max_step,
    max_parameter_step,
  )
}
