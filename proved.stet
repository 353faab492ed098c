// A function that takes a closure is proved for the closures that it's given. This one may answer
// anything at each call, or fail, so the proofs hold for whatever function a caller passes.
import ./zeros { Complex, Findings, Rectangle }

pub port AnyFunction {
  value(z: Complex) -> Complex?
}

pub data Failed {}

pub fn count_for_any_function(region: Rectangle, max_step: F64?) -> Int {
  zeros.count(z => AnyFunction.value(z) else fail Failed {}, region, max_step)
}

pub fn find_for_any_function(region: Rectangle, tolerance: F64, max_step: F64?) -> Findings {
  zeros.find(z => AnyFunction.value(z) else fail Failed {}, region, tolerance, max_step)
}
