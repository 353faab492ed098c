// A function that takes a closure is proved for the closures that it's given. This one may answer
// anything at each call, or fail, so the proofs hold for whatever function a caller passes.
import ./zeros { Complex, Findings, Rectangle }

pub port AnyFunction {
  value(z: Complex) -> Complex?
}

pub data Failed {}

// The first claim of each is that the function is never called outside the region, even by a call
// that goes on to fail.
pub fn count_for_any_function(region: Rectangle, max_step: F64?) -> Int {
  claim before AnyFunction.value(z) { region.contains(z) }
  claim never panics

  zeros.count(z => AnyFunction.value(z) else fail Failed {}, region, max_step)
}

pub fn find_for_any_function(region: Rectangle, tolerance: F64, max_step: F64?) -> Findings {
  claim before AnyFunction.value(z) { region.contains(z) }
  claim never panics

  zeros.find(z => AnyFunction.value(z) else fail Failed {}, region, tolerance, max_step)
}
