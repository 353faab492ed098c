// The reasons why a region's zeros can't be counted, or a call's arguments are refused.

import ./complex { Complex }

pub type Problem =
  // The rectangle is empty or inside out, its width or height isn't finite, or it's so small that
  // there are too few floats along it to sample.
  | bad_region
  // The tolerance isn't a finite number more than 0.
  | bad_tolerance
  // `max_step` isn't more than 0, or is less than the floats in the region are apart.
  | bad_max_step
  // A sweep's range is empty or backward, or an end of it isn't finite.
  | bad_range
  // A sweep's tolerance for the parameter isn't a finite number more than 0.
  | bad_parameter_tolerance
  // Its tolerance for places isn't.
  | bad_place_tolerance
  // `max_parameter_step` isn't more than 0, or is less than the floats in the range are apart.
  | bad_parameter_step
  // The function's value is infinite or NaN at this point of the boundary.
  | not_finite(Complex)
  // The function can't be followed past this point of the boundary. It's zero there to within
  // rounding, or it jumps, as it does at a pole or a branch cut.
  | zero_or_jump(Complex)
  // The value circles the origin backward, so there are at least this many poles inside.
  | poles(Int)
  // The count kept changing as the boundary was sampled more finely.
  | unsteady_count

// The point at which the function couldn't be followed, if that's the problem.
pub spec fn Problem.place(self) -> Complex? {
  match self {
    :not_finite(z) | :zero_or_jump(z) => z
    :bad_region | :bad_tolerance | :bad_max_step | :poles(_) | :unsteady_count => none
    :bad_range | :bad_parameter_tolerance | :bad_place_tolerance | :bad_parameter_step => none
  }
}

pub Problem is Shown {
  fn text(self) -> Text {
    match self {
      :bad_region => "the region needs left < right, bottom < top and a size that floats can sample"
      :bad_tolerance => "the tolerance has to be finite and more than 0"
      :bad_max_step => "max_step has to be at least the spacing of the floats in the region"
      :bad_range => "the range needs from < to, and finite ends"
      :bad_parameter_tolerance => "the parameter's tolerance has to be finite and more than 0"
      :bad_place_tolerance => "the tolerance for places has to be finite and more than 0"
      :bad_parameter_step =>
        "max_parameter_step has to be at least the spacing of the range's floats"
      :not_finite(z) => "the function isn't finite at {z}, on the boundary"
      :zero_or_jump(z) => "the function vanishes or jumps near {z}, on the boundary"
      :poles(count) => "the function has at least {count.with_noun("pole", "poles")} in the region"
      :unsteady_count => "the count changes with the sampling, so try a smaller max_step"
    }
  }
}
