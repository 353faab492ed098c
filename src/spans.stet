// What a sweep returns.

import ./crossings { Crossing }
import ./problem { Problem }

// The values of the parameter from `from` up to `to`, which are a stretch or a gap.
pub data Span { from: F64, to: F64, kind: SpanKind }

pub type SpanKind =
  // The region has this many zeros all along the span, and at both of its ends.
  | stretch(Int)
  // A gap that's no wider than the parameter's tolerance. Its crossings are in order of real part,
  // and then of imaginary part, and add up to the change of count across it.
  | resolved(List<Crossing>)
  // Any other gap.
  | unresolved(GapReason)

pub type GapReason =
  // Counting failed with this problem at a value in the gap.
  | uncountable(Problem)
  // The count changes, but the floats are too far apart to say where to within the parameter's
  // tolerance, or to leave room for a stretch on each side.
  | value_not_pinned
  // The count changes, but crossings that account for it couldn't be located to within the
  // tolerance for places. That may be too fine, or a count may be wrong, or the function may jump.
  | place_not_pinned

pub GapReason is Shown {
  fn text(self) -> Text {
    match self {
      :uncountable(problem) => problem.text()
      :value_not_pinned => "the count changes, but the parameter's floats are too coarse there"
      :place_not_pinned => "the count changes, but no crossings could be placed to account for it"
    }
  }
}
