// What a sweep returns, and the rules that it's proved to meet.

import ./crossings { Crossing, are_well_listed }
import ./interval { Interval }
import ./problem { Problem }
import ./rectangle { Rectangle }
import ./scan { was_counted_at }

// The values of the parameter from `from` up to `to`, which are a stretch or a gap.
pub data Span { from: F64, to: F64, kind: SpanKind }

pub type SpanKind =
  // The region has this many zeros all along the span, and at both of its ends.
  | stretch(Int)
  // A gap that's no wider than the parameter's tolerance. Its crossings are in order of real part,
  // and then of imaginary part, and add up to the change of count across it.
  | resolved(List<Crossing>)
  // Any other gap.
  | unresolved(GapReason)

pub type GapReason =
  // Counting failed with this problem at a value in the gap.
  | uncountable(Problem)
  // The count changes, but the floats are too far apart to say where to within the parameter's
  // tolerance, or to leave room for a stretch on each side.
  | value_not_pinned
  // The count changes, but crossings that account for it couldn't be located to within the
  // tolerance for places. That may be too fine, or a count may be wrong, or the function may jump.
  | place_not_pinned

pub GapReason is Shown {
  fn text(self) -> Text {
    match self {
      :uncountable(problem) => problem.text()
      :value_not_pinned => "the count changes, but the parameter's floats are too coarse there"
      :place_not_pinned => "the count changes, but no crossings could be placed to account for it"
    }
  }
}

// They go from one end of the range to the other, and each begins where the last one ended.
pub spec fn cover(spans: [Span], range: Interval) -> Bool {
  spans.size >= 1
    and spans[0].from == range.from
    and spans[spans.size - 1].to == range.to
    and (every span in spans { span.from < span.to })
    and (every i in 1..spans.size { spans[i - 1].to == spans[i].from })
}

// Stretches and gaps take turns.
pub spec fn alternate(spans: [Span]) -> Bool {
  every i in 1..spans.size {
    (spans[i - 1].kind is :stretch(_)) != (spans[i].kind is :stretch(_))
  }
}

// Each resolved gap is between two stretches, whose counts differ by the sum of its crossings.
pub spec fn add_up(spans: [Span]) -> Bool {
  every i in 0..spans.size {
    if spans[i].kind is :resolved(crossings) {
      0 < i < spans.size - 1
        and spans[i - 1].kind is :stretch(before)
        and spans[i + 1].kind is :stretch(after)
        and after - before == crossings.sum(each => each.change)
    }
  }
}

// A stretch was counted at both ends, and a resolved gap is narrow and has crossings.
pub spec fn Span.is_sound(self, region: Rectangle, tolerance: F64) -> Bool {
  match @kind {
    :stretch(count) => was_counted_at(@from, count) and was_counted_at(@to, count)
    :resolved(crossings) =>
      @to - @from <= tolerance and crossings.size >= 1 and are_well_listed(crossings, region)
    :unresolved(_) => true
  }
}
