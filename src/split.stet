// Divides a box in two, along a line that keeps clear of the zeros.

import ./complex { Complex }
import ./pace { Pace }
import ./problem { Problem }
import ./rectangle { Rectangle, uneven_shares }
import ./walk { Walk, steps_per_line }
import ./winding { Survey, survey, was_counted }

// Where to try the line, as shares of the box's longer side. The middle comes first.
const line_shares: List<F64> = [0.5].list() + uneven_shares.list()

// A line is too near a zero if it needs steps this many times shorter than is usual for the box.
// That's doubled each time the line moves, in case the box is just crowded.
const crowding_limit = 32.0

// A line is checked at this slight angle. Along the line itself, one coordinate never changes, so a
// rounding error can stay the same all the way and pass for part of the function.
const lean = 1e-4

// Why a box couldn't be split.
pub type Reason =
  // The function couldn't be followed round the parts, wherever the line was put. Usually the box
  // is so small that rounding swamps the function's values, and a larger tolerance will resolve it.
  | no_clear_line
  // The parts' counts never added up to the box's, so some count is wrong. Try a smaller max_step.
  | counts_disagree
  // A part's count was negative, so the function has a pole there, which hides a zero from the
  // count.
  | pole_inside

pub Reason is Shown {
  fn text(self) -> Text {
    match self {
      :no_clear_line => "the function is too inexact there for this tolerance"
      :counts_disagree => "the counts of its parts don't add up"
      :pole_inside => "it seems to hold a pole"
    }
  }
}

pub type Split =
  | parts(Survey, Survey)
  // The middle and the upper part of a real function's symmetric box. The lower part is the upper
  // one's mirror image, so it has the same count. The middle is empty if the line is the axis.
  | folded(Survey, Survey)
  | refused(Reason)

// For a real function, a box that spans the real axis has no conjugate pair divided between its two
// parts. `is_at_end` says that the box reaches the region's left or right side.
pub fn split<E>(
  f: fn(Complex) -> Complex fails E,
  parent: Survey,
  region_pace: Pace,
  is_real: Bool = false,
  is_at_end: Bool = false,
) -> Split fails E {
  proved require parent.box.has_area()

  claim if succeeds and result is :parts(low, high) {
    low.count + high.count == parent.count
      and low.count >= 0
      and high.count >= 0
      and parent.box.is_tiled_by(low.box, high.box)
  }

  claim if succeeds and result is :parts(low, high) and is_real and parent.box.spans_axis() {
    parent.box.keeps_pairs_in(low.box) and parent.box.keeps_pairs_in(high.box)
  }

  claim if succeeds and result is :folded(middle, upper) {
    is_real
      and middle.count + 2 * upper.count == parent.count
      and middle.count >= 0
      and upper.count >= 0
      and parent.box.is_folded_into(middle.box, upper.box)
  }

  claim if succeeds and result is :folded(middle, upper) {
    was_counted(upper.box, upper.count)
      and if upper.box.bottom == 0 {
        middle.count == 0
      } else {
        was_counted(middle.box, middle.count)
      }
  }

  // Neither count is worked out from the others.
  claim if succeeds and result is :parts(low, high) {
    was_counted(low.box, low.count) and was_counted(high.box, high.count)
  }

  // The parts don't pay for the region's whole lookout until their counts have failed to add up.
  max_step = region_pace.max_step
  var reason = Reason.no_clear_line, pace = region_pace.inside(parent.box)
  is_on_axis = is_real and parent.box.spans_axis()

  // A lopsided box's line can't be moved. But it's the mirror image of a side, and so is as clear
  // of the zeros as that is.
  is_lopsided = is_real and parent.box.is_lopsided()

  // That line may leave just a thin strip along the axis, whose ends are sampled far more closely
  // than the region's sides were, and could lie in the blur round a 0 / 0. So a box that reaches
  // such a side is cut as any other is.
  strip_height = 2 * min(parent.box.top, -parent.box.bottom)
  spares_strip =
    is_lopsided and is_at_end and strip_height < parent.box.shorter_side() / steps_per_line
  is_fixed = is_lopsided and not spares_strip
  for moves, share in line_shares {
    cut = if spares_strip {
      parent.box.cut_keeping_pairs(share)
    } else if is_on_axis {
      parent.box.cut_symmetrically(share)
    } else {
      parent.box.cut(share)
    }

    (low_box, high_box) = cut else continue

    // Poles just outside can hide two real zeros from a walk along the axis. They'd pass for a
    // pair, and the counts would still add up.
    is_along_axis = low_box.bottom == low_box.top
    if is_along_axis and is_at_end { continue }

    from = Complex(high_box.left, high_box.bottom)
    across = Complex(low_box.right, low_box.top) - from
    to = parent.box.nearest(from + across * Complex(1.0, lean))
    usual_step = min(parent.mean_step, (to - from).abs() / steps_per_line)
    min_step = usual_step / crowding_limit.ldexp(moves)
    if not (is_fixed or is_clear(f, from, to, max_step, min_step, is_real)) { continue }

    // A count that was wrong may have come from half a walk, which can't step over the axis.
    may_halve = is_real and reason != :counts_disagree

    // The parts share no samples with each other or with the parent. If they did, their counts
    // would add up however wrong they were.
    (low, high) = {
      low_part = if is_along_axis {
        Survey { ..parent, box: low_box, count: 0 }
      } else {
        survey(f, low_box, pace, may_halve)
      }

      (low_part, survey(f, high_box, pace, may_halve))
    } catch Problem(_) {
      // The trouble may be on one of the parent's sides, where the same steps would meet it again.
      pace = pace.after_failure()
      continue
    }

    is_folded = low_box.bottom > parent.box.bottom
    mirrored_count = if is_folded { high.count } else { 0 }
    if low.count + high.count + mirrored_count == parent.count
        and not is_overcounted(f, low, parent.box, pace, region_pace)
        and not is_overcounted(f, high, parent.box, pace, region_pace) {
      return if low.count < 0 or high.count < 0 {
        :refused(:pole_inside)
      } else if is_folded {
        :folded(low, high)
      } else {
        :parts(low, high)
      }
    }

    reason = :counts_disagree
    pace = pace.after_miscount(region_pace)
  }

  :refused(reason)
}

// Whether a part is a sliver whose count falls when it's taken more carefully.
//
// A part is walked at a pace that suits its parent, but a lopsided box's excess can be far thinner,
// and lie between a zero and a pole. If just one of its long sides sees them, it counts a zero that
// isn't there, which can make up for one that the other part has missed.
fn is_overcounted<E>(
  f: fn(Complex) -> Complex fails E,
  part: Survey,
  parent: Rectangle,
  pace: Pace,
  region_pace: Pace,
) -> Bool fails E {
  box = part.box
  is_sliver = box.shorter_side() < min(parent.shorter_side(), box.longer_side() / steps_per_line)

  // A pole just above or below a symmetric sliver would be in the excess, or its mirror image
  // would.
  if part.count <= 0 or not is_sliver or box.is_symmetric() { return false }

  again = survey(f, box, pace.for_recount(box, region_pace)) catch Problem(_) { return false }
  again.count < part.count
}

// Whether the function can be followed along a line without any step shorter than `min_step`.
fn is_clear<E>(
  f: fn(Complex) -> Complex fails E,
  from: Complex,
  to: Complex,
  max_step: F64,
  min_step: F64,
  is_real: Bool,
) -> Bool fails E {
  pace = Pace(max_step, min_step)
  var walk = Walk.start(f, from, (to - from).abs(), pace) catch Problem(_) { return false }
  if is_real and from.im < 0 < to.im {
    // Half walks will end where the line meets the axis. An error there would raise one part's
    // count and lower the other's, and they'd still add up.
    walk.go_to(f, Complex(from.re, 0.0), steps_per_line / 2) catch Problem(_) { return false }
    walk.go_to(f, to, steps_per_line / 2) catch Problem(_) { return false }
  } else {
    walk.go_to(f, to) catch Problem(_) { return false }
  }

  true
}
