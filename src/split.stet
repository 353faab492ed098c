// Divides a box into parts whose counts add up to its own. It tries one cut after another, until
// the line is clear of the zeros and the counts agree.

import ./complex { Complex }
import ./cut { Cut, choose_cut }
import ./pace { Pace }
import ./problem { Problem }
import ./rectangle { Rectangle, uneven_shares }
import ./walk { Walk, steps_per_line }
import ./winding { Survey, survey, was_counted }

// Where to try the line, as shares of the box's longer side. The middle comes first.
const line_shares: List<F64> = [0.5].list() + uneven_shares.list()

// A line is too near a zero if it needs steps this many times shorter than is usual for the box.
// That's doubled each time the line moves, in case the box is just crowded.
const crowding_limit = 32.0

// A line is checked at this slight angle. Along the line itself, one coordinate never changes, so a
// rounding error can stay the same all the way and pass for part of the function.
const lean = 1e-4

// Why a box couldn't be split.
pub type Reason =
  // The function couldn't be followed round the parts, wherever the line was put. Usually the box
  // is so small that rounding swamps the function's values, and a larger tolerance will resolve it.
  | no_clear_line
  // The parts' counts never added up to the box's, so some count is wrong. Try a smaller max_step.
  | counts_disagree
  // A part's count was negative, so the function has a pole there, which hides a zero from the
  // count.
  | pole_inside

pub Reason is Shown {
  fn text(self) -> Text {
    match self {
      :no_clear_line => "the function is too inexact there for this tolerance"
      :counts_disagree => "the counts of its parts don't add up"
      :pole_inside => "it seems to hold a pole"
    }
  }
}

pub type Split =
  // The left and right, or the lower and upper parts.
  | parts(Survey, Survey)
  // The middle and the upper part of a real function's symmetric box. The lower part is the upper
  // one's mirror image, so it has the same count.
  | folded(Survey, Survey)
  // The upper half of such a box.
  | halved(Survey)
  | refused(Reason)

// For a real function, a box that spans the real axis has no conjugate pair divided between its two
// parts. `is_at_end` says that the box reaches the region's left or right side.
pub fn split<E>(
  f: fn(Complex) -> Complex fails E,
  parent: Survey,
  region_pace: Pace,
  is_real: Bool = false,
  is_at_end: Bool = false,
) -> Split fails E {
  proved require parent.box.has_area()

  claim if succeeds and result is :parts(low, high) {
    low.count + high.count == parent.count
      and low.count >= 0
      and high.count >= 0
      and parent.box.is_tiled_by(low.box, high.box)
  }

  claim if succeeds and result is :parts(low, high) and is_real and parent.box.spans_axis() {
    parent.box.keeps_pairs_in(low.box) and parent.box.keeps_pairs_in(high.box)
  }

  claim if succeeds and result is :folded(middle, upper) {
    is_real
      and middle.count + 2 * upper.count == parent.count
      and middle.count >= 0
      and upper.count >= 0
      and parent.box.is_folded_into(middle.box, upper.box)
  }

  claim if succeeds and result is :halved(upper) {
    is_real
      and 2 * upper.count == parent.count
      and upper.count >= 0
      and parent.box.is_halved_into(upper.box)
  }

  // No count is worked out from the others.
  claim if succeeds and result is :parts(first, second) | :folded(first, second) {
    was_counted(first.box, first.count) and was_counted(second.box, second.count)
  }

  claim if succeeds and result is :halved(upper) { was_counted(upper.box, upper.count) }

  // The parts don't pay for the region's whole lookout until they've been miscounted.
  var pace = region_pace.inside(parent.box), was_miscounted = false
  for moves, share in line_shares {
    cut = choose_cut(parent.box, share, is_real, is_at_end) else continue
    if not is_clear(f, cut, parent, moves, region_pace.max_step, is_real) { continue }

    // A count that was wrong may have come from half a walk, which can't step over the axis.
    may_halve = is_real and not was_miscounted
    outcome = count_parts(f, cut, parent, pace, region_pace, may_halve) catch Problem(_) {
      // The trouble may be on one of the parent's sides, where the same steps would meet it again.
      pace = pace.after_failure()
      continue
    }

    if outcome is not :refused(:counts_disagree) { return outcome }
    was_miscounted = true
    pace = pace.after_miscount(region_pace)
  }

  :refused(if was_miscounted { :counts_disagree } else { :no_clear_line })
}

// Counts the parts of one cut. They share no samples with each other or with the parent. If they
// did, their counts would add up however wrong they were.
fn count_parts<E>(
  f: fn(Complex) -> Complex fails E,
  cut: Cut,
  parent: Survey,
  pace: Pace,
  region_pace: Pace,
  may_halve: Bool,
) -> Split fails Problem | E {
  match cut {
    :across(low_box, high_box) | :at_mirror(low_box, high_box) => {
      low = survey(f, low_box, pace, may_halve)
      high = survey(f, high_box, pace, may_halve)
      fault = fault_in(f, [low, high], low.count + high.count, parent, pace, region_pace)
      if fault is some(reason) { :refused(reason) } else { :parts(low, high) }
    }
    :in_three(middle_box, upper_box) => {
      middle = survey(f, middle_box, pace, may_halve)
      upper = survey(f, upper_box, pace, may_halve)
      fault =
        fault_in(f, [middle, upper], middle.count + 2 * upper.count, parent, pace, region_pace)
      if fault is some(reason) { :refused(reason) } else { :folded(middle, upper) }
    }
    :along_axis(upper_box) => {
      upper = survey(f, upper_box, pace, may_halve)
      fault = fault_in(f, [upper], 2 * upper.count, parent, pace, region_pace)
      if fault is some(reason) { :refused(reason) } else { :halved(upper) }
    }
  }
}

// Why these parts can't be accepted, if they can't. `total` includes any mirror image's count.
fn fault_in<E>(
  f: fn(Complex) -> Complex fails E,
  parts: [Survey],
  total: Int,
  parent: Survey,
  pace: Pace,
  region_pace: Pace,
) -> Reason? fails E {
  claim if succeeds and result is none {
    total == parent.count and every part in parts { part.count >= 0 }
  }

  if total != parent.count { return :counts_disagree }
  for part in parts {
    if is_overcounted(f, part, parent.box, pace, region_pace) { return :counts_disagree }
  }

  if parts.any(part => part.count < 0) { :pole_inside } else { none }
}

// Whether a part is a sliver whose count falls when it's taken more carefully.
//
// A part is walked at a pace that suits its parent, but a lopsided box's excess can be far thinner,
// and lie between a zero and a pole. If just one of its long sides sees them, it counts a zero that
// isn't there, which can make up for one that the other part has missed.
fn is_overcounted<E>(
  f: fn(Complex) -> Complex fails E,
  part: Survey,
  parent: Rectangle,
  pace: Pace,
  region_pace: Pace,
) -> Bool fails E {
  box = part.box
  is_sliver = box.shorter_side() < min(parent.shorter_side(), box.longer_side() / steps_per_line)

  // A pole just above or below a symmetric sliver would be in the excess, or its mirror image
  // would.
  if part.count <= 0 or not is_sliver or box.is_symmetric() { return false }

  again = survey(f, box, pace.for_recount(box, region_pace)) catch Problem(_) { return false }
  again.count < part.count
}

// Whether a cut's line keeps clear of the zeros, so that the function can be followed along it with
// no very short step. `moves` is how many times the line has been moved already.
fn is_clear<E>(
  f: fn(Complex) -> Complex fails E,
  cut: Cut,
  parent: Survey,
  moves: Int,
  max_step: F64,
  is_real: Bool,
) -> Bool fails E {
  (from, end) = cut.movable_line() else return true
  to = parent.box.nearest(from + (end - from) * Complex(1.0, lean))
  usual_step = min(parent.mean_step, (to - from).abs() / steps_per_line)
  pace = Pace(max_step, min_step: usual_step / crowding_limit.ldexp(moves))
  var walk = Walk.start(f, from, (to - from).abs(), pace) catch Problem(_) { return false }
  if is_real and from.im < 0 < to.im {
    // Half walks will end where the line meets the axis. An error there would raise one part's
    // count and lower the other's, and they'd still add up.
    walk.go_to(f, Complex(from.re, 0.0), steps_per_line / 2) catch Problem(_) { return false }
    walk.go_to(f, to, steps_per_line / 2) catch Problem(_) { return false }
  } else {
    walk.go_to(f, to) catch Problem(_) { return false }
  }

  true
}
