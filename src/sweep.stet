// Divides a parameter's range into stretches, along which a region's count holds, and the gaps
// between them.

import ./complex { Complex }
import ./crossings { are_well_listed, locate_crossings }
import ./interval { Interval }
import ./pace { Pace }
import ./problem { Problem }
import ./rectangle { Rectangle }
import ./scan { Run, scan }
import ./spans { GapReason, Span, SpanKind, add_up, alternate, cover }
import ./walk { Turns }
import ./winding { check_region }

// Unless the caller limits the step, a count is seen if it holds for one part in this many of the
// range.
const default_steps = 500.0

// Each edge of a gap is found this many times more closely than the gap has to be. That leaves most
// of the tolerance for the values round a crossing that can't be counted.
const edge_fineness = 16.0

pub fn sweep<E>(
  f: fn(Complex, F64) -> Complex fails E,
  region: Rectangle,
  range: Interval,
  parameter_tolerance: F64,
  place_tolerance: F64,
  max_step: F64?,
  max_parameter_step: F64?,
) -> List<Span> fails Problem | E {
  claim if succeeds { cover(result, range) and alternate(result) }
  claim if succeeds { add_up(result) }
  claim if succeeds {
    every span in result { span.is_sound(region, parameter_tolerance) }
  }

  if not (range.from < range.to and range.from.is_finite() and range.to.is_finite()) {
    fail :bad_range
  }

  if not (0 < parameter_tolerance < F64.infinity()) { fail :bad_parameter_tolerance }
  if not (0 < place_tolerance < F64.infinity()) { fail :bad_place_tolerance }
  if max_parameter_step is some(limit) and not (limit >= range.float_spacing()) {
    fail :bad_parameter_step
  }

  check_region(region, max_step)

  step = max_parameter_step else range.share(1 / default_steps)
  narrow = min(parameter_tolerance, step)
  runs = scan(f, region, max_step, range, step, narrow / edge_fineness)
  pace = Pace.of_region(region, max_step)

  // The open gap begins at `from`, where the count was `before`, and has met `problem` so far.
  var spans = List<Span>(), from = range.from, before: Turns? = none, problem: Problem? = none
  for i, run in runs {
    invariant if before is some(count) {
      cover(spans, Interval { from: range.from, to: from })
        and spans[spans.size - 1].kind == :stretch(count)
    } else {
      spans.is_empty() and from == range.from
    }

    invariant range.from <= from <= range.to
    invariant if before is not none { i > 0 and from <= runs[i - 1].to }
    invariant alternate(spans)
    invariant add_up(spans)
    invariant every span in spans { span.is_sound(region, parameter_tolerance) }

    count = match run.outcome {
      :counted(found) => found
      :uncountable(found) => {
        problem = problem else found
        continue
      }
    }

    if run.from == run.to { continue }

    // Rounding can put crossings at one value slightly apart, and they still share a gap.
    if before is not none
        and runs.get(i + 1) is some(next)
        and next.outcome.count() != before
        and next.from - from <= narrow / 2 {
      continue
    }

    gap = Interval { from, to: run.from }
    if gap.from < gap.to {
      kind: SpanKind = if before is some(old_count) and gap.to - gap.from <= parameter_tolerance {
        resolve(f, region, gap, count - old_count, problem, place_tolerance, pace)
      } else {
        unresolved(problem, :value_not_pinned)
      }

      spans.push(Span { from, to: gap.to, kind })
    }

    spans.push(Span { from: run.from, to: run.to, kind: :stretch(count) })
    from = run.to
    before = count
    problem = none
  }

  if from < range.to {
    spans.push(Span { from, to: range.to, kind: unresolved(problem, :value_not_pinned) })
  }

  spans
}

// Accounts for a narrow gap between two stretches. A zero that's crossing makes the function vanish
// on the boundary, but any other problem has some other cause.
fn resolve<E>(
  f: fn(Complex, F64) -> Complex fails E,
  region: Rectangle,
  gap: Interval,
  change: Int,
  problem: Problem?,
  place_tolerance: F64,
  pace: Pace,
) -> SpanKind fails E {
  claim if succeeds { result is not :stretch(_) }
  claim if succeeds and result is :resolved(found) {
    found.size >= 1 and found.sum(each => each.change) == change and are_well_listed(found, region)
  }

  if problem is none | some(:zero_or_jump(_))
      and locate_crossings(f, region, gap, change, place_tolerance, pace) is some(crossings)
      and not crossings.is_empty() {
    return :resolved(crossings)
  }

  unresolved(problem, :place_not_pinned)
}

fn unresolved(problem: Problem?, otherwise: GapReason) -> SpanKind {
  :unresolved(if problem is some(found) { :uncountable(found) } else { otherwise })
}
