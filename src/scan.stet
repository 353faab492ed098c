// Counts a region at values all along a range, and closes in on each place where the outcome
// changes.

import ./complex { Complex }
import ./floats { rank }
import ./interval { Interval }
import ./problem { Problem }
import ./rectangle { Rectangle }
import ./walk { Turns }
import ./winding { survey_region }

// A stride is this share of the step limit. So a count that holds for just that long is met, though
// its ends can't be counted, and the values that are tried are seldom round numbers.
const stride_share = 0.987

pub type Outcome = counted(Turns) | uncountable(Problem)

pub fn Outcome.count(self) -> Turns? {
  match self {
    :counted(count) => count
    :uncountable(_) => none
  }
}

// Values that were tried in a row, and either all gave the same count or all gave none. `outcome`
// is the first one's.
pub data Run { from: F64, to: F64, outcome: Outcome }

data Sample { at: F64, outcome: Outcome }

// Whether counting the region at this very value has come to this count.
pub spec fn was_counted_at(value: F64, count: Int) -> Bool {
  any count_at returned tried {
    tried.at == value and tried.outcome is :counted(found) and found == count
  }
}

// If it has a count, that was found at both of its ends.
pub spec fn Run.was_counted(self) -> Bool {
  if @outcome is :counted(count) { was_counted_at(@from, count) and was_counted_at(@to, count) }
}

// Returns runs in rising order, from one end of the range to the other. As far as the floats allow,
// the values that are tried are less than `step` apart, and neighboring runs at most `precision`.
pub fn scan<E>(
  f: fn(Complex, F64) -> Complex fails E,
  region: Rectangle,
  max_step: F64?,
  range: Interval,
  step: F64,
  precision: F64,
) -> List<Run> fails E {
  proved require range.from < range.to

  claim if succeeds {
    every each in result { range.from <= each.from <= each.to <= range.to }
  }

  claim if succeeds {
    every i in 1..result.size { result[i - 1].to < result[i].from }
  }

  claim if succeeds {
    every each in result { each.was_counted() }
  }

  var runs = List<Run>()
  var run = Run.of(count_at(f, region, max_step, range.from))

  // These are beyond the current run, with the nearest last.
  var ahead = List<Sample>()
  while run.to < range.to {
    invariant range.from <= run.from <= run.to <= range.to
    invariant every each in runs { range.from <= each.from <= each.to < run.from }
    invariant every i in 1..runs.size { runs[i - 1].to < runs[i].from }
    invariant every each in ahead { run.to < each.at <= range.to }
    invariant every i in 0..ahead.size {
      every j in 0..i { ahead[i].at < ahead[j].at }
    }

    invariant run.was_counted() and every each in runs { each.was_counted() }
    invariant every each in ahead {
      if each.outcome is :counted(count) { was_counted_at(each.at, count) }
    }

    // Each pass either moves the end of the run, or tries a value that's nearer to it.
    decreases (
      rank(range.to) - rank(run.to),
      (if ahead.last() is some(nearest) { rank(nearest.at) } else { rank(range.to) + 1 })
        - rank(run.to),
    )

    next = ahead.pop() else count_at(f, region, max_step, stride(run.to, step, range.to))
    if next.outcome.count() == run.outcome.count() {
      run.to = next.at
      continue
    }

    // A count needs a second value to make a stretch of it.
    is_lone = (run.from == run.to and run.outcome is :counted(_))
      or (next.at == range.to and next.outcome is :counted(_))
    middle = run.to / 2 + next.at / 2
    if (next.at - run.to > precision or is_lone) and run.to < middle < next.at {
      ahead.push(next)
      ahead.push(count_at(f, region, max_step, middle))
    } else {
      runs.push(replace(edit run, Run.of(next)))
    }
  }

  runs.push(run)
  runs
}

fn Run.of(first: Sample) -> Run { Run { from: first.at, to: first.at, outcome: first.outcome } }

// The next value to try. It's rounded down so as to keep to the limit, but always moves.
fn stride(at: F64, step: F64, end: F64) -> F64 {
  claim if at < end { at < result <= end }

  next = max((at + step * stride_share).nextafter(at), at.nextafter(end))
  if at < next < end { next } else { end }
}

fn count_at<E>(
  f: fn(Complex, F64) -> Complex fails E,
  region: Rectangle,
  max_step: F64?,
  at: F64,
) -> Sample fails E {
  claim if succeeds { identical(result.at, at) }
  claim if succeeds and result.outcome is :counted(count) {
    last survey_region(region: region, max_step: max_step) returned whole and whole.count == count
  }

  whole = survey_region(z => f(z, at), region, max_step) catch Problem(problem) {
    return Sample { at, outcome: :uncountable(problem) }
  }

  Sample { at, outcome: :counted(whole.count) }
}
