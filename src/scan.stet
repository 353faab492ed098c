// Counts a region at values all along a range, and closes in on each place where the outcome
// changes.

import ./complex { Complex }
import ./crossings { Interval }
import ./problem { Problem }
import ./rectangle { Rectangle }
import ./walk { Turns }
import ./winding { survey_region }

// A stride is this share of the step limit. So a count that holds for just that long is met, though
// its ends can't be counted, and the values that are tried are seldom round numbers.
const stride_share = 0.987

pub type Outcome = counted(Turns) | uncountable(Problem)

pub fn Outcome.count(self) -> Turns? {
  match self {
    :counted(count) => count
    :uncountable(_) => none
  }
}

// Values that were tried in a row, and either all gave the same count or all gave none. `outcome`
// is the first one's.
pub data Run { from: F64, to: F64, outcome: Outcome }

data Sample { at: F64, outcome: Outcome }

// Returns runs in rising order, from one end of the range to the other. As far as the floats allow,
// the values that are tried are less than `step` apart, and neighboring runs at most `precision`.
pub fn scan<E>(
  f: fn(Complex, F64) -> Complex fails E,
  region: Rectangle,
  max_step: F64?,
  range: Interval,
  step: F64,
  precision: F64,
) -> List<Run> fails E {
  var runs = List<Run>()
  var run = Run.of(sample(f, region, max_step, range.from))

  // These are beyond the current run, with the nearest last.
  var ahead = List<Sample>()
  while run.to < range.to {
    next = ahead.pop() else sample(f, region, max_step, stride(run.to, step, range.to))
    if next.outcome.count() == run.outcome.count() {
      run.to = next.at
      continue
    }

    // A count needs a second value to make a stretch of it.
    is_lone = (run.from == run.to and run.outcome is :counted(_))
      or (next.at == range.to and next.outcome is :counted(_))
    middle = run.to / 2 + next.at / 2
    if (next.at - run.to > precision or is_lone) and run.to < middle < next.at {
      ahead.push(next)
      ahead.push(sample(f, region, max_step, middle))
    } else {
      runs.push(replace(edit run, Run.of(next)))
    }
  }

  runs.push(run)
  runs
}

fn Run.of(first: Sample) -> Run { Run { from: first.at, to: first.at, outcome: first.outcome } }

// The next value to try. It's rounded down so as to keep to the limit, but always moves.
fn stride(at: F64, step: F64, end: F64) -> F64 {
  next = at + step * stride_share
  if next > end { end } else { max(next.nextafter(at), at.nextafter(end)) }
}

fn sample<E>(
  f: fn(Complex, F64) -> Complex fails E,
  region: Rectangle,
  max_step: F64?,
  at: F64,
) -> Sample fails E {
  whole = survey_region(z => f(z, at), region, max_step) catch Problem(problem) {
    return Sample { at, outcome: :uncountable(problem) }
  }

  Sample { at, outcome: :counted(whole.count) }
}
