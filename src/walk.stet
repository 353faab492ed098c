// Follows the logarithm of a function along straight lines. Its imaginary part is the angle of the
// function's value, which a sample only gives up to whole turns. So each step has to be short
// enough that no turn can hide in it.

import math { tau }
import ./complex { Complex }
import ./floats { floats_between }
import ./pace { Pace }
import ./problem { Problem }
import ./rectangle { Rectangle }

// The most that the logarithm may change in one step. It's well short of half a turn.
const change_limit = 0.8

// The most that a step's change may differ from what the step before predicts. A step over a double
// zero can end with the very value that it began with, but the logarithm bends on the way there.
const bend_limit = 0.3

// Steps aim for this share of the limits, so that few have to be taken again.
const target_strain = 0.7

// A walk's first step is tiny, so its first few steps may grow faster than the rest.
const starting_steps = 7
const starting_growth = 8.0
const usual_growth = 1.5

// However flat the function looks, a line gets at least this many steps, and half of one gets half.
pub const steps_per_line = 8.0

// Where rounding makes a function jump by just under the limits, the steps shrink to the gaps
// between the jumps, and the walk would crawl for billions of them. So the last steps of each
// period have stricter limits. A smooth function only takes shorter steps there, but such jumps end
// the walk.
const strict_period = 256
const strict_steps = 32
const strictness = 3.0

type PeriodStep = Int where 0 <= it < strict_period

// A zero and a pole on either side of the line make a whole turn between them, but from a little
// way off they nearly cancel. The limits above only catch such a pair in a step of up to this many
// times the gap between the two.
const safe_gaps = 3.0

// So a longer step may only bend by (gap / length) to this power. A lone pair's trace fades as the
// first power. But neighboring pairs, as of close modes, can cancel each other's traces, and then
// the trace of n pairs fades as the n-th power. A higher one costs every function more samples.
const fading_power = 3

// Each step turns by less than a radian, and adding that to a float this large leaves it as it was.
// So no walk's angle is larger, however long it is.
const angle_bound = 1 << 56

proof fn stays_in_bound(angle: F64, turn: F64) {
  require angle.abs() <= angle_bound, turn.abs() < 1
  claim (angle + turn).abs() <= angle_bound
}

// How many times a walk's value has circled the origin, counterclockwise.
pub type Turns = Int where -angle_bound <= it <= angle_bound

pub type Walk {
  pace: Pace,
  origin: Complex,
  size: F64,
  pub readonly at: Complex,
  logarithm: Complex,
  next_length: F64,
  // How many steps it has taken. As a float, this can't overflow.
  pub readonly steps: F64 = 0.0,
  // How many of those were in the current `strict_period`.
  period_steps: PeriodStep = 0,
  // How far the function's value has turned about the origin, in radians.
  pub readonly angle: F64 = 0.0,
  // The integral of z d(ln f). So that it can't overflow, z is taken from `origin` in units of
  // `size`.
  moment: Complex = Complex(0.0, 0.0),
}
  claim @angle.abs() <= angle_bound

// A step that was taken, and how much the logarithm changed over it.
data Step { length: F64, change: Complex }

// Begins a walk whose lines will be about `size` long.
pub fn Walk.start<E>(f: fn(Complex) -> Complex fails E, at: Complex, size: F64, pace: Pace) -> Walk
    fails Problem | E {
  Walk {
    pace,
    origin: at,
    size,
    at,
    logarithm: sample(f, at),
    next_length: size * pace.first_step_share,
  }
}

// Walks on to `end`, in a straight line.
pub fn Walk.go_to<E>(
  edit self,
  f: fn(Complex) -> Complex fails E,
  end: Complex,
  fewest_steps: F64 = steps_per_line,
) fails Problem | E {
  claim if succeeds { @at == end }
  claim if fails Problem(problem) {
    problem.place() is some(z)
      and (identical(z, old @at) or Rectangle.between(old @at, end).contains(z))
  }

  longest = min((end - @at).abs() / fewest_steps, @pace.max_step) / @pace.fineness
  var previous: Step? = none

  // A step never passes the point that was last refused. Otherwise a walk could pick its way
  // through rounding errors, by keeping to the samples that happen to agree.
  var stop = end
  while @at != end {
    invariant identical(@at, old @at) or Rectangle.between(old @at, end).contains(@at)
    invariant identical(stop, end) or Rectangle.between(@at, end).contains(stop)

    // Each step either passes a float, or is refused and tried again shorter.
    decreases (floats_between(@at, end), @next_length.ordered_bits())

    shortest = @pace.shortest_step(@at)

    // A line's first step can only be judged by its length, so it mustn't have to be too short.
    gap = if previous is none { max(@pace.pair_gap, shortest) } else { @pace.pair_gap }
    next = toward(@at, stop, max(min(@next_length, longest), shortest)) else fail :zero_or_jump(@at)
    proof comes_nearer(@at, next, end)
    logarithm = sample(f, next)
    step = Step { length: (next - @at).abs(), change: log_change(@logarithm, logarithm) }

    // A step that could span a pair is no crawl, and a leap from it might land beyond one.
    is_short = step.length < gap
    is_strict = is_short and @period_steps >= strict_period - strict_steps
    strain = max(
      step.strain(previous) * @pace.fineness * if is_strict { strictness } else { 1.0 },
      step.pair_strain(previous, gap),
    )

    growth = if is_short and @steps < starting_steps { starting_growth } else { usual_growth }
    planned = replace(edit @next_length, step.length * (target_strain / strain).clamp(0.25, growth))
    if strain > target_strain and @next_length < shortest { fail :zero_or_jump(@at) }

    // The strain already limits the turn, but the prover can't see that through `hypot`.
    if not (strain <= 1 and step.change.im.abs() < 1) {
      // The next try is shorter, unless rounding has lengthened a step of a float or two.
      if not (@next_length < planned) { fail :zero_or_jump(@at) }
      prove @next_length.ordered_bits() < planned.ordered_bits()
      stop = next
      continue
    }

    proof stays_in_bound(@angle, step.change.im)
    @angle += step.change.im
    @moment += (@at - @origin + (next - @at) / 2) / @size * step.change
    @steps += 1
    @period_steps = (@period_steps + 1) % strict_period
    @at = next
    @logarithm = logarithm
    previous = step
    if next == stop { stop = end }
  }
}

proof fn comes_nearer(at: Complex, next: Complex, end: Complex) {
  require next != at, Rectangle.between(at, end).contains(next)
  claim floats_between(next, end) < floats_between(at, end)
}

// The whole turns of a walk that has come back to its start.
pub fn Walk.turns(self) -> Turns {
  // Nothing is ever clamped.
  claim F64(result) == (@angle / tau).round()

  whole_turns(@angle)
}

// The number of turns that's nearest to an angle.
pub fn whole_turns(angle: F64) -> Turns {
  (angle / tau).round().to_int_clamped(-angle_bound, angle_bound)
}

// Estimates the mean of the zeros inside a walk that has come back to its start. If a real function
// was followed from the real axis back to it, the real part is that of the mean for the walk and
// its mirror image together.
pub fn Walk.centroid(self) -> Complex { @origin + @moment / Complex(0.0, @angle) * @size }

// How long this step is, as a share of the longest that can be trusted.
fn Step.strain(self, previous: Step?) -> F64 {
  change_strain = @change.abs() / change_limit
  before = previous else return change_strain
  max(change_strain, (@bend(before) / bend_limit).sqrt())
}

// How long this step is, as a share of the longest that can't hide a zero and a pole `gap` apart.
fn Step.pair_strain(self, previous: Step?, gap: F64) -> F64 {
  gaps = @length / gap
  length_strain = gaps / safe_gaps
  if gaps < 1 { return length_strain }  // Most steps are this short, and the root below is slow.
  before = previous else return length_strain

  // A smooth function's bend grows as the square of the length, so this root grows as the length.
  bend_strain = (@bend(before) * gaps.powi(fading_power)).pow(1 / F64(fading_power + 2))
  min(length_strain, bend_strain)
}

// How far this step's change is from what the step before predicts.
fn Step.bend(self, before: Step) -> F64 {
  (@change - before.change * (@length / before.length)).abs()
}

// Returns a point at most `length` along the way. The last two steps share what's left, since a
// sliver of a step would be a poor guide to the next. Returns none if rounding leaves the point
// where it was, or takes it off the line.
fn toward(at: Complex, end: Complex, length: F64) -> Complex? {
  claim if result is some(next) { next != at and Rectangle.between(at, end).contains(next) }

  remaining = (end - at).abs()
  next = if remaining <= length {
    end
  } else {
    at + (end - at) / remaining * min(length, remaining / 2)
  }

  if next != at and Rectangle.between(at, end).contains(next) { next } else { none }
}

// The change from one logarithm to another, with the angle taken the short way round.
pub fn log_change(before: Complex, after: Complex) -> Complex {
  change = after - before
  Complex(change.re, change.im - tau * (change.im / tau).round())
}

fn sample<E>(f: fn(Complex) -> Complex fails E, z: Complex) -> Complex fails Problem | E {
  value = f(z)
  if not value.is_finite() { fail :not_finite(z) }
  if value.is_zero() { fail :zero_or_jump(z) }
  value.ln()
}
