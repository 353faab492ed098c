// Drawn sweeps, judged against crossings that are worked out from a formula.

import math { tau }
import random
import zeros { Complex, Crossing, Interval, Rectangle, Span }
import ./helpers { square }
import ./sweep_helpers { Setup }

// A true crossing, and the value at which it happens.
data Event { value: F64, crossing: Crossing }

// Every gap has to be resolved. Each true crossing has to be in a gap, and the crossings that are
// listed there have to add up to the true ones, both near each listed place and near each true one.
fn expect_events(spans: [Span], first_count: Int, events: [Event], tolerance: F64) {
  for span in spans {
    match span.kind {
      :stretch(count) => {
        expect not events.any(event => span.from <= event.value <= span.to)
        passed = events.filter(event => event.value < span.from)
        expect count == first_count + passed.sum(event => event.crossing.change)
      }
      :resolved(listed) => {
        actual =
          events.filter(event => span.from < event.value < span.to).map(event => event.crossing)
        expect listed.size == actual.size
        expect actual.all(true_one => listed.any(each => {
          each.change == true_one.change and (each.at - true_one.at).abs() <= tolerance
        }))
      }
      :unresolved(reason) => panic("{span.from} to {span.to} is unresolved: {reason}")
    }
  }
}

fn between(edit rng: random.Rng, low: F64, high: F64) -> F64 { low + (high - low) * rng.float() }

// A zero that moves in a straight line through `event`, and may have a pole that keeps outside.
data Mover { event: Event, velocity: Complex, pole: Complex? }

fn Mover.factor(self, z: Complex, p: F64) -> Complex {
  shift = @velocity * (p - @event.value)
  value = (z - @event.crossing.at - shift).powi(@event.crossing.change.abs())
  if @pole is some(pole) { value / (z - pole) } else { value }
}

// It crosses the square from -1 - i to 1 + i just once while the parameter goes from 0 to 1, at a
// corner or in the `slot`-th twelfth of the boundary.
fn draw_mover(edit rng: random.Rng, slot: Int, value: F64, has_pole: Bool) -> Mover {
  turn = Complex.i().powi(slot / 3)
  is_corner = slot % 3 == 0
  along = if is_corner {
    -1.0
  } else {
    between(edit rng, 0.05, 0.5) * if slot % 3 == 1 { -1.0 } else { 1.0 }
  }

  sideways = if is_corner { between(edit rng, 0.01, 0.4) } else { between(edit rng, -0.4, 0.4) }
  inward = Complex(sideways, F64(10).pow(between(edit rng, -3.0, 0.0)))
  sign = if rng.below(2) == 0 { 1 } else { -1 }
  times = if has_pole { 1 } else { 1 + rng.below(3) }
  Mover {
    event: Event {
      value,
      crossing: Crossing { at: Complex(along, -1.0) * turn, change: sign * times },
    },
    velocity: inward * turn * F64(sign),
    pole: if has_pole { Complex(along, -1.0002) * turn } else { none },
  }
}

test "zeros that cross anywhere, alone or together, are all accounted for" (seed: u64) {
  set_time_limit(120s)
  var rng = random.new(seed), slots = List.filled_by(12, n => n)
  rng.shuffle(edit slots)
  has_poles = rng.below(3) == 0

  // The values are further apart than the step, and few, so that crossings often share one.
  values = [0.1, 0.4, 0.7].map(start => start + 0.15 * rng.float())
  movers = slots[..1 + rng.below(6)].map(
    slot => draw_mover(edit rng, slot, values[rng.below(3)], has_poles and rng.below(2) == 0)
  )
  events = movers.map(mover => mover.event)

  // Crossings that cancel at one value aren't seen.
  changes = values.map(
    value => events.filter(event => event.value == value).map(event => event.crossing.change)
  )
  if changes.any(each => each.size > 0 and each.sum() == 0) { return }

  setup = Setup {
    region: square(1.0),
    range: Interval { from: 0.0, to: 1.0 },
    parameter_tolerance: F64(10).pow(between(edit rng, -9.0, 0.0)),
    place_tolerance: F64(10).pow(between(edit rng, -11.0, -2.0)),
    max_step: if has_poles { none } else { F64.infinity() },
    max_parameter_step: 0.1,
  }

  spans = setup.sweep((z, p) => {
    var value = Complex(1.0, 0.0)
    for mover in movers { value = value * mover.factor(z, p) }
    value
  })

  first_count = events.sum(event => max(-event.crossing.change, 0))
  expect_events(spans, first_count, events, setup.place_tolerance)
}

// s^2 + damping s + 1 + gain e^(-ps) has zeros on the imaginary axis at two frequencies. A pair
// enters at the higher each time that the delay brings it into phase, and leaves at the lower.
fn delay_events(damping: F64, gain: F64, end: F64) -> List<Event> {
  middle = 1 - damping * damping / 2
  spread = (middle * middle - 1 + gain * gain).sqrt()
  var events = List<Event>()
  for change in [-1, 1] {
    frequency = (middle + F64(change) * spread).sqrt()
    phase = (-Complex(frequency * frequency - 1, -damping * frequency).arg()).floor_mod(tau)
    for turns in 0..10 {
      value = (phase + tau * F64(turns)) / frequency
      for im in [-frequency, frequency] {
        if value < end {
          events.push(Event { value, crossing: Crossing { at: Complex(0.0, im), change } })
        }
      }
    }
  }

  events
}

test "a delayed oscillator's windows are where the formula puts them" (seed: u64) {
  set_time_limit(120s)
  var rng = random.new(seed)
  damping = between(edit rng, 0.01, 0.3)
  gain = between(edit rng, 0.35, 0.9)
  events = delay_events(damping, gain, 15.0)

  // A window that's shorter than the step may go unseen.
  if events.any(a => events.any(b => 0 < a.value - b.value < 0.2)) { return }

  setup = Setup {
    region: Rectangle { left: 0.0, right: 2.0, bottom: -between(edit rng, 2.0, 3.0), top: 2.0 },
    range: Interval { from: 0.0, to: 15.0 },
    parameter_tolerance: F64(10).pow(between(edit rng, -10.0, 0.0)),
    place_tolerance: F64(10).pow(between(edit rng, -11.0, -2.0)),
    max_step: F64.infinity(),
    max_parameter_step: 0.2,
  }

  spans = setup.sweep((s, p) => s * s + damping * s + 1 + gain * (-p * s).exp())
  expect_events(spans, 0, events, setup.place_tolerance)
}

// Rounding blurs this zero over about 1e-8.
test "a double zero that's multiplied out is one crossing" (seed: u64) {
  var rng = random.new(seed)
  value = between(edit rng, 0.1, 0.9)
  at = Complex(1.0, [0.0, 1.0, between(edit rng, -0.5, 0.5)][rng.below(3)])
  velocity = Complex(between(edit rng, 0.5, 1.0), if at.im == 0 { 0.0 } else { 0.3 })
  setup = Setup {
    region: square(1.0),
    range: Interval { from: 0.0, to: 1.0 },
    parameter_tolerance: 1e-5,
    max_step: F64.infinity(),
    max_parameter_step: 0.1,
  }

  spans = setup.sweep((z, p) => {
    root = at + velocity * (p - value)
    z * z - 2 * root * z + root * root
  })

  expect_events(spans, 2, [Event { value, crossing: Crossing { at, change: -2 } }], 1e-6)
}
