// Sweeps at the limits of what's seen, of the tolerances and of the floats.

import random
import zeros { Complex, Interval, Rectangle }
import ./helpers { right_half }
import ./sweep_helpers { Setup, counts, crossing, expect_gap, unit }

// A zero that's inside for just this window of the parameter.
fn window(z: Complex, p: F64, opens: F64, length: F64) -> Complex {
  z - 1 - (p - opens) * (p - opens - length)
}

test "a count that holds for just the step is seen, whatever the tolerance" (seed: u64) {
  var rng = random.new(seed)
  max_parameter_step = [none, some(0.001), some(0.125)][rng.below(3)]
  length = max_parameter_step else 0.002
  opens = length
    * if rng.below(2) == 0 { F64(1 + rng.below(6)) } else { 0.9 * rng.float() / length }
  parameter_tolerance = F64(10).pow(2 - 10 * rng.float())
  if opens + length >= 1 { return }
  spans = Setup { ..unit, parameter_tolerance, max_parameter_step }.sweep(
    (z, p) => window(z, p, opens, length)
  )
  expect counts(spans) == [0, 1, 0] and spans.size == 5
  expect_gap(spans[1], opens, [crossing(1.0, 0.0, 1)])
  expect_gap(spans[3], opens + length, [crossing(1.0, 0.0, -1)])
}

// Each of these windows may go unseen, but some are sure to be met.
test "a window that's shorter than the step is resolved, if it happens to be seen" {
  var seen = 0
  for n in 0..20 {
    opens = 0.3 + F64(n) * 0.005
    spans = Setup { ..unit, parameter_tolerance: 0.1, max_parameter_step: 0.1 }.sweep(
      (z, p) => window(z, p, opens, 0.01)
    )
    if spans.size == 1 { continue }
    seen += 1
    expect_gap(spans[1], opens, [crossing(1.0, 0.0, 1)])
    expect_gap(spans[3], opens + 0.01, [crossing(1.0, 0.0, -1)])
  }

  expect seen > 0
}

test "a large or infinite limit on the parameter's step is cheaper" {
  max_parameter_step = each(0.2, 5.0, F64.infinity())
  spans = Setup { ..unit, max_step: none, max_parameter_step, max_calls: 150_000 }.sweep(
    (z, p) => z - 3 * p
  )
  expect_gap(spans[1], 1 / 3.0, [crossing(1.0, 0.0, -1)])
}

test "a crossing just inside the range is resolved, and one at its end isn't" {
  spans =
    Setup { ..unit, range: Interval { from: -1 - 1e-11, to: 1 + 1e-11 } }.sweep((z, p) => z - p)
  expect counts(spans) == [0, 1, 0] and spans.size == 5
  expect_gap(spans[1], -1.0, [crossing(-1.0, 0.0, 1)])
  expect_gap(spans[3], 1.0, [crossing(1.0, 0.0, -1)])

  expect unit.sweep((z, p) => z - p) is [stretch, gap]
    and stretch.to >= 1 - 1e-8
    and gap.kind is :unresolved(:uncountable(:zero_or_jump(_)))
}

test "a gap gives the first of its problems" {
  spans = unit.sweep((z, p) => if p < 0.3 { z - 1 } else { z / 0.0 })
  expect spans is [gap] and gap.kind is :unresolved(:uncountable(:zero_or_jump(_)))
}

test "values at which the function overflows make an unresolved gap" {
  spans = unit.sweep((z, p) => z * (1000 * p).exp())
  overflow = F64.max_value().ln() / 1000
  expect counts(spans) == [1] and spans.size == 2
  expect spans[1].kind is :unresolved(:uncountable(:not_finite(_)))
  expect overflow - 1e-8 <= spans[1].from <= overflow + 1e-15
}

// The function overflows on just a part of the boundary, far from the crossing.
test "an overflow isn't passed over in a gap that's narrow enough to resolve" {
  spans = Setup { ..unit, parameter_tolerance: 0.1 }.sweep((z, p) => {
    (z - 2 * p) / if (p - 0.5).abs() < 0.01 and (z + 1).abs() < 0.3 { 0.0 } else { 1.0 }
  })

  expect counts(spans) == [1, 0] and spans[1].kind is :unresolved(:uncountable(:not_finite(_)))
}

test "a place is as close as was asked, however far the zero moves within the gap" {
  (parameter_tolerance, place_tolerance) = each((0.1, 1e-12), (1e-10, 0.5), (1e300, 1e300))
  spans = Setup { ..unit, parameter_tolerance, place_tolerance }.sweep(
    (z, p) => z - Complex(1 + (p - 0.3) / 100, 0.2 + (p - 0.3) / 2)
  )
  expect_gap(spans[1], 0.3, [crossing(1.0, 0.2, -1)], place_tolerance)
}

// The zero inside and its pole pass over a good part of the top side while the other zero crosses.
test "a zero and a pole that slide along the boundary aren't taken for a crossing" {
  value = each(0.13, 0.3, 0.42, 0.55, 0.71, 0.9)
  spans = Setup {
    ..unit,
    max_step: none,
    parameter_tolerance: 10.0,
    max_parameter_step: 10.0,
  }.sweep((z, p) => {
    slider = Complex(1.8 * p - 0.9, 1.0)
    (z - slider + Complex(0.0, 1e-4)) / (z - slider - Complex(0.0, 1e-4)) * (z - p / value)
  })

  expect counts(spans) == [2, 1]
  expect_gap(spans[1], value, [crossing(1.0, 0.0, -1)])
}

// The 3e-13 stands for a rounding error. The range is so short that a value between the two
// crossings is sure to be tried.
test "crossings that only rounding puts apart share a gap" {
  range = Interval { from: 0.3 - 1e-9, to: 0.3 + 1e-9 }
  spans = Setup { ..unit, region: right_half(1.0), range }.sweep((z, p) => {
    (z - Complex(p - 0.3 - 3e-13, 0.5)) * (z - Complex(p - 0.3, -0.5))
  })

  expect counts(spans) == [0, 2]
  expect_gap(spans[1], 0.3, [crossing(0.0, -0.5, 1), crossing(0.0, 0.5, 1)])
}

test "a run of crossings that's longer than the tolerance is resolved in several gaps" {
  spans = Setup {
    ..unit,
    region: Rectangle { left: 0.0, right: 1.0, bottom: 0.0, top: 40.0 },
  }.sweep((z, p) => {
    var value = Complex(1.0, 0.0)
    for n in 1..40 {
      value = value * (z - Complex(p - 0.3 - F64(n) * 5e-10, F64(n)))
    }

    value
  })

  expect counts(spans).first() == 0 and counts(spans).last() == 39
  expect not spans.any(span => span.kind is :unresolved(_))
}

test "the scale of the range doesn't matter" {
  reach = each(1e-300, 1.0, F64.max_value())
  spans = Setup {
    ..unit,
    range: Interval { from: -reach, to: reach },
    parameter_tolerance: reach * 1e-8,
  }.sweep((z, p) => z - 2 * (p / reach))

  expect counts(spans) == [0, 1, 0]
  expect_gap(spans[1], -reach / 2, [crossing(-1.0, 0.0, 1)])
  expect_gap(spans[3], reach / 2, [crossing(1.0, 0.0, -1)])
}

// The floats here are 2e-9 apart, and the function is multiplied out, so it has rounding errors.
test "a gap that's only a few floats wide is resolved" {
  value = 1e7 + each(0.1, 0.3, 0.77)
  parameter_tolerance = each(1e-8, 1e-7, 1e-6)
  range = Interval { from: 1e7, to: 1e7 + 1 }
  spans = Setup { ..unit, range, parameter_tolerance, place_tolerance: 1e-11 }.sweep((z, p) => {
    root = Complex(1 + (p - value) / 1000, 0.3)
    z * z + (3 - root) * z - 3 * root
  })

  expect_gap(spans[1], value, [crossing(1.0, 0.3, -1)], 1e-11)
}

test "a range of two floats is one stretch, or one gap" {
  from = each(0.0, 1.0)
  setup = Setup { ..unit, range: Interval { from, to: from.nextafter(2.0) } }
  expect setup.sweep((z, _) => z).map(span => span.kind) == [:stretch(1)]
  expect setup.sweep((z, p) => if p == from { z } else { z - 5 }).map(span => span.kind)
    == [:unresolved(:value_not_pinned)]
}

test "a step limit along the boundary reveals a closer pair at every value" {
  region = Rectangle { left: 0.0, right: 1.0, bottom: 0.0, top: 0.01 }
  spans = Setup {
    ..unit,
    region,
    max_step: 2e-5,
    max_parameter_step: 1.0,
    parameter_tolerance: 0.1,
    max_calls: 8_000_000,
  }.sweep((z, p) => (z - Complex(0.3, 1e-5 * (p - 0.4))) / (z - Complex(0.3, -3e-5)))

  expect counts(spans) == [0, 1]
  expect_gap(spans[1], 0.4, [crossing(0.3, 0.0, 1)])
}
