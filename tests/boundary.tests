// A simple zero is on the boundary if it's within 1e-15 of the longer side from it, even at the
// origin, where the floats could tell far smaller distances apart.

import zeros { Complex, Interval, Rectangle }
import ./sweeps { Setup, counts, crossing, expect_gap, is_on_boundary }

const right_half = Rectangle { left: 0.0, right: 3.0, bottom: -3.0, top: 3.0 }

// It vanishes at 0 for every p, but rounding moves that zero a little to either side.
fn consensus(s: Complex, p: F64) -> Complex { s + 0.1 + p - 0.1 * (-s).exp() - p * (-2 * s).exp() }

// Expects counting and locating to fail alike, at a point of the boundary that's this near to 0.
fn expect_refused(f: fn(Complex) -> Complex, region: Rectangle, max_step: F64?, reach: F64) {
  count = zeros.count(f, region, max_step) catch problem {
    expect problem is :zero_or_jump(z) and is_on_boundary(region, z) and z.abs() <= reach
    expect zeros.find(f, region, 1e-10, max_step) fails problem
    expect zeros.find(f, region, 1e-10, max_step, is_real: true) fails problem
    return
  }

  panic("it counted {count}")
}

test "a zero that rests at the origin fails every count and search" {
  max_step = each(none, some(F64.infinity()))
  for n in 1..=1000 {
    expect_refused(s => consensus(s, F64(n) / 1000), right_half, max_step, 1e-9)
  }
}

test "it's counted once the side is moved off it" {
  for n in 1..=1000 {
    p = F64(n) / 1000
    expect zeros.count(s => consensus(s, p), Rectangle { ..right_half, left: 1e-9 }) == 0
    expect zeros.count(s => consensus(s, p), Rectangle { ..right_half, left: -1e-9 }) == 1
  }
}

test "it leaves a sweep one unresolved gap" {
  range = Interval { from: 0.0, to: 1.0 }
  setup = Setup { region: right_half, range, parameter_tolerance: each(1e-8, 1e-4) }
  spans = if each(true, false) {
    setup.sweep(consensus)
  } else {
    setup.sweep((s, p) => (s + p + 0.3) * (s + 0.7) - 0.3 * 0.7 - p * 0.7)
  }

  expect spans is [gap]
    and gap.kind is :unresolved(:uncountable(:zero_or_jump(z)))
    and z.abs() < 1e-9
}

test "a zero 1e-15 from the origin is on the boundary, and one 1e-11 from it isn't" {
  region = Rectangle { left: 0.0, right: 1.0, bottom: -1.0, top: 1.0 }
  expect zeros.count(s => s - 1e-15, region) fails :zero_or_jump(_)
  expect zeros.count(s => s + 1e-15, region) fails :zero_or_jump(_)
  expect zeros.count(s => s - 1e-11, region) == 1
  expect zeros.count(s => s + 1e-11, region) == 0
}

test "a zero that really crosses at the origin is a crossing" {
  setup = Setup { region: right_half, range: Interval { from: 0.0, to: 2.0 } }
  spans = setup.sweep((s, p) => s + 1 - p * (-s).exp())
  expect counts(spans) == [0, 1] and spans.size == 3
  expect_gap(spans[1], 1.0, [crossing(0.0, 0.0, 1)])
}
