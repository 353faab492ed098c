// Sweeps of functions whose crossings are known.

import math { pi }
import zeros { Complex, Rectangle }
import ./helpers { right_half, square }
import ./sweep_helpers { Setup, counts, crossing, delayed, expect_gap, pair }

test "a delayed system has its true margin, and a second stable window" {
  spans = Setup(right_half(3.0), 0.0, 12.0).sweep(delayed)
  expect counts(spans) == [0, 2, 0, 2, 4] and spans.size == 9
  expect_gap(spans[1], 0.2020347680, pair(1.2185743569, 1))
  expect_gap(spans[3], 4.2198191553, pair(0.7106873691, -1))
  expect_gap(spans[5], 5.3582119609, pair(1.2185743569, 1))
  expect_gap(spans[7], 10.5143891539, pair(1.2185743569, 1))
}

test "a parameter tolerance finer than the floats leaves the gaps unresolved" {
  setup = Setup { ..Setup(right_half(3.0), 0.0, 12.0), parameter_tolerance: 1e-20 }
  spans = setup.sweep(delayed)
  expect counts(spans) == [0, 2, 0, 2, 4] and spans.size == 9
  for i in 1..9 by 2 {
    gap = spans[i]
    expect gap.kind is :unresolved(:uncountable(_))

    // The stretches reach right up to the values that can't be counted.
    for p in [gap.from.nextafter(gap.to), gap.to.nextafter(gap.from)] {
      expect zeros.count(s => delayed(s, p), setup.region) fails :zero_or_jump(_)
    }
  }
}

test "a laser's modes all reach their threshold in one gap" {
  region = Rectangle { left: 1.0, right: 10.0, bottom: -3.0, top: 0.0 }
  spans = Setup(region, 0.0, 4.0).sweep((k, p) => 1 - 0.04 * (3 * Complex.i() * k + p).exp())
  expect counts(spans) == [4, 0] and spans.size == 3
  modes = List.filled_by(4, n => crossing(F64(n + 1) * 2 * pi / 3, 0.0, -1))
  expect_gap(spans[1], F64(25).ln(), modes)
}

test "a double zero enters and leaves by the corners" {
  spans = Setup(square(1.0), -2.0, 2.0).sweep((z, p) => (z - Complex(p, p)).powi(2))
  expect counts(spans) == [0, 2, 0] and spans.size == 5
  expect_gap(spans[1], -1.0, [crossing(-1.0, -1.0, 2)])
  expect_gap(spans[3], 1.0, [crossing(1.0, 1.0, -2)])
}

test "zeros that meet inside don't end a stretch" {
  spans = Setup(square(1.0), -0.5, 4.0).sweep((z, p) => z * z - p)
  expect counts(spans) == [2, 0] and spans.size == 3
  expect_gap(spans[1], 1.0, [crossing(-1.0, 0.0, -1), crossing(1.0, 0.0, -1)])
}

fn expect_window(setup: Setup, opens: F64, closes: F64) {
  spans = setup.sweep((z, p) => z - 1 - (p - opens) * (p - closes))
  expect counts(spans) == [0, 1, 0] and spans.size == 5
  expect_gap(spans[1], opens, [crossing(1.0, 0.0, 1)])
  expect_gap(spans[3], closes, [crossing(1.0, 0.0, -1)])
}

test "a window of 1/400 of the range is seen" {
  expect_window(Setup(square(1.0), 0.0, 1.0), 0.3, 0.3025)
}

// This takes five times the usual counts, so it's allowed more calls.
test "a window of 1/2,000 of the range is seen with a limit on the parameter's step" {
  setup = Setup { ..Setup(square(1.0), 0.0, 1.0), max_parameter_step: 0.0004, max_calls: 7_000_000 }
  expect_window(setup, 0.3007, 0.3012)
}

test "poles just outside don't hide a crossing" {
  spans = Setup(right_half(10.0), 0.001, 0.02)
    .sweep((s, p) => 1 + p * (-s).exp() / (s * s + 0.004 * s + 1))
  expect counts(spans) == [0, 2] and spans.size == 3
  expect_gap(spans[1], 0.0047557626, pair(1.0012813888, 1))
}
