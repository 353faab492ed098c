// Sweeps of functions whose crossings are known.

import math { pi }
import zeros { Complex, Crossing, Interval, Rectangle }
import ./helpers { Stop, Watch, right_half, square }
import ./sweeps { Setup, counts, crossing, expect_gap }

// A conjugate pair that crosses the imaginary axis.
fn pair(frequency: F64, change: Int) -> List<Crossing> {
  [crossing(0.0, -frequency, change), crossing(0.0, frequency, change)]
}

fn delayed(s: Complex, delay: F64) -> Complex { s * s + 0.1 * s + 1 + 0.5 * (-delay * s).exp() }

test "a delayed system has its true margin, and a second stable window" {
  spans = Setup(right_half(3.0), 0.0, 12.0).sweep(delayed)
  expect counts(spans) == [0, 2, 0, 2, 4] and spans.size == 9
  expect_gap(spans[1], 0.2020347680, pair(1.2185743569, 1))
  expect_gap(spans[3], 4.2198191553, pair(0.7106873691, -1))
  expect_gap(spans[5], 5.3582119609, pair(1.2185743569, 1))
  expect_gap(spans[7], 10.5143891539, pair(1.2185743569, 1))
}

test "a parameter tolerance finer than the floats leaves the gaps unresolved" {
  setup = Setup { ..Setup(right_half(3.0), 0.0, 12.0), parameter_tolerance: 1e-20 }
  spans = setup.sweep(delayed)
  expect counts(spans) == [0, 2, 0, 2, 4] and spans.size == 9
  for i in 1..9 by 2 {
    gap = spans[i]
    expect gap.kind is :unresolved(:uncountable(_))

    // The stretches reach right up to the values that can't be counted.
    for p in [gap.from.nextafter(gap.to), gap.to.nextafter(gap.from)] {
      expect zeros.count(s => delayed(s, p), setup.region) fails :zero_or_jump(_)
    }
  }
}

test "a laser's modes all reach their threshold in one gap" {
  region = Rectangle { left: 1.0, right: 10.0, bottom: -3.0, top: 0.0 }
  spans = Setup(region, 0.0, 4.0).sweep((k, p) => 1 - 0.04 * (3 * Complex.i() * k + p).exp())
  expect counts(spans) == [4, 0] and spans.size == 3
  modes = List.filled_by(4, n => crossing(F64(n + 1) * 2 * pi / 3, 0.0, -1))
  expect_gap(spans[1], F64(25).ln(), modes)
}

test "a double zero enters and leaves by the corners" {
  spans = Setup(square(1.0), -2.0, 2.0).sweep((z, p) => (z - Complex(p, p)).powi(2))
  expect counts(spans) == [0, 2, 0] and spans.size == 5
  expect_gap(spans[1], -1.0, [crossing(-1.0, -1.0, 2)])
  expect_gap(spans[3], 1.0, [crossing(1.0, 1.0, -2)])
}

test "zeros that meet inside don't end a stretch" {
  spans = Setup(square(1.0), -0.5, 4.0).sweep((z, p) => z * z - p)
  expect counts(spans) == [2, 0] and spans.size == 3
  expect_gap(spans[1], 1.0, [crossing(-1.0, 0.0, -1), crossing(1.0, 0.0, -1)])
}

test "a zero on the boundary at the start of the range gives a narrow unresolved gap" {
  spans = Setup(right_half(11.0), 0.0, 10.0).sweep((s, p) => s + p * (-s).exp())
  expect counts(spans) == [0, 2, 4] and spans.size == 6
  expect spans[0].kind is :unresolved(:uncountable(:zero_or_jump(z))) and z.abs() < 1e-12
  expect spans[0].to <= 1e-8
  expect_gap(spans[2], pi / 2, pair(pi / 2, 1))
  expect_gap(spans[4], 5 * pi / 2, pair(5 * pi / 2, 1))
}

test "a zero that stays on the boundary leaves the whole range unresolved" {
  expect Setup(right_half(3.0), 1.0, 2.0).sweep((s, p) => s * (s + p)) is [gap]
    and gap.kind is :unresolved(:uncountable(:zero_or_jump(z)))
    and z.abs() < 1e-12
}

fn expect_window(setup: Setup, opens: F64, closes: F64) {
  spans = setup.sweep((z, p) => z - 1 - (p - opens) * (p - closes))
  expect counts(spans) == [0, 1, 0] and spans.size == 5
  expect_gap(spans[1], opens, [crossing(1.0, 0.0, 1)])
  expect_gap(spans[3], closes, [crossing(1.0, 0.0, -1)])
}

test "a window of 1/400 of the range is seen" {
  expect_window(Setup(square(1.0), 0.0, 1.0), 0.3, 0.3025)
}

// This takes five times the usual counts, so it's allowed more calls.
test "a window of 1/2,000 of the range is seen with a limit on the parameter's step" {
  setup = Setup { ..Setup(square(1.0), 0.0, 1.0), max_parameter_step: 0.0004, max_calls: 7_000_000 }
  expect_window(setup, 0.3007, 0.3012)
}

test "poles just outside don't hide a crossing" {
  spans = Setup(right_half(10.0), 0.001, 0.02)
    .sweep((s, p) => 1 + p * (-s).exp() / (s * s + 0.004 * s + 1))
  expect counts(spans) == [0, 2] and spans.size == 3
  expect_gap(spans[1], 0.0047557626, pair(1.0012813888, 1))
}

test "the function's own failure ends the sweep at once" {
  var watch = Watch { region: right_half(3.0), budget: 9_999 }
  expect zeros.sweep(
    (s, p) => {
      watch.note(s)
      delayed(s, p)
    },
    right_half(3.0),
    Interval { from: 0.0, to: 12.0 },
    1e-8,
    1e-6,
  ) fails Stop {}
}
