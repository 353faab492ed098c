// What the tests of sweeps share: a sweep's settings, and judges of its spans.

import zeros { Complex, Crossing, Interval, Rectangle, Span }
import ./helpers { Watch, is_on_boundary, square }

pub data Setup {
  region: Rectangle,
  range: Interval,
  parameter_tolerance: F64 = 1e-8,
  place_tolerance: F64 = 1e-6,
  max_step: F64? = none,
  max_parameter_step: F64? = none,
  // A sweep with the settings above typically takes one to three million.
  max_calls: Int = 4_000_000,
}

pub fn Setup.new(region: Rectangle, from: F64, to: F64) -> Setup {
  Setup { region, range: Interval { from, to } }
}

// For a function with no poles, where the cheapest count will do.
pub const unit = Setup {
  region: square(1.0),
  range: Interval { from: 0.0, to: 1.0 },
  max_step: F64.infinity(),
}

// Sweeps, and expects the rules that hold for every sweep.
pub fn Setup.sweep(self, f: fn(Complex, F64) -> Complex) -> List<Span> {
  var watch = Watch { region: @region, budget: @max_calls }
  spans = zeros.sweep(
    (z, p) => {
      watch.note(z)
      expect @range.from <= p <= @range.to
      f(z, p)
    },
    @region,
    @range,
    @parameter_tolerance,
    @place_tolerance,
    @max_step,
    @max_parameter_step,
  )

  expect spans[0].from == @range.from and spans[spans.size - 1].to == @range.to
  for i, span in spans {
    expect span.from < span.to
    if i > 0 {
      expect span.from == spans[i - 1].to
      expect (span.kind is :stretch(_)) != (spans[i - 1].kind is :stretch(_))
    }

    match span.kind {
      :stretch(count) => for p in [span.from, span.to] {
        expect zeros.count(z => f(z, p), @region, @max_step) == count
      }
      :resolved(crossings) => {
        expect span.to - span.from <= @parameter_tolerance and crossings.size > 0
        expect spans[i - 1].kind is :stretch(before)
          and spans[i + 1].kind == :stretch(before + crossings.sum(each => each.change))
        expect crossings.map(each => (each.at.re, each.at.im)).is_sorted()
        expect crossings.all(each => each.change != 0 and is_on_boundary(@region, each.at))
      }
      :unresolved(_) => {}
    }
  }

  spans
}

// The count of each stretch.
pub fn counts(spans: [Span]) -> List<Int> {
  spans.filter_map(span => if span.kind is :stretch(count) { count } else { none })
}

pub fn crossing(re: F64, im: F64, change: Int) -> Crossing {
  Crossing { at: Complex(re, im), change }
}

// Expects a resolved gap that holds `value`, to ten decimals, and has just these crossings in this
// order.
pub fn expect_gap(span: Span, value: F64, expected: [Crossing], tolerance: F64 = 1e-6) {
  expect span.from - 5e-11 <= value <= span.to + 5e-11
  crossings = if span.kind is :resolved(listed) { listed } else { panic("it's {span}") }
  expect crossings.map(each => each.change) == expected.map(each => each.change)
  for i, each in crossings { expect (each.at - expected[i].at).abs() <= tolerance }
}

// A conjugate pair that crosses the imaginary axis.
pub fn pair(frequency: F64, change: Int) -> List<Crossing> {
  [crossing(0.0, -frequency, change), crossing(0.0, frequency, change)]
}

// A damped oscillator with delayed feedback.
pub fn delayed(s: Complex, delay: F64) -> Complex { s * s + 0.1 * s + 1 + 0.5 * (-delay * s).exp() }
