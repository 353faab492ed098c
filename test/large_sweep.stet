// Sweeps through a gap that has 200 crossings, and through 40 gaps, and checks each crossing
// against its known value and place.
import math { pi }
import zeros { Complex, Crossing, Interval, Rectangle, Span }

fn is_gap(span: Span, value: F64, expected: [Crossing]) -> Bool {
  :resolved(crossings) = span.kind else return false
  if not (span.from <= value <= span.to and crossings.size == expected.size) { return false }
  for i, crossing in crossings {
    if crossing.change != expected[i].change or (crossing.at - expected[i].at).abs() > 1e-6 {
      return false
    }
  }

  true
}

fn finds_laser_modes(count: Int) -> Bool {
  spacing = 2 * pi / 3
  region = Rectangle { left: 1.0, right: spacing * F64(count) + 1, bottom: -3.0, top: 0.0 }
  range = Interval { from: 0.0, to: 4.0 }
  spans =
    zeros.sweep((k, p) => 1 - 0.04 * (3 * Complex.i() * k + p).exp(), region, range, 1e-8, 1e-6)
  modes =
    List.filled_by(count, n => Crossing { at: Complex(spacing * F64(n + 1), 0.0), change: -1 })
  spans.size == 3 and is_gap(spans[1], F64(25).ln(), modes)
}

// s + 2e^(-ps) gains a pair at 2i and -2i each time that the delay grows by pi.
fn finds_delays(count: Int) -> Bool {
  region = Rectangle { left: 0.0, right: 3.0, bottom: -3.0, top: 3.0 }
  range = Interval { from: 0.0, to: pi * F64(count) }
  spans = zeros.sweep((s, p) => s + 2 * (-p * s).exp(), region, range, 1e-8, 1e-6)
  if spans.size != 2 * count + 1 { return false }
  pair = [-2.0, 2.0].map(im => Crossing { at: Complex(0.0, im), change: 1 })
  for n in 0..count {
    if not is_gap(spans[2 * n + 1], pi / 4 + pi * F64(n), pair) { return false }
  }

  true
}

fn main() -> u8 {
  if finds_laser_modes(200) and finds_delays(40) { 0 } else { 1 }
}
