// The function is never called outside the region, however badly the search goes.

import random
import zeros { Complex, Problem, Rectangle }
import ./helpers { Watch, is_on_boundary, product, square }

fn watch_square() -> Watch { Watch { region: square(1.0), budget: 200_000 } }

// A point this far inside a side or a corner of the square that reaches to 1.
fn near_boundary(gap: F64) -> Complex {
  Complex(1 - gap, each(0.3, 1 - gap)) * Complex.i().powi(each(0..4))
}

test "a zero that's left unresolved by the boundary doesn't draw a call outside" {
  root = near_boundary(1e-12)
  found = watch_square().find(z => z - root, 1e-30)
  expect found.unresolved is [rest] and rest.reason == :no_clear_line and rest.box.contains(root)
}

test "a zero that rounding blurs doesn't draw a call outside" {
  root = near_boundary(1e-4)
  found = watch_square().find(z => (z - root).exp() - 1 - (z - root), 1e-12)
  expect found.unresolved is [rest] and rest.count == 2 and rest.box.contains(root)
}

test "a pole inside doesn't draw a call outside" {
  pole = near_boundary(0.01)
  found = watch_square().find(z => (z + pole).powi(2) / (z - pole), 1e-9)
  expect found.unresolved is [rest] and rest.reason == :pole_inside
}

// The region is counted twice, and by then the function has gained a zero.
test "counts that disagree don't draw a call outside" {
  root = near_boundary(1e-3)
  var is_counted = false
  found = watch_square().find(z => {
    if square(0.999).contains(z) { is_counted = true }
    product(List.filled(if is_counted { 3 } else { 2 }, root), z)
  }, 1e-9)

  expect found.unresolved is [rest] and rest.reason == :counts_disagree
}

test "a call that fails on the boundary hasn't looked beyond it" {
  at = near_boundary(0.0)
  expect watch_square().find(z => z - at, 1e-9) fails Problem.zero_or_jump(_)
  expect watch_square().find(z => (z - at * 0.999).sqrt(), 1e-9) fails Problem.zero_or_jump(_)
  expect watch_square().find(z => 1 / (z - at * 0.999), 1e-9) fails Problem.poles(1)
  expect watch_square().find(z => {
    if (z - at).abs() < 0.5 { z * F64.nan() } else { z }
  }, 1e-9) fails Problem.not_finite(_)
}

// Ranges at the ends of the floats, where differences overflow or underflow.
const spans = [
  (-1.0, 1.0),
  (0.0, 1e-300),
  (-1e-310, 3e-310),
  (1.0, 1.000_000_000_001),
  (-8.9e307, 8.9e307),
  (0.0, 1.79e308),
  (-1.79e308, -1e308),
]

const wild_numbers = [0.0, 5e-324, 1e-300, 1.0, -1.0, 1e300, -1.7e308, F64.infinity(), F64.nan()]

fn draw_wild(edit rng: random.Rng) -> F64 { wild_numbers[rng.below(wild_numbers.size)] }

// Only the calls are judged, since such a function has no right answer.
fn search_wild_function(edit rng: random.Rng, is_real: Bool = false) {
  (left, right) = spans[rng.below(spans.size)]
  (bottom, top) = if rng.below(2) == 0 { (left, right) } else { spans[rng.below(spans.size)] }
  region = Rectangle { left, right, bottom, top }
  size = max(region.width(), region.height())
  root = Complex(left + region.width() * rng.float(), bottom + region.height() * rng.float())
  times = 1 + rng.below(3)
  wildness = F64(10).pow(-3 * rng.float())
  _ = Watch { region, budget: 20_000 }.find(
    z => {
      if is_on_boundary(region, z) or rng.float() > wildness {
        ((z - root) / size).powi(times)
      } else {
        Complex(draw_wild(edit rng), draw_wild(edit rng))
      }
    },
    max(size * F64(10).powi(-rng.below(18)), 5e-324),
    is_real: is_real,
  ) catch _ {
    return
  }
}

test "a function that goes wild off the boundary is only called in the region" (seed: u64) {
  var rng = random.new(seed)
  for _ in 0..10 { search_wild_function(edit rng) }
}

test "a wild function that's falsely said to be real is only called in the region" (seed: u64) {
  var rng = random.new(seed)
  for _ in 0..10 { search_wild_function(edit rng, is_real: true) }
}

// Polishing takes a step whose length overflows, to a value so much smaller that their ratio is 0.
// The product of the two is NaN, which mustn't become a point to call the function at.
test "a step too long to measure doesn't lead out of the region" {
  region = square(8e307)
  found = Watch { ..watch_square(), region }.find(z => {
    if max(z.re.abs(), z.im.abs()) == 8e307 { return z / 8e307 * 1e-300 }
    (Complex(1.0, 1.0) - z / 1.5e308) * 1e300
  }, 1e300)

  expect found.unresolved is [rest] and rest.box == region and rest.count == 1
}
