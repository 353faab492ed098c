// Formulas that are 0 / 0 at a point, as those of spread delays are at the origin. They're NaN
// there, and nothing but rounding error close by.

import math { pi }
import random
import zeros { Complex, Interval, Rectangle, Span }
import ./helpers {
  expect_found, expect_listed, expect_mirrored, product, right_half, square, with_conjugates,
}
import ./sweep_helpers { Setup, counts, crossing, expect_gap }

// Feedback through a delay that's spread from 1 to 2 with a triangular weight.
fn triangular(s: Complex, gain: F64) -> Complex {
  s + gain * (s - 1 + (-s).exp()) / (s * s) * (-s).exp()
}

// A delay that's spread over time gives such a formula, and the right half plane has 0 on its side.
test "a function that's 0 / 0 where the boundary meets the axis has its zeros found" {
  region = Rectangle { left: 0.0, right: 30.0, bottom: -100.0, top: 100.0 }
  plain = zeros.find(s => s + 30 * (1 - (-s).exp()) / s, region, 1e-12)
  found = zeros.find(s => s + 30 * (1 - (-s).exp()) / s, region, 1e-10, is_real: true)
  expect plain.zeros.size == 2
  expect_mirrored(found, with_conjugates([plain.zeros[0].at]), 1e-10)
}

// So smooth a function is walked in even steps, which would land on the axis too.
test "a smooth function that's 0 / 0 where either side meets the axis has its zeros found" {
  end = each(-1.0, 1.0)
  roots = with_conjugates([Complex(-end / 2, 0.0), Complex(-end * 0.7, 0.5)])
  found =
    zeros.find(z => product(roots, z) * (z - end) / (z - end), square(1.0), 1e-10, is_real: true)
  expect_mirrored(found, roots, 1e-10)
}

test "a lopsided region's line is tried again in other steps, if its middle is 0 / 0" {
  region = Rectangle { ..square(1.0), top: each(2.0, 3.0, 5.0) }
  found = zeros.find(z => (z - 0.5) * (z * z + 1) / (z * z + 1), region, 1e-10, is_real: true)
  expect_mirrored(found, [Complex(0.5, 0.0)], 1e-10)
}

test "a real function's pair is found with a side just beside a 0 / 0" {
  left = each(1e-9, 1e-8, 1e-12, -1e-9, 0.0)
  region = Rectangle { left, right: 20.0, bottom: -20.0, top: 20.0 }
  found = zeros.find(s => triangular(s, 20.0), region, 1e-10, is_real: true)
  expect_listed(found, [(1.1597294097, -1.7067310691, 1), (1.1597294097, 1.7067310691, 1)])
}

test "a real function's real zeros are found with a side just beside a 0 / 0" {
  region = Rectangle { left: 1e-9, right: 20.0, bottom: -1.0, top: 1.0 }
  found = zeros.find(s => s.sin() / s.powi(3) - s.cos() / (s * s), region, 1e-10, is_real: true)
  roots = [4.4934094579, 7.7252518369, 10.9041216594, 14.0661939128, 17.2207552719]
  expect_listed(found, roots.map(re => (re, 0.0, 1)))
}

// Each is real, is 0 / 0 at the origin, and has no zero within 5 of it. Close by, most of them jump
// about. But `shifted` goes smoothly to a value of the wrong sign, and `steady` seems to have a
// pole and zeros. `void` stands for a blur with a sharp edge, so that no walk gets through it by
// luck.
type Formula = uniform | ramp | bessel | cubic | shifted | steady | bare | void

fn Formula.value(self, s: Complex) -> Complex {
  match self {
    :uniform => (1 - (-s).exp()) / s
    :ramp => (s - 1 + (-s).exp()) / (s * s)
    :bessel => (s / 2).sin() / (s / 2).powi(3) - (s / 2).cos() / (s * s / 4)
    :cubic => (s.exp() - 1 - s - s * s / 2) / s.powi(3)
    :shifted => (s.exp() - 1) / s - 0.05
    :steady => (0.3 - 0.1 - 0.2 + s * s) / (s * s)
    :bare => s / s
    :void => Complex(if s.abs() < 1e-7 { F64.nan() } else { 1.0 }, 0.0)
  }
}

// How far a line is from the 0 / 0, to either side of it.
fn draw_offset(edit rng: random.Rng) -> F64 {
  [0.0, 1.0, 1.0, -1.0][rng.below(4)] * F64(10).pow(-6 - 14 * rng.float())
}

// Up to four real zeros or pairs, where the formulas are accurate.
fn draw_roots(edit rng: random.Rng, region: Rectangle) -> List<Complex> {
  roots = List.filled_by(1 + rng.below(4), _ => {
    Complex(region.left + region.width() * rng.float(), F64(rng.below(2)) * rng.float())
  })

  with_conjugates(roots.filter(root => root.abs() > 0.1))
}

// If the region can be counted, expects every zero to be located, with and without the promise.
fn expect_found_if_countable(edit rng: random.Rng, formula: Formula, region: Rectangle) {
  roots = draw_roots(edit rng, region)
  tolerance = F64(10).pow(-10 * rng.float())
  max_step = [none, some(F64.infinity()), some(0.125)][rng.below(3)]
  _ = zeros.count(z => product(roots, z) * formula.value(z), region, max_step) catch problem {
    expect problem is :zero_or_jump(z) | :not_finite(z) and z.abs() < 1e-3
    return
  }

  for is_real in [false, true] {
    expect_found(
      z => product(roots, z) * formula.value(z),
      region,
      roots,
      tolerance,
      max_step,
      is_real,
    )
  }
}

test "the promise loses no zero when the left side or a dividing line passes a 0 / 0" (
  formula: Formula,
  seed: u64,
) {
  var rng = random.new(seed)
  for _ in 0..10 {
    right = 0.2 + rng.float()
    left = draw_offset(edit rng) - right * [0.0, 0.0, 1.0, 1 / 3.0][rng.below(4)]
    top = 0.1 + rng.float()
    bottom = -top * [1.0, 0.1 + rng.float()][rng.below(2)]
    expect_found_if_countable(edit rng, formula, Rectangle { left, right, bottom, top })
  }
}

// The region's count passes the 0 / 0 in one step. But the sliver that's symmetric about the axis
// has its whole left side in the rounding error.
test "a zero isn't lost when a lopsided region's corner is near a 0 / 0" {
  near = each(3e-8, 1e-7, 2e-7, 5e-7)
  (bottom, top, im) = each((-near, 20.0, 1.7067310691), (-20.0, near, -1.7067310691))
  region = Rectangle { left: each(0.0, 1e-9), right: 20.0, bottom, top }
  found = zeros.find(s => triangular(s, 20.0), region, 1e-10, is_real: true)
  expect found.zeros is [lone] and (lone.at - Complex(1.1597294097, im)).abs() <= 1e-10
}

test "a lopsided region with a corner near a 0 / 0 loses no zero when it has to be split" {
  region = Rectangle {
    left: each(0.0, 1e-9),
    right: 20.0,
    bottom: -each(3e-8, 1e-7, 5e-7),
    top: 20.0,
  }

  found = zeros.find(s => triangular(s, 20.0) * (s - 3), region, 1e-10, is_real: true)
  expect found.zeros is [lone, real]
    and (lone.at - Complex(1.1597294097, 1.7067310691)).abs() <= 1e-10
    and (real.at - 3).abs() <= 1e-10
    and real.at.im.bits() == 0
}

test "the promise loses no zero when a lopsided region's nearer side just clears a blur" (
  seed: u64,
) {
  var rng = random.new(seed)
  for _ in 0..10 {
    (nearer, further) = (4e-7 * F64(100).pow(rng.float()), 0.1 + rng.float())
    (bottom, top) = if rng.below(2) == 0 { (-nearer, further) } else { (-further, nearer) }
    width = 0.2 + rng.float()
    left = -width * [0.0, 0.5, 1.0][rng.below(3)]
    expect_found_if_countable(edit rng, :void, Rectangle { left, right: left + width, bottom, top })
  }
}

// A smooth function is walked in even steps along the right side, and they land on its middle.
test "the promise loses no zero when the right side passes a 0 / 0" (formula: Formula, seed: u64) {
  // As it's worked out, this one has a zero too near a pole for a count to be sure of it.
  if formula is :steady { return }

  var rng = random.new(seed)
  for _ in 0..10 {
    top = F64(30).pow(-rng.float())
    bottom = -top * [1.0, 1 / 3.0, 3.0, 0.1 + rng.float()][rng.below(4)]
    region = Rectangle { left: -0.2 - rng.float(), right: draw_offset(edit rng), bottom, top }
    expect_found_if_countable(edit rng, formula, region)
  }
}

fn expect_pair_enters(spans: [Span], value: F64, re: F64, frequency: F64) {
  expect counts(spans) == [0, 2] and spans.size == 3
  expect_gap(spans[1], value, [crossing(re, -frequency, 1), crossing(re, frequency, 1)])
}

test "a sweep places its crossings when the middle of a side is 0 / 0" {
  setup = Setup(right_half(10.0), 1.0, 10.0)
  expect_pair_enters(setup.sweep((s, p) => s + p * (1 - (-s).exp()) / s), pi * pi / 2, 0.0, pi)
}

test "a sweep places its crossings when a side passes through the rounding error round a 0 / 0" {
  (left, value) = each((0.0, 2.4526335019), (1e-9, 2.4526335067))
  region = Rectangle { left, right: 20.0, bottom: -20.0, top: 20.0 }
  setup = Setup(region, 1.0, 20.0)
  expect_pair_enters(setup.sweep(triangular), value, left, 1.1796427634)
}

// A point of the square's boundary, this share of the way along a side.
fn on_side(side: Int, share: F64) -> Complex {
  Complex(2 * share - 1, -1.0) * Complex.i().powi(side)
}

// The 0 / 0 is at a simple share of a side, where the side is first cut, near a corner or anywhere.
test "a 0 / 0 that counting copes with doesn't stop a crossing from being placed" (
  formula: Formula,
  seed: u64,
) {
  // As it's worked out, this one has a zero too near a pole for a count to be sure of it.
  if formula is :steady { return }

  var rng = random.new(seed)
  tiny = F64(10).pow(-1 - 8 * rng.float())
  share = [0.5, 0.5, 0.25, 0.75, 0.437, 0.563, tiny, 1 - tiny, rng.float()][rng.below(9)]
  side = rng.below(4)
  hole = on_side(side, share) + Complex.i().powi(side + 1) * draw_offset(edit rng)
  place = on_side(rng.below(4), [0.0, 0.5, rng.float()][rng.below(3)])
  if (place - hole).abs() < 0.01 { return }

  value = 0.2 + 0.6 * rng.float()
  setup = Setup {
    region: square(1.0),
    range: Interval { from: 0.0, to: 1.0 },
    place_tolerance: [1e-6, F64(10).pow(-1 - 10 * rng.float())][rng.below(2)],
    max_step: [none, some(F64.infinity()), some(0.125)][rng.below(3)],
    max_parameter_step: 0.5,
  }

  spans =
    setup.sweep((z, p) => (z - place * (1 + p - value)) * formula.value((z - hole) * (1 + p / 2)))

  // Counting doesn't cope if one of its own samples lands in the blur.
  for span in spans {
    if span.kind is :unresolved(:uncountable(:zero_or_jump(z) | :not_finite(z)))
        and (z - hole).abs() < 1e-3 {
      return
    }
  }

  expect counts(spans) == [1, 0] and spans.size == 3
  expect_gap(spans[1], value, [crossing(place.re, place.im, -1)], setup.place_tolerance)
}
