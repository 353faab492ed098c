// A zero on the boundary is neither inside nor outside, so it fails a count or a search, and leaves
// a gap in a sweep. A simple zero is on it if it's within 1e-15 of the longer side from it, even at
// the origin, where the floats could tell far smaller distances apart.

import math { pi, tau }
import random
import zeros { Complex, Interval, Rectangle }
import ./helpers { expect_located, is_on_boundary, product, right_half, square }
import ./sweep_helpers { Setup, counts, crossing, expect_gap, pair, unit }

test "a zero just inside the boundary counts, and one just outside doesn't" {
  gap = each(1e-3, 1e-7, 1e-12)
  times = each(1..=4)
  expect zeros.count(z => (z - Complex(0.3, 1 - gap)).powi(times), square(1.0)) == times
  expect zeros.count(z => (z - Complex(0.3, 1 + gap)).powi(times), square(1.0)) == 0
}

test "a zero just inside the boundary is found, and its neighbor outside isn't" {
  gap = each(1e-4, 1e-12)
  roots = [Complex(1 - gap, 0.3), Complex(1 + 3 * gap, 0.3)]
  expect_located(zeros.find(z => product(roots, z), square(1.0), 1e-9), roots[..1], 1e-9)
}

test "a zero on the boundary fails the count, which says where" {
  root = each(Complex(1.0, 0.3), Complex(-1.0, 1.0), Complex(0.0, -1.0))
  times = each(1, 2)
  _ = zeros.count(z => (z - root).powi(times), square(1.0)) catch problem {
    expect problem is :zero_or_jump(z) and (z - root).abs() < 1e-12
    return
  }

  expect false
}

test "a zero or a pole on any side or corner fails the search, which says where" {
  at = Complex(1.0, each(0.3, 1.0)) * Complex.i().powi(each(0..4))
  power = each(1, 2, -1)
  _ = zeros.find(z => (z - at).powi(power) * z, square(1.0), 1e-9) catch problem {
    expect problem is :zero_or_jump(z) | :not_finite(z) and (z - at).abs() < 1e-12
    return
  }

  expect false
}

test "a real zero on the boundary fails the call, just as it does without the promise" {
  region = each(right_half(3.0), Rectangle { ..square(3.0), bottom: 0.0 })
  _ = zeros.find(s => s * (s + 2 * (-s).exp()), region, 1e-10) catch problem {
    expect problem is :zero_or_jump(z) and z.abs() < 1e-13
    expect zeros.find(s => s * (s + 2 * (-s).exp()), region, 1e-10, is_real: true) fails problem
    return
  }

  expect false
}

test "a zero that only rounding keeps off the boundary is refused" {
  region = Rectangle { left: 1.0, right: pi, bottom: -1.0, top: 1.0 }
  expect zeros.count(z => z.sin(), region) fails :zero_or_jump(_)
}

// The boxes inside go along the boundary again, so the region's count mustn't pass where they
// can't.
test "a zero within rounding of the boundary either fails the call or is located" {
  root = Complex(1 - F64.epsilon() * F64(each(1..200)), 0.3)
  roots = [root, Complex(-0.5, 0.0)]
  found = zeros.find(z => product(roots, z), square(1.0), 1e-9) catch problem {
    expect problem is :zero_or_jump(z) and (z - root).abs() < 1e-13
    return
  }

  expect_located(found, roots, 1e-9)
}

// It vanishes at 0 for every p, but rounding moves that zero a little to either side.
fn consensus(s: Complex, p: F64) -> Complex { s + 0.1 + p - 0.1 * (-s).exp() - p * (-2 * s).exp() }

// Expects counting and locating to fail alike, at a point of the boundary that's this near to 0.
fn expect_fails_near_origin(
  f: fn(Complex) -> Complex,
  region: Rectangle,
  max_step: F64?,
  reach: F64,
) {
  count = zeros.count(f, region, max_step) catch problem {
    expect problem is :zero_or_jump(z) and is_on_boundary(region, z) and z.abs() <= reach
    expect zeros.find(f, region, 1e-10, max_step) fails problem
    expect zeros.find(f, region, 1e-10, max_step, is_real: true) fails problem
    return
  }

  panic("it counted {count}")
}

test "a zero that rests at the origin fails every count and search" {
  max_step = each(none, some(F64.infinity()))
  for n in 1..=1000 {
    expect_fails_near_origin(s => consensus(s, F64(n) / 1000), right_half(3.0), max_step, 1e-9)
  }
}

test "a zero at the origin is counted once the side is moved off it" {
  for n in 1..=1000 {
    p = F64(n) / 1000
    expect zeros.count(s => consensus(s, p), Rectangle { ..right_half(3.0), left: 1e-9 }) == 0
    expect zeros.count(s => consensus(s, p), Rectangle { ..right_half(3.0), left: -1e-9 }) == 1
  }
}

test "a zero that rests at the origin leaves a sweep one unresolved gap" {
  range = Interval { from: 0.0, to: 1.0 }
  setup = Setup { region: right_half(3.0), range, parameter_tolerance: each(1e-8, 1e-4) }
  spans = if each(true, false) {
    setup.sweep(consensus)
  } else {
    setup.sweep((s, p) => (s + p + 0.3) * (s + 0.7) - 0.3 * 0.7 - p * 0.7)
  }

  expect spans is [gap]
    and gap.kind is :unresolved(:uncountable(:zero_or_jump(z)))
    and z.abs() < 1e-9
}

test "a zero 1e-15 from the origin is on the boundary, and one 1e-11 from it isn't" {
  region = Rectangle { left: 0.0, right: 1.0, bottom: -1.0, top: 1.0 }
  expect zeros.count(s => s - 1e-15, region) fails :zero_or_jump(_)
  expect zeros.count(s => s + 1e-15, region) fails :zero_or_jump(_)
  expect zeros.count(s => s - 1e-11, region) == 1
  expect zeros.count(s => s + 1e-11, region) == 0
}

test "a zero that really crosses at the origin is a crossing" {
  setup = Setup(right_half(3.0), 0.0, 2.0)
  spans = setup.sweep((s, p) => s + 1 - p * (-s).exp())
  expect counts(spans) == [0, 1] and spans.size == 3
  expect_gap(spans[1], 1.0, [crossing(0.0, 0.0, 1)])
}

// A region of any size and shape, with the origin anywhere on its boundary, or at a corner.
fn draw_region(edit rng: random.Rng, size: F64) -> Rectangle {
  shorter = size * [1.0, rng.float(), F64(10).pow(-9 * rng.float())][rng.below(3)]
  (width, height) = if rng.below(2) == 0 { (size, shorter) } else { (shorter, size) }
  var across = F64(rng.below(2)), up = [0.0, 0.5, 1.0, rng.float()][rng.below(4)]
  if rng.below(2) == 0 { swap(edit across, edit up) }
  Rectangle {
    left: -across * width,
    right: (1 - across) * width,
    bottom: -up * height,
    top: (1 - up) * height,
  }
}

fn distance_from_boundary(region: Rectangle, z: Complex) -> F64 {
  across = max(region.left - z.re, z.re - region.right)
  up = max(region.bottom - z.im, z.im - region.top)
  if across > 0 and up > 0 { across.hypot(up) } else { max(across, up).abs() }
}

// The rest of the function may turn quickly, so that the count takes more passes and more steps.
test "a simple zero fails a count within 1e-15 of the longer side, and is counted beyond 1e-12" (
  seed: u64,
) {
  var rng = random.new(seed)
  for _ in 0..10 {
    size = F64(10).pow(400 * rng.float() - 200)
    region = draw_region(edit rng, size)
    share = [F64(10).pow(-15 - 9 * rng.float()), 0.999e-15, 1.001e-12, 1e-11][rng.below(4)]
    angle = tau * [F64(rng.below(4)) / 4, rng.float()][rng.below(2)]
    root = Complex(0.0, angle).exp() * size * share
    rate = Complex(0.0, tau * rng.float()).exp() * F64(200).pow(2 * rng.float() - 1)
    max_step = [none, some(F64.infinity()), some(size / 100)][rng.below(3)]
    distance = distance_from_boundary(region, root) / size
    if distance < 1e-15 {
      expect_fails_near_origin(
        z => (z - root) / size * (z / size * rate).exp(),
        region,
        max_step,
        size / 1e9,
      )
    } else if distance > 1e-12 {
      expect zeros.count(z => (z - root) / size * (z / size * rate).exp(), region, max_step)
        == Int(region.contains(root))
    }
  }
}

test "a zero on the boundary at the start of the range gives a narrow unresolved gap" {
  spans = Setup(right_half(11.0), 0.0, 10.0).sweep((s, p) => s + p * (-s).exp())
  expect counts(spans) == [0, 2, 4] and spans.size == 6
  expect spans[0].kind is :unresolved(:uncountable(:zero_or_jump(z))) and z.abs() < 1e-12
  expect spans[0].to <= 1e-8
  expect_gap(spans[2], pi / 2, pair(pi / 2, 1))
  expect_gap(spans[4], 5 * pi / 2, pair(5 * pi / 2, 1))
}

test "a zero that stays on the boundary leaves the whole range unresolved" {
  expect Setup(right_half(3.0), 1.0, 2.0).sweep((s, p) => s * (s + p)) is [gap]
    and gap.kind is :unresolved(:uncountable(:zero_or_jump(z)))
    and z.abs() < 1e-12
}

test "a zero that rests on the boundary on its way across leaves a gap of just those values" {
  spans = unit.sweep((z, p) => z - 1 + min(p - 0.3, 0.0) + max(p - 0.6, 0.0))
  expect counts(spans) == [0, 1] and spans.size == 3
  expect spans[1].kind is :unresolved(:uncountable(:zero_or_jump(z))) and (z - 1).abs() < 1e-12
  expect 0.3 - 1e-8 <= spans[1].from < 0.3 and 0.6 < spans[1].to <= 0.6 + 1e-8
}

test "a zero that rests on the boundary and goes back is no crossing, however loose the tolerance" {
  spans = Setup { ..unit, parameter_tolerance: 0.5 }.sweep(
    (z, p) => z - 1 - max((p - 0.3).abs() - 0.01, 0.0)
  )
  expect counts(spans) == [0, 0] and spans[1].kind is :unresolved(:uncountable(:zero_or_jump(_)))
}

// While it rests, the zero wavers to either side, as rounding would make it.
test "a sweep gives no stretch or crossing while a zero rests on the boundary" (seed: u64) {
  var rng = random.new(seed)
  region = Rectangle { left: 0.0, right: 1.0, bottom: -rng.float(), top: 1.0 }
  (arrives, leaves) = (0.1 + 0.3 * rng.float(), 0.6 + 0.3 * rng.float())
  (speed_in, speed_out) = ([1.0, -1.0][rng.below(2)], [1.0, -1.0][rng.below(2)])
  setup = Setup {
    region,
    range: Interval { from: 0.0, to: 1.0 },
    parameter_tolerance: F64(10).pow(-2 - 4 * rng.float()),
    max_step: F64.infinity(),
    max_parameter_step: 0.1,
    max_calls: 200_000,
  }

  spans = setup.sweep((z, p) => {
    path = speed_in * min(p - arrives, 0.0) + speed_out * max(p - leaves, 0.0)
    z - (path + 0.9e-15 * (1e6 * p).sin())
  })

  expect spans is [before, gap, after]
    and before.kind is :stretch(_)
    and after.kind is :stretch(_)
    and gap.kind is :unresolved(:uncountable(:zero_or_jump(_)))
    and gap.from < arrives
    and leaves < gap.to
}
