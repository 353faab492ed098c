// A simple zero is on the boundary if it's within 1e-15 of the longer side from it, even at the
// origin, where the floats could tell far smaller distances apart.

import math { tau }
import random
import zeros { Complex, Interval, Rectangle }
import ./helpers { is_on_boundary, right_half }
import ./sweeps { Setup, counts, crossing, expect_gap }

// It vanishes at 0 for every p, but rounding moves that zero a little to either side.
fn consensus(s: Complex, p: F64) -> Complex { s + 0.1 + p - 0.1 * (-s).exp() - p * (-2 * s).exp() }

// Expects counting and locating to fail alike, at a point of the boundary that's this near to 0.
fn expect_fails_near_origin(
  f: fn(Complex) -> Complex,
  region: Rectangle,
  max_step: F64?,
  reach: F64,
) {
  count = zeros.count(f, region, max_step) catch problem {
    expect problem is :zero_or_jump(z) and is_on_boundary(region, z) and z.abs() <= reach
    expect zeros.find(f, region, 1e-10, max_step) fails problem
    expect zeros.find(f, region, 1e-10, max_step, is_real: true) fails problem
    return
  }

  panic("it counted {count}")
}

test "a zero that rests at the origin fails every count and search" {
  max_step = each(none, some(F64.infinity()))
  for n in 1..=1000 {
    expect_fails_near_origin(s => consensus(s, F64(n) / 1000), right_half(3.0), max_step, 1e-9)
  }
}

test "a zero at the origin is counted once the side is moved off it" {
  for n in 1..=1000 {
    p = F64(n) / 1000
    expect zeros.count(s => consensus(s, p), Rectangle { ..right_half(3.0), left: 1e-9 }) == 0
    expect zeros.count(s => consensus(s, p), Rectangle { ..right_half(3.0), left: -1e-9 }) == 1
  }
}

test "a zero that rests at the origin leaves a sweep one unresolved gap" {
  range = Interval { from: 0.0, to: 1.0 }
  setup = Setup { region: right_half(3.0), range, parameter_tolerance: each(1e-8, 1e-4) }
  spans = if each(true, false) {
    setup.sweep(consensus)
  } else {
    setup.sweep((s, p) => (s + p + 0.3) * (s + 0.7) - 0.3 * 0.7 - p * 0.7)
  }

  expect spans is [gap]
    and gap.kind is :unresolved(:uncountable(:zero_or_jump(z)))
    and z.abs() < 1e-9
}

test "a zero 1e-15 from the origin is on the boundary, and one 1e-11 from it isn't" {
  region = Rectangle { left: 0.0, right: 1.0, bottom: -1.0, top: 1.0 }
  expect zeros.count(s => s - 1e-15, region) fails :zero_or_jump(_)
  expect zeros.count(s => s + 1e-15, region) fails :zero_or_jump(_)
  expect zeros.count(s => s - 1e-11, region) == 1
  expect zeros.count(s => s + 1e-11, region) == 0
}

test "a zero that really crosses at the origin is a crossing" {
  setup = Setup(right_half(3.0), 0.0, 2.0)
  spans = setup.sweep((s, p) => s + 1 - p * (-s).exp())
  expect counts(spans) == [0, 1] and spans.size == 3
  expect_gap(spans[1], 1.0, [crossing(0.0, 0.0, 1)])
}

// A region of any size and shape, with the origin anywhere on its boundary, or at a corner.
fn draw_region(edit rng: random.Rng, size: F64) -> Rectangle {
  shorter = size * [1.0, rng.float(), F64(10).pow(-9 * rng.float())][rng.below(3)]
  (width, height) = if rng.below(2) == 0 { (size, shorter) } else { (shorter, size) }
  var across = F64(rng.below(2)), up = [0.0, 0.5, 1.0, rng.float()][rng.below(4)]
  if rng.below(2) == 0 { swap(edit across, edit up) }
  Rectangle {
    left: -across * width,
    right: (1 - across) * width,
    bottom: -up * height,
    top: (1 - up) * height,
  }
}

fn distance_from_boundary(region: Rectangle, z: Complex) -> F64 {
  across = max(region.left - z.re, z.re - region.right)
  up = max(region.bottom - z.im, z.im - region.top)
  if across > 0 and up > 0 { across.hypot(up) } else { max(across, up).abs() }
}

// The rest of the function may turn quickly, so that the count takes more passes and more steps.
test "a simple zero fails a count within 1e-15 of the longer side, and is counted beyond 1e-12" (
  seed: u64,
) {
  var rng = random.new(seed)
  for _ in 0..10 {
    size = F64(10).pow(400 * rng.float() - 200)
    region = draw_region(edit rng, size)
    share = [F64(10).pow(-15 - 9 * rng.float()), 0.999e-15, 1.001e-12, 1e-11][rng.below(4)]
    angle = tau * [F64(rng.below(4)) / 4, rng.float()][rng.below(2)]
    root = Complex(0.0, angle).exp() * size * share
    rate = Complex(0.0, tau * rng.float()).exp() * F64(200).pow(2 * rng.float() - 1)
    max_step = [none, some(F64.infinity()), some(size / 100)][rng.below(3)]
    distance = distance_from_boundary(region, root) / size
    if distance < 1e-15 {
      expect_fails_near_origin(
        z => (z - root) / size * (z / size * rate).exp(),
        region,
        max_step,
        size / 1e9,
      )
    } else if distance > 1e-12 {
      expect zeros.count(z => (z - root) / size * (z / size * rate).exp(), region, max_step)
        == Int(region.contains(root))
    }
  }
}

// While it rests, the zero wavers to either side, as rounding would make it.
test "a sweep gives no stretch or crossing while a zero rests on the boundary" (seed: u64) {
  var rng = random.new(seed)
  region = Rectangle { left: 0.0, right: 1.0, bottom: -rng.float(), top: 1.0 }
  (arrives, leaves) = (0.1 + 0.3 * rng.float(), 0.6 + 0.3 * rng.float())
  (speed_in, speed_out) = ([1.0, -1.0][rng.below(2)], [1.0, -1.0][rng.below(2)])
  setup = Setup {
    region,
    range: Interval { from: 0.0, to: 1.0 },
    parameter_tolerance: F64(10).pow(-2 - 4 * rng.float()),
    max_step: F64.infinity(),
    max_parameter_step: 0.1,
    max_calls: 200_000,
  }

  spans = setup.sweep((z, p) => {
    path = speed_in * min(p - arrives, 0.0) + speed_out * max(p - leaves, 0.0)
    z - (path + 0.9e-15 * (1e6 * p).sin())
  })

  expect spans is [before, gap, after]
    and before.kind is :stretch(_)
    and after.kind is :stretch(_)
    and gap.kind is :unresolved(:uncountable(:zero_or_jump(_)))
    and gap.from < arrives
    and leaves < gap.to
}
