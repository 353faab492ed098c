// Regions so small, or so far from the origin, that the gaps between floats matter.

import math { tau }
import random
import zeros { Complex, Rectangle }
import ./helpers { expect_located, square }

fn square_about(center: Complex, reach: F64) -> Rectangle {
  Rectangle {
    left: center.re - reach,
    right: center.re + reach,
    bottom: center.im - reach,
    top: center.im + reach,
  }
}

// The function has the same value at all four corners.
test "a region that's just a few floats wide is refused" {
  center = Complex(1.0, 1.0)
  region = square_about(center, 4e-16)
  max_step = each(none, some(F64.infinity()))
  expect zeros.count(z => (z - center).powi(4), region, max_step) fails :bad_region
}

test "zeros are found among the smallest floats" {
  size = each(1e-306, 1e-310)
  root = Complex(0.3, 0.9999)
  found =
    zeros.find(z => (z / size - root) / (z / size - Complex(0.3, 1.0001)), square(size), size / 1e6)
  expect_located(found, [root * size], size / 1e6)
  expect zeros.count(z => (z / size).powi(4) - 0.1, square(size)) == 4
}

// The floats along the top are ten times further apart than the zero and the pole.
test "a pair that the floats can't follow fails the call" {
  center = Complex(1e13, 0.0)
  region = square_about(center, 1.0)
  root = Complex(0.3, 0.9999)
  pole = Complex(0.3, 1.0001)
  expect zeros.count(z => (z - center - root) / (z - center - pole), region) fails :zero_or_jump(_)
  expect zeros.count(
    z => (z - center - root) / (z - center - pole),
    region,
    2e-4,
  ) fails :bad_max_step
}

// Draws a center and a reach, for a square that's from 1 to about 10^9 floats wide.
fn draw_place(edit rng: random.Rng) -> (Complex, F64) {
  floats = F64(1e9).pow(rng.float())
  if rng.below(4) == 0 { return (Complex(0.0, 0.0), floats * 5e-324) }
  distance = F64(10).pow(600 * rng.float() - 300)
  (Complex(0.0, tau * rng.float()).exp() * distance, floats * F64.epsilon() * distance)
}

// The function is 1 - 1 / w^n with poles, and w^n without, where w is the way from one point. The
// poles are at the limit of the rule, and just one of their zeros is inside.
test "a count is right or refused, however few floats the region spans" (seed: u64) {
  var rng = random.new(seed)
  for _ in 0..10 {
    (center, reach) = draw_place(edit rng)
    region = square_about(center, reach)
    size = max(region.width(), region.height())
    corner = Complex(region.left, region.bottom)
    has_poles = rng.below(2) == 0
    times = 1 + rng.below(if has_poles { 3 } else { 8 })
    point = if has_poles {
      Complex(0.1 + 0.3 * rng.float(), -0.5e-4)
    } else {
      (region.center() - corner) / size
    }

    max_step = if has_poles or rng.below(2) == 0 { none } else { some(F64.infinity()) }
    count = zeros.count(z => {
      way = (z - corner) / size - point
      if has_poles { 1 - (Complex(0.0, 1e-4) / way).powi(times) } else { way.powi(times) }
    }, region, max_step) catch problem {
      if size < 3e-320 and problem is :bad_region { continue }

      // Otherwise only a zero that counts as on the boundary may be refused. A repeated zero or
      // pole needs steps that are shorter in proportion.
      depth = size * if has_poles { 0.5e-4 } else { 0.5 }
      expect depth <= 2e-13 * F64(times) * max(center.abs(), F64.smallest_normal())
      continue
    }

    expect count == if has_poles { 1 } else { times }
  }
}
