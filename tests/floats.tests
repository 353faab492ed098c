// Regions so small, or so far from the origin, that the gaps between floats matter.

import zeros { Complex, Rectangle }
import ./helpers { expect_located, square }

fn square_about(center: Complex, reach: F64) -> Rectangle {
  Rectangle {
    left: center.re - reach,
    right: center.re + reach,
    bottom: center.im - reach,
    top: center.im + reach,
  }
}

// The function has the same value at all four corners.
test "a region that's just a few floats wide is refused" {
  center = Complex(1.0, 1.0)
  region = square_about(center, 4e-16)
  max_step = each(none, some(F64.infinity()))
  expect zeros.count(z => (z - center).powi(4), region, max_step) fails :bad_region
}

test "zeros are found among the smallest floats" {
  size = each(1e-306, 1e-310)
  root = Complex(0.3, 0.9999)
  found =
    zeros.find(z => (z / size - root) / (z / size - Complex(0.3, 1.0001)), square(size), size / 1e6)
  expect_located(found, [root * size], size / 1e6)
  expect zeros.count(z => (z / size).powi(4) - 0.1, square(size)) == 4
}

// The floats along the top are ten times further apart than the zero and the pole.
test "a pair that the floats can't follow fails the call" {
  center = Complex(1e13, 0.0)
  region = square_about(center, 1.0)
  root = Complex(0.3, 0.9999)
  pole = Complex(0.3, 1.0001)
  expect zeros.count(z => (z - center - root) / (z - center - pole), region) fails :zero_or_jump(_)
  expect zeros.count(
    z => (z - center - root) / (z - center - pole),
    region,
    2e-4,
  ) fails :bad_max_step
}
