// Locating zeros, and what happens to those that can't be located.

import math { pi }
import zeros { Complex, Rectangle }
import ./helpers { GridLine, expect_accounted_for, expect_found, expect_located, product, square }

test "a region without zeros has nothing to report" {
  expect_located(zeros.find(z => z.exp(), square(3.0), 1e-9), [], 1e-9)
}

// The first is on both of the lines that would halve the region.
test "the sine's zeros are found, in order" {
  found = zeros.find(z => z.sin(), square(7.0), 1e-10)
  expect_located(found, [0.0, -pi, pi, -2 * pi, 2 * pi].map(re => Complex(re, 0.0)), 1e-10)
  expect found.zeros.map(zero => zero.at.re).is_sorted()
}

// The region is tall, so the search meets these from the bottom up. Each is polished to the last
// bit.
test "zeros with the same real part are in order of imaginary part" {
  roots = [(-1.0, -6.0), (-1.0, 2.0), (-1.0, 7.0), (1.0, -7.0), (1.0, -3.0), (1.0, 5.0)].map(
    ((re, im)) => Complex(re, im)
  )
  region = Rectangle { left: -2.0, right: 2.0, bottom: -8.0, top: 8.0 }
  expect zeros.find(z => product(roots, z), region, 1e-9).zeros.map(zero => zero.at) == roots
}

// Rounding decides which real part is the larger, so the search often meets a column out of order.
test "zeros whose real parts differ only by rounding are in order" {
  roots = List.filled_by(24, n => Complex(0.1 * F64(n % 3 - 1), 0.1 * F64(n / 3 - 4)))
  region = Rectangle { left: -1.2, right: each(1.0, 1.4), bottom: -0.45, top: 0.45 }
  expect_located(zeros.find(z => product(roots, z), region, 1e-9), roots, 1e-9)
}

test "repeated zeros are recognized" {
  a = Complex(-0.5, 0.25)
  b = Complex(0.0, 0.0)
  c = Complex(0.3, -0.7)
  roots = [a, a, b, c, c, c, c, c]
  found = zeros.find(z => product(roots, z), square(1.0), 1e-10)
  expect_located(found, roots, 1e-10)
  expect found.zeros.map(zero => zero.multiplicity) == [2, 1, 5]
}

test "the tolerance decides whether two close zeros are told apart" {
  roots = [Complex(0.3, 0.2), Complex(0.3 + 1e-8, 0.2)]
  (tolerance, multiplicities) = each((1e-10, [1, 1].list()), (1e-5, [2].list()))
  found = zeros.find(z => product(roots, z), square(1.0), tolerance)
  expect_located(found, roots, tolerance)
  expect found.zeros.map(zero => zero.multiplicity) == multiplicities
}

// Multiplied out, (z - 1)^3 is nothing but rounding error within about 1e-5 of its zero.
test "a zero that rounding blurs is left in a small unresolved box" {
  found = zeros.find(z => (((z - 3) * z + 3) * z - 1) * (z + 0.5), square(2.0), 1e-10)
  one = Complex(1.0, 0.0)
  expect_accounted_for(found, [Complex(-0.5, 0.0), one, one, one], 1e-10)
  expect found.unresolved is [left]
    and left.count == 3
    and left.reason == :no_clear_line
    and left.box.width() < 1e-3
}

test "a tolerance finer than the floats leaves the zero unresolved" {
  root = Complex(0.3, 0.4)
  found = zeros.find(z => z - root, square(1.0), 1e-30)
  expect_accounted_for(found, [root], 1e-30)
  expect found.unresolved is [left] and left.box.width() < 1e-13
}

test "a zero that's repeated until the function underflows is left in a small unresolved box" {
  found = zeros.find(z => (z - 0.3).powi(40), square(1.0), 1e-9)
  expect_accounted_for(found, List.filled(40, Complex(0.3, 0.0)), 1e-9)
  expect found.unresolved is [left] and left.box.width() < 1e-7
}

test "a polynomial's roots are found without leaving the region" (
  points: List<(GridLine, GridLine)>,
  is_wide: Bool,
) {
  roots = points.first_items(10).map(((re, im)) => Complex(F64(re), F64(im)))
  region = if is_wide {
    Rectangle { left: -40.5, right: 40.5, bottom: -0.5, top: 1.5 }
  } else {
    square(4.5)
  }

  expect_found(z => product(roots, z), region, roots, 1e-6)
}
