// How closely and how cheaply a single or repeated zero is polished, at any scale.

import zeros { Complex, Rectangle }
import ./helpers { Watch, expect_located, square }

test "a simple zero is polished far beyond a loose tolerance" {
  found = zeros.find(z => z.exp() - 2, square(3.0), 1e-3)
  expect found.zeros is [zero] and (zero.at - F64(2).ln()).abs() < 1e-15
}

// Splitting alone would take some 10,000 calls.
test "a zero takes a few hundred calls, however often it's repeated" {
  times = each(1, 2, 3, 7)
  max_step = each(some(F64.infinity()), none)
  root = Complex(0.31, -0.47)
  var watch = Watch { region: square(1.0) }
  found = watch.find(z => (z - root).sin().powi(times) * z.exp(), 1e-12, max_step)
  expect_located(found, List.filled(times, root), 1e-12)
  expect found.zeros is [zero] and (zero.at - root).abs() < 1e-15

  // With no step limit, the region's count also looks out for poles just outside.
  lookout_calls = if max_step is none { 4000 } else { 0 }
  expect watch.calls < 300 + 150 * times + lookout_calls
}

// Their mean is a zero too, so polishing stops there at once, and only the count can object.
test "distinct zeros aren't mistaken for a repeated one" {
  roots = [Complex(-1e-6, 0.0), Complex(0.0, 0.0), Complex(1e-6, 0.0)]
  found = zeros.find(z => z * (z - 1e-6) * (z + 1e-6), square(1.0), 1e-9)
  expect_located(found, roots, 1e-9)
  expect found.zeros.size == 3
}

test "a zero is found at any scale" {
  size = each(1e-290, 1e-30, 1e30, 8e307)
  root = Complex(0.3, -0.6) * size
  found = zeros.find(z => (z / size - root / size).sin(), square(size), size * 1e-12)
  expect_located(found, [root], size * 1e-12)
}

test "a zero is found where the sum of two edges would overflow" {
  region = Rectangle { left: 1e308, right: 1.7e308, bottom: -1.7e308, top: -1e308 }
  root = Complex(1.2e308, -1.5e308)
  expect region.center() == Complex(1.35e308, -1.35e308)
  expect_located(zeros.find(z => (z - root) / 1e308, region, 1e298), [root], 1e298)
}

test "a zero is found in a sliver of a region" {
  sliver = Rectangle { left: 0.0, right: 1e3, bottom: -1e-9, top: 1e-9 }
  expect_located(
    zeros.find(z => (z - 7) * (z - 500), sliver, 1e-6),
    [Complex(7.0, 0.0), Complex(500.0, 0.0)],
    1e-6,
  )
}
