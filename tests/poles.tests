// A zero just inside the region, with a pole just outside. From a little way off, the two cancel.

import zeros { Complex, Rectangle }
import ./helpers { expect_located, square }

// Counting and locating both have to give just these zeros, without leaving the region.
fn expect_found(f: fn(Complex) -> Complex, region: Rectangle, roots: [Complex], tolerance: F64) {
  expect zeros.count(z => value_inside(f, region, z), region) == roots.size
  found = zeros.find(z => value_inside(f, region, z), region, tolerance)
  expect_located(found, roots, tolerance)
}

fn value_inside(f: fn(Complex) -> Complex, region: Rectangle, z: Complex) -> Complex {
  expect region.contains(z)
  f(z)
}

fn right_half(reach: F64) -> Rectangle { Rectangle { ..square(reach), left: 0.0 } }

// A lightly damped mode with delayed feedback.
fn feedback(gain: F64, damping: F64, s: Complex) -> Complex {
  1 + gain * (-s).exp() / (s * s + damping * s + 1)
}

test "a lightly damped system that feedback makes unstable has its zeros found" {
  (gain, damping, reach, root) = each(
    (0.01, 0.004, 10.0, Complex(0.002194091359, 1.002687482453)),
    (0.02, 0.01, 20.0, Complex(0.003370310617, 1.005348145100)),
  )

  expect_found(s => feedback(gain, damping, s), right_half(reach), [root, root.conj()], 1e-9)
}

test "a lightly damped system that stays stable has no zeros" {
  expect_found(s => feedback(0.001, 0.004, s), right_half(10.0), [], 1e-9)
}

test "a pair just at the limit is found on every side and at every scale" {
  size = each(1.0, 1e6, 1e-6)
  turn = Complex.i().powi(each(0..4)) * size
  root = Complex(0.3, 0.9999) * turn
  pole = Complex(0.3, 1.0001) * turn
  expect_found(z => (z - root) / (z - pole), square(size), [root], 1e-9 * size)
}

test "a zero beside a pole is found along with a plain one" {
  roots = [Complex(-0.5, 0.0), Complex(0.3, 0.9999)]
  pole = Complex(0.3, 1.0001)
  expect_found(z => (z - roots[1]) / (z - pole) * (z + 0.5), square(1.0), roots, 1e-9)
}

test "a sharp resonance's reflection has its zero found" {
  root = Complex(4.3, 0.001)
  region = Rectangle { left: 0.0, right: 10.0, bottom: 0.0, top: 1.0 }
  expect_found(z => (z - root) / (z - root.conj()), region, [root], 1e-9)
}
