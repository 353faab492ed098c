// The two miscounts that README.md gives figures for, and their cures. If a change puts one of
// these counts right, change README.md with it.

import zeros { Complex, Rectangle }
import ./helpers { expect_listed, expect_located, with_conjugates }

// Feedback through a Gaussian spread of delays. It has no poles, and far from the real axis it's 1
// to within rounding.
fn gaussian(s: Complex) -> Complex { 1 + 5 * (-3 * s + s * s / 2).exp() }

fn tall(reach: F64) -> Rectangle {
  Rectangle { left: 0.0, right: 3.0, bottom: -reach, top: reach }
}

test "a very tall region can hide zeros, and sooner with an infinite step limit" {
  expect zeros.count(gaussian, tall(1000.0)) == 0
  expect zeros.count(gaussian, tall(200.0)) == 2
  expect zeros.count(gaussian, tall(200.0), F64.infinity()) == 0
}

test "a step limit reveals the zeros in a very tall region" {
  (re, im) = (0.3242512277, 1.1740985126)
  found = zeros.find(gaussian, tall(1000.0), 1e-10, 1.0)
  expect_located(found, with_conjugates([Complex(re, im)]), 1e-10)

  real = zeros.find(gaussian, tall(1000.0), 1e-10, 1.0, is_real: true)
  expect_listed(real, [(re, -im, 1), (re, im, 1)])
}

test "a double zero just outside the top left corner is miscounted, until the corner is moved" {
  region = Rectangle { left: 1e-10, right: 5.0, bottom: -1.0, top: 1e-8 }
  expect zeros.count(z => z * z, region) == 1
  expect zeros.count(z => z * z, Rectangle { ..region, top: 1e-6 }) == 0
}
