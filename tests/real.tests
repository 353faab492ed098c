// A function that's said to be real has exactly real zeros, and exact conjugate pairs.

import math { pi }
import zeros { Complex, Rectangle }
import ./helpers { GridLine, expect_found, expect_listed, product, square, with_conjugates }

test "a delayed system's modes come in exact pairs, the lower first" {
  region = Rectangle { left: -2.0, right: 3.0, bottom: -10.0, top: 10.0 }
  max_step = each(none, some(F64.infinity()), some(0.01))
  expect_listed(zeros.find(s => s + 2 * (-s).exp(), region, 1e-10, max_step, is_real: true), [
    (-1.3607494244, -7.6785890798, 1),
    (-1.3607494244, 7.6785890798, 1),
    (0.1728160028, -1.6736864137, 1),
    (0.1728160028, 1.6736864137, 1),
  ])
}

test "the modes that only decay are exactly real" {
  region = Rectangle { left: -4.0, right: 1.0, bottom: -10.0, top: 10.0 }
  expect_listed(zeros.find(s => s + 0.2 * (-s).exp(), region, 1e-10, is_real: true), [
    (-3.7223204849, -7.3872302106, 1),
    (-3.7223204849, 7.3872302106, 1),
    (-2.5426413578, 0.0, 1),
    (-0.2591711018, 0.0, 1),
  ])
}

test "a lopsided region gives a mode alone if its conjugate is outside" {
  (bottom, top, lone) = each((-10.0, 15.0, 13.8370198026), (-15.0, 10.0, -13.8370198026))
  region = Rectangle { left: -5.0, right: 1.0, bottom, top }
  expect_listed(zeros.find(s => s + 0.2 * (-s).exp(), region, 1e-10, is_real: true), [
    (-4.2825226903, lone, 1),
    (-3.7223204849, -7.3872302106, 1),
    (-3.7223204849, 7.3872302106, 1),
    (-2.5426413578, 0.0, 1),
    (-0.2591711018, 0.0, 1),
  ])
}

test "the sine's zeros are exactly real" {
  region = Rectangle { left: -10.0, right: 10.0, bottom: -1.0, top: 1.0 }
  found = zeros.find(z => z.sin(), region, 1e-10, is_real: true)
  expect_listed(found, List.filled_by(7, n => (pi * F64(n - 3), 0.0, 1)))
}

test "repeated zeros are exactly real, or in exact pairs" {
  found = zeros.find(z => (z - 1).powi(2) * (z * z + 1).powi(3), square(2.0), 1e-8, is_real: true)
  expect_listed(found, [(0.0, -1.0, 3), (0.0, 1.0, 3), (1.0, 0.0, 2)])
}

// The region may be symmetric or lopsided, or lie to one side of the axis.
test "a real polynomial's roots are mirrored in any region, without leaving it" (
  points: List<(GridLine, GridLine)>,
  bottom: GridLine,
  top: GridLine,
  is_symmetric: Bool,
) {
  roots = with_conjugates(points.first_items(6).map(((re, im)) => Complex(F64(re), F64(im / 2))))
  region = if is_symmetric {
    Rectangle { ..square(F64(top.abs()) + 0.5), left: -4.5, right: 4.5 }
  } else {
    Rectangle {
      ..square(4.5),
      bottom: F64(min(bottom, top)) - 0.5,
      top: F64(max(bottom, top)) + 0.5,
    }
  }

  expect_found(z => product(roots, z), region, roots, 1e-6, is_real: true)
}

// Polishing may stop anywhere in a box that's as small as the tolerance, even on the axis.
test "a zero just above a side that's on the axis isn't taken for a real one" {
  roots = with_conjugates([Complex(0.3, F64(10).powi(-each(1..12))), Complex(0.31, 0.2)])
  region = each(Rectangle { ..square(1.0), bottom: 0.0 }, Rectangle { ..square(1.0), top: 0.0 })
  tolerance = each(10.0, 0.5, 1e-3)
  expect_found(z => product(roots, z), region, roots, tolerance, is_real: true)
}
