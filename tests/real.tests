// A function that's said to be real has exactly real zeros, and exact conjugate pairs.

import math { pi }
import zeros { Complex, Findings, Problem, Rectangle }
import ./helpers {
  GridLine, Watch, expect_found, expect_listed, expect_mirrored, product, right_half, square,
  with_conjugates,
}

test "a delayed system's modes come in exact pairs, the lower first" {
  region = Rectangle { left: -2.0, right: 3.0, bottom: -10.0, top: 10.0 }
  max_step = each(none, some(F64.infinity()), some(0.01))
  expect_listed(zeros.find(s => s + 2 * (-s).exp(), region, 1e-10, max_step, is_real: true), [
    (-1.3607494244, -7.6785890798, 1),
    (-1.3607494244, 7.6785890798, 1),
    (0.1728160028, -1.6736864137, 1),
    (0.1728160028, 1.6736864137, 1),
  ])
}

test "the modes that only decay are exactly real" {
  region = Rectangle { left: -4.0, right: 1.0, bottom: -10.0, top: 10.0 }
  expect_listed(zeros.find(s => s + 0.2 * (-s).exp(), region, 1e-10, is_real: true), [
    (-3.7223204849, -7.3872302106, 1),
    (-3.7223204849, 7.3872302106, 1),
    (-2.5426413578, 0.0, 1),
    (-0.2591711018, 0.0, 1),
  ])
}

test "a lopsided region gives a mode alone if its conjugate is outside" {
  (bottom, top, lone) = each((-10.0, 15.0, 13.8370198026), (-15.0, 10.0, -13.8370198026))
  region = Rectangle { left: -5.0, right: 1.0, bottom, top }
  expect_listed(zeros.find(s => s + 0.2 * (-s).exp(), region, 1e-10, is_real: true), [
    (-4.2825226903, lone, 1),
    (-3.7223204849, -7.3872302106, 1),
    (-3.7223204849, 7.3872302106, 1),
    (-2.5426413578, 0.0, 1),
    (-0.2591711018, 0.0, 1),
  ])
}

test "the sine's zeros are exactly real" {
  region = Rectangle { left: -10.0, right: 10.0, bottom: -1.0, top: 1.0 }
  found = zeros.find(z => z.sin(), region, 1e-10, is_real: true)
  expect_listed(found, List.filled_by(7, n => (pi * F64(n - 3), 0.0, 1)))
}

test "repeated zeros are exactly real, or in exact pairs" {
  found = zeros.find(z => (z - 1).powi(2) * (z * z + 1).powi(3), square(2.0), 1e-8, is_real: true)
  expect_listed(found, [(0.0, -1.0, 3), (0.0, 1.0, 3), (1.0, 0.0, 2)])
}

test "a pair beside poles just outside is found" {
  region = right_half(10.0)
  found =
    zeros.find(s => 1 + 0.01 * (-s).exp() / (s * s + 0.004 * s + 1), region, 1e-9, is_real: true)
  expect_listed(found, [(0.0021940914, -1.0026874825, 1), (0.0021940914, 1.0026874825, 1)])
}

test "a real zero on the boundary fails the call, just as it does without the promise" {
  region = each(right_half(3.0), Rectangle { ..square(3.0), bottom: 0.0 })
  _ = zeros.find(s => s * (s + 2 * (-s).exp()), region, 1e-10) catch problem {
    expect problem is :zero_or_jump(z) and z.abs() < 1e-13
    expect zeros.find(s => s * (s + 2 * (-s).exp()), region, 1e-10, is_real: true) fails problem
    return
  }

  expect false
}

// The region may be symmetric or lopsided, or lie to one side of the axis.
test "a real polynomial's roots are mirrored in any region, without leaving it" (
  points: List<(GridLine, GridLine)>,
  bottom: GridLine,
  top: GridLine,
  is_symmetric: Bool,
) {
  roots = with_conjugates(points.first_items(6).map(((re, im)) => Complex(F64(re), F64(im / 2))))
  region = if is_symmetric {
    Rectangle { ..square(F64(top.abs()) + 0.5), left: -4.5, right: 4.5 }
  } else {
    Rectangle {
      ..square(4.5),
      bottom: F64(min(bottom, top)) - 0.5,
      top: F64(max(bottom, top)) + 0.5,
    }
  }

  expect_found(z => product(roots, z), region, roots, 1e-6, is_real: true)
}

// A delay that's spread over time gives such a formula, and the right half plane has 0 on its side.
test "a function that's 0 / 0 where the boundary meets the axis has its zeros found" {
  region = Rectangle { left: 0.0, right: 30.0, bottom: -100.0, top: 100.0 }
  plain = zeros.find(s => s + 30 * (1 - (-s).exp()) / s, region, 1e-12)
  found = zeros.find(s => s + 30 * (1 - (-s).exp()) / s, region, 1e-10, is_real: true)
  expect plain.zeros.size == 2
  expect_mirrored(found, with_conjugates([plain.zeros[0].at]), 1e-10)
}

// So smooth a function is walked in even steps, which would land on the axis too.
test "a smooth function that's 0 / 0 where either side meets the axis has its zeros found" {
  end = each(-1.0, 1.0)
  roots = with_conjugates([Complex(-end / 2, 0.0), Complex(-end * 0.7, 0.5)])
  found =
    zeros.find(z => product(roots, z) * (z - end) / (z - end), square(1.0), 1e-10, is_real: true)
  expect_mirrored(found, roots, 1e-10)
}

// Searches for a real function's zeros, but has it fail with `failure` once the budget is spent.
fn find_failing_with(failure: Problem, budget: Int) -> Findings {
  roots = with_conjugates([Complex(0.5, 0.0), Complex(-0.5, 0.7), Complex(0.2, 1.5)])
  region = Rectangle { ..square(1.0), top: 2.0 }
  var watch = Watch { region, budget }
  zeros.find(
    z => {
      watch.note(z) catch _ { fail failure }
      product(roots, z)
    },
    region,
    1e-9,
    F64.infinity(),
    is_real: true,
  )
}

// It fails with the very problem that makes a walk round half a box give way to a whole one.
test "a real function's own failure ends the search, wherever that comes" {
  failure = Problem.not_finite(Complex(9.0, 9.0))
  for budget in 0..5000 by 7 {
    found = find_failing_with(failure, budget) catch problem {
      expect problem == failure
      continue
    }

    expect found.zeros.size == 4 and found.unresolved == []
    return
  }

  expect false
}

// Polishing may stop anywhere in a box that's as small as the tolerance, even on the axis.
test "a zero just above a side that's on the axis isn't taken for a real one" {
  roots = with_conjugates([Complex(0.3, F64(10).powi(-each(1..12))), Complex(0.31, 0.2)])
  region = each(Rectangle { ..square(1.0), bottom: 0.0 }, Rectangle { ..square(1.0), top: 0.0 })
  tolerance = each(10.0, 0.5, 1e-3)
  expect_found(z => product(roots, z), region, roots, tolerance, is_real: true)
}
