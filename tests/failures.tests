// If the function fails, so does the call, at once and with that same failure.

import zeros { Complex, Findings, Interval, Problem, Rectangle }
import ./helpers { Stop, Watch, expect_located, product, right_half, square, with_conjugates }
import ./sweep_helpers { delayed, unit }

test "the function's own failure ends the count" {
  expect zeros.count(z => if z.re > 0 { fail Stop {} } else { z }, square(1.0)) fails Stop {}
}

test "the function's own failure ends the search" {
  expect zeros.find(
    z => if z.abs() < 0.5 { fail Stop {} } else { z },
    square(1.0),
    1e-9,
  ) fails Stop {}
}

// The budgets run out in each stage: the region's counts, polishing, confirming and splitting.
test "wherever the function fails, the search ends there with that failure" {
  roots = [Complex(0.999, 0.999), Complex(0.0, -0.5)]
  var whole = Watch { region: square(1.0), budget: 200_000 }
  _ = whole.find(z => product(roots, z), 1e-9)
  for budget in reverse 0..whole.calls by 7 {
    expect Watch { region: square(1.0), budget }.find(z => product(roots, z), 1e-9) fails Stop {}
  }
}

// The inner call fails with one of the package's own problems, which a split mustn't take for a
// line that needs moving.
test "the function may call the package itself, and its failure still ends the search" {
  found = zeros.find(
    k => zeros.find(z => z - k, square(2.0), 1e-12, 1.0).zeros[0].at - 0.5,
    square(1.0),
    1e-9,
    1.0,
  )
  expect_located(found, [Complex(0.5, 0.0)], 1e-9)

  expect zeros.find(z => {
    if z.abs() < 0.5 { _ = zeros.count(w => w - 1, square(1.0)) }
    z * z - 0.64
  }, square(1.0), 1e-9) fails :zero_or_jump(_)
}

// Searches for a real function's zeros, but has it fail with `failure` once the budget is spent.
fn find_failing_with(failure: Problem, budget: Int) -> Findings {
  roots = with_conjugates([Complex(0.5, 0.0), Complex(-0.5, 0.7), Complex(0.2, 1.5)])
  region = Rectangle { ..square(1.0), top: 2.0 }
  var watch = Watch { region, budget }
  zeros.find(
    z => {
      watch.note(z) catch _ { fail failure }
      product(roots, z)
    },
    region,
    1e-9,
    F64.infinity(),
    is_real: true,
  )
}

// It fails with the very problem that makes a walk round half a box give way to a whole one.
test "a real function's own failure ends the search, wherever that comes" {
  failure = Problem.not_finite(Complex(9.0, 9.0))
  for budget in 0..5000 by 7 {
    found = find_failing_with(failure, budget) catch problem {
      expect problem == failure
      continue
    }

    expect found.zeros.size == 4 and found.unresolved == []
    return
  }

  expect false
}

test "the function's own failure ends the sweep at once" {
  var watch = Watch { region: right_half(3.0), budget: 9_999 }
  expect zeros.sweep(
    (s, p) => {
      watch.note(s)
      delayed(s, p)
    },
    right_half(3.0),
    Interval { from: 0.0, to: 12.0 },
    1e-8,
    1e-6,
  ) fails Stop {}
}

// Sweeps a zero out of the square, but has the function fail with a problem once the watch's budget
// is spent.
fn sweep_until_spent(edit watch: Watch) {
  _ = zeros.sweep(
    (z, p) => {
      watch.note(z) catch _ { fail Problem.zero_or_jump(z) }
      z - 3 * p
    },
    unit.region,
    unit.range,
    1e-3,
    1e-3,
    unit.max_step,
    1.0,
  )
}

// Even a failure that's one of the package's own problems isn't taken for a value that can't be
// counted, or for a cut that needs moving.
test "the function's failure ends the sweep at whichever call it comes" {
  var whole = Watch { region: unit.region }
  sweep_until_spent(edit whole)
  for budget in 0..whole.calls by 97 {
    var watch = Watch { region: unit.region, budget }
    expect sweep_until_spent(edit watch) fails :zero_or_jump(_)
    expect watch.calls == budget + 1
  }
}
