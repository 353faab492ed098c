// Bad arguments are refused before the function is called, and the failure says which.

import zeros { Complex, Interval, Problem, Rectangle }
import ./helpers { square }
import ./sweeps { Setup }

const inside_out = Rectangle { ..square(1.0), left: 1.0, right: -1.0 }

fn never_called(_z: Complex) -> Complex { panic("the function was called") }

fn expect_bad_argument(setup: Setup, problem: Problem) {
  expect setup.sweep((z, _) => never_called(z)) fails problem
}

test "a search names a bad tolerance first, then a bad region, and then a bad step limit" {
  expect zeros.find(never_called, inside_out, 0.0, 0.0) fails :bad_tolerance
  expect zeros.find(never_called, inside_out, 1e-10, 0.0) fails :bad_region
  expect zeros.find(never_called, square(1.0), 1e-10, 0.0) fails :bad_max_step
}

test "a sweep names its bad arguments one at a time, from the range to the step limit" {
  var setup = Setup {
    region: inside_out,
    range: Interval { from: 1.0, to: 0.0 },
    parameter_tolerance: 0.0,
    place_tolerance: 0.0,
    max_step: 0.0,
    max_parameter_step: 0.0,
  }

  expect_bad_argument(setup, :bad_range)
  setup.range = Interval { from: 0.0, to: 1.0 }
  expect_bad_argument(setup, :bad_parameter_tolerance)
  setup.parameter_tolerance = 1e-8
  expect_bad_argument(setup, :bad_place_tolerance)
  setup.place_tolerance = 1e-6
  expect_bad_argument(setup, :bad_parameter_step)
  setup.max_parameter_step = none
  expect_bad_argument(setup, :bad_region)
  setup.region = square(1.0)
  expect_bad_argument(setup, :bad_max_step)
}
