// Bad arguments are refused before the function is called, and the failure says which.

import zeros { Complex, Interval, Problem, Rectangle }
import ./helpers { right_half, square }
import ./sweep_helpers { Setup }

const inside_out = Rectangle { ..square(1.0), left: 1.0, right: -1.0 }

fn never_called(_z: Complex) -> Complex { panic("the function was called") }

fn expect_bad_argument(setup: Setup, problem: Problem) {
  _ = setup.sweep((z, _) => never_called(z)) catch Problem(found) {
    expect found == problem
    return
  }

  expect false
}

test "a count refuses a bad region or step limit" {
  right = each(-1.0, -2.0, F64.infinity(), F64.nan())
  expect zeros.count(z => z, Rectangle { ..square(1.0), right }) fails :bad_region
  expect zeros.count(z => z, square(F64.max_value())) fails :bad_region
  expect zeros.count(z => z, square(1.0), each(0.0, -1.0, F64.nan())) fails :bad_max_step
}

test "a region is refused if any of its edges is out of place" {
  edge = each(1.0, 2.0, -F64.infinity(), F64.nan())
  region = each(
    Rectangle { ..square(1.0), left: edge },
    Rectangle { ..square(1.0), right: -edge },
    Rectangle { ..square(1.0), bottom: edge },
    Rectangle { ..square(1.0), top: -edge },
  )

  expect zeros.count(z => z, region) fails :bad_region
  expect zeros.find(z => z, region, 1e-9) fails :bad_region
}

test "a search refuses a bad tolerance" {
  tolerance = each(0.0, -1.0, F64.nan(), F64.infinity())
  expect zeros.find(z => z, square(1.0), tolerance) fails :bad_tolerance
}

test "a search names a bad tolerance first, then a bad region, and then a bad step limit" {
  expect zeros.find(never_called, inside_out, 0.0, 0.0) fails :bad_tolerance
  expect zeros.find(never_called, inside_out, 1e-10, 0.0) fails :bad_region
  expect zeros.find(never_called, square(1.0), 1e-10, 0.0) fails :bad_max_step
}

test "a sweep refuses a bad range" {
  infinity = F64.infinity()
  (from, to) = each((1.0, 1.0), (2.0, 1.0), (0.0, infinity), (-infinity, 0.0), (F64.nan(), 1.0))
  expect_bad_argument(Setup(right_half(3.0), from, to), :bad_range)
}

test "a sweep refuses a bad tolerance, region or step limit, and says which" {
  good = Setup(right_half(3.0), 0.0, 12.0)
  for bad in [0.0, -1.0, F64.nan(), F64.infinity()] {
    expect_bad_argument(Setup { ..good, parameter_tolerance: bad }, :bad_parameter_tolerance)
    expect_bad_argument(Setup { ..good, place_tolerance: bad }, :bad_place_tolerance)
    expect_bad_argument(Setup(right_half(bad), 0.0, 12.0), :bad_region)
  }

  for bad in [0.0, -1.0, F64.nan(), 1e-20] {
    expect_bad_argument(Setup { ..good, max_step: bad }, :bad_max_step)
    expect_bad_argument(Setup { ..good, max_parameter_step: bad }, :bad_parameter_step)
  }
}

test "a sweep names its bad arguments one at a time, from the range to the step limit" {
  var setup = Setup {
    region: inside_out,
    range: Interval { from: 1.0, to: 0.0 },
    parameter_tolerance: 0.0,
    place_tolerance: 0.0,
    max_step: 0.0,
    max_parameter_step: 0.0,
  }

  expect_bad_argument(setup, :bad_range)
  setup.range = Interval { from: 0.0, to: 1.0 }
  expect_bad_argument(setup, :bad_parameter_tolerance)
  setup.parameter_tolerance = 1e-8
  expect_bad_argument(setup, :bad_place_tolerance)
  setup.place_tolerance = 1e-6
  expect_bad_argument(setup, :bad_parameter_step)
  setup.max_parameter_step = none
  expect_bad_argument(setup, :bad_region)
  setup.region = square(1.0)
  expect_bad_argument(setup, :bad_max_step)
}
