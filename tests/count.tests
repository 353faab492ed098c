// Counting alone, and the passes that settle a count.

import math { tau }
import zeros { Complex, Rectangle }
import ./helpers { product, square }

test "zeros are counted as often as they're repeated" {
  expect zeros.count(z => z.exp(), square(5.0)) == 0
  expect zeros.count(z => z * z + 1, square(2.0)) == 2
  expect zeros.count(z => z * z + 1, square(0.5)) == 0
  expect zeros.count(z => z.powi(64), square(1.0)) == 64
  expect zeros.count(z => z.sin(), square(10.0)) == 7
}

test "an oscillation that's in step with the region's size isn't missed" {
  turns = each(8, 64, 1024)
  strip = Rectangle {
    left: -0.5 / F64(turns),
    right: 1 - 0.5 / F64(turns),
    bottom: -0.01,
    top: 0.01,
  }

  expect zeros.count(z => (Complex.i() * z * (tau * F64(turns))).exp() - 1, strip) == turns
}

test "the scale of the region and of the values doesn't matter" {
  size = each(1e-200, 1.0, 1e200)
  factor = each(1e-300, 1e300)
  expect zeros.count(z => ((z / size).powi(3) - 0.1) * factor, square(size)) == 3
}

test "functions that aren't analytic are refused where that shows" {
  expect zeros.count(z => z.sqrt(), square(1.0)) fails :zero_or_jump(_)
  expect zeros.count(z => 1 / (z * z), square(1.0)) fails :poles(2)
  expect zeros.count(z => (z * z).exp() + 1, square(27.0)) fails :not_finite(_)
}

test "a function that changes between passes has no count" {
  var visits = 0
  start = Complex(-1.0, 1.0)
  expect zeros.count(z => {
    if z == start { visits += 1 }
    z.powi(4 * visits.ceil_div(2))
  }, square(1.0)) fails :unsteady_count
}

// Counts a function that has this many zeros on each pass round the square. Returns the count, and
// how many calls each pass took.
fn count_in_passes(zero_counts: [Int], max_step: F64) -> (Int, List<Int>) {
  var corner_visits = 0, calls = List<Int>()
  count = zeros.count(z => {
    if z == Complex(-1.0, 1.0) { corner_visits += 1 }
    pass = (corner_visits - 1) / 2
    calls.grow_to(pass + 1, 0)
    calls[pass] += 1
    z.powi(zero_counts[pass])
  }, square(1.0), max_step)

  (count, calls)
}

test "the count is the first that comes twice running, in at most four passes" {
  expect count_in_passes([1, 1], 1.0).0 == 1
  expect count_in_passes([1, 2, 2], 1.0).0 == 2
  expect count_in_passes([2, 1, 2, 2], 1.0).0 == 2
  expect count_in_passes([1, 2, 1, 2], 1.0) fails :unsteady_count
}

// The steps are set by the limit in one case, and by how fast the function turns in the other.
test "each pass is about twice as fine as the one before" {
  (least, max_step) = each((0, 0.01), (100, F64.infinity()))
  (_, calls) = count_in_passes([least, least + 1, least, least], max_step)
  expect calls.size == 4
  for pass in 1..4 { expect 10 * calls[pass] >= 18 * calls[pass - 1] }
}

test "a value is refused if either of its parts isn't finite" {
  bad = each(F64.nan(), F64.infinity())
  value = each(Complex(bad, 1.0), Complex(1.0, bad))
  expect zeros.count(z => if z.re == 1 { value } else { z }, square(1.0)) fails :not_finite(
    Complex(1.0, -1.0)
  )
}

// No multiple of 1/64 is on the boundary, but some are within 1e-9 of it, on either side.
test "a polynomial's count is the number of its roots inside" (points: List<(i8, i8)>) {
  roots = points.first_items(30).map(((re, im)) => Complex(F64(re), F64(im)) / 64)
  region = Rectangle { left: -1 - 1e-9, right: 1 - 1e-9, bottom: 1e-9, top: 1.5 + 1e-9 }
  expect zeros.count(z => product(roots, z), region) == roots.count(root => region.contains(root))
}
