import math { pi, tau }
import zeros { Complex, Rectangle }
import ./helpers { Stop, product, square }

test "zeros are counted as often as they're repeated" {
  expect zeros.count(z => z.exp(), square(5.0)) == 0
  expect zeros.count(z => z * z + 1, square(2.0)) == 2
  expect zeros.count(z => z * z + 1, square(0.5)) == 0
  expect zeros.count(z => z.powi(64), square(1.0)) == 64
  expect zeros.count(z => z.sin(), square(10.0)) == 7
}

test "a zero just inside the boundary counts, and one just outside doesn't" {
  gap = each(1e-3, 1e-7, 1e-12)
  times = each(1..=4)
  expect zeros.count(z => (z - Complex(0.3, 1 - gap)).powi(times), square(1.0)) == times
  expect zeros.count(z => (z - Complex(0.3, 1 + gap)).powi(times), square(1.0)) == 0
}

test "an oscillation that's in step with the region's size isn't missed" {
  turns = each(8, 64, 1024)
  strip = Rectangle {
    left: -0.5 / F64(turns),
    right: 1 - 0.5 / F64(turns),
    bottom: -0.01,
    top: 0.01,
  }

  expect zeros.count(z => (Complex.i() * z * (tau * F64(turns))).exp() - 1, strip) == turns
}

test "the scale of the region and of the values doesn't matter" {
  size = each(1e-200, 1.0, 1e200)
  factor = each(1e-300, 1e300)
  expect zeros.count(z => ((z / size).powi(3) - 0.1) * factor, square(size)) == 3
}

test "max_step reveals a zero that a pole just outside hides" {
  root = Complex(0.3, 0.9999)
  pole = Complex(0.3, 1.0001)
  expect zeros.count(z => (z - root) / (z - pole), square(1.0), max_step: 1e-3) == 1
}

test "a zero on the boundary is refused, with its place" {
  root = each(Complex(1.0, 0.3), Complex(-1.0, 1.0), Complex(0.0, -1.0))
  times = each(1, 2)
  _ = zeros.count(z => (z - root).powi(times), square(1.0)) catch problem {
    expect problem is :zero_or_jump(z) and (z - root).abs() < 1e-12
    return
  }

  expect false
}

test "a zero that only rounding keeps off the boundary is refused" {
  region = Rectangle { left: 1.0, right: pi, bottom: -1.0, top: 1.0 }
  expect zeros.count(z => z.sin(), region) fails :zero_or_jump(_)
}

test "functions that aren't analytic are refused where that shows" {
  expect zeros.count(z => z.sqrt(), square(1.0)) fails :zero_or_jump(_)
  expect zeros.count(z => 1 / (z * z), square(1.0)) fails :poles(2)
  expect zeros.count(z => (z * z).exp() + 1, square(27.0)) fails :not_finite(_)
}

test "a function that changes between passes has no count" {
  var visits = 0
  start = Complex(-1.0, 1.0)
  expect zeros.count(z => {
    if z == start { visits += 1 }
    z.powi(4 * visits.ceil_div(2))
  }, square(1.0)) fails :unsteady_count
}

// Counts a function that has this many zeros on each pass round the square. Returns the count, and
// how many calls each pass took.
fn count_in_passes(zero_counts: [Int], max_step: F64) -> (Int, List<Int>) {
  var corner_visits = 0, calls = List<Int>()
  count = zeros.count(z => {
    if z == Complex(-1.0, 1.0) { corner_visits += 1 }
    pass = (corner_visits - 1) / 2
    calls.grow_to(pass + 1, 0)
    calls[pass] += 1
    z.powi(zero_counts[pass])
  }, square(1.0), max_step)

  (count, calls)
}

test "the count is the first that comes twice running, in at most four passes" {
  expect count_in_passes([1, 1], 1.0).0 == 1
  expect count_in_passes([1, 2, 2], 1.0).0 == 2
  expect count_in_passes([2, 1, 2, 2], 1.0).0 == 2
  expect count_in_passes([1, 2, 1, 2], 1.0) fails :unsteady_count
}

// The steps are set by the limit in one case, and by how fast the function turns in the other.
test "each pass is about twice as fine as the one before" {
  (least, max_step) = each((0, 0.01), (100, F64.infinity()))
  (_, calls) = count_in_passes([least, least + 1, least, least], max_step)
  expect calls.size == 4
  for pass in 1..4 { expect 10 * calls[pass] >= 18 * calls[pass - 1] }
}

test "a value is refused if either of its parts isn't finite" {
  bad = each(F64.nan(), F64.infinity())
  value = each(Complex(bad, 1.0), Complex(1.0, bad))
  expect zeros.count(z => if z.re == 1 { value } else { z }, square(1.0)) fails :not_finite(
    Complex(1.0, -1.0)
  )
}

test "a count refuses a bad region or step limit" {
  right = each(-1.0, -2.0, F64.infinity(), F64.nan())
  expect zeros.count(z => z, Rectangle { ..square(1.0), right }) fails :bad_region
  expect zeros.count(z => z, square(F64.max_value())) fails :bad_region
  expect zeros.count(z => z, square(1.0), each(0.0, -1.0, F64.nan())) fails :bad_max_step
}

test "a region is refused if any of its edges is out of place" {
  edge = each(1.0, 2.0, -F64.infinity(), F64.nan())
  region = each(
    Rectangle { ..square(1.0), left: edge },
    Rectangle { ..square(1.0), right: -edge },
    Rectangle { ..square(1.0), bottom: edge },
    Rectangle { ..square(1.0), top: -edge },
  )

  expect zeros.count(z => z, region) fails :bad_region
  expect zeros.find(z => z, region, 1e-9) fails :bad_region
}

test "the function's own failure ends the count" {
  expect zeros.count(z => if z.re > 0 { fail Stop {} } else { z }, square(1.0)) fails Stop {}
}

// No multiple of 1/64 is on the boundary, but some are within 1e-9 of it, on either side.
test "a polynomial's count is the number of its roots inside" (points: List<(i8, i8)>) {
  roots = points.first_items(30).map(((re, im)) => Complex(F64(re), F64(im)) / 64)
  region = Rectangle { left: -1 - 1e-9, right: 1 - 1e-9, bottom: 1e-9, top: 1.5 + 1e-9 }
  expect zeros.count(z => product(roots, z), region) == roots.count(root => region.contains(root))
}
