// Functions whose values are mostly rounding error near their zeros.

import random
import zeros { Complex, Rectangle }
import ./helpers { Watch, expect_accounted_for, expect_mirrored_or_unresolved, with_conjugates }

// Each has a zero at the origin that's repeated this often, and is worked out by cancellation.
table Cancelling | multiplicity: Int {
  short_series   | 2
  long_series    | 4
  exponentials   | 2
}

fn Cancelling.value(self, z: Complex) -> Complex {
  match self {
    :short_series => z.exp() - 1 - z
    :long_series => z.exp() - 1 - z - z * z / 2 - z * z * z / 6
    :exponentials => z.exp() + (2 * z).exp() - 2 * (1.5 * z).exp()
  }
}

// A search that takes more calls than this has begun to crawl.
const budget = 30_000

fn search(f: Cancelling, left: F64, bottom: F64, tolerance: F64) -> zeros.Findings {
  region = Rectangle { left, right: 1.0, bottom, top: 1.0 }
  Watch { region, budget }.find(z => f.value(z), tolerance)
}

// In each of these, the steps can shrink to the gaps between the jumps that rounding makes.
test "a walk doesn't crawl through rounding error" {
  (f, left, bottom) = each(
    (Cancelling.long_series, -0.011, -0.881),
    (Cancelling.short_series, -0.468, -0.261),
    (Cancelling.exponentials, -0.863, -0.525),
  )

  found = search(f, left, bottom, 1e-12)
  expect found.unresolved is [blurred] and blurred.count == f.multiplicity
  expect search(:long_series, -0.859, 0.000318, 1e-12) fails zeros.Problem.zero_or_jump(_)
}

// Near the double zero, the real part flips between two values in a pattern that repeats every few
// floats. A walk could fall into step with that, and keep to the floats that give one of them.
test "a walk doesn't pick its way between the jumps that rounding makes" {
  region = Rectangle { left: -2.0, right: 1.6, bottom: -2.0, top: 1.5 }
  found = Watch { region, budget }.find(z => ((z - 2.375) * z + 1.75) * z - 0.375, 1e-8)
  expect_accounted_for(found, [0.375, 1.0, 1.0].map(re => Complex(re, 0.0)), 1e-8)
}

type Thousandths = Int where 10 <= it <= 999
type Digits = Int where 1 <= it <= 12

test "rounding error never passes for a zero" (
  f: Cancelling,
  left: Thousandths,
  bottom: Thousandths,
  digits: Digits,
) {
  tolerance = F64(10).powi(-digits)
  found = search(f, -F64(left) / 1000, -F64(bottom) / 1000, tolerance)
  expect_accounted_for(found, List.filled(f.multiplicity, Complex(0.0, 0.0)), tolerance)
  if digits * f.multiplicity <= 12 { expect found.unresolved == [] }
}

// Multiplies out the polynomial with these roots, and returns its coefficients, highest first.
fn coefficients(roots: [Complex]) -> List<Complex> {
  var terms: List<Complex> = [Complex(1.0, 0.0)]
  for root in roots {
    terms.push(Complex(0.0, 0.0))
    for i in reverse 1..terms.size { terms[i] -= root * terms[i - 1] }
  }

  terms
}

fn horner(terms: [Complex], z: Complex) -> Complex {
  var value = Complex(0.0, 0.0)
  for term in terms { value = value * z + term }
  value
}

fn draw_eighths(edit rng: random.Rng) -> Complex { Complex(F64(rng.below(17) - 8) / 8, 0.0) }

// The roots are eighths, so the coefficients are exact.
test "a multiplied-out polynomial's repeated zero is soon located or given up" (seed: u64) {
  var rng = random.new(seed)
  for _ in 0..5 {
    var roots = List.filled(2 + rng.below(2), draw_eighths(edit rng))
    roots.push(draw_eighths(edit rng))
    terms = coefficients(roots)
    region = Rectangle {
      left: -2.0,
      right: 1.1 + rng.float(),
      bottom: -2.0,
      top: 1.1 + rng.float(),
    }

    tolerance = F64(10).pow(-7 - 3 * rng.float())
    found = Watch { region, budget }.find(z => horner(terms, z), tolerance)
    expect_accounted_for(found, roots, tolerance)
  }
}

// Rounding blurs the zero by about 1e-5, and the line that halves the region is 2e-7 from it.
test "a dividing line doesn't cut through a blurred zero" {
  roots = List.filled(3, Complex(1.0, 0.0))
  terms = coefficients(roots)
  region = Rectangle { left: 0.999_900_45, right: 1.000_1, bottom: -7e-5, top: 9e-5 }
  found = Watch { region, budget }.find(z => horner(terms, z), 1e-9)
  expect_accounted_for(found, roots, 1e-9)
}

test "a blurred zero is kept whole, however near it a line is first tried" (seed: u64) {
  var rng = random.new(seed)
  for _ in 0..20 {
    roots = List.filled(3, draw_eighths(edit rng))
    terms = coefficients(roots)
    middle = roots[0].re + (rng.float() - 0.5) * F64(10).pow(-5 - 5 * rng.float())
    reach = 1e-4 * (1 + rng.float())
    region = Rectangle {
      left: middle - reach,
      right: middle + reach,
      bottom: -reach * (0.5 + rng.float() / 2),
      top: reach * (0.5 + rng.float() / 2),
    }

    found = Watch { region, budget }.find(z => horner(terms, z), 1e-9)
    expect_accounted_for(found, roots, 1e-9)
  }
}

test "a real function's blurred zero is exactly real or given up, and never passes for a pair" (
  f: Cancelling,
  left: Thousandths,
  bottom: Thousandths,
  digits: Digits,
) {
  tolerance = F64(10).powi(-digits)
  region = Rectangle { left: -F64(left) / 1000, right: 1.0, bottom: -F64(bottom) / 1000, top: 1.0 }
  found = Watch { region, budget }.find(z => f.value(z), tolerance, is_real: true)
  expect_mirrored_or_unresolved(found, List.filled(f.multiplicity, Complex(0.0, 0.0)), tolerance)
  if digits * f.multiplicity <= 12 { expect found.unresolved == [] }
}

test "a multiplied-out real polynomial's repeated zeros are mirrored or given up" (seed: u64) {
  var rng = random.new(seed)
  for _ in 0..5 {
    repeated = draw_eighths(edit rng) + Complex(0.0, F64(rng.below(3)) / 2)
    roots =
      with_conjugates(List.filled(2 + rng.below(2), repeated) + [draw_eighths(edit rng)].list())
    terms = coefficients(roots)
    top = 1.1 + rng.float()
    region = Rectangle { left: -2.0, right: 1.1 + rng.float(), bottom: -top, top }
    tolerance = F64(10).pow(-7 - 3 * rng.float())
    found = Watch { region, budget }.find(z => horner(terms, z), tolerance, is_real: true)
    expect_mirrored_or_unresolved(found, roots, tolerance)
  }
}
