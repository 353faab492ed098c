// Functions from the package's own field, against zeros that were worked out another way.

import math { pi }
import zeros { Complex, Rectangle }
import ./helpers { expect_located, right_half }

// The zeros are the values of Lambert's W at -2, here from mpmath.
test "the modes of a delayed system" {
  upper = [
    Complex(0.17281600283999998, 1.6736864137408427),
    Complex(-1.3607494244085734, 7.6785890798165939),
    Complex(-1.9554568662865854, 13.998373365367803),
    Complex(-2.3242964400635935, 20.306386874090858),
  ]

  region = Rectangle { left: -10.0, right: 3.0, bottom: -25.0, top: 25.0 }
  found = zeros.find(s => s + 2 * (-s).exp(), region, 1e-12)
  expect_located(found, upper + upper.map(z => z.conj()), 1e-12)
}

test "a delayed system turns unstable as its gain passes pi / 2" {
  region = right_half(3.0)
  expect zeros.count(s => s + (pi / 2 - 1e-9) * (-s).exp(), region) == 0
  expect zeros.count(s => s + (pi / 2 + 1e-9) * (-s).exp(), region) == 2
  expect zeros.count(s => s + pi / 2 * (-s).exp(), region) fails :zero_or_jump(_)
}

// The zeros are at pi n + i ln(reflection), and so just under the top of the region.
test "the sharp resonances between two good mirrors" {
  reflection = 0.999_999
  region = Rectangle { left: 1.0, right: 64.0, bottom: -1.0, top: 0.0 }
  found = zeros.find(k => 1 - reflection * reflection * (Complex.i() * k * 2).exp(), region, 1e-10)
  expect_located(found, List.filled_by(20, n => Complex(pi * F64(n + 1), reflection.ln())), 1e-10)
}
