fn is_near(a: Complex, b: Complex) -> Bool { (a - b).abs() <= 1e-14 * b.abs() }

test "arithmetic mixes complex numbers and floats" {
  z = Complex(3.0, 4.0)
  expect z * Complex(1.0, -2.0) == Complex(11.0, -2.0)
  expect Complex(11.0, -2.0) / Complex(1.0, -2.0) == z
  expect Complex(-2.0, 11.0) / Complex(2.0, 1.0) == Complex(1.4, 4.8)
  expect 2 * z - 1 == Complex(5.0, 8.0)
  expect z * z.conj() == Complex(25.0, 0.0) and z.abs() == 5
  expect Complex.i() * Complex.i() == Complex(-1.0, 0.0)
}

test "very large and very small numbers can be divided" {
  scale = each(1e-300, 1e300)
  expect is_near(Complex(11.0, -2.0) * scale / (Complex(1.0, -2.0) * scale), Complex(3.0, 4.0))
}

test "a quotient doesn't overflow on the way to a finite answer" {
  huge = Complex(1e308, 1e308)
  expect is_near(1e300 / huge, Complex(5e-9, -5e-9))
  expect huge / huge == Complex(1.0, 0.0)
  expect huge / Complex(2.0, 2.0) == Complex(5e307, 0.0)
}

test "the smallest and the largest numbers have square roots" {
  expect is_near(Complex(5e-324, 0.0).sqrt(), Complex(F64(5e-324).sqrt(), 0.0))
  expect is_near(Complex(1.2e308, 1.6e308).sqrt(), Complex(2.0, 1.0) * F64(4e307).sqrt())
}

test "the square root is the principal one" {
  expect Complex(3.0, 4.0).sqrt() == Complex(2.0, 1.0)
  expect Complex(-3.0, -4.0).sqrt() == Complex(1.0, -2.0)
  expect Complex(-4.0, 0.0).sqrt() == Complex(0.0, 2.0)
  expect Complex(0.0, 0.0).sqrt().is_zero()
}

// The values are from Python's cmath.
test "the elementary functions agree with a reference" {
  z = Complex(-0.7, 1.9)
  expect is_near(z.exp(), Complex(-0.16054084777350602, 0.46991871652209216))
  expect is_near(z.ln(), Complex(0.7054934868551309, 1.923786714621807))
  expect is_near(z.sin(), Complex(-2.2017631023397115, 2.49962886965536))
  expect is_near(z.cos(), Complex(2.614025259530721, 2.105408352380771))
  expect is_near(z.sinh(), Complex(0.2452421963974157, 1.1877665400910862))
  expect is_near(z.cosh(), Complex(-0.40578304417092176, -0.7178478235689939))
}

test "the largest number has a logarithm" {
  expect Complex(F64.max_value(), F64.max_value()).ln().re.is_near(710.1292864836639, 1e-12)
}

test "whole powers" {
  z = Complex(1.0, 1.0)
  expect z.powi(0) == Complex(1.0, 0.0) and z.powi(5) == Complex(-4.0, -4.0)
  expect z.powi(-2) == Complex(0.0, -0.5)
  expect Complex.i().powi(Int.min_value()) == Complex(1.0, 0.0)
}

expect "{Complex(1.5, -2.0)}" == "1.5 - 2i"

fn scaled(z: Complex, exponent: Int) -> Complex {
  Complex(z.re.ldexp(exponent), z.im.ldexp(exponent))
}

// With these parts, a number can be scaled exactly by any power of two from -1074 to 1017.
type Part = Int where -127 <= it <= 127

test "quotients and square roots are as good at every scale" (a: Part, b: Part, c: Part, d: Part) {
  z = Complex(F64(a), F64(b))
  divisor = Complex(F64(c), F64(d))
  for exponent in [-1074, -1050, -1024, -500, 500, 1016] {
    expect is_near(scaled(z, exponent).sqrt(), scaled(z.sqrt(), exponent / 2))
  }

  if divisor.is_zero() { return }
  for (above, below) in [(1017, 1017), (1017, 100), (100, 1017), (-1074, -1074), (-100, -1074)] {
    expect is_near(scaled(z, above) / scaled(divisor, below), scaled(z / divisor, above - below))
  }
}
