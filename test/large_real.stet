// Finds 10,000 pairs and 10,000 real zeros of a real function, and checks that each is exact.
import math { pi, tau }
import zeros { Complex, Rectangle }

// About each multiple of 2 pi it has a pair, and halfway to the next a real zero.
fn value(z: Complex) -> Complex { (z.cos() - 2) * (z / 2).cos() }

fn main() -> u8 {
  periods = 10_000
  region = Rectangle { left: -1.0, right: tau * F64(periods) - 1, bottom: -2.0, top: 2.0 }
  var real_calls = 0, plain_calls = 0
  found = zeros.find(z => {
    real_calls += 1
    value(z)
  }, region, 1e-8, is_real: true)

  _ = zeros.find(z => {
    plain_calls += 1
    value(z)
  }, region, 1e-8)

  Console.print("{found.zeros.size} zeros in {real_calls} calls, in place of {plain_calls}")
  if found.zeros.size != 3 * periods or 3 * real_calls > 2 * plain_calls { return 1 }
  for n in 0..periods {
    (lower, upper, real) = (found.zeros[3 * n], found.zeros[3 * n + 1], found.zeros[3 * n + 2])
    if lower.at != upper.at.conj() or real.at.im.bits() != 0 { return 1 }
    if (upper.at - Complex(tau * F64(n), F64(2).acosh())).abs() > 1e-8 { return 1 }
    if (real.at.re - (tau * F64(n) + pi)).abs() > 1e-8 { return 1 }
  }

  0
}
