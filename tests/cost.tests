// How many calls of the function it costs to look out for a pole just outside the region.

import math { tau }
import zeros { Complex, Rectangle }
import ./helpers { Watch, square }

data Cost { count: Int, counting_calls: Int, finding_calls: Int }

fn cost_of(f: fn(Complex) -> Complex, region: Rectangle, max_step: F64?) -> Cost {
  var counting = Watch { region }, finding = Watch { region }
  count = counting.count(f, max_step)
  found = finding.find(f, 1e-9, max_step)
  expect found.count == count and found.zeros.size == count
  Cost { count, counting_calls: counting.calls, finding_calls: finding.calls }
}

test "a plain function is counted in a few thousand calls" {
  cost = cost_of(z => z - 0.3, square(1.0), none)
  expect cost.count == 1 and cost.counting_calls <= 3000
}

test "a plain function is counted in at most 15,000 calls on a region of any shape" {
  thin = each(0.1, 1e-3, 1e-9)
  region = each(
    Rectangle { ..square(1.0), left: -thin, right: thin },
    Rectangle { ..square(1.0), bottom: -thin, top: thin },
  )

  cost = cost_of(z => z, region, none)
  expect cost.count == 1 and cost.counting_calls <= 15_000
}

test "a large or infinite step limit gives the cheap count" {
  cost = cost_of(z => z - 0.3, square(1.0), each(F64.infinity(), F64.max_value(), 1.0))
  expect cost.count == 1 and cost.counting_calls <= 150
}

test "the lookout is paid for once, and not again for each box" {
  wary = cost_of(z => z.powi(20) - 0.5, square(1.0), none)
  cheap = cost_of(z => z.powi(20) - 0.5, square(1.0), F64.infinity())
  expect wary.count == 20 and wary.counting_calls <= 6000
  expect wary.finding_calls - wary.counting_calls
    <= cheap.finding_calls - cheap.counting_calls + 200
}

// It has a zero just above each multiple of 1/2,000 on the real axis.
fn comb(z: Complex) -> Complex { 1 - 2 * (Complex.i() * z * (2000 * tau)).exp() }

test "thousands of zeros cost about the same, even with one that a pole would hide" {
  region = Rectangle { left: -1e-4, right: 1 - 1e-4, bottom: 0.0, top: 1.0 }
  root = Complex(0.9, 0.99995)
  pole = Complex(0.9, 1.00005)
  wary = cost_of(z => comb(z) * (z - root) / (z - pole), region, none)
  cheap = cost_of(comb, region, F64.infinity())
  expect (wary.count, cheap.count) == (2001, 2000)
  expect wary.counting_calls <= cheap.counting_calls + 3000
  expect wary.finding_calls <= cheap.finding_calls + cheap.finding_calls / 10
}

// Noise bends every step, as a pair would, and the floats here are further apart than the limit.
test "the lookout doesn't refuse a noisy function or a tiny region" {
  expect zeros.count(z => (z - 0.3) * (1 + 0.005 * (1e9 * (z.re + z.im)).sin()), square(1.0)) == 1
  tiny = Rectangle { left: 1 - 1e-13, right: 1 + 1e-13, bottom: 1 - 1e-13, top: 1 + 1e-13 }
  expect zeros.count(z => z - Complex(1.0, 1.0), tiny) == 1
}
