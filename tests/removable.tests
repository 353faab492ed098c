// Formulas that are 0 / 0 at a point, as those of spread delays are at the origin. They're NaN
// there, and nothing but rounding error close by.

import zeros { Complex, Rectangle }
import ./helpers { expect_listed }

// Feedback through a delay that's spread from 1 to 2 with a triangular weight.
fn triangular(s: Complex, gain: F64) -> Complex {
  s + gain * (s - 1 + (-s).exp()) / (s * s) * (-s).exp()
}

test "a real function's pair is found with a side just beside a 0 / 0" {
  left = each(1e-9, 1e-8, 1e-12, -1e-9, 0.0)
  region = Rectangle { left, right: 20.0, bottom: -20.0, top: 20.0 }
  found = zeros.find(s => triangular(s, 20.0), region, 1e-10, is_real: true)
  expect_listed(found, [(1.1597294097, -1.7067310691, 1), (1.1597294097, 1.7067310691, 1)])
}

test "so are its real zeros" {
  region = Rectangle { left: 1e-9, right: 20.0, bottom: -1.0, top: 1.0 }
  found = zeros.find(s => s.sin() / s.powi(3) - s.cos() / (s * s), region, 1e-10, is_real: true)
  roots = [4.4934094579, 7.7252518369, 10.9041216594, 14.0661939128, 17.2207552719]
  expect_listed(found, roots.map(re => (re, 0.0, 1)))
}
