// What it saves to say that a function is real.

import math { tau }
import zeros { Complex, Rectangle }
import ./helpers { Watch, expect_mirrored, with_conjugates }

data Saving { real_calls: Int, plain_calls: Int }

// Expects this many pairs, and the same zeros whether or not the function is said to be real.
fn saving_of(
  f: fn(Complex) -> Complex,
  region: Rectangle,
  pairs: Int,
  max_step: F64? = none,
) -> Saving {
  var real_watch = Watch { region }, plain_watch = Watch { region }
  real = real_watch.find(f, 1e-10, max_step, is_real: true)
  plain = plain_watch.find(f, 1e-10, max_step)
  expect real.count == plain.count and real.unresolved == [] and real.zeros.size == plain.zeros.size
  for zero in plain.zeros {
    expect real.zeros.any(other => {
      (other.at - zero.at).abs() <= 2e-10 and other.multiplicity == zero.multiplicity
    })
  }

  upper = real.zeros.filter(zero => zero.at.im > 0)
  expect upper.count(zero => real.zeros.any(other => other.at == zero.at.conj())) == pairs
  Saving { real_calls: real_watch.calls, plain_calls: plain_watch.calls }
}

fn Saving.is_a_third(self) -> Bool { 3 * @real_calls <= 2 * @plain_calls }

const column = Rectangle { left: -8.0, right: 3.0, bottom: -1000.0, top: 1000.0 }

test "159 pairs take at most 69,000 calls with the promise, and 104,528 without" {
  expect zeros.count(s => s + 2 * (-s).exp(), column) == 318
  saving = saving_of(s => s + 2 * (-s).exp(), column, 159)
  expect saving.real_calls <= 69_000 and saving.plain_calls == 104_528
}

test "a third is saved with a step limit, or in a lopsided region" {
  (region, max_step) = each<(Rectangle, F64?)>(
    (column, some(F64.infinity())),
    (column, some(0.2)),
    (Rectangle { ..column, top: 1010.0 }, none),
    (Rectangle { ..column, bottom: -1200.0 }, none),
  )

  expect saving_of(s => s + 2 * (-s).exp(), region, 159, max_step).is_a_third()
}

test "a third is saved for pairs round a circle" {
  region = Rectangle { left: -1.2, right: 1.2, bottom: -1.2, top: 1.2 }
  expect saving_of(z => z.powi(400) - 1, region, 199).is_a_third()
}

// Each pair is at a multiple of pi, and about `height` from the axis. Such pairs share their boxes
// until the last cut.
test "a third is saved for a row of pairs along the axis, however near it they are" {
  (height, reach) = each((1.0, 2.0), (0.1, 0.3), (0.1, 1.0), (1e-3, 3e-3), (1e-5, 1.0))
  region = Rectangle { left: -1.0, right: 627.0, bottom: -reach, top: reach }
  expect saving_of(z => z.sin().powi(2) + height * height, region, 200).is_a_third()
}

test "a third is saved with real zeros between the pairs" {
  region = Rectangle { left: -1.0, right: 1255.0, bottom: -3.0, top: 3.0 }
  expect saving_of(z => (z.cos() - 2) * (z / 2).cos(), region, 200).is_a_third()
}

// Each pair is at a multiple of 2 pi.
test "a row of pairs saves a third in a symmetric region, and costs no more in a lopsided one" {
  top = each(2.0, 4.0)
  region = Rectangle { left: -1.0, right: 1300.0, bottom: -2.0, top }
  found = zeros.find(s => s.cos() - 2, region, 1e-10, is_real: true)
  upper = List.filled_by(207, k => Complex(tau * F64(k), F64(2).acosh()))
  expect_mirrored(found, with_conjugates(upper), 1e-10)

  saving = saving_of(s => s.cos() - 2, region, 207)
  expect if top == 2 { saving.is_a_third() } else { saving.real_calls <= saving.plain_calls }
}
