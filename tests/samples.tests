// What's reported has to be backed by calls of the function, which these tests watch from outside.

import random
import zeros { Complex, Rectangle }
import ./helpers { product, square }

// Expects samples at each corner of the box, and all along its sides at most `max_step` apart.
fn expect_sampled_round(box: Rectangle, samples: [Complex], max_step: F64) {
  for side in [
    Rectangle { ..box, top: box.bottom },
    Rectangle { ..box, left: box.right },
    Rectangle { ..box, bottom: box.top },
    Rectangle { ..box, right: box.left },
  ] {
    distances = samples
      .filter(z => side.contains(z))
      .map(z => (z.re - side.left) + (z.im - side.bottom))
      .sorted()
    expect distances.first() == 0 and distances.last() == side.width() + side.height()
    for i in 1..distances.size { expect distances[i] - distances[i - 1] <= max_step + 1e-15 }
  }
}

test "counting keeps to a step limit on every side" {
  max_step = each(0.1, 0.003)
  var samples = List<Complex>()
  count = zeros.count(z => {
    samples.push(z)
    Complex(1.0, 0.0)
  }, square(1.0), max_step)

  expect count == 0
  expect_sampled_round(square(1.0), samples, max_step)
}

// The loose tolerance gives boxes that are far longer than a step, and the tight one leaves the
// zeros unresolved.
test "each reported box was sampled all round, within the step limit" {
  tolerance = each(0.3, 1e-6, 1e-30)
  roots = [Complex(-0.6, 0.4), Complex(0.5, 0.55), Complex(0.5, 0.55), Complex(0.45, -0.6)]
  var samples = List<Complex>()
  found = zeros.find(
    z => {
      samples.push(z)
      product(roots, z)
    },
    square(1.0),
    tolerance,
    max_step: 0.004,
  )

  boxes = found.zeros.map(zero => zero.box) + found.unresolved.map(rest => rest.box)
  expect boxes.size == 3
  for box in boxes { expect_sampled_round(box, samples, 0.004) }
}

// The pole is mostly so close that it may hide the zero, and the count may be 1 or 2. The zero may
// also be too near the boundary to be counted at all.
test "counting and locating agree, even where the samples decide the count" (seed: u64) {
  var rng = random.new(seed)
  root = Complex(2 * rng.float() - 1, 1 - F64(10).pow(-2 - 14 * rng.float()))
  pole = Complex(root.re, if rng.below(4) > 0 { 2 - root.im } else { 5.0 })
  max_step = [none, some(F64.infinity()), some(F64(10).pow(-3 * rng.float()))][rng.below(3)]
  count = zeros.count(z => z * (z - root) / (z - pole), square(1.0), max_step) catch problem {
    expect zeros.find(z => z * (z - root) / (z - pole), square(1.0), 1e-9, max_step) fails problem
    return
  }

  expect zeros.find(z => z * (z - root) / (z - pole), square(1.0), 1e-9, max_step).count == count
}
