// A real function at the limits of the tolerance, the floats and the region's shape.

import random
import zeros { Complex, Rectangle }
import ./helpers {
  Watch, expect_found, expect_mirrored, expect_mirrored_or_unresolved, product, square,
  with_conjugates,
}

test "the tolerance decides whether a pair is told from a double real zero" {
  roots = with_conjugates([Complex(0.3, 1e-8)])
  (tolerance, multiplicities) = each((1e-10, [1, 1].list()), (1e-5, [2].list()))
  found = Watch { region: square(1.0) }.find(z => product(roots, z), tolerance, is_real: true)
  expect_mirrored(found, roots, tolerance)
  expect found.zeros.map(zero => zero.multiplicity) == multiplicities
}

// However loose the tolerance, the lone zero is no real one, and the real one is exactly real.
test "a zero whose conjugate is just outside is given alone" {
  roots = with_conjugates([Complex(0.3, 2e-9), Complex(-0.4, 0.0)])
  region = each(Rectangle { ..square(1.0), bottom: -1e-9 }, Rectangle { ..square(1.0), top: 1e-9 })
  tolerance = each(1e-12, 1e-3, 10.0)
  found = Watch { region }.find(z => product(roots, z), tolerance, is_real: true)
  expect_mirrored(found, roots.filter(root => region.contains(root)), tolerance)
  expect found.zeros.size == 2 and found.zeros.count(zero => zero.at.im == 0) == 1
}

test "a region that's lopsided by just one float has its pairs mirrored" {
  roots = with_conjugates([Complex(0.3, 0.5), Complex(-0.4, 0.0)])
  more = F64(1).nextafter(2.0)
  region = each(Rectangle { ..square(1.0), top: more }, Rectangle { ..square(1.0), bottom: -more })
  found = Watch { region }.find(z => product(roots, z), 1e-10, is_real: true)
  expect_mirrored(found, roots, 1e-10)
}

// The line that cuts off a lopsided region's excess can't be moved.
test "a zero beside the mirror image of the nearer side is found" {
  height = 1 + each(1e-4, 1e-12, -1e-4, -1e-12)
  upper = List.filled(each(1, 2), Complex(0.3, height))
  roots = with_conjugates(upper + [Complex(-0.4, 0.0)].list())
  region = Rectangle { ..square(1.0), top: 2.0 }
  expect_found(z => product(roots, z), region, roots, 1e-10, is_real: true)
}

test "a tolerance finer than the floats leaves each zero in its own unresolved box" {
  roots = with_conjugates([Complex(0.3, 0.4), Complex(-0.4, 0.0)])
  found = zeros.find(z => product(roots, z), square(1.0), 1e-30, is_real: true)
  expect_mirrored_or_unresolved(found, roots, 1e-30)
  expect found.unresolved.size == 3 and found.unresolved.all(rest => rest.box.width() < 1e-13)
}

test "real zeros and pairs are exact at any scale" {
  size = each(1e-310, 1e-290, 1e-30, 1e30, 8e307)
  roots = with_conjugates([Complex(0.3, 0.6), Complex(-0.4, 0.0)])
  region = Rectangle { ..square(size), bottom: -size * each(1.0, 0.8) }
  found = zeros.find(z => product(roots, z / size), region, size * 1e-9, is_real: true)
  expect_mirrored(found, roots.map(root => root * size), size * 1e-9)
}

// A root is real, anywhere, very near the axis, or near the height of the nearer side.
test "a drawn polynomial's roots are mirrored, at any tolerance" (seed: u64) {
  var rng = random.new(seed)
  for _ in 0..3 {
    nearer = F64(10).pow(-3 * rng.float().powi(3))
    further = nearer + F64(rng.below(2)) * rng.float()
    (bottom, top) = if rng.below(2) == 0 { (-nearer, further) } else { (-further, nearer) }
    var roots = List<Complex>()
    for _ in 0..1 + rng.below(4) {
      small = F64(10).pow(-9 * rng.float())
      heights = [0.0, rng.float(), small * small, nearer * (1 - small), nearer * (1 + small)]
      root = Complex(1.9 * rng.float() - 0.95, heights[rng.below(heights.size)])
      roots.grow_by(1 + rng.below(3) / 2, root)
    }

    region = Rectangle { ..square(1.0), bottom, top }
    roots = with_conjugates(roots)
    tolerance = F64(10).pow(1 - 13 * rng.float())
    expect_found(z => product(roots, z), region, roots, tolerance, is_real: true)
  }
}
