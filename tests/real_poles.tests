// A real function's zeros beside poles just outside the region.

import random
import zeros { Complex, Rectangle }
import ./helpers {
  expect_found, expect_listed, expect_mirrored, product, right_half, square, with_conjugates,
}

test "a pair beside poles just outside is found" {
  region = right_half(10.0)
  found =
    zeros.find(s => 1 + 0.01 * (-s).exp() / (s * s + 0.004 * s + 1), region, 1e-9, is_real: true)
  expect_listed(found, [(0.0021940914, -1.0026874825, 1), (0.0021940914, 1.0026874825, 1)])
}

// A walk along the axis can step over both, and would leave each on the side of an unresolved box.
test "two real zeros beside two real poles aren't taken for a pair" {
  side = each(1.0, -1.0)
  (top, root_parts, pole_parts) = each(
    (0.874, [0.999_711, 0.999_120_5], [1.001_080_5, 1.000_49]),
    (0.7637, [0.999_864_15, 0.999_811_86], [1.000_095_2, 1.000_663_5]),
  )

  roots = root_parts.map(re => Complex(re * side, 0.0))
  poles = pole_parts.map(re => Complex(re * side, 0.0))
  region = Rectangle { ..square(1.0), bottom: -top, top }
  expect_found(z => product(roots, z) / product(poles, z), region, roots, 1e-9, is_real: true)
}

// The region's longer side is 2. Up to three poles are crowded where a side meets the axis, or one
// pair of them is anywhere along the sides. Each has a zero at least 1/10,000 of that from them
// all.
fn search_beside_poles(edit rng: random.Rng) {
  top = 0.1 + 0.9 * rng.float()
  region = Rectangle { ..square(1.0), top, bottom: -top * [1.0, rng.float()][rng.below(2)] }
  side = [1.0, -1.0][rng.below(2)]
  heights = match rng.below(5) {
    0 => [0.0, 0.0].list()
    1 => [0.0, 0.0, 0.0].list()
    2 => [0.0, 6e-4 * rng.float()].list()
    3 => [0.0].list()
    else => [top * rng.float().powi(3)].list()
  }

  var roots = List<Complex>(), poles = List<Complex>()
  for height in heights {
    gap = 2e-4 * F64(20).pow(rng.float())
    depth = gap * (0.001 + 0.998 * rng.float())
    roots.push(Complex(side * (1 - depth), height))
    poles.push(Complex(side * (1 - depth + gap), height))
  }

  if roots.any(root => poles.any(pole => (root - pole).abs() < 2e-4)) { return }
  for _ in 0..rng.below(3) {
    roots.push(Complex(1.9 * rng.float() - 0.95, F64(rng.below(2)) * rng.float()))
  }

  tolerance = F64(10).pow(-1 - 10 * rng.float())
  roots = with_conjugates(roots)
  poles = with_conjugates(poles)
  expect_found(z => product(roots, z) / product(poles, z), region, roots, tolerance, is_real: true)
}

test "poles outside don't hide a real function's zeros, on the axis or off it" (seed: u64) {
  var rng = random.new(seed)
  for _ in 0..3 { search_beside_poles(edit rng) }
}

test "a step limit reveals a real function's zero that's closer to a pole, on the axis or off it" {
  strip = Rectangle { left: 0.0, right: 0.001, bottom: -0.5, top: each(0.5, 0.6) }
  roots = with_conjugates([Complex(0.000_995, each(0.0, 0.3))])
  poles = roots.map(root => root + 1e-5)
  found = zeros.find(z => product(roots, z) / product(poles, z), strip, 1e-9, 1e-5, is_real: true)
  expect_mirrored(found, roots, 1e-9)
}

// The region's excess is a sliver, which lies between each lower zero and its pole.
test "a region that's barely lopsided has its pairs found beside their poles" {
  (bottom, top) = each((-1.000_000_001, 1.0), (-1.0, 1.000_000_001))
  found = zeros.find(
    s => {
      (a, b) = ((s + 0.64).powi(2), (s - 0.5).powi(2))
      (a + 0.9999 * 0.9999) * (b + 0.9995 * 0.9995)
        / ((a + 1.0005 * 1.0005) * (b + 1.0002 * 1.0002))
    },
    Rectangle { ..square(1.0), bottom, top },
    1e-9,
    is_real: true,
  )

  expect_mirrored(found, with_conjugates([Complex(-0.64, 0.9999), Complex(0.5, 0.9995)]), 1e-9)
}

// The region is lopsided by any amount, down to a float or so. Several poles are beyond its further
// side, each with a zero that's in the symmetric part, in the excess or outside.
test "every box holds what's reported, however thin a lopsided region's excess is" (seed: u64) {
  var rng = random.new(seed)
  for _ in 0..5 {
    nearer = 0.2 + 0.79 * rng.float()
    further = nearer + F64(10).pow(-2 - 14 * rng.float())
    (bottom, top) = if rng.below(2) == 0 { (-nearer, further) } else { (-further, nearer) }
    var roots = List<Complex>(), poles = List<Complex>()
    places = 2 + rng.below(3)
    for place in 0..places {
      re = 2 * (F64(place) + 0.1 + 0.8 * rng.float()) / F64(places) - 1
      gap = 2e-4 * F64(100).pow(rng.float().sqrt())
      pole = Complex(re, further + gap * (0.01 + rng.float()))
      poles.push(pole)
      roots.push(pole - Complex(0.0, gap))
    }

    region = Rectangle { ..square(1.0), bottom, top }
    roots = with_conjugates(roots)
    poles = with_conjugates(poles)
    expect_found(z => product(roots, z) / product(poles, z), region, roots, 1e-9, is_real: true)
  }
}
