// A zero just inside the region, with a pole just outside. From a little way off, the two cancel.

import math { tau }
import random
import zeros { Complex, Rectangle }
import ./helpers { expect_found, expect_located, product, right_half, square }

// A lightly damped mode with delayed feedback.
fn feedback(gain: F64, damping: F64, s: Complex) -> Complex {
  1 + gain * (-s).exp() / (s * s + damping * s + 1)
}

test "a lightly damped system that feedback makes unstable has its zeros found" {
  (gain, damping, reach, root) = each(
    (0.01, 0.004, 10.0, Complex(0.002194091359, 1.002687482453)),
    (0.02, 0.01, 20.0, Complex(0.003370310617, 1.005348145100)),
  )

  expect_found(s => feedback(gain, damping, s), right_half(reach), [root, root.conj()], 1e-9)
}

test "a lightly damped system that stays stable has no zeros" {
  expect_found(s => feedback(0.001, 0.004, s), right_half(10.0), [], 1e-9)
}

test "a pair just at the limit is found on every side and at every scale" {
  size = each(1.0, 1e6, 1e-6)
  turn = Complex.i().powi(each(0..4)) * size
  root = Complex(0.3, 0.9999) * turn
  pole = Complex(0.3, 1.0001) * turn
  expect_found(z => (z - root) / (z - pole), square(size), [root], 1e-9 * size)
}

test "a zero beside a pole is found along with a plain one" {
  roots = [Complex(-0.5, 0.0), Complex(0.3, 0.9999)]
  pole = Complex(0.3, 1.0001)
  expect_found(z => (z - roots[1]) / (z - pole) * (z + 0.5), square(1.0), roots, 1e-9)
}

test "a sharp resonance's reflection has its zero found" {
  root = Complex(4.3, 0.001)
  region = Rectangle { left: 0.0, right: 10.0, bottom: 0.0, top: 1.0 }
  expect_found(z => (z - root) / (z - root.conj()), region, [root], 1e-9)
}

// The last zero is below the strip, and its pole is above. A walk that saw them from just one side
// would count a zero there.
test "a pair that straddles a thin region isn't taken for a zero that's elsewhere" {
  strip = Rectangle { left: 0.0, right: 1.0, bottom: 0.0, top: 1e-5 }
  roots = [Complex(0.2, 5e-6), Complex(0.95, 5e-6), Complex(0.7, -1e-4)]
  poles = [Complex(0.95, 2.05e-4), Complex(0.7, 1e-4)]
  expect_found(z => product(roots, z) / product(poles, z), strip, roots[..2], each(0.05, 1e-9))
}

// Here the box that would confirm a double zero holds just one, and the pair.
test "a pair that straddles a thin region isn't taken for a repeat of a zero that's near it" {
  strip = Rectangle { left: 0.0, right: 1.0, bottom: 0.0, top: 1e-5 }
  roots = [Complex(0.85, 5e-6), Complex(0.05, 5e-6), Complex(0.12, -5e-5)]
  expect_found(z => product(roots, z) / (z - Complex(0.12, 5e-5)), strip, roots[..2], 0.1)
}

// The rest of the function, which has no zeros or poles.
type Background = flat | turning | bending

fn Background.value(self, rate: Complex, z: Complex) -> Complex {
  match self {
    :flat => Complex(1.0, 0.0)
    :turning => (rate * z).exp()
    :bending => (rate * z * z / 8).exp()
  }
}

// A function whose zeros and poles are known, in a region whose longer side is 1.
data Scene {
  region: Rectangle,
  roots: List<Complex>,
  poles: List<Complex>,
  background: Background,
  rate: Complex,
}

fn Scene.value(self, z: Complex) -> Complex {
  product(@roots, z) / product(@poles, z) * @background.value(@rate, z)
}

fn Scene.roots_inside(self) -> List<Complex> { @roots.filter(root => @region.contains(root)) }

fn polar(length: F64, angle: F64) -> Complex { Complex(0.0, angle).exp() * length }

// A share from 0 to 1, which is often very near one end.
fn draw_share(edit rng: random.Rng) -> F64 {
  share = if rng.below(2) == 0 { rng.float() } else { F64(10).pow(-5 * rng.float()) }
  if rng.below(2) == 0 { share } else { 1 - share }
}

// Draws a region of any shape, with a zero anywhere along its boundary and this many poles outside,
// each `gap` from that zero. The other poles come with zeros that cancel all that they can of the
// first pair's trace. Up to three plain zeros are anywhere.
fn draw_scene(edit rng: random.Rng, gap: F64, pole_count: PoleCount) -> Scene {
  loop {
    shorter = draw_share(edit rng)
    (width, height) = if rng.below(2) == 0 { (1.0, shorter) } else { (shorter, 1.0) }
    corner = Complex(-rng.float(), -rng.float())
    region = Rectangle {
      left: corner.re,
      right: corner.re + width,
      bottom: corner.im,
      top: corner.im + height,
    }

    side = rng.below(4)
    from = region.corners()[side]
    to = region.corners()[(side + 1) % 4]
    inward = Complex.i().powi(side + 1)
    root = from + (to - from) * draw_share(edit rng) + inward * gap * draw_share(edit rng)
    offsets = List.filled_by(pole_count, _ => polar(gap, tau * rng.float()))
    poles = offsets.map(offset => root + offset)
    var roots = cancelling_roots(offsets).map(offset => root + offset)
    for _ in 0..rng.below(4) {
      roots.push(corner + Complex(width * rng.float(), height * rng.float()))
    }

    if not region.contains(root) or poles.any(pole => region.contains(pole)) { continue }
    if is_beyond_the_rule(region, roots, poles, gap) { continue }

    background = Background.all[rng.below(3)]
    rate = polar(F64(200).pow(rng.float()), tau * rng.float())
    return Scene { region, roots, poles, background, rate }
  }
}

// The rule only covers zeros that are `gap` from every pole.
fn is_beyond_the_rule(region: Rectangle, roots: [Complex], poles: [Complex], gap: F64) -> Bool {
  roots.any(z => region.contains(z) and poles.any(pole => (z - pole).abs() < 0.999 * gap))
}

type PoleCount = Int where 1 <= it <= 3

// The roots of the polynomial that's 0 at 0, and differs by a constant from the one with these
// roots.
fn cancelling_roots(poles: [Complex]) -> List<Complex> {
  origin = Complex(0.0, 0.0)
  match poles {
    [a, b] => [origin, a + b]
    [a, b, c] => {
      sum = a + b + c
      spread = (sum * sum - 4 * (a * b + b * c + c * a)).sqrt()
      [origin, (sum + spread) / 2, (sum - spread) / 2]
    }
    else => [origin]
  }
}

type Magnitude = Int where -200 <= it <= 200

test "poles outside don't hide a zero that's 1/10,000 of the longer side from them" (
  seed: u64,
  pole_count: PoleCount,
  magnitude: Magnitude,
) {
  var rng = random.new(seed)
  gap = if rng.below(4) > 0 { 1e-4 } else { 1e-4 * F64(100).pow(rng.float()) }
  scene = draw_scene(edit rng, gap, pole_count)
  size = F64(10).powi(magnitude)
  region = Rectangle {
    left: scene.region.left * size,
    right: scene.region.right * size,
    bottom: scene.region.bottom * size,
    top: scene.region.top * size,
  }

  roots = scene.roots_inside().map(root => root * size)
  expect_found(z => scene.value(z / size), region, roots, 1e-11 * size)
}

// Draws a strip with poles in each of several places along it. Their zeros may be in the strip, or
// on either side of it.
fn draw_strip(edit rng: random.Rng, pole_count: PoleCount) -> Scene {
  gap = 1e-4 * F64(3).pow(rng.float())
  thickness = gap * F64(100).pow(-rng.float())
  (along, region) = if rng.below(2) == 0 {
    (Complex(1.0, 0.0), Rectangle { left: 0.0, right: 1.0, bottom: 0.0, top: thickness })
  } else {
    (Complex.i(), Rectangle { left: -thickness, right: 0.0, bottom: 0.0, top: 1.0 })
  }

  var roots = List<Complex>(), poles = List<Complex>()
  places = 2 + rng.below(8)
  for place in 0..places {
    across = if rng.below(2) == 0 { thickness * rng.float() } else { gap * (2 * rng.float() - 1) }
    root = along * Complex((F64(place) + 0.1 + 0.8 * rng.float()) / F64(places), across)
    offsets = List.filled_by(pole_count, _ => polar(gap, tau * rng.float()))
    new_poles = offsets.map(offset => root + offset)
    new_roots = cancelling_roots(offsets).map(offset => root + offset)
    if new_poles.any(pole => region.contains(pole)) { continue }
    if is_beyond_the_rule(region, new_roots, new_poles, gap) { continue }
    poles.extend(new_poles)
    roots.extend(new_roots)
  }

  Scene { region, roots, poles, background: :flat, rate: Complex(0.0, 0.0) }
}

test "each box holds what's reported, wherever the poles round a strip are" (
  seed: u64,
  pole_count: PoleCount,
) {
  var rng = random.new(seed)
  for _ in 0..3 {
    scene = draw_strip(edit rng, pole_count)
    tolerance = F64(10).pow(-0.5 - 10 * rng.float().powi(3))
    expect_found(z => scene.value(z), scene.region, scene.roots_inside(), tolerance)
  }
}

// A walk starts at a corner with a burst of speed, and turns the others with no step to go by.
test "poles just past a corner don't hide a zero" {
  turn = Complex.i().powi(each(0..4))
  offsets = [Complex(2e-4, 0.0), polar(2e-4, 0.7), polar(2e-4, -0.7)].first_items(each(1..=3))
  for n in 0..60 {
    root = Complex(1 - 1e-5, -1 + 4e-4 * F64(1.1).powi(n))
    roots = cancelling_roots(offsets).map(offset => (root + offset) * turn)
    poles = offsets.map(offset => (root + offset) * turn)
    expect zeros.count(z => product(roots, z) / product(poles, z), square(1.0))
      == roots.count(z => square(1.0).contains(z))
  }
}

test "max_step reveals a zero that a pole just outside hides" {
  root = Complex(0.3, 0.9999)
  pole = Complex(0.3, 1.0001)
  expect zeros.count(z => (z - root) / (z - pole), square(1.0), max_step: 1e-3) == 1
}

test "a step limit of the distance from a zero to its pole reveals a closer pair" {
  root = Complex(each(0.3, 0.999_99), 0.000_995)
  pole = root + Complex(0.0, 1e-5)
  strip = Rectangle { left: 0.0, right: 1.0, bottom: 0.0, top: 0.001 }
  expect_located(zeros.find(z => (z - root) / (z - pole), strip, 1e-9, 1e-5), [root], 1e-9)
}

// The poles are on a small circle just below the region, with their zeros `gap` further out. That
// cancels as much of their trace as can be.
fn expect_crowd_counted(edit rng: random.Rng, pole_count: Int, gap: F64, max_step: F64?) {
  center = Complex(rng.float(), -gap * (0.15 + 0.5 * rng.float()))
  angle = tau * rng.float()
  spokes = List.filled_by(pole_count, n => polar(gap, angle + tau * F64(n) / F64(pole_count)))
  roots = spokes.map(spoke => center + spoke * 1.1)
  poles = spokes.map(spoke => center + spoke * 0.1)
  region = Rectangle { left: 0.0, right: 1.0, bottom: 0.0, top: 0.1 + 0.9 * rng.float() }
  expect zeros.count(z => product(roots, z) / product(poles, z), region, max_step)
    == roots.count(root => region.contains(root))
}

test "a crowd of poles doesn't hide zeros that are further from it" (seed: u64) {
  var rng = random.new(seed)
  for (pole_count, gap) in [(4, 1 / 2000.0), (6, 1 / 500.0), (12, 1 / 100.0)] {
    expect_crowd_counted(edit rng, pole_count, gap, none)
  }
}

test "a step limit of the distance from a crowd of poles to its zeros reveals them" {
  var rng = random.new(1)
  for pole_count in [4, 6, 12] { expect_crowd_counted(edit rng, pole_count, 1e-4, 1e-4) }
}

test "a zero beside a pole is found with a loose tolerance" {
  tolerance = each(1e-4, 0.01, 0.5)
  root = Complex(0.3, 0.9999)
  pole = Complex(0.3, 1.0001)
  expect_found(z => (z - root) / (z - pole), square(1.0), [root], tolerance)
}

// With its denominator cleared, the function has the same zeros and no poles to hide them.
test "a delayed system with 0.3% damping has the zeros of its cleared form" (seed: u64) {
  var rng = random.new(seed)
  frequency = 1 + rng.float()
  gain = 0.06 * (rng.float() - 0.5)
  delay = 3 * rng.float()
  cleared = zeros.find(
    s => s * s + 0.006 * frequency * s + frequency * frequency + gain * (-s * delay).exp(),
    right_half(10.0),
    1e-11,
  )

  expect cleared.unresolved == []
  expect_found(
    s => 1 + gain * (-s * delay).exp() / (s * s + 0.006 * frequency * s + frequency * frequency),
    right_half(10.0),
    cleared.zeros.map(zero => zero.at),
    1e-9,
  )
}
