// What the tests share: regions, functions, a watch on their calls, and judges of what was found.

import zeros { Complex, Findings, Rectangle }

// The square about the origin that reaches this far along each axis.
pub fn square(reach: F64) -> Rectangle {
  Rectangle { left: -reach, right: reach, bottom: -reach, top: reach }
}

// The half of that square that's right of the imaginary axis, where a system's modes are unstable.
pub fn right_half(reach: F64) -> Rectangle { Rectangle { ..square(reach), left: 0.0 } }

pub fn is_on_boundary(region: Rectangle, z: Complex) -> Bool {
  region.contains(z)
    and (z.re == region.left or z.re == region.right or z.im == region.bottom or z.im == region.top)
}

// On so coarse a grid, roots often repeat, and often lie on a dividing line.
pub type GridLine = Int where -5 <= it <= 5

// The polynomial with these roots. As a product, it's accurate however near them z is.
pub fn product(roots: [Complex], z: Complex) -> Complex {
  var value = Complex(1.0, 0.0)
  for root in roots { value = value * (z - root) }
  value
}

// These zeros, and the conjugates of those that aren't real.
pub fn with_conjugates(roots: [Complex]) -> List<Complex> {
  roots.flat_map(root => if root.im == 0 { [root].list() } else { [root.conj(), root].list() })
}

// What a test's function fails with, to end the call that it was passed to.
pub data Stop {}

// Counts a function's calls, and expects each to be in the region. The call after `budget` fails,
// and has to be the last.
pub data Watch { region: Rectangle, budget: Int = Int.max_value(), calls: Int = 0 }

pub fn Watch.note(edit self, z: Complex) {
  expect @region.left <= z.re <= @region.right and @region.bottom <= z.im <= @region.top
  expect @calls <= @budget
  @calls += 1
  if @calls > @budget { fail Stop {} }
}

pub fn Watch.count(edit self, f: fn(Complex) -> Complex, max_step: F64? = none) -> Int {
  region = @region
  zeros.count(z => {
    @note(z)
    f(z)
  }, region, max_step)
}

pub fn Watch.find(
  edit self,
  f: fn(Complex) -> Complex,
  tolerance: F64,
  max_step: F64? = none,
  is_real: Bool = false,
) -> Findings {
  region = @region
  zeros.find(z => {
    @note(z)
    f(z)
  }, region, tolerance, max_step, is_real)
}

// Judges findings against the true zeros in the region, which are listed as often as they repeat.
// Each has to be in exactly one reported box, whose count is right, and the zeros have to be in
// order.
pub fn expect_accounted_for(found: Findings, roots: [Complex], tolerance: F64) {
  expect found.count == roots.size
  expect found.zeros.sum(zero => zero.multiplicity) + found.unresolved.sum(left => left.count)
    == roots.size

  for zero in found.zeros {
    inside = roots.filter(root => zero.box.contains(root))
    expect inside.size == zero.multiplicity
    expect inside.all(root => (root - zero.at).abs() <= tolerance)
  }

  for i in 1..found.zeros.size {
    (a, b) = (found.zeros[i - 1].at, found.zeros[i].at)
    expect a.re < b.re or (a.re == b.re and a.im < b.im)
  }

  for left in found.unresolved {
    expect roots.count(root => left.box.contains(root)) == left.count
  }

  boxes = found.zeros.map(zero => zero.box) + found.unresolved.map(left => left.box)
  expect roots.all(root => boxes.count(box => box.contains(root)) == 1)
}

pub fn expect_located(found: Findings, roots: [Complex], tolerance: F64) {
  expect found.unresolved == []
  expect_accounted_for(found, roots, tolerance)
}

// Judges a real function's findings as `expect_accounted_for` does. A zero that stands for a real
// one has to be exactly real, and any other has to come with its exact mirror image, if the region
// holds that.
pub fn expect_mirrored_or_unresolved(found: Findings, roots: [Complex], tolerance: F64) {
  expect_accounted_for(found, roots, tolerance)
  for zero in found.zeros {
    inside = roots.filter(root => zero.box.contains(root))
    if inside.any(root => zero.box.contains(root.conj())) {
      expect zero.at.im.bits() == 0
      continue
    }

    expect zero.at.im != 0
    if inside.any(root => roots.has(root.conj())) {
      expect found.zeros.any(other => {
        other.at.re.bits() == zero.at.re.bits()
          and other.at.im == -zero.at.im
          and other.multiplicity == zero.multiplicity
      })
    }
  }
}

pub fn expect_mirrored(found: Findings, roots: [Complex], tolerance: F64) {
  expect found.unresolved == []
  expect_mirrored_or_unresolved(found, roots, tolerance)
}

// Counting and locating both have to give just those of the roots that are in the region, without
// leaving it.
pub fn expect_found(
  f: fn(Complex) -> Complex,
  region: Rectangle,
  roots: [Complex],
  tolerance: F64,
  max_step: F64? = none,
  is_real: Bool = false,
) {
  inside = roots.filter(root => region.contains(root))
  var watch = Watch { region }
  expect watch.count(f, max_step) == inside.size
  found = watch.find(f, tolerance, max_step, is_real)
  if is_real {
    expect_mirrored(found, inside, tolerance)
  } else {
    expect_located(found, inside, tolerance)
  }
}

// Expects just these zeros of a real function, given to ten decimals and in order, with their
// multiplicities. Two that are listed as conjugates have to be exact ones.
pub fn expect_listed(found: Findings, listed: [(F64, F64, Int)]) {
  expect found.count == listed.sum(((_, _, multiplicity)) => multiplicity)
  expect found.unresolved == [] and found.zeros.size == listed.size
  for i, zero in found.zeros {
    (re, im, multiplicity) = listed[i]
    expect (zero.at.re - re).abs() <= 0.5e-10 and (zero.at.im - im).abs() <= 0.5e-10
    expect zero.multiplicity == multiplicity
    if im == 0 { expect zero.at.im.bits() == 0 }
    if im > 0 and listed.has((re, -im, multiplicity)) {
      expect found.zeros[i - 1].at == zero.at.conj()
    }
  }
}
