import ./piece { corner_share }

const square = Rectangle { left: -1.0, right: 1.0, bottom: -1.0, top: 1.0 }

// Locates the crossings of the square in a narrow gap round 1.
fn locate(f: fn(Complex, F64) -> Complex, change: Int, tolerance: F64 = 1e-6) -> List<Crossing>? {
  gap = Interval { from: 1 - 1e-9, to: 1 + 2e-9 }
  locate_crossings(f, square, gap, change, tolerance, Pace.of_region(square, none))
}

fn expect_near(found: List<Crossing>?, places: [(Complex, Int)]) {
  expect found is some(crossings)
    and crossings.map(each => each.change) == places.map(place => place.1)
    and places.all(((at, _)) => crossings.any(each => (each.at - at).abs() <= 1e-6))
}

test "a zero is placed on any side, with its multiplicity and its direction" {
  at = Complex(1.0, each(0.0, 0.3, 1 - 1e-7, -1 + 1e-6)) * Complex.i().powi(each(0..4))
  times = each(1, 3)
  expect_near(locate((z, p) => (z - at * p).powi(times), -times), [(at, -times)])
  expect_near(locate((z, p) => (z - at / p).powi(times), times), [(at, times)])
}

test "a corner is one place" {
  at = square.corners()[each(0..4)]
  expect locate((z, p) => (z - at * p).powi(2), -2) == [Crossing { at, change: -2 }]
}

test "a cut that runs into a crossing is moved" {
  at = Complex(-1 + corner_share * 1e-6, -1.0)
  expect_near(locate((z, p) => z - at + Complex(0.0, p - 1), -1), [(at, -1)])
}

test "crossings that cancel on one side are all found" {
  expect_near(locate((z, p) => ((z + 1 / p).powi(2) + 0.25) * (z + p), 1), [
    (Complex(-1.0, -0.5), 1),
    (Complex(-1.0, 0.0), -1),
    (Complex(-1.0, 0.5), 1),
  ])
}

test "crossings that face each other are listed from the bottom up" {
  re = each(0.0, 0.3, -0.71)
  expect locate((z, p) => (z - re).powi(2) + p, -2) is some([low, high])
    and (low.at.im, high.at.im) == (-1.0, 1.0)
}

test "a function that spins as the parameter changes has no more crossings" {
  at = Complex(1.0, 0.3)
  found = locate((z, p) => (z - at * p) * (Complex.i() * (z + 5) * (3e9 * (p - 1))).exp(), -1)
  expect_near(found, [(at, -1)])
}

test "nothing is placed if the change is wrong, the tolerance too fine or the function jumps" {
  at = Complex(1.0, 0.3)
  expect locate((z, p) => z - at * p, 1) is none
  expect locate((z, p) => z - at * p, -1, 1e-20) is none
  expect locate((z, p) => if p < 1 { z - at * 0.9 } else { z - at * 1.1 }, -1) is none
}

// The 0 / 0 is in the middle of the left side, so the boundary is tallied in quarters.
test "quarters find a corner's crossing, and those that cancel or face each other" {
  corner = square.corners()[each(0..4)]
  found = locate((z, p) => (z - corner * p).powi(2) * (z + 1) / (z + 1), -2)
  expect found == [Crossing { at: corner, change: -2 }]

  (near, far) = (Complex(1.0, -0.6), Complex(1.0, -0.5))
  found_both = locate((z, p) => (z - near * p) * (z - far / p) * (z + 1) / (z + 1), 0)
  expect_near(found_both, [(near, -1), (far, 1)])

  expect locate((z, p) => ((z - 0.3).powi(2) + p) * (z + 1) / (z + 1), -2) is some([low, high])
    and (low.at.im, high.at.im) == (-1.0, 1.0)
}
