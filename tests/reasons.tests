// What a caller reads when the function has a pole in the region, or something can't be resolved.

import zeros { Complex, Interval, Span }
import ./helpers { square }
import ./sweep_helpers { Setup, counts, unit }

// The reason that each unresolved gap gives.
fn reasons(spans: [Span]) -> List<Text> {
  spans.filter_map(span => if span.kind is :unresolved(reason) { "{reason}" } else { none })
}

test "a pole that comes to light is reported" {
  found = zeros.find(z => (z - 0.5) * (z - 0.6) * (z - 0.7) / (z + 0.5), square(1.0), 1e-9)
  expect found.zeros == []
  expect found.unresolved is [left] and left.count == 2 and left.reason == :pole_inside
}

test "a real function's box that seems to hold a pole is left whole, and says so" {
  found = zeros.find(
    z => (z - 0.5) * (z - 0.6) * (z - 0.7) / (z + 0.5),
    square(1.0),
    1e-10,
    is_real: true,
  )

  expect found.count == 2 and found.zeros == []
  expect found.unresolved is [rest]
    and (rest.box, rest.count) == (square(1.0), 2)
    and "{rest.reason}" == "it seems to hold a pole"
}

test "a search that counts more poles than zeros fails, and says how many" {
  _ = zeros.find(z => 1 / (z * z + 0.25), square(1.0), 1e-10, is_real: true) catch problem {
    expect "{problem}" == "the function has at least 2 poles in the region"
    return
  }

  expect false
}

test "a sweep gives an unresolved gap until a pole has left, and says why" {
  spans = Setup(square(1.0), 0.0, 2.0).sweep((z, p) => 1 / (z - p))
  expect spans is [gap, stretch]
    and gap.from == 0
    and 1 <= gap.to <= 1 + 1e-8
    and stretch.kind == :stretch(0)
  expect reasons(spans) == ["the function has at least 1 pole in the region"]
}

test "a box says when the tolerance is too fine for the function" {
  expect zeros.find(z => z - Complex(0.3, 0.4), square(1.0), 1e-30).unresolved is [rest]
    and "{rest.reason}" == "the function is too inexact there for this tolerance"
}

test "a change that can't be pinned down says which tolerance is at fault" {
  expect Setup { ..unit, place_tolerance: 1e-20 }.sweep((z, p) => z - Complex(3 * p, 0.3))[1].kind
    == :unresolved(:place_not_pinned)
  expect unit.sweep((z, p) => if p < 0.3 { z } else { z - 5 })[1].kind
    == :unresolved(:place_not_pinned)

  // The floats here are 1e-7 apart, and the zero crosses between two of them.
  spans =
    Setup { ..unit, range: Interval { from: 1e9, to: 1e9 + 1 } }.sweep((z, p) => z - 3 * (p - 1e9))
  expect counts(spans) == [1, 0] and spans[1].kind == :unresolved(:value_not_pinned)
}

test "a gap says when its crossings can't be placed" {
  setup = Setup { ..Setup(square(1.0), 0.0, 1.0), place_tolerance: 1e-20 }
  spans = setup.sweep((z, p) => z - Complex(3 * p, 0.3))
  expect reasons(spans) == ["the count changes, but no crossings could be placed to account for it"]
}

test "a gap says when the parameter's floats are too coarse" {
  setup = Setup(square(1.0), 1e9, 1e9 + 1)
  expect reasons(setup.sweep((z, p) => z - 3 * (p - 1e9)))
    == ["the count changes, but the parameter's floats are too coarse there"]
}
