test "a step goes along the line, and the last two share what's left" {
  start = Complex(1.0, 5.0)
  end = Complex(1.0, -3.0)
  expect toward(start, end, 2.0) == Complex(1.0, 3.0)
  expect toward(start, end, 7.0) == Complex(1.0, 1.0)
  expect toward(start, end, 8.0) == end
}

test "there's no step that stands still, goes back or is NaN" {
  expect toward(Complex(1.0, 5.0), Complex(1.0, -3.0), each(0.0, 1e-20, -1.0, F64.nan())) is none
}

test "a walk toward NaN is refused" {
  var walk = Walk.start(z => z, Complex(1.0, 0.0), 1.0, Pace(1.0))
  expect walk.go_to(z => z, Complex(F64.nan(), 0.0)) fails :zero_or_jump(_)
}

// The value is 1 at every simple share of the line, so a walk that began with a long step would
// find it flat.
test "a walk counts turns that are in step with its line" {
  turns = each(8, 64, -1024)
  rate = Complex(0.0, tau * F64(turns))
  var walk = Walk.start(z => (rate * z).exp(), Complex(0.0, 0.0), 1.0, Pace(1.0))
  walk.go_to(z => (rate * z).exp(), Complex(1.0, 0.0))
  expect walk.turns() == turns
}
