const square = Rectangle { left: -1.0, right: 1.0, bottom: -1.0, top: 1.0 }
const any_step = Pace(F64.infinity())

fn split_square(f: fn(Complex) -> Complex) -> Split {
  split(f, survey(f, square, any_step), any_step)
}

test "a box is halved when its middle is clear" {
  expect split_square(z => (z + 0.5) * (z - 0.5).powi(2)) is :parts(low, high)
    and low.box == Rectangle { ..square, right: 0.0 }
    and high.box == Rectangle { ..square, left: 0.0 }
    and (low.count, high.count) == (1, 2)
}

test "a box is cut across its longer side" {
  wide = Rectangle { ..square, right: 1.5 }
  tall = Rectangle { ..square, top: 1.5 }
  expect wide.cut(0.5) == (Rectangle { ..wide, right: 0.25 }, Rectangle { ..wide, left: 0.25 })
  expect tall.cut(0.5) == (Rectangle { ..tall, top: 0.25 }, Rectangle { ..tall, bottom: 0.25 })
}

test "a line on or near a zero is moved" {
  root = Complex(each(0.0, 1e-12, -1e-6, 1e-3), 0.3)
  times = each(1, 2)
  expect split_square(z => (z - root).powi(times)) is :parts(low, high)
    and (low.box.right - root.re).abs() > 0.1
    and (low.count, high.count) == (0, times)
}

test "a line through a point where the function is NaN is moved" {
  expect split_square(z => if z.re == 0 and z.im.abs() < 0.5 { z * F64.nan() } else { z - 0.5 })
      is :parts(low, _)
    and low.box.right != 0
}

// The line's foot is visited to check the line, and then to count each part. Once, it gives NaN.
test "a line is moved at whatever stage it can't be followed" {
  bad_visit = each(1, 2, 3)
  var visits = 0
  halves = split(
    z => {
      if z != Complex(0.0, -1.0) { return z - 0.5 }
      visits += 1
      if visits == bad_visit { z * F64.nan() } else { z - 0.5 }
    },
    survey(z => z - 0.5, square, any_step),
    any_step,
  )

  expect halves is :parts(low, high) and low.box.right != 0 and (low.count, high.count) == (0, 1)
}

test "a line is tried in seven places" {
  var lines = Set<Int>()
  expect split_square(z => {
    if z.re.abs() == 1 or z.im.abs() == 1 { return z }
    lines.add(Int(z.re * 1000))
    z * F64.nan()
  }) == :refused(:no_clear_line)

  expect lines.size == 7 and lines.keys().first() == 0
}

test "the parts are counted within the step limit" {
  pace = Pace(0.001)
  parent = survey(z => z - 0.5, square, pace)
  expect split(z => z - 0.5, parent, pace) is :parts(low, high)
    and low.mean_step <= 0.001
    and high.mean_step <= 0.001
}

test "a split is refused when zeros block every line" {
  expect split_square(z => {
    var value = Complex(1.0, 0.0)
    for share in line_shares { value = value * (z - (2 * share - 1)) }
    value
  }) == :refused(:no_clear_line)
}

test "a split is refused when the parts don't add up to the parent" {
  parent = Survey { ..survey(z => z * z - 0.3, square, any_step), count: each(1, 3) }

  expect split(z => z * z - 0.3, parent, any_step) == :refused(:counts_disagree)
}

test "a split is refused when it shows a pole" {
  pole = each(-0.5, 0.5)
  expect split_square(z => (z + pole).powi(3) / (z - pole)) == :refused(:pole_inside)
}

test "a box with no float across it can't be cut" {
  next = F64(1).nextafter(2.0)
  expect Rectangle { left: 1.0, right: next, bottom: 1.0, top: next }.cut(0.5) is none
  expect Rectangle { left: 0.0, right: 1e-20, bottom: 1.0, top: next }.cut(0.5) is none
}

test "a real function's tall box is folded, if the upper part counted twice makes up the count" {
  tall = Rectangle { ..square, bottom: -4.0, top: 4.0 }
  parent = survey(z => z * (z * z + 9), tall, any_step)
  expect split(z => z * (z * z + 9), parent, any_step, is_real: true) is :folded(middle, upper)
    and middle.box == Rectangle { ..tall, bottom: -upper.box.bottom, top: upper.box.bottom }
    and upper.box == Rectangle { ..tall, bottom: middle.box.top }
    and (middle.count, upper.count) == (1, 1)

  miscounted = Survey { ..parent, count: each(2, 4) }
  expect split(z => z * (z * z + 9), miscounted, any_step, is_real: true)
    == :refused(:counts_disagree)
}

test "a tall symmetric box is halved along the axis itself, unless a zero is on or near that" {
  tall = Rectangle { ..square, bottom: -4.0, top: 4.0 }
  (height, is_clear_of_axis) = each((1.0, true), (1e-3, false), (0.0, false))
  parent = survey(z => z * z + height * height, tall, any_step)
  parts = split(z => z * z + height * height, parent, any_step, is_real: true)
  if is_clear_of_axis {
    expect parts is :halved(upper) and upper.box.bottom == 0 and upper.count == 1
  } else {
    expect parts is :folded(middle, upper)
      and upper.box.bottom > 0
      and (middle.count, upper.count) == (2, 0)
  }
}

// Within 1e-16 of the origin, rounding takes the second factor smoothly from 0.95 to -0.05.
test "a real function's line is moved if rounding spoils the point where it meets the axis" {
  strip = Rectangle { left: -0.999_999_999_999_999_9, right: 1.0, bottom: -1e-12, top: 1e-12 }
  parent = survey(z => (z * z - 0.25) * ((z.exp() - 1) / z - 0.05), strip, any_step)
  expect split(z => (z * z - 0.25) * ((z.exp() - 1) / z - 0.05), parent, any_step, is_real: true)
      is :parts(low, high)
    and low.box.right.abs() > 0.1
    and (low.count, high.count) == (1, 1)
}

// Rounding gives this function a zero at 5e-9, which only half a walk comes near enough to see.
test "a real function's parts are walked all round if their halves don't add up" {
  box = Rectangle { left: 1e-9, right: 1.0, bottom: -1e-4, top: 1e-4 }
  parent = survey(z => (z - 0.8) * (0.3 - 0.1 - 0.2 + z * z) / (z * z), box, any_step)
  halves =
    split(z => (z - 0.8) * (0.3 - 0.1 - 0.2 + z * z) / (z * z), parent, any_step, is_real: true)
  expect halves is :parts(low, high) and (low.count, high.count) == (0, 1)
}

// Every line leaves the right side as it was, and even steps along that land on its middle.
test "a part that can't be followed is tried again in other steps" {
  parent = survey(z => z + 18, Rectangle { ..square, left: -19.0 }, any_step)
  expect split(z => (z + 18) * (z - 1) / (z - 1), parent, any_step) is :parts(low, high)
    and (low.count, high.count) == (1, 0)
}
