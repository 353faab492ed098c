const box = Rectangle { left: -1.0, right: 2.0, bottom: -1.0, top: 1.0 }
const any_step = Pace(F64.infinity())

test "a real function's symmetric box is counted from its upper half" {
  power = each(0, 1, 2, 5, -1)
  counted = survey(z => {
    expect z.im >= 0
    (z - 0.5).powi(power) * (z * z + 0.25)
  }, box, any_step, may_halve: true)

  expect counted.count == power + 2
  expect counted.centroid.im == 0
  expect (counted.centroid.re - 0.5 * F64(power) / F64(power + 2)).abs() < 0.02
}

test "a symmetric box is walked all round if the function is 0 / 0 where a side meets the axis" {
  end = each(box.left, box.right)
  expect survey(z => z * (z - end).sin() / (z - end), box, any_step, may_halve: true).count == 1
}

// Within 1e-16 of the origin, rounding takes this function smoothly from 0.95 to -0.05.
test "a symmetric box is walked all round if rounding error would lead half a walk astray" {
  beside = each(Rectangle { ..box, left: 4e-17 }, Rectangle { ..box, right: -4e-17 })
  expect survey(z => (z.exp() - 1) / z - 0.05, beside, any_step, may_halve: true).count == 0
}
