const square = Rectangle { left: -1.0, right: 1.0, bottom: -1.0, top: 1.0 }
const tall = Rectangle { ..square, bottom: -4.0, top: 4.0 }

fn real_cut(box: Rectangle, share: F64, is_at_end: Bool = false) -> Cut? {
  choose_cut(box, share, true, is_at_end)
}

test "a box is cut across unless the function is real, and the box is lopsided or tall" {
  expect choose_cut(each(tall, Rectangle { ..square, top: 3.0 }), 0.5, false, false)
    is some(:across(_, _))
  expect real_cut(each(square, Rectangle { ..tall, bottom: 0.0 }), 0.5) is some(:across(_, _))
}

test "a real function's lopsided box is cut at the mirror image of its nearer side" {
  box = Rectangle { ..square, top: 3.0 }
  share = each(0.5, 0.1)
  expect real_cut(box, share) == Cut.at_mirror(square, Rectangle { ..box, bottom: 1.0 })
  expect real_cut(box.conj(), share)
    == Cut.at_mirror(Rectangle { ..box, bottom: -3.0, top: -1.0 }, square)
}

test "a thin strip isn't cut off at the region's side, and no other line divides a pair" {
  box = Rectangle { ..square, bottom: -0.1, top: 3.9 }
  expect real_cut(box, 0.5) is some(:at_mirror(_, _))
  expect real_cut(box, 0.5, is_at_end: true) is some(:across(low, _)) and low.is_lopsided()
  expect real_cut(box, each(0.01, 0.04), is_at_end: true) is none
}

test "a real function's tall symmetric box is cut in three, or along the axis" {
  expect real_cut(tall, each(0.25, 0.75))
    == Cut.in_three(Rectangle { ..tall, bottom: -2.0, top: 2.0 }, Rectangle { ..tall, bottom: 2.0 })
  expect real_cut(tall, 0.5) == Cut.along_axis(Rectangle { ..tall, bottom: 0.0 })
}

test "a box that reaches the region's side isn't cut along the axis" {
  expect real_cut(tall, 0.5, is_at_end: true) is none
}
