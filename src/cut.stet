// Chooses how to cut a box. This is only geometry, and never calls the function.
//
// A real function's zeros mirror each other in the real axis. So its boxes on the axis are cut in
// ways that never put a zero in one part and its conjugate in another, except as mirror images.

import ./complex { Complex }
import ./rectangle { Rectangle }
import ./walk { steps_per_line }

pub type Cut =
  // Across the longer side, into the left and right or the lower and upper parts.
  | across(Rectangle, Rectangle)
  // At the mirror image of a lopsided box's nearer side, into the lower and upper parts.
  | at_mirror(Rectangle, Rectangle)
  // Along a line and its mirror image. These are the middle and upper parts of a symmetric box.
  | in_three(Rectangle, Rectangle)
  // Along the real axis. This is the upper half of a symmetric box.
  | along_axis(Rectangle)

// The cut whose line is this share of the way along the box's longer side, or none if it can't go
// there. `is_at_end` says that the box reaches the region's left or right side.
pub fn choose_cut(box: Rectangle, share: F64, is_real: Bool, is_at_end: Bool) -> Cut? {
  claim if result is some(cut) { cut.divides(box, is_real) }

  if is_real and box.is_lopsided() { return cut_lopsided(box, share, is_at_end) }
  if is_real and box.spans_axis() and box.is_tall() { return fold(box, share, is_at_end) }
  (low, high) = try box.cut(share)
  :across(low, high)
}

// Whether its parts cover the box exactly, and keep a real function's pairs together.
pub spec fn Cut.divides(self, box: Rectangle, is_real: Bool) -> Bool {
  match self {
    :across(low, high) | :at_mirror(low, high) => box.is_tiled_by(low, high)
      and if is_real and box.spans_axis() { box.keeps_pairs_in(low) and box.keeps_pairs_in(high) }
    :in_three(middle, upper) => is_real and box.is_folded_into(middle, upper)
    :along_axis(upper) => is_real and box.is_halved_into(upper)
  }
}

// The ends of its line, if another share would move that. A cut at the mirror has only one place.
// But it's the mirror image of a side, and so is as clear of the zeros as that is.
pub fn Cut.movable_line(self) -> (Complex, Complex)? {
  match self {
    :across(low, high) => (Complex(high.left, high.bottom), Complex(low.right, low.top))
    :in_three(_, upper) | :along_axis(upper) =>
      (Complex(upper.left, upper.bottom), Complex(upper.right, upper.bottom))
    :at_mirror(_, _) => none
  }
}

// A cut at the mirror leaves a symmetric part, but that may be just a thin strip along the axis.
// The strip's ends would be sampled far more closely than the region's sides were, and could lie in
// the blur round a 0 / 0. So a box that reaches such a side is cut across, and stays lopsided.
fn cut_lopsided(box: Rectangle, share: F64, is_at_end: Bool) -> Cut? {
  proved require box.is_lopsided()

  strip_height = 2 * min(box.top, -box.bottom)
  if not (is_at_end and strip_height < box.shorter_side() / steps_per_line) {
    (low, high) = box.cut_at_mirror()
    return :at_mirror(low, high)
  }

  // The line mustn't pass between a point and its mirror image.
  (low, high) = try box.cut(share)
  if box.is_tall() and box.bottom <= -low.top <= box.top { return none }
  :across(low, high)
}

// Cuts a tall symmetric box along a line and its mirror image, which may both be the axis.
fn fold(box: Rectangle, share: F64, is_at_end: Bool) -> Cut? {
  im = (box.bottom + box.height() * share).abs()
  if not (im < box.top) { return none }
  upper = Rectangle { ..box, bottom: im }
  if im > 0 {
    return :in_three(Rectangle { ..box, bottom: -im, top: im }, upper)
  }

  // Poles just outside the region can hide two real zeros from a walk along the axis. They'd pass
  // for a pair, and the counts would still add up.
  if is_at_end { none } else { :along_axis(upper) }
}
