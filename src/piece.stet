// Pieces of a region's boundary: two ways to divide all of it, and how to cut a piece in two.

import ./complex { Complex }
import ./floats { floats_between }
import ./rectangle { Rectangle }

// The ring's piece round a corner reaches this share of the tolerance along each side. That's short
// enough never to need cutting, and uneven so that its ends seldom land on a crossing.
pub const corner_share = 0.437

// A piece of the boundary, which runs counterclockwise. It may turn a corner at `middle`.
pub data Piece { from: Complex, middle: Complex, to: Complex }

// How many pieces it would lead to, itself included, if it were cut down to single floats.
pub spec fn Piece.most_pieces(self) -> Int { max(2 * floats_between(@from, @to) - 1, 1) }

// The whole boundary, as a tiny piece round each corner and a straight one along each side. That
// way no cut is at a corner, where it would split a crossing or run into it.
pub fn ring(region: Rectangle, tolerance: F64) -> [Piece; 8] {
  across = corner_share * min(tolerance, region.width() / 2)
  up = corner_share * min(tolerance, region.height() / 2)
  [a, b, c, d] = region.corners()
  at_a = Piece { from: Complex(a.re, a.im + up), middle: a, to: Complex(a.re + across, a.im) }
  at_b = Piece { from: Complex(b.re - across, b.im), middle: b, to: Complex(b.re, b.im + up) }
  at_c = Piece { from: Complex(c.re, c.im - up), middle: c, to: Complex(c.re - across, c.im) }
  at_d = Piece { from: Complex(d.re + across, d.im), middle: d, to: Complex(d.re, d.im - up) }
  [
    at_a,
    Piece.straight(at_a.to, at_b.from),
    at_b,
    Piece.straight(at_b.to, at_c.from),
    at_c,
    Piece.straight(at_c.to, at_d.from),
    at_d,
    Piece.straight(at_d.to, at_a.from),
  ]
}

// The whole boundary, as a piece round each corner that reaches to a cut in each side.
pub fn quarters(region: Rectangle, share: F64) -> [Piece; 4] {
  re = region.left + region.width() * share
  im = region.bottom + region.height() * share
  [a, b, c, d] = region.corners()
  [
    Piece { from: Complex(a.re, im), middle: a, to: Complex(re, a.im) },
    Piece { from: Complex(re, b.im), middle: b, to: Complex(b.re, im) },
    Piece { from: Complex(c.re, im), middle: c, to: Complex(re, c.im) },
    Piece { from: Complex(re, d.im), middle: d, to: Complex(d.re, im) },
  ]
}

fn Piece.straight(from: Complex, to: Complex) -> Piece {
  Piece { from, middle: Rectangle.between(from, to).center(), to }
}

// Cuts a piece in two, across its longer leg if it turns a corner.
pub fn Piece.cut(self, share: F64) -> (Piece, Piece)? {
  claim if result is some((first, second)) {
    first.most_pieces() + second.most_pieces() < @most_pieces()
  }

  if @from.re == @to.re or @from.im == @to.im {
    at = try cut_point(@from, @to, share)
    return (Piece.straight(@from, at), Piece.straight(at, @to))
  }

  // It always is, but the proof that the cuts come to an end needs to know.
  if not Rectangle.between(@from, @to).contains(@middle) { return none }

  if (@middle - @from).abs() >= (@to - @middle).abs() {
    at = try cut_point(@from, @middle, share)
    (Piece.straight(@from, at), Piece { ..self, from: at })
  } else {
    at = try cut_point(@middle, @to, share)
    (Piece { ..self, to: at }, Piece.straight(at, @to))
  }
}

// Where to cut a straight line. Opposite sides are cut at the same places, though they run opposite
// ways, so that crossings which face each other are listed in their true order.
fn cut_point(from: Complex, to: Complex, share: F64) -> Complex? {
  (low, _) = try Rectangle.between(from, to).cut(share)
  Complex(low.right, low.top)
}

// Whether it's in the region, with its middle on the boundary. This is checked before each walk,
// since the prover can't follow the arithmetic that places a piece.
pub fn Piece.is_on(self, region: Rectangle) -> Bool {
  Complex { re, im } = @middle
  region.contains(@from)
    and region.contains(@middle)
    and region.contains(@to)
    and (re == region.left or re == region.right or im == region.bottom or im == region.top)
}

// Whether all of it is within `distance` of its middle.
pub fn Piece.is_within(self, distance: F64) -> Bool {
  (@from - @middle).abs() <= distance and (@to - @middle).abs() <= distance
}
