// Rectangles in the complex plane, with sides parallel to the axes.

import ./complex { Complex }
import ./floats { rank, spacing_at }

// The points whose real part is from `left` to `right`, and imaginary part from `bottom` to `top`.
pub data Rectangle { left: F64, right: F64, bottom: F64, top: F64 }

pub Rectangle is Shown {
  fn text(self) -> Text { "[{@left}, {@right}] x [{@bottom}, {@top}]i" }
}

pub fn Rectangle.width(self) -> F64 { @right - @left }

pub fn Rectangle.height(self) -> F64 { @top - @bottom }

pub fn Rectangle.center(self) -> Complex { Complex(@left + @width() / 2, @bottom + @height() / 2) }

// Whether it has an inside, and a finite width and height.
pub fn Rectangle.is_proper(self) -> Bool {
  @left < @right and @bottom < @top and @width().is_finite() and @height().is_finite()
}

// The boundary counts as part of the rectangle.
pub fn Rectangle.contains(self, z: Complex) -> Bool {
  claim result == @encloses(Rectangle { left: z.re, right: z.re, bottom: z.im, top: z.im })

  @left <= z.re <= @right and @bottom <= z.im <= @top
}

// The corners in counterclockwise order, from the bottom left.
pub fn Rectangle.corners(self) -> [Complex; 4] {
  [Complex(@left, @bottom), Complex(@right, @bottom), Complex(@right, @top), Complex(@left, @top)]
}

// The smallest rectangle that contains both points. For the ends of a side, it's that side.
internal fn Rectangle.between(a: Complex, b: Complex) -> Rectangle {
  Rectangle {
    left: min(a.re, b.re),
    right: max(a.re, b.re),
    bottom: min(a.im, b.im),
    top: max(a.im, b.im),
  }
}

internal fn Rectangle.longer_side(self) -> F64 { max(@width(), @height()) }

internal fn Rectangle.shorter_side(self) -> F64 { min(@width(), @height()) }

internal fn Rectangle.is_tall(self) -> Bool { @height() > @width() }

// The spacing of the floats where it's widest.
internal fn Rectangle.float_spacing(self) -> F64 {
  max(spacing_at(Complex(@left, @bottom)), spacing_at(Complex(@right, @top)))
}

// Where to try a cut, as shares of a side. They're uneven, so that evenly spaced zeros don't block
// them all.
internal const uneven_shares = [0.437, 0.581, 0.349, 0.683, 0.227, 0.797]

// Cuts across the longer side, this share of the way along it, and returns the left and right or
// the lower and upper parts. Returns none if rounding would leave one of them empty.
internal fn Rectangle.cut(self, share: F64) -> (Rectangle, Rectangle)? {
  claim if result is some((low, high)) { @is_tiled_by(low, high) }

  if @is_tall() {
    im = @bottom + @height() * share
    if not (@bottom < im < @top) { return none }
    (Rectangle { ..self, top: im }, Rectangle { ..self, bottom: im })
  } else {
    re = @left + @width() * share
    if not (@left < re < @right) { return none }
    (Rectangle { ..self, right: re }, Rectangle { ..self, left: re })
  }
}

// Whether these are the two sides of one line across this rectangle.
internal spec fn Rectangle.is_tiled_by(self, low: Rectangle, high: Rectangle) -> Bool {
  side_by_side = @left < low.right < @right
    and identical(low, Rectangle { ..self, right: low.right })
    and identical(high, Rectangle { ..self, left: low.right })
  stacked = @bottom < low.top < @top
    and identical(low, Rectangle { ..self, top: low.top })
    and identical(high, Rectangle { ..self, bottom: low.top })
  side_by_side or stacked
}

// Its mirror image in the real axis.
internal fn Rectangle.conj(self) -> Rectangle { Rectangle { ..self, bottom: -@top, top: -@bottom } }

// Whether the real axis runs through its inside.
internal fn Rectangle.spans_axis(self) -> Bool { @bottom < 0 < @top }

// Whether it's its own mirror image.
internal fn Rectangle.is_symmetric(self) -> Bool { @bottom == -@top }

// Whether it spans the real axis, and reaches further on one side of it.
internal fn Rectangle.is_lopsided(self) -> Bool { @spans_axis() and not @is_symmetric() }

// Cuts a lopsided rectangle into its symmetric part and its excess, and returns the lower first.
internal fn Rectangle.cut_at_mirror(self) -> (Rectangle, Rectangle) {
  proved require @is_lopsided()

  claim @is_tiled_by(result.0, result.1) and @keeps_pairs_in(result.0) and @keeps_pairs_in(result.1)

  im = if @top > -@bottom { -@bottom } else { -@top }
  (Rectangle { ..self, top: im }, Rectangle { ..self, bottom: im })
}

// Whether a symmetric rectangle is made up of these two and the upper one's mirror image.
internal spec fn Rectangle.is_folded_into(self, middle: Rectangle, upper: Rectangle) -> Bool {
  @is_symmetric()
    and 0 < upper.bottom < @top
    and identical(middle, Rectangle { ..self, bottom: -upper.bottom, top: upper.bottom })
    and identical(upper, Rectangle { ..self, bottom: upper.bottom })
}

// Whether a symmetric rectangle is made up of this one and its mirror image.
internal spec fn Rectangle.is_halved_into(self, upper: Rectangle) -> Bool {
  @is_symmetric() and 0 < @top and identical(upper, Rectangle { ..self, bottom: 0.0 })
}

// Whether a part holds the mirror image of each of its points, wherever this rectangle does.
internal spec fn Rectangle.keeps_pairs_in(self, part: Rectangle) -> Bool {
  part.is_symmetric()
    or @has_in_excess(part)
    or (part.spans_axis() and part.bottom == @bottom and part.top >= -@bottom)
    or (part.spans_axis() and part.top == @top and part.bottom <= -@top)
}

// Whether a part is on one side of the real axis, with its mirror image beyond this rectangle.
spec fn Rectangle.has_in_excess(self, part: Rectangle) -> Bool {
  (part.bottom >= 0 and part.bottom >= -@bottom) or (part.top <= 0 and part.top <= -@top)
}

// Whether every point of the rectangle is within `distance` of z.
internal fn Rectangle.is_within(self, distance: F64, z: Complex) -> Bool {
  heights = [z.im - @bottom, @top - z.im]
  [@left, @right].all(re => heights.all(height => (re - z.re).hypot(height) <= distance))
}

// The point of the rectangle that's nearest to z. It's in the rectangle even if z is NaN, which
// `clamp` would let through.
internal fn Rectangle.nearest(self, z: Complex) -> Complex {
  claim if @left <= @right and @bottom <= @top { @contains(result) }
  claim if @contains(z) { result == z }

  Complex(
    z.re.max_ignoring_nan(@left).min_ignoring_nan(@right),
    z.im.max_ignoring_nan(@bottom).min_ignoring_nan(@top),
  )
}

// The part of the rectangle that's at most `reach` from z along each axis.
internal fn Rectangle.around(self, z: Complex, reach: F64) -> Rectangle {
  claim if @has_area() and result.has_area() { @encloses(result) }
  claim if @is_symmetric() and z.im == 0 and result.has_area() { result.is_symmetric() }

  low = @nearest(z - Complex(reach, reach))
  high = @nearest(z + Complex(reach, reach))
  Rectangle { left: low.re, right: high.re, bottom: low.im, top: high.im }
}

// The floats divide the plane into a grid, and this is how many of its cells the rectangle covers.
internal spec fn Rectangle.cells(self) -> Int {
  (rank(@right) - rank(@left)) * (rank(@top) - rank(@bottom))
}

internal proof fn has_a_cell(box: Rectangle) {
  require box.has_area()
  claim box.cells() >= 1
}

internal proof fn tiles_share_cells(box: Rectangle, low: Rectangle, high: Rectangle) {
  require box.has_area(), box.is_tiled_by(low, high)
  claim low.cells() + high.cells() == box.cells()
}

internal proof fn fold_leaves_cells(box: Rectangle, middle: Rectangle, upper: Rectangle) {
  require box.has_area(), box.is_folded_into(middle, upper)
  claim middle.cells() >= 0 and middle.cells() + upper.cells() < box.cells()

  // The three parts share the box's cells. The lower one is left out, and it has at least one.
  lower = Rectangle { ..box, top: middle.bottom }
  rest = Rectangle { ..box, bottom: middle.bottom }
  tiles_share_cells(box, lower, rest)
  tiles_share_cells(rest, middle, upper)
  has_a_cell(lower)
  has_a_cell(middle)
}

internal proof fn half_leaves_cells(box: Rectangle, upper: Rectangle) {
  require box.has_area(), box.is_halved_into(upper)
  claim upper.cells() < box.cells()
}

internal spec fn Rectangle.has_area(self) -> Bool { @left < @right and @bottom < @top }

internal spec fn Rectangle.encloses(self, inner: Rectangle) -> Bool {
  @left <= inner.left and inner.right <= @right and @bottom <= inner.bottom and inner.top <= @top
}

pub spec fn Rectangle.has_on_boundary(self, z: Complex) -> Bool {
  @contains(z) and not @surrounds(z)
}

// Whether z is inside the rectangle, and not on its boundary.
internal spec fn Rectangle.surrounds(self, z: Complex) -> Bool {
  @left < z.re < @right and @bottom < z.im < @top
}
