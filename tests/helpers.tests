import zeros { Complex, Rectangle }

// The square about the origin that reaches this far along each axis.
pub fn square(reach: F64) -> Rectangle {
  Rectangle { left: -reach, right: reach, bottom: -reach, top: reach }
}

// The polynomial with these roots. As a product, it's accurate however near them z is.
pub fn product(roots: [Complex], z: Complex) -> Complex {
  var value = Complex(1.0, 0.0)
  for root in roots { value = value * (z - root) }
  value
}
