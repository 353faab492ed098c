// Complex numbers, with the elementary functions that a caller's function is usually made of.

pub data Complex { re: F64, im: F64 }

// This gives `+`, `-`, `*` and `/`, between two complex numbers or with a float on either side.
pub Complex is vector (re as real)

pub Complex is Shown {
  fn text(self) -> Text { "{@re} {if @im < 0 { "-" } else { "+" }} {@im.abs()}i" }
}

pub fn Complex.new(re: F64, im: F64) -> Complex { Complex { re, im } }

pub fn Complex.i() -> Complex { Complex(0.0, 1.0) }

pub fn Complex.times(self, other: Complex) -> Complex {
  Complex(@re * other.re - @im * other.im, @re * other.im + @im * other.re)
}

// Smith's method, which never squares the divisor, so that very large and small ones work.
pub fn Complex.over(self, other: Complex) -> Complex {
  scale = safe_scale(max(@larger_part(), other.larger_part()))
  (a, b) = (self * scale, other * scale)
  if b.re.abs() >= b.im.abs() {
    ratio = b.im / b.re
    Complex(a.re + a.im * ratio, a.im - a.re * ratio) / (b.re + b.im * ratio)
  } else {
    ratio = b.re / b.im
    Complex(a.re * ratio + a.im, a.im * ratio - a.re) / (b.re * ratio + b.im)
  }
}

// A power of four that takes numbers of this size away from the ends of the floats, where a sum
// would overflow or a product would lose digits.
fn safe_scale(size: F64) -> F64 {
  if size < 1 { large_power_of_four } else if size > F64.max_value() / 4 { 0.25 } else { 1.0 }
}

const large_power_of_four = F64(4).powi(53)

fn Complex.larger_part(self) -> F64 { max(@re.abs(), @im.abs()) }

pub fn Complex.conj(self) -> Complex { Complex(@re, -@im) }

// The principal square root, which is cut along the negative real axis.
pub fn Complex.sqrt(self) -> Complex {
  if @is_zero() { return Complex(0.0, @im) }
  scale = safe_scale(@larger_part())
  scaled = self * scale
  larger = (scaled.re.abs() / 2 + scaled.abs() / 2).sqrt() / scale.sqrt()
  smaller = @im.abs() / (2 * larger)
  if @re >= 0 {
    Complex(larger, smaller.copysign(@im))
  } else {
    Complex(smaller, larger.copysign(@im))
  }
}

pub fn Complex.is_zero(self) -> Bool { @re == 0 and @im == 0 }

pub fn Complex.is_finite(self) -> Bool { @re.is_finite() and @im.is_finite() }

pub fn Complex.abs(self) -> F64 { @re.hypot(@im) }

// The angle from the positive real axis, from -pi to pi.
pub fn Complex.arg(self) -> F64 { @im.atan2(@re) }

pub fn Complex.exp(self) -> Complex { Complex(@im.cos(), @im.sin()) * @re.exp() }

// The principal logarithm, which is cut along the negative real axis. It's finite for every finite
// number but zero, even one whose `abs` overflows.
pub fn Complex.ln(self) -> Complex {
  size = @abs()
  Complex(if size.is_finite() { size.ln() } else { (self / 2).abs().ln() + F64(2).ln() }, @arg())
}

pub fn Complex.sin(self) -> Complex { Complex(@re.sin() * @im.cosh(), @re.cos() * @im.sinh()) }

pub fn Complex.cos(self) -> Complex { Complex(@re.cos() * @im.cosh(), -@re.sin() * @im.sinh()) }

pub fn Complex.sinh(self) -> Complex { Complex(@re.sinh() * @im.cos(), @re.cosh() * @im.sin()) }

pub fn Complex.cosh(self) -> Complex { Complex(@re.cosh() * @im.cos(), @re.sinh() * @im.sin()) }

pub fn Complex.powi(self, exponent: Int) -> Complex {
  var power = Complex(1.0, 0.0), square = if exponent < 0 { 1 / self } else { self }
  var rest = exponent
  while rest != 0 {
    decreases max(rest, -rest)

    if rest % 2 != 0 { power = power * square }
    square = square * square
    rest /= 2
  }

  power
}
