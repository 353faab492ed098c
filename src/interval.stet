// Ranges of a sweep's parameter.

import ./floats { widest_spacing }

// The values of a real parameter from `from` up to `to`.
pub data Interval { from: F64, to: F64 }

// This much of its length, which may itself be too long for a float.
internal fn Interval.share(self, share: F64) -> F64 {
  length = @to - @from
  if length.is_finite() { length * share } else { @to * share - @from * share }
}

// The spacing of the floats where it's widest, or up to twice that.
internal fn Interval.float_spacing(self) -> F64 { widest_spacing(@from, @to) }
