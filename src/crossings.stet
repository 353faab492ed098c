// Finds where zeros cross a region's boundary, as a parameter goes from one value to another.
//
// Follow the function along a piece of the boundary at the later value, back through the parameter,
// along the piece again at the earlier value, and on through the parameter to the start. Its value
// circles the origin once for each zero that enters through that piece, and once backward for each
// that leaves. So the boundary can be divided much as a box is.

import ./complex { Complex }
import ./findings { may_precede }
import ./interval { Interval }
import ./pace { Pace }
import ./piece { Piece, quarters, ring }
import ./problem { Problem }
import ./rectangle { Rectangle, uneven_shares }
import ./walk { Turns, Walk, log_change, whole_turns }

// Zeros cross the boundary near `at`, as the parameter rises. `change` is how many, and is negative
// if they leave.
pub data Crossing { at: Complex, change: Int }

// Each is on the boundary and changes the count, and they go by real part and then imaginary part.
pub spec fn are_well_listed(crossings: [Crossing], region: Rectangle) -> Bool {
  (every each in crossings { each.change != 0 and region.has_on_boundary(each.at) })
    and (every i in 1..crossings.size { may_precede(crossings[i - 1].at, crossings[i].at) })
}

// Where to try cutting the sides into quarters. The first of the uneven shares is left out, because
// the ring's sides are first cut there, and quarters are only tried once the ring has failed.
const quarter_shares = uneven_shares[1..]

// Near a crossing, the ratio of the function's later value to its earlier one makes a whole turn. A
// piece is calm if the logarithm of that ratio changes by less than this along it.
const calm_limit = 1.0

// `change` is the zeros that enter through the piece, less those that leave. If that's 0 and the
// piece isn't calm, they may have canceled.
data Tally { piece: Piece, change: Turns, is_calm: Bool }

// Returns crossings that add up to `change`, which is the region's count at the end of the gap less
// that at its start. Returns none if they can't all be placed to within the tolerance.
pub fn locate_crossings<E>(
  f: fn(Complex, F64) -> Complex fails E,
  region: Rectangle,
  gap: Interval,
  change: Int,
  tolerance: F64,
  pace: Pace,
) -> List<Crossing>? fails E {
  claim if succeeds and result is some(found) {
    found.sum(each => each.change) == change and are_well_listed(found, region)
  }

  // The ring samples the middle of each side, and closely round each corner, where a count may pass
  // over a 0 / 0. Quarters are walked much as a count is, and their cuts can be moved.
  if tally_all(f, region, ring(region, tolerance), gap, change, pace) is some(tallies)
      and narrow_down(f, region, tallies, gap, tolerance, pace) is some(crossings) {
    return crossings
  }

  for share in quarter_shares {
    // Only other quarters can move a cut that's in the way here.
    tallies = tally_all(f, region, quarters(region, share), gap, change, pace) else continue

    // But narrowing moves its own cuts. If it still fails, the tolerance is usually too fine, and
    // other quarters would go the whole way down just to fail again.
    return narrow_down(f, region, tallies, gap, tolerance, pace)
  }

  none
}

// Divides pieces of the boundary until each crossing is in one that's small enough.
fn narrow_down<E>(
  f: fn(Complex, F64) -> Complex fails E,
  region: Rectangle,
  tallies: [Tally],
  gap: Interval,
  tolerance: F64,
  pace: Pace,
) -> List<Crossing>? fails E {
  proved require every each in tallies { region.has_on_boundary(each.piece.middle) }

  spec change = tallies.sum(each => each.change)

  claim if succeeds and result is some(found) {
    found.sum(each => each.change) == change and are_well_listed(found, region)
  }

  var crossings = List<Crossing>()
  var pending = copy tallies
  while pending.pop() is some(next) {
    invariant crossings.sum(each => each.change) + pending.sum(each => each.change) == change
    invariant every each in crossings { each.change != 0 and region.has_on_boundary(each.at) }
    invariant every each in pending { region.has_on_boundary(each.piece.middle) }
    decreases pending.sum(each => each.piece.most_pieces())

    if next.change == 0 and next.is_calm { continue }

    if next.piece.is_within(tolerance) {
      if next.change != 0 {
        crossings.push(Crossing { at: next.piece.middle, change: next.change })
      }

      continue
    }

    (first, second) = try tally_parts(f, region, gap, next, pace)
    pending.push(first)
    pending.push(second)
  }

  crossings.sort_by(crossing => (crossing.at.re, crossing.at.im))
  crossings
}

// Tallies the pieces of the whole boundary. Returns none if one can't be followed, as when a cut is
// too near a crossing, or if they don't add up to `change`.
fn tally_all<E>(
  f: fn(Complex, F64) -> Complex fails E,
  region: Rectangle,
  pieces: [Piece],
  gap: Interval,
  change: Int,
  pace: Pace,
) -> List<Tally>? fails E {
  require pieces.size <= 8  // So their total can't overflow.

  claim if succeeds and result is some(tallies) {
    tallies.sum(each => each.change) == change
      and every each in tallies { region.has_on_boundary(each.piece.middle) }
  }

  var tallies = List<Tally>(), total = 0
  for piece in pieces {
    invariant total == tallies.sum(each => each.change)
    invariant every each in tallies { region.has_on_boundary(each.piece.middle) }

    next = try tally(f, region, piece, gap, pace)
    total += next.change
    tallies.push(next)
  }

  if total == change { tallies } else { none }
}

// Tallies a piece's two parts, and moves the cut between them if one can't be followed, or if they
// don't add up to the piece's change.
fn tally_parts<E>(
  f: fn(Complex, F64) -> Complex fails E,
  region: Rectangle,
  gap: Interval,
  parent: Tally,
  pace: Pace,
) -> (Tally, Tally)? fails E {
  claim if succeeds and result is some((first, second)) {
    first.change + second.change == parent.change
      and region.has_on_boundary(first.piece.middle)
      and region.has_on_boundary(second.piece.middle)
      and first.piece.most_pieces() + second.piece.most_pieces() < parent.piece.most_pieces()
  }

  // A piece is never cut in the middle, since zeros often cross at the middle of a side.
  for share in uneven_shares {
    (first_piece, second_piece) = parent.piece.cut(share) else continue
    first = tally(f, region, first_piece, gap, pace) else continue
    second = tally(f, region, second_piece, gap, pace) else continue
    if first.change + second.change == parent.change { return (first, second) }
  }

  none
}

// Returns none if the function can't be followed round the piece.
fn tally<E>(
  f: fn(Complex, F64) -> Complex fails E,
  region: Rectangle,
  piece: Piece,
  gap: Interval,
  pace: Pace,
) -> Tally? fails E {
  claim if succeeds and result is some(found) {
    identical(found.piece, piece) and region.has_on_boundary(piece.middle)
  }

  if not piece.is_on(region) { return none }

  start_ratio = log_change(f(piece.from, gap.from).ln(), f(piece.from, gap.to).ln())
  var is_calm = true
  angle = {
    drift = angle_across(f, piece.to, gap) - angle_across(f, piece.from, gap)
    later = angle_along(z => f(z, gap.to), piece, pace)
    earlier = angle_along(z => {
      value = f(z, gap.from)
      ratio = log_change(value.ln(), f(z, gap.to).ln())
      if log_change(start_ratio, ratio).abs() >= calm_limit { is_calm = false }
      value
    }, piece, pace)

    later - earlier - drift
  } catch Problem(_) {
    return none
  }

  Tally { piece, change: whole_turns(angle), is_calm }
}

// How far the function's value turns along a piece of the boundary.
fn angle_along<E>(f: fn(Complex) -> Complex fails E, piece: Piece, pace: Pace) -> F64
    fails Problem | E {
  var walk = Walk.start(f, piece.from, (piece.to - piece.from).abs(), pace)
  walk.go_to(f, piece.middle)
  walk.go_to(f, piece.to)
  walk.angle
}

// How far the function's value at z turns as the parameter goes across the gap.
fn angle_across<E>(f: fn(Complex, F64) -> Complex fails E, z: Complex, gap: Interval) -> F64
    fails Problem | E {
  from = Complex(gap.from, 0.0)
  to = Complex(gap.to, 0.0)
  var walk = Walk.start(p => f(z, p.re), from, gap.to - gap.from, Pace.across(gap))
  walk.go_to(p => f(z, p.re), to)
  walk.angle
}
