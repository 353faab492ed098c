// The argument principle: an analytic function has as many zeros in a box as the number of times
// that its value circles the origin along the boundary.

import ./complex { Complex }
import ./pace { Pace, pair_gap_share, region_resolution }
import ./problem { Problem }
import ./rectangle { Rectangle }
import ./walk { Turns, Walk, steps_per_line, whole_turns }

// What a walk round a box found.
pub data Survey {
  box: Rectangle,
  // Its zeros, less its poles.
  count: Turns,
  // Roughly the mean of its zeros, if it has any.
  centroid: Complex,
  mean_step: F64,
}

// Whether a walk round this very box has come to this count.
pub spec fn was_counted(box: Rectangle, count: Int) -> Bool {
  any survey returned counted { identical(counted.box, box) and counted.count == count }
}

// Whether this box is the mirror image of one whose walk has come to this count.
pub spec fn mirrors_counted(box: Rectangle, count: Int) -> Bool {
  any survey returned counted {
    identical(counted.box.conj(), box) and counted.count == count
  }
}

// Counts a box's zeros. `may_halve` allows a symmetric box to be counted from its upper half, which
// is only right for a real function.
pub fn survey<E>(
  f: fn(Complex) -> Complex fails E,
  box: Rectangle,
  pace: Pace,
  may_halve: Bool = false,
) -> Survey fails Problem | E {
  claim if succeeds { identical(result.box, box) }
  claim if fails Problem(problem) and box.has_area() {
    problem.place() is some(z) and box.has_on_boundary(z)
  }

  if not (may_halve and box.is_symmetric()) { return walk_round(f, box, pace) }

  // Half a walk has to sample the real axis, where a formula such as (1 - e^-s) / s may be 0 / 0,
  // or just rounding error. A whole walk can pass over the place.
  walk_half(f, box, pace.for_half(box)) catch Problem(_) {
    walk_round(f, box, pace.after_failure())
  }
}

fn walk_round<E>(f: fn(Complex) -> Complex fails E, box: Rectangle, pace: Pace) -> Survey
    fails Problem | E {
  claim if fails Problem(problem) and box.has_area() {
    problem.place() is some(z) and box.has_on_boundary(z)
  }

  corners = box.corners()
  var walk = Walk.start(f, corners[3], box.longer_side(), pace)
  for side, corner in corners {
    invariant if box.has_area() { walk.at == corners[(side + 3) % 4] }

    walk.go_to(f, corner)
  }

  count = walk.turns()
  centroid = if count > 0 { walk.centroid() } else { box.center() }
  mean_step = 2 * (box.width() / walk.steps + box.height() / walk.steps)
  Survey { box, count, centroid, mean_step }
}

// A real function's value turns as far round the lower half of a symmetric box as round the upper,
// so this walks only the upper.
fn walk_half<E>(f: fn(Complex) -> Complex fails E, box: Rectangle, pace: Pace) -> Survey
    fails Problem | E {
  var walk = Walk.start(f, Complex(box.right, 0.0), box.longer_side(), pace)
  walk.go_to(f, Complex(box.right, box.top), steps_per_line / 2)
  walk.go_to(f, Complex(box.left, box.top))
  walk.go_to(f, Complex(box.left, 0.0), steps_per_line / 2)
  count = whole_turns(2 * walk.angle)
  centroid = if count > 0 { Complex(walk.centroid().re, 0.0) } else { box.center() }
  mean_step = box.width() / walk.steps + box.height() / walk.steps
  Survey { box, count, centroid, mean_step }
}

// Whether it's proper, and spans enough floats for a walk to take its steps and measure a pair's
// gap.
fn can_be_walked(region: Rectangle) -> Bool {
  region.is_proper()
    and region.longer_side() >= steps_per_line * region_resolution * region.float_spacing()
    and region.longer_side() * pair_gap_share > 0
}

// Refuses a region or a step limit that no function could be counted with.
pub fn check_region(region: Rectangle, max_step: F64?) fails Problem {
  if not can_be_walked(region) { fail :bad_region }
  if max_step is some(limit) and not (limit >= region.float_spacing()) { fail :bad_max_step }
}

// Surveys the caller's region. No larger box vouches for this count, so it's taken more and more
// finely until it comes out the same twice running.
pub fn survey_region<E>(
  f: fn(Complex) -> Complex fails E,
  region: Rectangle,
  max_step: F64?,
) -> Survey fails Problem | E {
  claim if succeeds {
    identical(result.box, region) and region.is_proper() and result.count >= 0
  }

  claim if succeeds { was_counted(result.box, result.count) }
  claim if fails Problem(problem) and problem.place() is some(z) { region.has_on_boundary(z) }

  // Good arguments are never called bad.
  claim (fails :bad_region) == not can_be_walked(region)
  claim (fails :bad_max_step)
    == (can_be_walked(region) and max_step is some(limit) and not (limit >= region.float_spacing()))

  check_region(region, max_step)

  var previous_count: Int? = none
  for pace in Pace.of_region(region, max_step).passes(region) {
    whole = survey(f, region, pace)
    if previous_count == whole.count {
      if whole.count < 0 { fail :poles(-whole.count) }
      return whole
    }

    previous_count = whole.count
  }

  fail :unsteady_count
}
