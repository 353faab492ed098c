// How carefully a walk steps. Only this module can make a pace or vary one, so every way of walking
// more carefully is here.

import ./complex { Complex }
import ./floats { spacing_at }
import ./interval { Interval }
import ./rectangle { Rectangle }

// A walk begins with a tiny step and speeds up, since a long first step could span whole turns of a
// fast oscillation and see nothing.
const usual_first_step_share = 1.0 / 268_435_456.0

// Unless the caller limits the step, a pole outside doesn't hide a zero that's at least this share
// of the region's longer side away from it.
pub const pair_gap_share = 1.0 / 10_000.0

// The whole region's boundary has to keep further from a zero than a later walk needs to, since
// the boxes inside will go along it again.
pub const region_resolution = 16.0

// A simple zero is on the region's boundary if it's within this share of the longer side from it.
// Near the origin, the floats alone would let a walk go round one that only rounding has moved.
const boundary_share = 1e-15

// The region's first count is only compared with the next, so it saves samples by looking out for
// pairs this many times wider. It still sees a lone pair, which spares a third and costlier count.
const first_gap_factor = 5.0

// A count that checks another is this many times finer. That's enough to see more, and isn't a
// whole number, so its samples fall between the other's.
const recount_factor = 2.3

// After a miscount, the next try is this many times finer. That's less than for a recount, because
// it builds up over as many as six more tries.
const miscount_factor = 1.5

// Steps that only have to land elsewhere are this many times shorter. It's near 1 so as to cost
// little, and is no simple fraction, which would bring them back to the same points.
const uneven_factor = 1.137

pub type Pace {
  pub readonly max_step: F64,
  // The walk looks out for a zero and a pole that are at least this far apart.
  pub readonly pair_gap: F64 = F64.infinity(),
  // Steps are this many times shorter than usual.
  pub readonly fineness: F64 = 1.0,
  // The walk gives up where it would need a step shorter than this many spacings of the floats.
  resolution: F64 = 2.0,
  // It also gives up where it would need a step shorter than this.
  min_step: F64 = 0.0,
  // The first step is this share of the walk's size.
  pub readonly first_step_share: F64 = usual_first_step_share,
}

// A pace with these limits on its steps, which doesn't look out for pairs.
pub fn Pace.new(max_step: F64, min_step: F64 = 0.0) -> Pace { Pace { max_step, min_step } }

// How to walk in the caller's region. A step limit of theirs replaces the lookout for pairs.
pub fn Pace.of_region(region: Rectangle, max_step: F64?) -> Pace {
  if max_step is some(limit) { return Pace { max_step: limit } }
  Pace { max_step: F64.infinity(), pair_gap: region.longer_side() * pair_gap_share }
}

// How to walk through the parameter's values. This looks out for pairs too, since a zero and a pole
// may pass on either side of the point that's watched.
pub fn Pace.across(gap: Interval) -> Pace {
  // A lookout that's finer than the floats would refuse any function with rounding errors.
  Pace { max_step: F64.infinity(), pair_gap: max(gap.share(pair_gap_share), gap.float_spacing()) }
}

// The region's pace for each count of the whole region. Each is about `recount_factor` times finer
// than the one before.
pub fn Pace.passes(self, region: Rectangle) -> [Pace; 4] {
  // Passing a zero takes steps that are shorter than the distance to it.
  min_step = region.longer_side() * boundary_share
  usual = Pace { ..self, min_step, resolution: region_resolution }
  [
    Pace { ..usual, pair_gap: @pair_gap * first_gap_factor },
    Pace { ..usual, fineness: recount_factor },
    Pace { ..usual, fineness: 5.3 },
    Pace { ..usual, fineness: 12.1 },
  ]
}

// The region's pace for a box inside it, whose count will be checked against a larger box's. Counts
// that are too low can't pass that check, unless another is too high. That takes a zero and a pole
// on opposite sides of the box, so the walk only pays to look out for pairs that wide.
pub fn Pace.inside(self, box: Rectangle) -> Pace {
  Pace { ..self, pair_gap: max(@pair_gap, box.shorter_side()) }
}

// For half a walk round a box, which has to sample the real axis. Rounding error there can lead
// smoothly to a wrong value, but only by the tiniest steps, so this refuses them.
pub fn Pace.for_half(self, box: Rectangle) -> Pace {
  Pace { ..self, min_step: box.height() * @first_step_share }
}

// For another try after a walk has failed. It's a little finer from the first step on, so that
// steps now pass over the points that they hit, even beside the corner where they start.
pub fn Pace.after_failure(self) -> Pace {
  Pace {
    ..self,
    fineness: @fineness * uneven_factor,
    first_step_share: @first_step_share / uneven_factor,
  }
}

// For another try after a box's parts were miscounted. It goes back to the region's pace, for its
// whole lookout, and keeps only the fineness so far. A changed first step is dropped, since that's
// for getting past a point where a walk failed, and can't reveal what a count has missed.
pub fn Pace.after_miscount(self, region_pace: Pace) -> Pace {
  Pace { ..region_pace, fineness: @fineness * miscount_factor }
}

// For checking the count of a sliver, with a lookout for pairs that are as narrow as it is.
pub fn Pace.for_recount(self, sliver: Rectangle, region_pace: Pace) -> Pace {
  pair_gap = min(@pair_gap, region_pace.inside(sliver).pair_gap)
  Pace { ..self, pair_gap, fineness: @fineness * recount_factor }
}

// Only the floats themselves can force a step that's longer than `max_step` or `pair_gap`.
pub fn Pace.shortest_step(self, at: Complex) -> F64 {
  spacing = spacing_at(at)
  usual = max(@resolution * spacing, @min_step)
  max(min(usual, min(@max_step, @pair_gap)), spacing)
}
