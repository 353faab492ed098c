// Divides a region until each of its zeros is located, or is in a box that can't be divided.
//
// A real function's zeros mirror each other in the real axis. So of two boxes that mirror each
// other, only the upper is searched. A box on the axis, whether symmetric or lopsided, holds each
// of its zeros' conjugates that's in the region.

import ./complex { Complex }
import ./findings { Findings, Unresolved, Zero, boxes_round, conj_is_as_precise }
import ./pace { Pace }
import ./polish { polish }
import ./problem { Problem }
import ./rectangle {
  Rectangle, fold_leaves_cells, half_leaves_cells, has_a_cell, tiles_share_cells,
}
import ./split { split }
import ./winding { Survey, mirrors_counted, survey, was_counted }

// A box that's still to be searched. It's worth polishing if it has one zero, or if the split that
// made it left all the zeros together, as every split does to a repeated one.
// If it's mirrored, it stands for its mirror image too.
data Task { survey: Survey, is_worth_polishing: Bool, is_mirrored: Bool }

fn Task.of(part: Survey, parent: Survey, is_mirrored: Bool) -> Task {
  is_worth_polishing = part.count == 1 or part.count == parent.count
  Task { survey: part, is_worth_polishing, is_mirrored }
}

// How many boxes it would lead to, itself included, if it were split down to single cells.
spec fn Task.most_boxes(self) -> Int { 2 * @survey.box.cells() - 1 }

// How many zeros it stands for.
spec fn Task.total(self) -> Int {
  if @is_mirrored { 2 * @survey.count } else { @survey.count }
}

// How many of the boxes that it stands for have z inside.
spec fn Task.boxes_round(self, z: Complex) -> Int {
  Int(@survey.box.surrounds(z)) + Int(@is_mirrored and @survey.box.conj().surrounds(z))
}

// A mirrored box is above the axis, with its image in the region. A real function's other boxes
// hold their own zeros' conjugates, or have them outside the region.
spec fn Task.keeps_pairs(self, region: Rectangle, is_real: Bool) -> Bool {
  box = @survey.box
  if @is_mirrored {
    return is_real and box.bottom >= 0 and region.encloses(box.conj())
  }

  not is_real or region.keeps_pairs_in(box)
}

pub fn search<E>(
  f: fn(Complex) -> Complex fails E,
  whole: Survey,
  tolerance: F64,
  region_pace: Pace,
  is_real: Bool,
) -> Findings fails E {
  proved require whole.count >= 0 and whole.box.has_area()

  claim if succeeds { result.count == whole.count and result.adds_up() }
  claim if succeeds { result.is_in(whole.box) and result.is_precise(tolerance) }
  claim if succeeds { result.has_no_overlap() }
  claim if succeeds { result.is_in_order() }
  claim if succeeds and is_real { result.has_exact_real_zeros() }
  claim if succeeds and is_real { result.has_exact_pairs(whole.box) }

  // The whole region was counted before this call.
  claim if succeeds {
    every zero in result.zeros { may_be_reported(zero.box, zero.multiplicity, whole, is_real) }
  }

  claim if succeeds {
    every rest in result.unresolved { may_be_reported(rest.box, rest.count, whole, is_real) }
  }

  proof has_a_cell(whole.box)
  var zeros = List<Zero>(), unresolved = List<Unresolved>()
  var pending: List<Task> = [Task.of(whole, whole, false)]
  while pending.pop() is some(task) {
    invariant zeros.sum(zero => zero.multiplicity)
        + unresolved.sum(rest => rest.count)
        + pending.sum(each => each.total())
      == whole.count
    invariant every each in pending {
      each.survey.count >= 0 and each.survey.box.has_area() and whole.box.encloses(each.survey.box)
    }

    invariant every zero in zeros {
      zero.multiplicity >= 1 and whole.box.encloses(zero.box) and zero.is_precise(tolerance)
    }

    invariant every rest in unresolved { rest.count >= 1 and whole.box.encloses(rest.box) }
    invariant every z: Complex {
      boxes_round(z, zeros, unresolved) + pending.sum(each => each.boxes_round(z)) <= 1
    }

    invariant every each in pending { is_vouched_for(each.survey.box, each.survey.count, whole) }
    invariant every zero in zeros { may_be_reported(zero.box, zero.multiplicity, whole, is_real) }
    invariant every rest in unresolved { may_be_reported(rest.box, rest.count, whole, is_real) }

    invariant every each in pending { each.keeps_pairs(whole.box, is_real) }
    invariant if is_real {
      every zero in zeros { zero.is_real_just_on_axis() }
    }

    invariant if is_real {
      every zero in zeros { zero.has_conjugate_in(zeros, whole.box) }
    }

    invariant every each in pending { each.most_boxes() >= 1 }
    decreases pending.sum(each => each.most_boxes())

    next = task.survey
    if next.count == 0 { continue }

    polished = if task.is_worth_polishing {
      polished_zero(f, next, tolerance, region_pace, is_real)
    } else {
      none
    }

    if (polished else central_zero(next, tolerance, is_real)) is some(zero) {
      proof conj_is_as_precise(zero, tolerance)
      zeros.push(zero)
      if task.is_mirrored { zeros.push(zero.conj()) }
      continue
    }

    is_at_end = next.box.left == whole.box.left or next.box.right == whole.box.right
    match split(f, next, region_pace, is_real, is_at_end) {
      :parts(low, high) => {
        proof tiles_share_cells(next.box, low.box, high.box)
        proof has_a_cell(low.box)
        proof has_a_cell(high.box)
        low_task = Task.of(low, next, task.is_mirrored)
        high_task = Task.of(high, next, task.is_mirrored)
        prove low_task.most_boxes() + high_task.most_boxes() < task.most_boxes()
        pending.push(high_task)
        pending.push(low_task)
      }
      :folded(middle, upper) => {
        proof fold_leaves_cells(next.box, middle.box, upper.box)
        proof has_a_cell(upper.box)
        proof has_a_cell(middle.box)
        pending.push(Task.of(upper, next, true))
        pending.push(Task.of(middle, next, false))
      }
      :halved(upper) => {
        proof half_leaves_cells(next.box, upper.box)
        proof has_a_cell(upper.box)
        pending.push(Task.of(upper, next, true))
      }
      :refused(reason) => {
        rest = Unresolved { box: next.box, count: next.count, reason }
        unresolved.push(rest)
        if task.is_mirrored { unresolved.push(rest.conj()) }
      }
    }
  }

  prove every z: Complex { boxes_round(z, zeros, unresolved) <= 1 }
  zeros.sort_by(zero => (zero.at.re, zero.at.im))
  Findings { count: whole.count, zeros, unresolved }
}

// Whether this count is the whole region's, or a walk round this box has come to it since.
spec fn is_vouched_for(box: Rectangle, count: Int, whole: Survey) -> Bool {
  (identical(box, whole.box) and count == whole.count) or was_counted(box, count)
}

spec fn may_be_reported(box: Rectangle, count: Int, whole: Survey, is_real: Bool) -> Bool {
  is_vouched_for(box, count, whole) or (is_real and mirrors_counted(box, count))
}

// Polishes a box's zeros to one point, and confirms it by finding them all in a small box round it.
fn polished_zero<E>(
  f: fn(Complex) -> Complex fails E,
  outer: Survey,
  tolerance: F64,
  region_pace: Pace,
  is_real: Bool,
) -> Zero? fails E {
  proved require outer.box.has_area()

  claim if succeeds and result is some(zero) {
    zero.multiplicity == outer.count and outer.box.encloses(zero.box) and zero.is_precise(tolerance)
  }

  claim if succeeds and result is some(zero) { was_counted(zero.box, zero.multiplicity) }
  claim if succeeds and result is some(zero) and is_real { is_placed(zero, outer.box) }

  near = try polish(f, outer, tolerance)
  home = if is_real and outer.box.is_lopsided() { part_at(near, outer.box) } else { outer.box }
  at = try place(near, home, is_real)

  // The corners of this box are just within the tolerance.
  box = home.around(at, 0.68 * tolerance)
  if not box.is_proper() { return none }
  inner = survey(f, box, region_pace.inside(box), may_halve: is_real) catch Problem(_) {
    return none
  }

  if inner.count == outer.count { zero_at(at, inner, tolerance) } else { none }
}

// A lopsided box's symmetric part or its excess, whichever holds z. A zero that's confirmed there
// spares a split, which would have to go along the box's sides again.
fn part_at(z: Complex, box: Rectangle) -> Rectangle {
  proved require box.is_lopsided()

  (low, high) = box.cut_at_mirror()
  if low.contains(z) { low } else { high }
}

// Reports a box's zeros as one at its center, if it's small enough.
fn central_zero(counted: Survey, tolerance: F64, is_real: Bool) -> Zero? {
  zero_at(try place(counted.box.center(), counted.box, is_real), counted, tolerance)
}

// Where to report a box's zeros, if they seem to be at `near`. A real function's zeros in a
// symmetric box can only be together on the axis. In a lopsided one they may be on it or off it, so
// that has to be split first. A box that only touches the axis has no real zero.
fn place(near: Complex, box: Rectangle, is_real: Bool) -> Complex? {
  if not is_real { return near }
  if box.is_symmetric() { return Complex(near.re, 0.0) }
  if box.spans_axis() or near.im == 0 { none } else { near }
}

spec fn is_placed(zero: Zero, outer: Rectangle) -> Bool {
  is_alone = outer.is_lopsided() and not (outer.bottom < -zero.at.im < outer.top)
  zero.is_real_just_on_axis() and (zero.at.im == 0 or not outer.spans_axis() or is_alone)
}

// Reports a box's zeros as one at `at`, if that's near enough to them wherever in the box they are.
fn zero_at(at: Complex, counted: Survey, tolerance: F64) -> Zero? {
  claim if result is some(zero) { zero.is_precise(tolerance) }

  if not (counted.box.contains(at) and counted.box.is_within(tolerance, at)) { return none }
  Zero { at, multiplicity: counted.count, box: counted.box }
}
