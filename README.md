# zeros
Counts and locates all the zeros of an analytic function in a rectangle of the complex plane, with their multiplicities. It needs no derivative and no starting guess. It counts how often the function's value circles the origin along the boundary, splits boxes that hold several zeros, and polishes single and repeated ones. It can also sweep a parameter, and show where zeros enter and leave.

Add it to your project with `stet add PATH/TO/THIS/FOLDER local/zeros`. This program finds the modes of the delayed system x'(t) = -2 x(t - 1):

    import local/zeros { Rectangle }

    fn main() {
      region = Rectangle { left: -2.0, right: 3.0, bottom: -10.0, top: 10.0 }
      found = zeros.find(s => s + 2 * (-s).exp(), region, 1e-10)
      for zero in found.zeros { Console.print("{zero.at}, multiplicity {zero.multiplicity}") }
      for rest in found.unresolved { Console.print("{rest.count} in {rest.box}: {rest.reason}") }
    }

demo/main.stet is a longer one, on stability and resonances.

| Name | What it is |
|-|-|
| `find(f, region, tolerance)` | Returns the region's `count`, its `zeros` and any `unresolved` boxes. The tolerance is a distance. |
| `count(f, region)` | Returns the same count, without the work of locating. |
| `sweep(f, region, range, parameter_tolerance, place_tolerance)` | Returns the counts along a parameter's range, and the crossings between them. See below. |
| `max_step` | An optional argument of all three: the furthest apart that samples of a boundary may be. See below. |
| `is_real` | An optional argument of `find`: `true` promises that `f` is real, and gives exactly real zeros and exact conjugate pairs. See below. |
| `Zero` | Its place `at`, its `multiplicity`, and the small `box` in which that many zeros were counted. |
| `Unresolved` | A `box` whose zeros couldn't be located that closely, their `count`, and the `reason`. |
| `Complex(re, im)` | Has `+ - * /`, also with floats, and `abs arg conj sqrt exp ln powi sin cos sinh cosh`. `Complex.i()` is i. |

`find` and `count` fail with a `Problem` if an argument is bad or the region can't be counted, as when a zero is on its boundary. If `f` fails, so does the call, which is how to cancel it or limit its work. Counting typically takes a few thousand calls of `f`, and more if it's noisy or has many zeros. Locating a zero takes a few hundred more, and a few thousand in a tight cluster or beside a pole.

## Real functions
If your system has real coefficients, pass `is_real: true`. That's a promise that `f(z.conj())` is `f(z).conj()`. This program tells decay from ringing in x'(t) = -0.2 x(t - 1), with no threshold:

    import local/zeros { Rectangle }

    fn main() {
      region = Rectangle { left: -4.0, right: 1.0, bottom: -10.0, top: 10.0 }
      found = zeros.find(s => s + 0.2 * (-s).exp(), region, 1e-10, is_real: true)
      for zero in found.zeros {
        rate = zero.at.re.to_fixed(4)
        if zero.at.im == 0 { Console.print("{rate}, with no ringing") }
        if zero.at.im > 0 { Console.print("{rate}, ringing at {zero.at.im.to_fixed(4)}") }
      }
    }

It prints:

    -3.7223, ringing at 7.3872
    -2.5426, with no ringing
    -0.2592, with no ringing

- **A real zero has an imaginary part of exactly 0,** which isn't negative zero, even if it's repeated.
- **The two zeros of a pair have the very same real part and multiplicity, and exactly opposite imaginary parts.** They're separate entries in the usual order, so the lower comes first. The region needn't be symmetric, and a zero whose conjugate is outside it is given alone.
- As always, zeros within the tolerance of one point may be given as one. So a pair that near the axis may come back as one repeated real zero.
- **In a region that's symmetric about the real axis, locating hundreds of pairs takes at most two thirds of the calls.** That doesn't cover the region's own count, which costs the same as ever. The 159 pairs of s + 2e^(-s) on -8 to 3 by -1000i to 1000i take about 57,000 in all, in place of 104,528.
- **A lopsided region may save little,** or even cost a little more. The 207 pairs of cos s - 2 on -1 to 1300 take 63% of the calls from -2i to 2i, but 79% from -2i to 4i.
- The count, the failures and `max_step` are as they are without the promise.
- A true promise doesn't lose a zero that's located without it, if `f` is accurate near that zero. The two searches take different samples, though. So either may do better by luck where the advice below isn't kept, as when `max_step` is too large for the poles nearby.
- **The promise isn't checked.** Zeros below the axis are mostly inferred from those above, so a function that isn't real can get wrong zeros with no warning.

## Sweeping a parameter
This program shows which delays keep s² + 0.1s + 1 + 0.5e^(-ps) stable, and at what frequency it rings when that changes. The function has to be continuous in the parameter.

    import local/zeros { Interval, Rectangle }

    fn main() {
      region = Rectangle { left: 0.0, right: 3.0, bottom: -3.0, top: 3.0 }
      delays = Interval { from: 0.0, to: 6.0 }
      spans = zeros.sweep((s, p) => s * s + 0.1 * s + 1 + 0.5 * (-p * s).exp(), region, delays, 1e-8, 1e-6)
      for span in spans {
        (from, to) = (span.from.to_fixed(3), span.to.to_fixed(3))
        match span.kind {
          :stretch(count) => Console.print("{from} to {to}: {count} unstable")
          :resolved(crossings) => for crossing in crossings {
            Console.print("  {crossing.change} at {crossing.at.im.to_fixed(3)}i")
          }
          :unresolved(reason) => Console.print("{from} to {to}: {reason}")
        }
      }
    }

It prints:

    0.000 to 0.202: 0 unstable
      1 at -1.219i
      1 at 1.219i
    0.202 to 4.220: 2 unstable
      -1 at -0.711i
      -1 at 0.711i
    4.220 to 5.358: 0 unstable
      1 at -1.219i
      1 at 1.219i
    5.358 to 6.000: 2 unstable

Each `Span` has its ends, `from` and `to`. Stretches and gaps alternate, in rising order, and cover the range exactly.

| Its `kind` | What it is |
|-|-|
| `:stretch(count)` | The region has this many zeros all along it. |
| `:resolved(crossings)` | A gap between two stretches, no wider than `parameter_tolerance`. Each `Crossing` has a point `at` on the boundary, within `place_tolerance` of where a zero crosses, and a `change`: its multiplicity, which is negative if it leaves. They're listed by real part, and then by imaginary part. Zeros that cross that near one point may be given as one. |
| `:unresolved(reason)` | Any other gap. The `GapReason` is `:uncountable(problem)` if counting failed at a value in it, as when a zero stays on the boundary or `f` overflows. The stretches beside it reach to within `parameter_tolerance` of such values, if rounding allows. Otherwise the count changes, and it's `:value_not_pinned` or `:place_not_pinned`. |

**Any count that holds for at least 1/500 of the range appears as a stretch. Crossings that cancel within less, and a zero that only touches the boundary, may go unseen.** So may a shorter run of values that can't be counted. Pass `max_parameter_step` to put another length in place of that one, as in `max_parameter_step: 0.0004`. A larger one is cheaper.

- A sweep costs about 510 counts, or one for each `max_parameter_step` of the range, and some 30 more for each gap. That's typically one to three million calls of `f`. All that's said of counting below holds at every value, and `max_step` is passed on to it.
- The values right beside a crossing can't be counted. If they take up nearly all of `parameter_tolerance`, its gap is `:uncountable`. That happens to a zero that crosses very slowly for the region's size, or that rounding blurs, and a larger tolerance resolves it. A `place_tolerance` that's too fine can give that reason too.
- A sweep only fails if `f` does, or with a `Problem` that names a bad argument.

## Getting good answers
- **Keep poles and branch cuts out of the region.** Each pole hides a zero from the count, and can't always be noticed.
- **The function is only sampled,** more closely where it changes quickly, so a feature that leaves no trace a little way off can be missed. The usual one is a zero just inside the boundary with a pole just outside, which the next section covers.
- **Rounding blurs repeated zeros.** Where `f` cancels, as `1 - cos z` does, a zero of multiplicity m can only be located to about 16/m digits. With a finer tolerance it comes back as a small unresolved box. So does one that's repeated until `f` underflows, and any zero if the tolerance is below about 1e-14 of its distance from the origin.
- **A simple zero is on the boundary if its distance from it is under 1e-15 times the region's longer side.** That holds at the origin too, with or without `max_step`. The call fails, and a sweep gives an unresolved gap for as long as the zero rests there. One that's over 1e-12 times the longer side away is counted, unless it's within about 1e-13 times its own distance from the origin, where the floats are too coarse. In between, either may happen.
- **Keep the boundary out of any wider blur, which can still be miscounted.** The call nearly always fails there, but a steady rounding error can move a zero across the boundary unnoticed, or just out of its unresolved box.
- **A formula may be 0 / 0 at a point of the boundary,** as (1 - e^(-s)) / s is at the origin. Counting nearly always passes over it, and `find` and `sweep` then do too. It fails if a sample lands on the point, or in the rounding error round it. Corners are always sampled, and so are the ends of a dividing line, so now and then a box with a corner at the very edge of that error is left unresolved.

## Poles just outside
With no `max_step`, **a simple zero inside, with a simple pole outside, is counted and located if the two are at least 1/10,000 of the region's longer side apart.** That holds on every side and at every scale. So on 0 to 10 by -10i to 10i, a lightly damped mode's pole can't hide an unstable zero that's 0.002 or more from it. As always, the call fails if either is on the boundary.

The rule doesn't cover these, which can give a wrong count with no warning:
- A closer pair. In a very thin region, that includes a zero beyond one side with a pole beyond the other.
- Four or more poles crowded together, or one pole repeated that often. Their zeros can cancel nearly all trace of them. Up to three are tested at the limit, four at 1/2,000 of the longer side from their zeros, six at 1/500 and twelve at 1/100.
- Other narrow features, such as a short branch cut just outside.
- A pole inside the region.

**For a closer pair, pass a `max_step` no larger than the distance between the two,** as in `zeros.count(f, region, max_step: 1e-5)`. For a crowd of poles, pass the distance from them to their nearest zero, and for another narrow feature, its width. Counting then takes about 3.3 calls for each `max_step` of the perimeter. It's cheaper to clear the denominator if you can, or to use a smaller region.

Any `max_step` takes the place of the rule, so a large one sees less than none does. If `f` has no poles nearby, `max_step: F64.infinity()` gives the cheapest count: about 130 calls for z - 0.3 on the square from -1 - i to 1 + i, in place of about 2,500.

## What's proved
The proofs are for any function that doesn't itself call this package's `find`, `count` or `sweep`, or fail with a `Problem`. One that does is only tested.

These hold for calls that fail too:
- `f` is never called outside the region, or outside a sweep's range.
- Every call ends, if each call of `f` does. That puts no useful limit on how long it takes.
- No call panics, unless `f` does. Running out of memory isn't covered.
- If `find` or `count` fails with `zero_or_jump` or `not_finite`, the point that it gives is on the region's boundary.
- `find` fails with `bad_tolerance` just when the tolerance isn't finite and more than 0.
- `sweep` fails with `bad_range` just when the range is empty, backward or not finite. It never accepts a tolerance that isn't finite and more than 0, and never calls a good one bad.
- `sweep` never fails with a `Problem` once it has called `f`.

The first three rest on checks made as the call runs, such as that each new sample moves along its line and stays on it. If a check fails, `f` is treated as if it jumped there.

These hold whenever `find` returns:
- The multiplicities and the counts of the unresolved boxes add up exactly to the count for the whole region, and each is at least 1.
- The count for the whole region is worked out by the same routine as `count`'s, from the same region and `max_step`.
- Each multiplicity, and each unresolved count, comes from counting the reported box itself.
- When a box is split, its parts cover it exactly, and each is counted on its own.
- Every reported zero and box is in the region, and no point is inside two boxes, though they may share an edge.
- The zeros are listed by real part, and then by imaginary part.
- With `is_real`, a zero's imaginary part is exactly 0, and not negative zero, if the real axis runs through its box. Otherwise it isn't 0.
- With `is_real`, each zero's exact mirror image is listed too, with the same multiplicity, if that lies strictly between the region's bottom and top.

With `is_real`, counting a box may mean counting its mirror image, or just its upper half. That gives the right count only if your promise is true.

These hold whenever `sweep` returns:
- Its stretches and gaps alternate, rise, and cover the range exactly. None is a single value.
- A count was made for each end of a stretch, and both gave the stretch's count.
- A resolved gap lies between two stretches, is no wider than the parameter's tolerance, and has at least one crossing.
- Its crossings are listed by real part, and then by imaginary part, and none has a change of 0.

These are checked on every call, and it's proved that no answer gets past the checks:
- A split is accepted only if its parts' counts add up to the parent's.
- A reported zero is in its box, and every corner of that box is within the tolerance of it.
- Across a resolved gap, the count changes by just the sum of its crossings, and each is on the boundary.

**The proofs stop at the count of a box.** That it's the true number of zeros there is only tested, against functions whose zeros are known. So a reported zero is proved to be near a true one only if its box's count is right. Likewise, a crossing is only as real as the counts on either side of it. The proofs would also let `find` leave every zero unresolved, and a sweep its whole range.

These are only tested too:
- That a call succeeds when it should, that zeros get resolved, and that lines move away from them.
- That a zero or a pole on the boundary fails the call, and that the point it gives is near that one. Rounding in `f` can defeat this, if it blurs a zero by more than 1e-15 times the longer side.
- That a bad region or step limit fails the call, and so does a failure of `f`.
- The limits of 1e-15 and 1e-12 for a zero near the boundary, and that a 0 / 0 there is passed over.
- The rule for poles just outside, and what it costs.
- With `is_real`, that a true real zero gets a box that the axis runs through, that a mirrored box holds what's reported, that the failures are the same, that no zero is lost, and what it saves.
- That rounding errors don't slow `find` or `count` to a crawl. They can slow a sweep, if a zero rests so near the boundary that counting only sometimes fails.
- That a stretch's count is the one that `count` gives, at its ends and between them, and that a sweep sees each count that holds for long enough.
- That gaps get resolved, that a crossing is near a true one and has its multiplicity, and that crossings at one value share a gap.
- That an unresolved gap gives the right reason and is no wider than it has to be, and what a sweep costs.
- The arithmetic of `Complex`.
- That samples keep to `max_step`, and that the three calls' counts agree.

`stet add` proves the claims again, to see that the loops end. That can take a minute, and it then has no panic, guard or loop to warn of. slow/adding.sh tests that.
