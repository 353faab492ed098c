# zeros
This Stet package counts and locates all the zeros of an analytic function in a rectangle of the complex plane, with their multiplicities. Use it to find resonances, or to tell whether a system with a delay is stable. It needs no derivative and no starting guess. It can also sweep a parameter, and show where zeros enter and leave.

It counts how often the function's value circles the origin along the boundary, splits boxes that hold several zeros, and polishes each one. Since it only samples the function, read [Limits](#limits) and [What's proved](#whats-proved) before you rely on an answer.

## Finding zeros
In your project, run `stet add PATH/TO/THIS/FOLDER local/zeros`. That proves that the package's loops end, and can take a minute. Then put this program in src/main.stet, and start it with `stet run`. It finds the modes of the delayed system x'(t) = -2 x(t - 1), to within 1e-10.

    import local/zeros { Complex, Rectangle }

    fn main() {
      region = Rectangle { left: -2.0, right: 3.0, bottom: -10.0, top: 10.0 }
      found = zeros.find(s => s + 2 * (-s).exp(), region, 1e-10)
      Console.print("{found.count} zeros")
      for zero in found.zeros {
        rounded = Complex(zero.at.re.round_to(4), zero.at.im.round_to(4))
        Console.print("{rounded}, multiplicity {zero.multiplicity}")
      }

      for rest in found.unresolved { Console.print("{rest.count} in {rest.box}: {rest.reason}") }
    }

It prints:

    4 zeros
    -1.3607 - 7.6786i, multiplicity 1
    -1.3607 + 7.6786i, multiplicity 1
    0.1728 - 1.6737i, multiplicity 1
    0.1728 + 1.6737i, multiplicity 1

Two zeros have a positive real part, so the system is unstable. For a longer program, run `stet run demo/main.stet` in this folder.

| Name | What it is |
|-|-|
| `find(f, region, tolerance)` | Returns the region's `count`, its `zeros` and any `unresolved` boxes. The tolerance is a distance, and zeros that are all that near one point may be given as one. |
| `count(f, region)` | Returns the same count, without the work of locating. |
| `sweep(f, region, range, parameter_tolerance, place_tolerance)` | Returns the counts along a parameter's range, and the crossings between them. |
| `max_step` | This optional argument of all three is the furthest apart that samples of a boundary may be. |
| `Zero` | Has its place `at`, its `multiplicity`, and the small `box` in which that many zeros were counted. Zeros are listed by real part, and then by imaginary part. |
| `Unresolved` | Has a `box` whose zeros couldn't be located that closely, their `count`, and the `reason`. |
| `Complex(re, im)` | Has `+ - * /`, also with floats, and `abs arg conj sqrt exp ln powi sin cos sinh cosh`. `Complex.i()` is i. |

`find` and `count` fail with a `Problem` if an argument is bad or the region can't be counted, as when a zero is on its boundary. `sweep` does so only for a bad argument. If `f` fails, so does the call, which is how to cancel it or limit its work.

## Real functions
If your system has real coefficients, pass `is_real: true`. That's a promise that `f(z.conj())` is `f(z).conj()`. This program tells decay from ringing in x'(t) = -0.2 x(t - 1), with no threshold:

    import local/zeros { Rectangle }

    fn main() {
      region = Rectangle { left: -4.0, right: 1.0, bottom: -10.0, top: 10.0 }
      found = zeros.find(s => s + 0.2 * (-s).exp(), region, 1e-10, is_real: true)
      for zero in found.zeros {
        rate = zero.at.re.to_fixed(4)
        if zero.at.im == 0 { Console.print("{rate}, with no ringing") }
        if zero.at.im > 0 { Console.print("{rate}, ringing at {zero.at.im.to_fixed(4)}") }
      }
    }

It prints:

    -3.7223, ringing at 7.3872
    -2.5426, with no ringing
    -0.2592, with no ringing

A real zero then has an imaginary part of exactly 0, which isn't negative zero, even if it's repeated. The two zeros of a pair have the very same real part and multiplicity, and exactly opposite imaginary parts. They're separate entries, and the lower comes first. A pair that's within the tolerance of the axis may come back as one repeated real zero.

The region needn't be symmetric, and a zero whose conjugate is outside it is given alone. The count, the failures and `max_step` are as they are without the promise.

## Sweeping a parameter
This program shows which delays keep s² + 0.1s + 1 + 0.5e^(-ps) stable, and at what frequency it rings when that changes. The function has to be continuous in the parameter.

    import local/zeros { Interval, Rectangle }

    fn main() {
      region = Rectangle { left: 0.0, right: 3.0, bottom: -3.0, top: 3.0 }
      delays = Interval { from: 0.0, to: 6.0 }
      spans = zeros.sweep((s, p) => s * s + 0.1 * s + 1 + 0.5 * (-p * s).exp(), region, delays, 1e-8, 1e-6)
      for span in spans {
        (from, to) = (span.from.to_fixed(3), span.to.to_fixed(3))
        match span.kind {
          :stretch(count) => Console.print("{from} to {to}: {count} unstable")
          :resolved(crossings) => for crossing in crossings {
            Console.print("  {crossing.change} at {crossing.at.im.to_fixed(3)}i")
          }
          :unresolved(reason) => Console.print("{from} to {to}: {reason}")
        }
      }
    }

It prints:

    0.000 to 0.202: 0 unstable
      1 at -1.219i
      1 at 1.219i
    0.202 to 4.220: 2 unstable
      -1 at -0.711i
      -1 at 0.711i
    4.220 to 5.358: 0 unstable
      1 at -1.219i
      1 at 1.219i
    5.358 to 6.000: 2 unstable

Each `Span` has its ends, `from` and `to`. Stretches and gaps alternate, in rising order, and cover the range exactly.

| Its `kind` | What it means |
|-|-|
| `:stretch(count)` | The region has this many zeros all along it. |
| `:resolved(crossings)` | It's a gap between two stretches, no wider than `parameter_tolerance`. Each `Crossing` has a point `at` on the boundary, within `place_tolerance` of where a zero crosses, and a `change`. That's the zero's multiplicity, which is negative if it leaves. Crossings are listed by real part, and then by imaginary part, and zeros that cross that near one point may be given as one. |
| `:unresolved(reason)` | It's any other gap. The `GapReason` is `:uncountable(problem)` if counting failed at a value in it, as when a zero stays on the boundary or `f` overflows. The stretches beside it reach to within `parameter_tolerance` of such values, if rounding allows. Otherwise the count changes, and the reason is `:value_not_pinned` or `:place_not_pinned`. |

## Limits
The limits on counting hold for `find` too, and for a sweep at each value.

### What can be wrong with no warning
- **A pole in the region hides a zero from the count,** and can't always be noticed. Keep poles and branch cuts out.
- **A pole just outside can hide a zero just inside.** With no `max_step`, a simple zero is counted and located if a simple pole is at least 1/10,000 of the region's longer side from it. That holds on every side and at every scale, and on 0 to 10 by -10i to 10i it's 0.002. For a closer pair, pass a `max_step` no larger than the distance between them. That includes a pair beyond opposite sides of a very thin region. It's cheaper to clear the denominator if you can, or to use a smaller region.
- **Four or more poles that are crowded or repeated can hide zeros from further off.** Up to three are tested at 1/10,000 of the longer side from their zeros, four at 1/2,000, six at 1/500 and twelve at 1/100. Pass the distance to their nearest zero as `max_step`.
- **Any other narrow feature can fall between samples,** such as a short branch cut just outside. Pass its width as `max_step`.
- **Any `max_step` takes the place of the rule of 1/10,000,** so a large one sees less than none does.
- **A very tall region can be miscounted even with no poles,** and an infinite `max_step` makes that likelier. 1 + 5e^(-3s + s²/2) has two zeros in the right half plane. On 0 to 3, it counts 0 from -1000i to 1000i, and from -200i to 200i with an infinite `max_step`. A `max_step` of 1 gives 2.
- **A repeated zero can be miscounted near the top left corner,** within about 1e-8 of the longer side. On 1e-10 to 5 by -i to 1e-8i, z² counts 1. With the top at 1e-6i it counts 0, rightly.
- **A zero that rounding blurs onto the boundary can be miscounted,** if the blur is wider than 1e-15 of the longer side. The call nearly always fails there, but a steady error can move a zero across the boundary, or just out of its unresolved box.
- **`is_real` isn't checked.** Zeros below the axis are mostly inferred from those above, so a function that isn't real can get wrong zeros.
- **A sweep is only sure to see a count that holds for 1/500 of the range.** It may miss crossings that cancel within less, a shorter run of values that can't be counted, or a zero that only touches the boundary. Pass another length as `max_parameter_step`, where a larger one is cheaper.

### What fails or is left unresolved
- **A zero or a pole on the boundary fails the call,** and gives a sweep an unresolved gap while it rests there. A simple zero is on it if it's within 1e-15 of the longer side from it, even at the origin, and with any `max_step`. Beyond 1e-12 of that side it's counted, unless it's within about 1e-13 of its own distance from the origin, where the floats are too coarse. In between, either may happen.
- **A tolerance that's finer than rounding allows leaves a small unresolved box.** Where `f` cancels, as `1 - cos z` does, a zero of multiplicity m can only be located to about 16/m digits. No zero can be located more closely than about 1e-14 of its distance from the origin, or once it's repeated until `f` underflows.
- **A 0 / 0 on the boundary fails the call if a sample lands on it,** or in the rounding error round it. (1 - e^(-s)) / s has one at the origin. Counting nearly always passes over it, and `find` and `sweep` then do too. But corners and the ends of dividing lines are always sampled, so now and then a box with a corner at the very edge of that error is left unresolved.
- **`is_real` can lose a zero that's only located by luck without it,** or gain one, since the two searches take different samples. That can happen when `max_step` is too large for the poles nearby, at the edge of a 0 / 0's error, or with a tolerance of a few floats. Otherwise a true promise loses no zero near which `f` is accurate.
- **A sweep can't count the values right beside a crossing.** If they take up nearly all of `parameter_tolerance`, the gap is `:uncountable`, and a larger tolerance resolves it. That happens to a zero that crosses very slowly for the region's size, or that rounding blurs. A `place_tolerance` that's too fine can give that reason too.

### What it costs
- **Counting** typically takes a few thousand calls of `f`, and more if it's noisy or has many zeros. A small `max_step` costs about 3.3 calls for each such length of the perimeter. `max_step: F64.infinity()` is the cheapest, but mind the limits above. It takes about 130 calls for z - 0.3 on the square from -1 - i to 1 + i, in place of about 2,500.
- **Locating** a zero takes a few hundred more, and a few thousand in a tight cluster or beside a pole.
- **With `is_real`,** locating hundreds of pairs in a symmetric region takes at most two thirds of the calls, apart from the region's own count. The 159 pairs of s + 2e^(-s) on -8 to 3 by -1000i to 1000i take about 57,000 in all, in place of 104,528. A lopsided region may save little, or even cost a little more. The 207 pairs of cos s - 2 on -1 to 1300 take 63% of the calls from -2i to 2i, but 79% from -2i to 4i.
- **A sweep** takes about 510 counts, or one for each `max_parameter_step` of the range, and some 30 more for each gap. That's typically one to three million calls. Rounding can slow it much more, if a zero rests so near the boundary that counting only sometimes fails.

## What's proved
**The bookkeeping is proved, but that a box's count is its true number of zeros is only tested,** against functions whose zeros are known. So a reported zero or crossing is only as good as the counts behind it. The proofs would also let `find` leave every zero unresolved, and a sweep its whole range.

The proofs cover any `f` that doesn't itself call `find`, `count` or `sweep`, or fail with a `Problem`. One that does is only tested.

### Proved
- **Every call keeps to its region and range, ends if `f` does, and doesn't panic unless `f` does.** That doesn't limit its time or memory. It rests on checks as the call runs, and if one fails, `f` is treated as if it jumped there.
- **`find` loses no zero that it counted.** The multiplicities and unresolved counts are each at least 1, and add up exactly to the region's count, which comes from the same routine as `count`'s. Each comes from counting its own box, or with `is_real` perhaps that box's mirror image or upper half. A split's parts cover their box exactly, and are each counted in the same way.
- **`find` lists its zeros in order, and keeps zeros and boxes in the region.** No point is inside two boxes, though they may share an edge.
- **With `is_real`, real zeros and pairs are exact.** An imaginary part is positive zero if the axis runs through the zero's box, and otherwise isn't 0. A zero's exact mirror image is listed with the same multiplicity, if it's strictly between the region's bottom and top.
- **A sweep's stretches and gaps alternate, rise and cover the range exactly,** and none is a single value. Each stretch's count was found at both of its ends. A resolved gap lies between two stretches, is no wider than its tolerance, and lists one or more crossings in order, none with a change of 0.
- **A range has to be finite and rising, and a tolerance finite and more than 0.** No other is accepted, and none that's good is called bad.
- **Failures keep to two rules.** A sweep never fails with a `Problem` once it has called `f`. The point in a `zero_or_jump` or `not_finite` from `find` or `count` is on the boundary.

### Checked on every call
It's proved that no answer gets past these checks.
- A split is accepted only if its parts' counts add up to the parent's.
- A reported zero is in its box, and every corner of that box is within the tolerance of it.
- Across a resolved gap, the count changes by just the sum of its crossings, and each is on the boundary.

### Only tested
Nothing else is proved. The figures under Limits are tested or measured, and these are only tested:
- Calls succeed when they should, dividing lines move away from zeros, zeros and gaps get resolved, and the three calls' counts agree.
- A zero or a pole on the boundary fails the call, at a point near it. So do a bad region, a bad step limit and a failure of `f`.
- Samples keep to `max_step`, a 0 / 0 is passed over, the rule for poles just outside holds, and rounding doesn't slow `find` or `count` to a crawl.
- With `is_real`, a true real zero gets a box on the axis, a mirrored box holds what's reported, the failures are the same, and no zero is lost.
- A sweep sees each count that holds for long enough, and a stretch's count is what `count` gives all along it. A crossing is near a true one and has its multiplicity, and crossings at one value share a gap. An unresolved gap gives the right reason, and is no wider than it has to be.
- The arithmetic of `Complex` is accurate.

`stet prove` checks the proofs, and `stet test --scripts` runs the tests. slow/adding.sh tests that `stet add` has no panic, guard or loop to warn of.
