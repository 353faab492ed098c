# Reviews

## 2027-01-09, of 6ebe1b7
Tried through callers that aren't committed:
- About 39,000 searches with known zeros, each with and without `is_real`: products, zeros beside poles, cosines and exponentials, with ties, clusters, and thin or lopsided regions. None was wrong, and each failure had a zero on the boundary to within rounding.
- About 9,000 multiplied-out polynomials, in both modes. No count or located zero was wrong.
- 1,200 lightly damped systems with delays of up to 1,000. With no step limit, each count matched a finely sampled one.
- 1,500 sweeps with known crossings, alone or together, on every side. All were right and resolved.
- Sweeps with a zero that rests on the boundary, what `is_real` saves on regions of many shapes, 0 / 0 on the axis, and extreme scales and tolerances.

### Bugs
**1. A sweep runs for many minutes, and reports thousands of spans that aren't there, when a zero rests at the origin on the boundary.**
- Input: `sweep((s, p) => s + 0.1 + p - 0.1 * (-s).exp() - p * (-2 * s).exp(), region, range, 1e-8, 1e-6)`, on 0 to 3 by -3i to 3i, for p from 0 to 1. The region and tolerances are those of README.md's example. The system is x' = 0.1 (x(t - 1) - x) + p (x(t - 2) - x). Any constant solves it, so it has a simple zero at 0 for every p, and none to the right of that.
- Right answer: one unresolved gap from 0 to 1, as README.md says of a zero that stays on the boundary, in one to three million calls. Nothing ever crosses. `s + p - p * (-s).exp()` gets just that answer, in 1.5 million calls and half a second.
- What it did: it hadn't returned after 15 minutes, when I stopped it. With a parameter tolerance of 1e-6, it hadn't after 3 minutes. With 1e-4 it took 36 seconds and 209,537,198 calls, and returned 5,719 spans. Of those, 1,849 were resolved gaps with crossings, and 1,452 were stretches with a count of 1, such as 0.0227 to 0.0276. Rule 14 lets one such count be wrong, but nothing allows for this cost, and rule 18 says that a resolved gap's crossings happen.
- `(s + p + 0.3) * (s + 0.7) - 0.3 * 0.7 - p * 0.7` also passed 400 million calls at 1e-8, where I stopped it.

**2. `is_real` saves less than a third on a row of pairs in a lopsided region.** The zeros are right, and only the cost is wrong.
- Input: `find(s => s.cos() - 2, region, 1e-10, is_real: true)`, on -1 to 1300 by -2i to 4i. It holds 207 pairs, at ±1.317i, and no other zero.
- Right answer: at most 90,086 calls, which is two thirds of the 135,129 without the promise (rule 26, and README.md). The exceptions in README.md and NOTES.md don't fit: no zero is alone, and the region's own count is only 17,908 calls.
- What it did: 106,936 calls, or 79%. With the top at 2.1i it took 108,216 of 155,029, or 70%. With the top at 2i it keeps the rule, at 63%.

### Named gaps, for the owner to decide
Each is documented, and each gave a wrong answer with no warning.
- **A simple zero at the origin, on the boundary, often doesn't fail the call** (rule 14). For bug 1's function and p = 0.001, 0.002, … 1, `count` failed 698 times, gave 0 for 249 values and gave 1 for 53. At p = 0.25, `find` reports an unstable mode at 1.7e-17. README.md warns only of the blur round repeated zeros, and says that the call nearly always fails there. A left side at 1e-9 or -1e-9 avoids both this and bug 1.
- **A pole hides a zero.** On the square from -1 - i to 1 + i, (z - 0.3) / (z + 0.4) has a count of 0. So has (z - 0.9999999 - 0.3i) / (z - 1.0000001 - 0.3i), whose pole is outside, but closer than rule 8 covers.
- **An infinite `max_step` can call an unstable system stable.** It miscounted 73 of the 597 damped systems above that had poles just outside, and gave 0 for some that have 2 or 6 unstable zeros.
- **A false `is_real` invents zeros** (rule 25). On that square, (z - 0.3 - 0.5i)(z + 0.4 + 0.2i) gives 0.3 ± 0.5i, with nothing unresolved.
- **A sweep misses a short window** (rule 17). s - (0.0005² - (p - 0.3011)²), on 0 to 1 by -i to i, is unstable for p from 0.3006 to 0.3016. A sweep from 0 to 1 gives one stretch of 0.
- **A zero can lie just outside its unresolved box,** at tolerances that rounding swamps. That happened to three of the multiplied-out polynomials, by less than 1e-12, so it's unlikely to hurt.

## 2027-01-09, a second look, of 94dd586
The code is the same as above, so those two bugs still stand. This review looked elsewhere, through callers that aren't committed:
- 1,000 sweeps of drawn delay equations, some complex or squared, with drawn tolerances and step limits. Every gap was resolved. All 3,023 crossings matched Newton's method in place, value and change, and each stretch matched a finer count at three values.
- 500 sweeps of a zero that crosses with a pole close by, and 600 searches along a whole row of zeros and poles, down to rule 8's limit. All were right.
- 5,000 searches with random noise of up to 0.5 in the function. None was wrong or slow.
- By hand: sweeps through a touch, flutter, a crossing at the origin, underflow and a function that vanishes everywhere. Searches of zeta, beam equations, fractional powers, 1,000 roots of unity, a multiplicity of 200, single precision, and a branch cut along a side.
- `Complex` at 20,000 points, against Python. No finite answer was wrong. `exp`, `sin` and their kin give NaN for an angle of 1e16 or more, as `F64.sin` does.
- README.md's three programs, from a project that adds the package. They print what it says.
- Formulas that are 0 / 0 at the origin, as those of distributed delays are. Both bugs came from these.

### Bugs
Neither gives a wrong number. Each calls an easy answer unresolved, and points to the wrong cure.

**3. With `is_real`, `find` locates nothing when a side passes just beside a 0 / 0 on the real axis.**
- Input: `find(s => s + 20 * (s - 1 + (-s).exp()) / (s * s) * (-s).exp(), region, 1e-10, is_real: true)`, on 1e-9 to 20 by -20i to 20i. This is feedback through a delay that's spread over 1 to 2 with a triangular weight. The function is real and has no pole, and the left side is moved off 0 so as not to divide by it.
- Right answer: 1.1597294097 ± 1.7067310691i, with nothing unresolved. The same call without `is_real` gives that, in 3,903 calls. The promise is true, and the function is accurate near both zeros, so making it shouldn't lose them.
- What it did: a count of 2, no zeros, and the whole region as one unresolved box, because "the function is too inexact there for this tolerance". Tolerances of 1e-3 and 1 gave the same. So did a left side at 1e-8, 1e-12 or -1e-9, while 0 and 1e-7 worked.
- (1 - cos z) / z² - 0.01 and sin z / z³ - cos z / z², on 1e-9 to 20 by -i to i, each lose all five zeros in the same way.

**4. A sweep can't place a crossing when the function is 0 / 0 in the middle of a side,** as it is at the origin on the usual region for stability.
- Input: `sweep((s, p) => s + p * (1 - (-s).exp()) / s, region, range, 1e-8, 1e-6)`, on 0 to 10 by -10i to 10i, for p from 1 to 10. In this system, x' is -p times the mean of x over the last second.
- Right answer: stretches of 0 and 2, and a resolved gap at p = π²/2, with +1 at -πi and at πi. With the top at 10.1i it gives just that. The crossings are simple and far from the origin, and `count` and `find` both cope with this function on this region.
- What it did: the stretches are right, but the gap is `:unresolved(:place_not_pinned)`, so the frequency is lost. A tolerance for places of 1 gave the same, and so did each symmetric region from 0 that I tried. If the NaN at 0 is held against the caller, the reason should name it, but nothing in the answer does.
- Moving the left side to 1e-9 cures this function. It doesn't cure bug 3's, with p from 1 to 20 in place of the gain of 20.

### A named gap, for the owner to decide
- **A function with no pole anywhere can be called stable when it isn't, if the region is tall** (rule 6). 1 + 5e^(-3s + s²/2), which is feedback through a Gaussian spread of delays, has zeros at 0.3243 ± 1.1741i. On 0 to 3 by -500i to 500i the count is 2. From -1000i to 1000i it's 0, with no warning, and a sweep of the gain from 1 to 10 gives one stretch of 0, though it turns unstable at 1.73. README.md offers an infinite `max_step` for a function with no poles nearby, and that already gives 0 from -200i to 200i. A `max_step` of 1 gave 2 at every height. README.md does warn of narrow features, but its examples are all poles or cuts, and here the zeros are 0.3 inside the boundary.
