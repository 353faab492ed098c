# Reviews

## 2027-01-09, of 6ebe1b7
Tried through callers that aren't committed:
- About 39,000 searches with known zeros, each with and without `is_real`: products, zeros beside poles, cosines and exponentials, with ties, clusters, and thin or lopsided regions. None was wrong, and each failure had a zero on the boundary to within rounding.
- About 9,000 multiplied-out polynomials, in both modes. No count or located zero was wrong.
- 1,200 lightly damped systems with delays of up to 1,000. With no step limit, each count matched a finely sampled one.
- 1,500 sweeps with known crossings, alone or together, on every side. All were right and resolved.
- Sweeps with a zero that rests on the boundary, what `is_real` saves on regions of many shapes, 0 / 0 on the axis, and extreme scales and tolerances.

### Bugs
**1. A sweep runs for many minutes, and reports thousands of spans that aren't there, when a zero rests at the origin on the boundary.**
- Input: `sweep((s, p) => s + 0.1 + p - 0.1 * (-s).exp() - p * (-2 * s).exp(), region, range, 1e-8, 1e-6)`, on 0 to 3 by -3i to 3i, for p from 0 to 1. The region and tolerances are those of README.md's example. The system is x' = 0.1 (x(t - 1) - x) + p (x(t - 2) - x). Any constant solves it, so it has a simple zero at 0 for every p, and none to the right of that.
- Right answer: one unresolved gap from 0 to 1, as README.md says of a zero that stays on the boundary, in one to three million calls. Nothing ever crosses. `s + p - p * (-s).exp()` gets just that answer, in 1.5 million calls and half a second.
- What it did: it hadn't returned after 15 minutes, when I stopped it. With a parameter tolerance of 1e-6, it hadn't after 3 minutes. With 1e-4 it took 36 seconds and 209,537,198 calls, and returned 5,719 spans. Of those, 1,849 were resolved gaps with crossings, and 1,452 were stretches with a count of 1, such as 0.0227 to 0.0276. Rule 14 lets one such count be wrong, but nothing allows for this cost, and rule 18 says that a resolved gap's crossings happen.
- `(s + p + 0.3) * (s + 0.7) - 0.3 * 0.7 - p * 0.7` also passed 400 million calls at 1e-8, where I stopped it.

**2. `is_real` saves less than a third on a row of pairs in a lopsided region.** The zeros are right, and only the cost is wrong.
- Input: `find(s => s.cos() - 2, region, 1e-10, is_real: true)`, on -1 to 1300 by -2i to 4i. It holds 207 pairs, at ±1.317i, and no other zero.
- Right answer: at most 90,086 calls, which is two thirds of the 135,129 without the promise (rule 26, and README.md). The exceptions in README.md and NOTES.md don't fit: no zero is alone, and the region's own count is only 17,908 calls.
- What it did: 106,936 calls, or 79%. With the top at 2.1i it took 108,216 of 155,029, or 70%. With the top at 2i it keeps the rule, at 63%.

### Named gaps, for the owner to decide
Each is documented, and each gave a wrong answer with no warning.
- **A simple zero at the origin, on the boundary, often doesn't fail the call** (rule 14). For bug 1's function and p = 0.001, 0.002, … 1, `count` failed 698 times, gave 0 for 249 values and gave 1 for 53. At p = 0.25, `find` reports an unstable mode at 1.7e-17. README.md warns only of the blur round repeated zeros, and says that the call nearly always fails there. A left side at 1e-9 or -1e-9 avoids both this and bug 1.
- **A pole hides a zero.** On the square from -1 - i to 1 + i, (z - 0.3) / (z + 0.4) has a count of 0. So has (z - 0.9999999 - 0.3i) / (z - 1.0000001 - 0.3i), whose pole is outside, but closer than rule 8 covers.
- **An infinite `max_step` can call an unstable system stable.** It miscounted 73 of the 597 damped systems above that had poles just outside, and gave 0 for some that have 2 or 6 unstable zeros.
- **A false `is_real` invents zeros** (rule 25). On that square, (z - 0.3 - 0.5i)(z + 0.4 + 0.2i) gives 0.3 ± 0.5i, with nothing unresolved.
- **A sweep misses a short window** (rule 17). s - (0.0005² - (p - 0.3011)²), on 0 to 1 by -i to i, is unstable for p from 0.3006 to 0.3016. A sweep from 0 to 1 gives one stretch of 0.
- **A zero can lie just outside its unresolved box,** at tolerances that rounding swamps. That happened to three of the multiplied-out polynomials, by less than 1e-12, so it's unlikely to hurt.
