# Notes

## Open questions about the spec
- **Does rule 28 cover a zero that the search without the promise only locates by luck?** It's taken not to. The two searches take different samples, so where samples decide the answer, either can lose a zero that the other finds. That happens when a step limit is too large for the poles nearby, when a box's corner is at the very edge of the rounding error round a 0 / 0, or when the tolerance is within a few floats.

## Rules that must always hold
1. No zero that was counted goes missing: the multiplicities and the counts of the unresolved boxes add up exactly to the count for the whole region.
2. A box is only split into parts that cover it exactly, and whose counts add up to its own.
3. A zero that I'm given is in my rectangle and within my tolerance of a true one. What can't be pinned down that closely is called unresolved.
4. No zero is reported twice.
5. A zero on or near a dividing line is found like any other, because the line is moved.
6. The count is the number of zeros in my rectangle, as far as samples of the boundary can show. If they show that the function can't be followed, I'm told so, and not given a guess. A feature that's too narrow for them, and that rule 8 doesn't cover, can make the count wrong with no warning.
7. My function is never called outside my rectangle, or outside a sweep's range.
8. When I give no step limit, a simple zero inside, with a simple pole outside, is counted and located if the two are at least 1/10,000 of the rectangle's longer side apart. That holds on every side and at every scale, unless either is on the boundary, which fails the call, or four or more poles are crowded there.
9. Counting alone and locating give the same count.
10. Rule 8 costs only a fixed amount more. Counting for a plain function takes at most 15,000 calls of it, and with thousands of zeros each costs about what it would without that rule.
11. A step limit that I give, even a large or infinite one, takes the place of rule 8 and of its cost.
12. The tolerance is an absolute distance between a reported zero and the true one, and not a size of the function's value.
13. Zeros that are all within the tolerance of one point may be reported as one, with their total multiplicity, since rounded values can't tell a double zero from two that are very close.
14. A zero on my rectangle's boundary is neither inside nor outside, so counting fails and says where, and a sweep gives no stretch or crossing while it rests there. A simple zero is on it if its distance is under 1e-15 times the longer side, at the origin too, and with any step limit. Over 1e-12 times that side away, it's counted if the floats there allow. One that rounding blurs more widely can be miscounted. My rectangle is never moved, since the function may have poles just beyond it.
15. A sweep's stretches and gaps alternate, in rising order, and cover my range exactly.
16. A stretch's count is what counting alone gives at any value in it, apart from what rule 17 lets go unseen. Zeros that move or meet inside the rectangle don't end it. Rules 8 and 11 apply at every value.
17. Any count that holds for at least 1/500 of the range appears as a stretch. A limit on the parameter's step takes the place of that length, whether smaller or larger. Crossings that cancel within less, and a zero that only touches the boundary, may go unseen.
18. A resolved gap lies between two stretches, is no wider than the parameter's tolerance, and lists one or more crossings that happen in it. Across it, the count changes by just their sum. Any other gap is unresolved, and gives the reason.
19. A crossing is a point of the boundary, within the tolerance for places of where a zero crosses. Its change is the multiplicity, positive if the zero enters as the parameter rises. A corner is one place, and zeros that cross within the tolerance of one point may be given as one. Crossings are listed by real part, and then by imaginary part.
20. Crossings at the same value share a gap, so a conjugate pair never leaves a stretch between its two.
21. A value at which the rectangle can't be counted doesn't fail a sweep. It gives an unresolved gap, with counting's problem. The stretches beside it reach to within the parameter's tolerance of such values, as far as rounding allows.
22. A bad range, rectangle, tolerance or step limit fails a sweep before my function is called, and the failure says which. If my function fails, so does the sweep.
23. When I say that my function is real, a real zero has an imaginary part of exactly 0, which isn't negative zero. That goes for a repeated one too, and a pair that's within the tolerance of the axis may come back as one repeated real zero.
24. The two zeros of a conjugate pair then have the very same real part and multiplicity, and exactly opposite imaginary parts. They're separate entries, and the lower comes before the upper. My rectangle needn't be symmetric, and a zero whose conjugate is outside it is given alone.
25. That my function is real is my promise, and isn't checked. It doesn't change the count, the failures or what a step limit does.
26. With that promise, locating hundreds of pairs in a rectangle that's symmetric about the real axis takes at most two thirds of the calls that it takes without. That doesn't cover the rectangle's own count, and a lopsided rectangle may save little.
27. When I don't say that my function is real, rules 23 to 26 change no answer and no cost.
28. Truly saying that my function is real never loses a zero that's located without it, where the function is accurate near that zero.
29. A 0 / 0 at one point of the boundary, which counting copes with, doesn't stop a sweep from placing crossings elsewhere.

## Other rules
- Zeros are listed by real part, and then by imaginary part. Unless I say that my function is real, rounding decides the order of a conjugate pair. Unresolved boxes are in no set order.
- Besides rule 14, a zero or a pole counts as on the boundary if it's within about 1e-13 of it, relative to its distance from the origin, or if rounding makes the function jump there. For a repeated one, both limits grow with its multiplicity.
- A region is a `bad_region` if its longer side is under about 3e-14 of its distance from the origin, or under about 3e-320. A `max_step` is bad if it's finer than the floats in the region.
- The whole region is counted more and more finely until two counts in a row agree. If four don't settle it, the call fails with `unsteady_count`.
- A negative count for the whole region fails with `poles`. A negative count for a part leaves its parent unresolved, with the reason `pole_inside`.
- A box is cut across its longer side. The line is tried in seven places, the middle first, before the box is left unresolved.
- For a real function, a region that reaches further on one side of the real axis is first cut at the mirror image of its nearer side. That line can't be moved, but a zero is only on it if its conjugate is on the boundary. If it would leave just a thin strip along the axis, a box that reaches the left or right side is cut as any other is, so an unresolved box on the axis may be lopsided.
- A value that's infinite or NaN fails the call only on the region's boundary. A dividing line that meets one is moved. So a 0 / 0 on or beside the boundary does no harm unless a sample of the region's own count lands on it, or in the rounding error round it.
- No stretch or gap is a single value. A count that's found at just one float is left in a gap.
- An unresolved gap gives the problem at the lowest value in it that was tried and couldn't be counted, if there's one.
- A zero that stays on the boundary for less than the parameter's tolerance, and then goes on across, may be given as a crossing.
- A limit on the parameter's step may be infinite, and is bad if it's finer than the floats in the range.
- There's no limit on the number of zeros, or of calls of the function.
