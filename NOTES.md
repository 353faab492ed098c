# Notes

## Open questions about the spec
None.

## Rules that must always hold
1. No zero that was counted goes missing, and none is reported twice. The multiplicities and the counts of the unresolved boxes add up exactly to the count for the whole region, which is what counting alone gives.
2. A box is only split into parts that cover it exactly, and whose counts add up to its own. A zero on or near a dividing line is found like any other, because the line is moved.
3. A zero that I'm given is in my rectangle, and its absolute distance from a true one is within my tolerance. Zeros that are all that near one point may be given as one, with their total multiplicity. What can't be pinned down that closely is called unresolved.
4. The count is the number of zeros in my rectangle, as far as samples of the boundary can show. If they show that the function can't be followed, I'm told so, and not given a guess.
5. A simple pole outside doesn't hide a simple zero inside that's at least 1/10,000 of the rectangle's longer side from it, unless four or more poles are crowded there. That costs only a fixed amount more: a plain function is counted in at most 15,000 calls, and thousands of zeros each cost about what they would without it. Any step limit that I give takes the place of this rule and of its cost.
6. A zero on my rectangle's boundary is neither inside nor outside, so counting fails and says where, and a sweep gives no stretch or crossing while it rests there. My rectangle is never moved, since the function may have poles just beyond it.
7. My function is never called outside my rectangle, or outside a sweep's range. If it fails, so does the call.
8. A sweep's stretches and gaps alternate, in rising order, and cover my range exactly. Any count that holds for 1/500 of the range, or for my limit on the parameter's step, appears as a stretch. Apart from what's too short to be seen, a stretch's count is what counting alone gives at any value in it, so zeros that move or meet inside the rectangle don't end it.
9. A resolved gap lies between two stretches, and is no wider than the parameter's tolerance. It lists one or more crossings that happen in it, each within the tolerance for places, and the count changes by just their sum. Crossings at the same value share a gap, so a conjugate pair never leaves a stretch between its two. Any other gap is unresolved, and gives the reason.
10. A bad argument fails a sweep before my function is called, and the failure says which. A value at which the rectangle can't be counted doesn't fail it, but gives an unresolved gap.
11. When I say that my function is real, a real zero has an imaginary part of exactly 0, and the two zeros of a pair in my rectangle are exact mirror images, with the same multiplicity.
12. That promise doesn't change the count, the failures or what a step limit does. If it's true, it never loses a zero that's located without it, where the function is accurate near that zero. This doesn't cover a zero that's only located by luck.

## Other rules
- Unless I say that my function is real, rounding decides the order of a conjugate pair. Unresolved boxes are in no set order.
- A pole counts as on the boundary, as a zero does, if it's within about 1e-13 of it, relative to its distance from the origin. So does either if rounding makes the function jump there. For a repeated one, the limits on how near it may be grow with its multiplicity.
- A region is a `bad_region` if its longer side is under about 3e-14 of its distance from the origin, or under about 3e-320.
- A `max_step` is bad if it's finer than the floats in the region, and a `max_parameter_step` if it's finer than those in the range. Either may be infinite.
- The whole region is counted more and more finely until two counts in a row agree. If four don't settle it, the call fails with `unsteady_count`.
- A negative count for the whole region fails with `poles`. A negative count for a part leaves its parent unresolved, with the reason `pole_inside`.
- A box is cut across its longer side. The line is tried in seven places, the middle first, before the box is left unresolved.
- For a real function, a region that reaches further on one side of the real axis is first cut at the mirror image of its nearer side. That line can't be moved, but a zero is only on it if its conjugate is on the boundary. If it would leave just a thin strip along the axis, a box that reaches the left or right side is cut as any other is, so an unresolved box on the axis may be lopsided.
- A value that's infinite or NaN fails the call only on the region's boundary. A dividing line that meets one is moved.
- A count that a sweep finds at just one float is left in a gap.
- An unresolved gap gives the problem at the lowest value in it that was tried and couldn't be counted, if there's one.
- A zero that crosses at a corner is one crossing.
- A zero that stays on the boundary for less than the parameter's tolerance, and then goes on across, may be given as a crossing.
- There's no limit on the number of zeros, or of calls of the function.
