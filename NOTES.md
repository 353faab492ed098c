# Notes

## Open questions about the spec
- **What does the tolerance measure?** It's taken as an absolute distance between a reported zero and the true one, and not as a size of the function's value.
- **When is a zero repeated?** Rounded values can't tell a double zero from two that are very close. So zeros that are all within the tolerance of one point may be reported as one, with their total multiplicity.
- **What about a zero on the rectangle's own boundary?** It's neither inside nor outside, so the call fails and says where. The user's rectangle is never moved, since the function may have poles just beyond it.

## Rules that must always hold
1. No zero goes missing: the multiplicities and the counts of the unresolved boxes add up exactly to the count for the whole region.
2. A box is only split into parts that cover it exactly, and whose counts add up to its own.
3. A zero that I'm given is in my rectangle and within my tolerance of a true one. What can't be pinned down that closely is called unresolved.
4. No zero is reported twice.
5. A zero on or near a dividing line is found like any other, because the line is moved.
6. The count is the number of zeros in my rectangle. If the function can't be followed round the boundary, I'm told so, and not given a guess.
7. My function is never called outside my rectangle.

## Other rules
- Zeros are listed by real part, and then by imaginary part. Rounding decides the order of a conjugate pair. Unresolved boxes are in no set order.
- A zero counts as on the boundary if it's within about 1e-13 of it, relative to its distance from the origin, or if rounding swamps the function there.
- The whole region is counted more and more finely until two counts in a row agree. If four don't settle it, the call fails with `unsteady_count`.
- A negative count for the whole region fails with `poles`. A negative count for a part leaves its parent unresolved, with the reason `pole_inside`.
- A box is cut across its longer side. The line is tried in seven places, the middle first, before the box is left unresolved.
- A value that's infinite or NaN fails the call only on the region's boundary. A dividing line that meets one is moved.
- There's no limit on the number of zeros, or of calls of the function.
