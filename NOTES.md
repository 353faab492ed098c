# Notes

## Open questions about the spec
- **What does the tolerance measure?** It's taken as an absolute distance between a reported zero and the true one, and not as a size of the function's value.
- **When is a zero repeated?** Rounded values can't tell a double zero from two that are very close. So zeros that are all within the tolerance of one point may be reported as one, with their total multiplicity.
- **What about a zero on the rectangle's own boundary?** It's neither inside nor outside, so the call fails and says where. The user's rectangle is never moved, since the function may have poles just beyond it.

## Rules that must always hold
1. No zero goes missing: the multiplicities and the counts of the unresolved boxes add up exactly to the count for the whole region.
2. A box is only split into parts that cover it exactly, and whose counts add up to its own.
3. A zero that I'm given is in my rectangle and within my tolerance of a true one. What can't be pinned down that closely is called unresolved.
4. No zero is reported twice.
5. A zero on or near a dividing line is found like any other, because the line is moved.
6. The count is the number of zeros in my rectangle. If the function can't be followed round the boundary, I'm told so, and not given a guess.
7. My function is never called outside my rectangle.
