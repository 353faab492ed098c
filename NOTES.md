# Notes

## Open questions about the spec
- **Does rule 8 have to hold for four or more poles crowded together?** It's taken to cover up to three. The zeros round a crowd can cancel its trace, and four simple poles at the limit then give a wrong count up to 95% of the time, with no warning. README.md names this gap. Covering any number would need samples all round the boundary about as close as the limit itself, which is more than rule 10 allows. But `fading_power` in src/walk.stet can buy a few more:

  | Poles covered | 3, as built | 4 | 5 | 6 |
  |-|-|-|-|-|
  | Calls to count z - 0.3 | 2,600 | 4,400 | 6,400 | 8,600 |
  | Calls to count z^20 - 0.5 | 5,400 | 8,100 | 10,900 | 13,700 |

- **Does rule 14 have to hold for a zero that rounding blurs across the boundary?** It's taken to hold as far as samples of the boundary can show. Along one side, a rounding error can be so steady that it looks like part of the function. So a multiplied-out (z + 0.5)^3 is given a count of 1, not 0, in one region that begins 1e-8 to the right of its zero. That's rare, and such a call nearly always fails. Catching it would take more calls, just inside each side.

## Rules that must always hold
1. No zero that was counted goes missing: the multiplicities and the counts of the unresolved boxes add up exactly to the count for the whole region.
2. A box is only split into parts that cover it exactly, and whose counts add up to its own.
3. A zero that I'm given is in my rectangle and within my tolerance of a true one. What can't be pinned down that closely is called unresolved.
4. No zero is reported twice.
5. A zero on or near a dividing line is found like any other, because the line is moved.
6. The count is the number of zeros in my rectangle, as far as samples of the boundary can show. If they show that the function can't be followed, I'm told so, and not given a guess. A feature that's too narrow for them, and that rule 8 doesn't cover, can make the count wrong with no warning.
7. My function is never called outside my rectangle.
8. When I give no step limit, a simple zero inside, with a simple pole outside, is counted and located if the two are at least 1/10,000 of the rectangle's longer side apart. That holds on every side and at every scale, unless either is on the boundary, which fails the call, or four or more poles are crowded there.
9. Counting alone and locating give the same count.
10. Rule 8 costs only a fixed amount more. Counting for a plain function takes at most 15,000 calls of it, and with thousands of zeros each costs about what it would without that rule.
11. A step limit that I give, even a large or infinite one, takes the place of rule 8 and of its cost.
12. The tolerance is an absolute distance between a reported zero and the true one, and not a size of the function's value.
13. Zeros that are all within the tolerance of one point may be reported as one, with their total multiplicity, since rounded values can't tell a double zero from two that are very close.
14. A zero on my rectangle's boundary is neither inside nor outside, so the call fails and says where. My rectangle is never moved, since the function may have poles just beyond it.

## Other rules
- Zeros are listed by real part, and then by imaginary part. Rounding decides the order of a conjugate pair. Unresolved boxes are in no set order.
- A zero or a pole counts as on the boundary if it's within about 1e-13 of it, relative to its distance from the origin, or if rounding makes the function jump there. A repeated one may be that much times its multiplicity away.
- A region is a `bad_region` if its longer side is under about 3e-14 of its distance from the origin, or under about 3e-320. A `max_step` is bad if it's finer than the floats in the region.
- The whole region is counted more and more finely until two counts in a row agree. If four don't settle it, the call fails with `unsteady_count`.
- A negative count for the whole region fails with `poles`. A negative count for a part leaves its parent unresolved, with the reason `pole_inside`.
- A box is cut across its longer side. The line is tried in seven places, the middle first, before the box is left unresolved.
- A value that's infinite or NaN fails the call only on the region's boundary. A dividing line that meets one is moved.
- There's no limit on the number of zeros, or of calls of the function.
