# zeros
Counts and locates all the zeros of an analytic function in a rectangle of the complex plane, with their multiplicities. It needs no derivative and no starting guess. It counts how often the function's value circles the origin along the boundary, splits boxes that hold several zeros, and polishes single and repeated ones.

Add it to your project with `stet add PATH/TO/THIS/FOLDER local/zeros`. This program finds the modes of the delayed system x'(t) = -2 x(t - 1):

    import local/zeros { Rectangle }

    fn main() {
      region = Rectangle { left: -2.0, right: 3.0, bottom: -10.0, top: 10.0 }
      found = zeros.find(s => s + 2 * (-s).exp(), region, 1e-10)
      for zero in found.zeros { Console.print("{zero.at}, multiplicity {zero.multiplicity}") }
      for rest in found.unresolved { Console.print("{rest.count} in {rest.box}: {rest.reason}") }
    }

demo/main.stet is a longer one, on stability and resonances.

| Name | What it is |
|-|-|
| `find(f, region, tolerance)` | Returns the region's `count`, its `zeros` and any `unresolved` boxes. The tolerance is a distance. |
| `count(f, region)` | Returns just the count, for much less work. |
| `Zero` | Its place `at`, its `multiplicity`, and the small `box` in which that many zeros were counted. |
| `Unresolved` | A `box` whose zeros couldn't be located that closely, their `count`, and the `reason`. |
| `Complex(re, im)` | Has `+ - * /`, also with floats, and `abs arg conj sqrt exp ln powi sin cos sinh cosh`. `Complex.i()` is i. |

Both calls fail with a `Problem` if an argument is bad or the region can't be counted, as when a zero is on its boundary. If `f` fails, so does the call, which is how to cancel it or limit its work. A zero typically costs a few hundred calls of `f`, and a few thousand in a tight cluster.

## Getting good answers
- **Keep poles and branch cuts out of the region.** Each pole hides a zero from the count, and can't always be noticed.
- **The function is only sampled,** more closely where it changes quickly, so a feature that leaves no trace a little way off can be missed. The usual one is a zero just inside the boundary with a pole just outside. Clear the denominator, or pass either call a `max_step` about as small as the feature.
- **Rounding blurs repeated zeros.** Where `f` cancels, as `1 - cos z` does, a zero of multiplicity m can only be located to about 16/m digits. With a finer tolerance it comes back as a small unresolved box. So does any zero if the tolerance is below about 1e-14 of its distance from the origin.

## What's proved
These hold for any function, whenever `find` returns:
- The multiplicities and the counts of the unresolved boxes add up exactly to the count for the whole region, and each is at least 1.
- Every reported zero and box is in the region, and no point is inside two boxes.
- The two parts of a split cover their parent exactly.

These are checked on every call, and it's proved that no answer gets past the checks:
- A split is accepted only if its parts' counts add up to the parent's.
- A reported zero is in its box, and every corner of that box is within the tolerance of it.

The rest is only tested, against functions whose zeros are known: that a box's count is its true number of zeros, that lines move away from zeros, that zeros get resolved and the search ends, and that `f` is never called outside the region.
