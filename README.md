# zeros
Counts and locates the zeros of an analytic function in a rectangle of the complex plane.
