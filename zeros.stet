// Counts and locates the zeros of an analytic function in a rectangle of the complex plane.

pub module

import ./src/complex

pub type Complex = complex.Complex
