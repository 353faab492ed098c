// Finds 20,000 simple zeros and 5,000 double ones, and checks each against its known place.
import math { pi }
import zeros { Rectangle }

fn finds_multiples_of_pi(count: Int, multiplicity: Int) -> Bool {
  region = Rectangle { left: -1.0, right: pi * F64(count) - 1, bottom: -1.0, top: 1.0 }
  var calls = 0
  found = zeros.find(z => {
    calls += 1
    z.sin().powi(multiplicity)
  }, region, 1e-8)

  Console.print("{found.zeros.size} zeros of multiplicity {multiplicity} in {calls} calls")
  for n, zero in found.zeros {
    if zero.multiplicity != multiplicity or (zero.at - pi * F64(n)).abs() > 1e-8 { return false }
  }

  found.zeros.size == count and found.unresolved.is_empty() and calls < 1000 * multiplicity * count
}

fn main() -> u8 {
  if finds_multiples_of_pi(20_000, 1) and finds_multiples_of_pi(5_000, 2) { 0 } else { 1 }
}
