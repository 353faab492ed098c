// Two uses of the package: the stability of a delayed system, and the resonances of a glass plate.
import zeros { Complex, Findings, Rectangle }

fn print_findings(found: Findings) {
  for zero in found.zeros.sorted_by(zero => zero.at.im.round_to(6)) {
    repeats = if zero.multiplicity > 1 { " (multiplicity {zero.multiplicity})" } else { "" }
    Console.print("  {Complex(zero.at.re.round_to(5), zero.at.im.round_to(5))}{repeats}")
  }

  for rest in found.unresolved { Console.print("  {rest.count} in {rest.box}: {rest.reason}") }
}

// A controller that reacts a second late, x'(t) = -gain x(t - 1), has a mode e^(st) for each zero
// of s + gain e^-s. One to the right of the imaginary axis grows, and none is further than `gain`
// from the origin there.
fn show_stability(gain: F64) {
  region = Rectangle { left: -2.5, right: gain + 1, bottom: -10.0, top: 10.0 }
  found = zeros.find(s => s + gain * (-s).exp(), region, 1e-6)
  verdict = if found.zeros.any(zero => zero.at.re > 0) {
    "unstable"
  } else if found.unresolved.any(rest => rest.box.right > 0) {
    "undecided"
  } else {
    "stable"
  }

  Console.print("Delayed feedback with gain {gain.to_fixed(3)} is {verdict}. Its slowest modes:")
  print_findings(found)
}

// Light rings in a plate of unit thickness at each wavenumber k for which a round trip, with its
// two reflections, leaves the wave unchanged. The imaginary part is how fast the light leaks out.
fn show_resonances(index: F64) {
  reflection = (index - 1) / (index + 1)
  region = Rectangle { left: 1.0, right: 10.0, bottom: -3.0, top: 0.0 }
  found = zeros.find(
    k => 1 - reflection * reflection * (Complex.i() * k * (2 * index)).exp(),
    region,
    1e-9,
  )
  Console.print("A plate of refractive index {index} has {found.count} resonances in {region}:")
  print_findings(found)
}

fn main() {
  show_stability(F64(-1).exp())  // This is critical damping, where two modes meet.
  show_stability(2.0)
  show_resonances(1.5)
}
