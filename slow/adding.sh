#!/bin/sh
# A program that adds the package isn't warned of any panic, guard or loop, and isn't held to the
# package's own `must` lines. Run this from the project's top. Adding proves the claims afresh.
set -eu
package=$PWD
work=$(mktemp -d)
trap 'rm -rf "$work"' EXIT
cd "$work"
stet new user tool empty > /dev/null
cd user

stet add "$package" local/zeros > added.txt 2>&1 || { cat added.txt; exit 1; }
if grep -E 'panic|guard|terminate' added.txt; then exit 1; fi

# It starts tasks, and its function may panic or loop forever.
cat > src/main.stet <<'END'
import tasks
import local/zeros { Interval, Rectangle }

fn count_modes(gain: F64) -> Int {
  region = Rectangle { left: 0.0, right: 3.0, bottom: -3.0, top: 3.0 }
  found = zeros.find(s => {
    var size = s.abs()
    while size > 5 { size /= 2 }
    if size.is_nan() { panic("it was called at NaN") }
    s + gain * (-s).exp()
  }, region, 1e-9, is_real: true)

  found.zeros.size
}

fn count_spans() -> Int {
  region = Rectangle { left: 0.0, right: 3.0, bottom: -3.0, top: 3.0 }
  gains = Interval { from: 1.0, to: 2.0 }
  zeros.sweep((s, gain) => s + gain * (-s).exp(), region, gains, 1e-8, 1e-6).size
}

fn main() { Console.print("{tasks.map([1.0, 2.0], gain => count_modes(gain))} {count_spans()}") }
END

stet release
test "$(out/main)" = "[0, 2] 3"
echo "adding: passed"
