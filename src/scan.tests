const square = Rectangle { left: -1.0, right: 1.0, bottom: -1.0, top: 1.0 }

fn runs_of(f: fn(Complex, F64) -> Complex, from: F64, to: F64) -> List<Run> {
  scan(f, square, F64.infinity(), Interval { from, to }, 0.1, 1e-6)
}

test "each change of count is closed in on, even where a stride passes several" {
  runs = runs_of((z, p) => (z - p - 0.5) * (z - p - 0.49) * (z - p - 0.48), 0.0, 1.0)
  expect runs.map(run => run.outcome.count()) == [3, 2, 1, 0]
  expect (runs[0].from, runs[3].to) == (0.0, 1.0)
  for i, change in [0.5, 0.51, 0.52] {
    expect runs[i].to < change < runs[i + 1].from and runs[i + 1].from - runs[i].to <= 1e-6
  }
}

test "values that can't be counted make one run, with the first one's problem" {
  runs = runs_of((z, p) => if p < 0.3 { z } else if p < 0.6 { z - 1 } else { z / 0.0 }, 0.0, 1.0)
  expect runs is [counted, rest] and counted.outcome == :counted(1)
  expect runs[1].outcome is :uncountable(:zero_or_jump(_)) and 0.3 <= runs[1].from <= 0.3 + 1e-6
}

test "a count that holds only very near an end still gets two values" {
  runs = runs_of((z, p) => z - p, -1 - 1e-9, 1 + 1e-9)
  expect runs.filter_map(run => run.outcome.count()) == [0, 1, 0]
  expect runs.all(run => run.from < run.to or run.outcome is :uncountable(_))
}

test "a stride moves, stays in the range, and keeps under the limit if the floats allow" {
  at = each(0.0, 1.0, -1e300, 5e-324)
  spacing = at.nextafter(F64.infinity()) - at
  end = at + 100 * spacing
  step = spacing * each(0.0, 1.0, 2.0, 7.0, 100.0, 101.0, F64.infinity())
  next = stride(at, step, end)
  expect at < next <= end and (next - at < step or next - at == spacing)
}
