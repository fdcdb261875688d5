import ./samples { stratum }

fn evidence(count: Size, drawn: Size, cap: Size, errors: [Size] = []) -> Evidence {
  Evidence { count, drawn, errors, cap }
}

test "with no errors in 300, up to 1% of the run may be wrong, as the rule of three says" {
  expect range([evidence(1_000_000, 300, 1)], 0.05) == Range { low: 0, high: 9986 }
}

// The errors project to 50,000 and 20,000, and one of 100,000 could be hiding. So the bounds are
//   700 + 50,000 × 0.0253178 + 20,000 × 0.2168915
//   700 + 100,000 × 3.6888795 + 50,000 × 1.8827639 + 20,000 × 1.6530443
test "a worked example" {
  bands = [
    evidence(10_000, 10, 80, [20]),
    evidence(1000, 10, 1000, [500]),
    evidence(3, 3, 900_000, [700]),
  ]
  expect range(bands, 0.025) == Range { low: 6303, high: 496_788 }
}

test "in a small run, the bounds stay within what's possible" {
  expect range([evidence(10, 9, 100, [40])], 0.025) == Range { low: 40, high: 140 }
  expect range([evidence(10, 10, 100, [40])], 0.025) == Range { low: 40, high: 40 }
}

test "a projection may be too large for an Int" {
  cap = 1_000_000_000_000_000
  expect range([evidence(1_000_000, 2, cap, [cap])], 0.025).high > Int.max_value()
}

test "an error that's larger than any invoice in its band raises the cap" {
  sample = stratum(100, 30, 2000, [(10, 95), (20, 18), (30, 30)])
  expect gather([sample], :overcharge, allowance: 0)[0] == evidence(100, 3, 3000, [200])
  expect gather([sample], :undercharge, allowance: 0)[0] == evidence(100, 3, 8500, [8500])
}

test "the allowance raises the cap, unless an invoice or an error is larger" {
  sample = stratum(100, 30, 2000, [(10, 95), (20, 18), (30, 30)])
  expect gather([sample], :overcharge, allowance: 29.99)[0].cap == 3000
  expect gather([sample], :overcharge, allowance: 45)[0].cap == 4500
  expect gather([sample], :undercharge, allowance: 45)[0].cap == 8500
  expect gather([sample], :undercharge, allowance: 85.01)[0].cap == 8501
}

// This is why the lower bound holds while some invoices are unchecked.
test "one more error never lowers a bound" (errors: [u8; 6], extra: u8) {
  before: List<Size> = errors[..].map(error => Size(error))
  without = range([evidence(5000, 10, 255, before)], 0.025)
  added = range([evidence(5000, 10, 255, before + [Size(extra)])], 0.025)
  expect added.low >= without.low and added.high >= without.high
}
