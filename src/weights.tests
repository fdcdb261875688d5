import ./samples { stratum }

// Bands that each have `count` invoices, of which `drawn` are in the sample.
fn weights_of(bands: [(Size, Size)]) -> Weights {
  Weights(bands.map(((count, drawn)) => stratum(count, 0, 0, List.filled(drawn, (0, 0)))))
}

test "a projection that's a whole number isn't rounded down" {
  // In floats, 61 / 7 × 7 is just below 61.
  expect weights_of([(61, 7)]).exact_total([7]).floor == 61
  expect weights_of([(10, 3), (11, 3)]).exact_total([1, 1]).floor == 7
}

test "halves are rounded up" {
  expect weights_of([(10, 4)]).total_to_nearest([1]) == 3
  expect weights_of([(4, 3), (7, 6)]).total_to_nearest([1, 1]) == 3
  expect weights_of([(249, 100)]).total_to_nearest([1]) == 2
}

test "the common denominator may be too large for an i128" {
  weights = weights_of(List.filled(40, (102, 101)))
  expect weights.exact_total(List.filled(40, 101)).floor == 40 * 102
}

fn in_tenths(tenths: [Int]) -> List<Exact> {
  tenths.map(value => Exact { floor: value / 10, remainder: Integer.from_int(value % 10) })
}

test "the largest fractions are rounded up, and the earliest of two equal ones" {
  expect round_to_total(in_tenths([14, 25, 35, 46]), 12) == [1, 3, 3, 5]
}

test "the largest value makes up for a total that rounding can't reach" {
  expect round_to_total(in_tenths([15, 9005, 20]), 900) == [1, 897, 2]
  expect round_to_total(in_tenths([15, 9005, 20]), 910) == [2, 905, 3]
}
