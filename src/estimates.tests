import ./samples { stratum }

fn worked_example() -> List<Stratum> {
  [
    stratum(100, 30, 2000, [(10, 10), (20, 18), (30, 30), (25, 26)]),
    stratum(20, 200, 3000, [(100, 90), (150, 150), (200, 195)]),
    stratum(2, 9000, 14_000, [(9000, 8950), (5000, 5000)]),
  ]
}

fn overcharge(check: Check) -> Int { check.error(:overcharge) }
fn undercharge(check: Check) -> Int { check.error(:undercharge) }
fn net(check: Check) -> Int { check.net_error() }

fn in_cents(estimate: Estimate?) -> Text {
  some(Estimate { value, margin: some(margin) }) = estimate else return "no bounds"
  "{value.to_fixed(0)} ± {margin.to_fixed(0)}"
}

// The figures come from the textbook's formulas, worked out separately.
test "a worked example" {
  strata = worked_example()
  expect in_cents(difference(strata, 0.025, overcharge)) == "20000 ± 18596"
  expect in_cents(ratio(strata, 0.025, overcharge)) == "19634 ± 20840"
  expect in_cents(difference(strata, 0.025, undercharge)) == "2500 ± 6297"
  expect in_cents(ratio(strata, 0.025, undercharge)) == "2439 ± 6200"
  expect in_cents(difference(strata, 0.025, net)) == "17500 ± 20936"
  expect in_cents(ratio(strata, 0.025, net)) == "17195 ± 22762"
}

// That's 39.33 of the 122 invoices, or 32.2404%.
expect error_rate(worked_example(), :overcharge) == 32.25

test "a sample with no errors gives no bounds, and not bounds of zero" {
  clean = [stratum(100, 30, 2000, [(10, 10), (20, 20)])]
  expect difference(clean, 0.025, overcharge) == Estimate { value: 0.0, margin: none }
  expect ratio(clean, 0.025, overcharge) == Estimate { value: 0.0, margin: none }
}

test "errors in exact proportion give the ratio no bounds" {
  tenth_over = [stratum(100, 70, 2000, [(10, 9), (30, 27), (70, 63)])]
  expect in_cents(ratio(tenth_over, 0.025, overcharge)) == "no bounds"
}

test "credits don't cancel bills in the ratio" {
  mixed = [stratum(100, 10, 1000, [(10, 9), (-10, -10)])]
  expect ratio(mixed, 0.025, overcharge)?.value == 5000.0
}

expect ratio([stratum(100, 0, 0, [(0, 5), (0, 0)])], 0.025, undercharge) is none
