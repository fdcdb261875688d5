import ./samples { stratum }

fn worked_example() -> List<Stratum> {
  [
    stratum(100, 30, 2000, [(10, 10), (20, 18), (30, 30), (25, 26)]),
    stratum(20, 200, 3000, [(100, 90), (150, 150), (200, 195)]),
    stratum(2, 9000, 14_000, [(9000, 8950), (5000, 5000)]),
  ]
}

fn in_cents(estimate: Estimate?) -> Text {
  some(Estimate { value, margin: some(margin) }) = estimate else return "no bounds"
  "{value.to_fixed(0)} ± {margin.to_fixed(0)}"
}

// The figures come from the textbook's formulas, worked out separately.
test "a worked example" {
  (measure, by_difference, by_ratio) = each(
    (Measure.overcharge, "20000 ± 18596", "19634 ± 20840"),
    (Measure.undercharge, "2500 ± 6297", "2439 ± 6200"),
    (Measure.net, "17500 ± 20936", "17195 ± 22762"),
  )
  expect in_cents(difference(worked_example(), measure, 0.025)) == by_difference
  expect in_cents(ratio(worked_example(), measure, 0.025)) == by_ratio
}

// That's 39.33 of the 122 invoices, or 32.2404%.
expect error_rate(worked_example(), :overcharge) == 32.25

test "a sample with no errors gives no bounds, and not bounds of zero" {
  clean = [stratum(100, 30, 2000, [(10, 10), (20, 20)])]
  expect difference(clean, :overcharge, 0.025) == Estimate { value: 0.0, margin: none }
  expect ratio(clean, :overcharge, 0.025) == Estimate { value: 0.0, margin: none }
}

test "errors in exact proportion give the ratio no bounds" {
  tenth_over = [stratum(100, 70, 2000, [(10, 9), (30, 27), (70, 63)])]
  expect in_cents(ratio(tenth_over, :overcharge, 0.025)) == "no bounds"
}

test "credits don't cancel bills in the ratio" {
  mixed = [stratum(100, 10, 1000, [(10, 9), (-10, -10)])]
  expect ratio(mixed, :overcharge, 0.025)?.value == 5000.0
}

expect ratio([stratum(100, 0, 0, [(0, 5), (0, 0)])], :undercharge, 0.025) is none
