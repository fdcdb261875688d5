import ./problem { Problem }
import ./samples { phone_bills, run_of, terms }

test "very large bills and credits are always drawn, and one at the threshold is very large" {
  run = run_of([10, 11, 12, 13, 499.99, 500, -700, 14])
  plan = draw(run, Terms { ..terms, seed: each(0..10) }, Request { size: 4, very_large: 500 })
  expect plan.drawn[..2].map(invoice => invoice.id) == ["N00005", "N00006"]
  expect plan.bands.last() == Band { smallest: 500, largest: 700, count: 2, total: 1200 }
}

test "by default, an invoice is very large if it's the total over the sample size" {
  plan = draw(run_of([10, 10, 10, 10, 60]), terms, Request { size: 3 })
  expect plan.very_large == 33.34
}

test "by default, the allowance is the average invoice that's neither zero nor very large" {
  request = Request { size: 4, very_large: 500 }
  expect draw(run_of([0, 0, 10, -20, 30.01, 500, -700]), terms, request).allowance == 20.01
  expect draw(run_of([0, 0, 10, 20, 500]), terms, request).allowance == 15
  expect draw(run_of([0, 0, 0, each(0, 500)]), terms, request).allowance == 500
}

test "the seed decides the sample, and the order of the rows doesn't" {
  run = phone_bills(2000)
  request = Request { size: 120 }
  plan = draw(run, terms, request)
  expect plan.bands.count(band => band.largest < plan.very_large) == 10
  expect draw(Run(run.invoices.reversed()), terms, request) == plan
  expect draw(run, Terms { ..terms, seed: 8 }, request).drawn != plan.drawn
}

test "refuses a size that can't be drawn" {
  run = run_of([1, 2, 3, 40, 50, 60, 700])
  expect draw(run, terms, Request { size: 8 }) fails Problem {
    message: "can't draw 8 from a run of 7 invoices",
  }

  expect draw(run, terms, Request { size: 4, band_limit: 2 }) fails Problem {
    message: "a sample of 4 is too small: the very large invoices take 1, and the other bands need at least 4",
  }
}

test "any run can be drawn in full" {
  run = run_of(each([0], [0, 0, 0], [5, 5, 5], [-1, 0, 9_999_999_999_999.99]))
  plan = draw(run, terms, Request { size: run.invoices.size })
  expect plan.drawn.sorted_by(invoice => invoice.id[..]) == run.invoices
}

test "the bands' shares add up to the size, or the size is too small" (
  cents: List<i16>,
  extra: u8,
  seed: Int,
) {
  run = run_of([1] + cents.map(units => money.Amount(Money.units(units))))
  size = 1 + Int(extra) % run.invoices.size
  plan = draw(run, Terms { ..terms, seed }, Request { size }) catch _ {
    // Fewer than two places were left for the ordinary invoices.
    very_large = default_threshold(run, size)
    expect run.invoices.count(invoice => invoice.magnitude() >= very_large) > size - 2
    return
  }

  expect Plan.from_json(plan.to_json()) == plan
  shares = plan.bands.map(band => plan.drawn.count(invoice => band.holds(invoice)))
  expect shares.sum() == size
  expect plan.bands.sum(band => band.count) == run.invoices.size
  for at, band in plan.bands { expect min(band.count, 2) <= shares[at] <= band.count }
}

test "a saved plan that has been changed is refused" {
  var plan = draw(run_of([1, 2, 3, 40, 50, 60, 700]), terms, Request { size: 5, band_limit: 2 })
  match each(0..5) {
    0 => plan.drawn.truncate(4)
    1 => plan.drawn[2].id = plan.drawn[1].id
    2 => plan.drawn.push(Invoice { id: "between bands", amount: 10 })
    3 => plan.bands[2].count = 2
    else => plan.bands.reverse()
  }

  expect Plan.from_json(plan.to_json()) fails Problem {
    message: "the bands and the sample don't agree",
  }
}

test "a saved plan with any character lost, added or changed reads as it was, or is refused" {
  set_time_limit(120s)
  run = run_of([1, 2, 3, 40, 50, 60, 700])
  plan = draw(run, terms, Request { size: 5, band_limit: 2 }).extended(run, 6)
  text = plan.to_json()
  replacement = each("", "0", "1", "9", "-", "x")
  lost = each(0, 1)
  for at in 0..text.size {
    damaged = "{text[..at]}{replacement}{text[at + lost..]}"
    read_back = Plan.from_json(damaged) catch _ { continue }
    expect read_back == plan
  }
}

test "a saved plan whose allowance has been changed, lost or added is refused" {
  run = run_of([0, 0, 0, 45, 45])
  (allowance, before, after): (Allowance, Str, Str) = each(
    (45, `"allowance": 45.00`, `"allowance": 4.00`),
    (45, `"allowance": 45.00,`, ""),
    (0, `"rounds"`, `"allowance": 45.00, "rounds"`),
  )
  text = draw(run, terms, Request { size: 4, very_large: 100, allowance }).to_json()
  expect Plan.from_json(text.replace(before, after)) fails Problem {
    message: "it has changed since it was saved",
  }
}

// Audits that are under way would be refused if the checksum were worked out differently.
test "a plan from an earlier release is read, with or without a checksum" {
  checksum =
    each("", `"checksum": "b152476c9bdec7c5d7d107c4c2bbb51ddde2ed1c35cd3638f29c108e14abe878",`)
  fields = [
    `"terms": {"seed": 7, "tolerance": 1000, "confidence": 95.0}, "run_fingerprint": "f",`,
    `"very_large": 5, "bands": [{"smallest": 5, "largest": 5, "count": 1, "total": 5}],`,
    `"rounds": 1, "drawn": [{"id": "é", "amount": -5}]`,
  ]
  plan = Plan.from_json("\{{checksum}{fields.join("\r\n")}}")
  expect plan.allowance == 0
  expect plan.terms == terms and plan.drawn == [Invoice { id: "é", amount: -5 }]
}

test "sampling more keeps the sample, and shares it as one larger draw would" {
  run = phone_bills(2000)
  request = Request { size: 100, very_large: 1500, band_limit: 5 }
  first = draw(run, terms, request)
  size = each(101, 400, 2000)
  both = first.extended(run, size)
  at_once = draw(run, terms, Request { ..request, size })
  expect both.drawn[..100] == first.drawn and Set.of(both.drawn).size == size
  expect both.bands.map(band => both.drawn_from(band).size)
    == at_once.bands.map(band => at_once.drawn_from(band).size)
}

test "sampling more needs the same run and a larger size" {
  run = run_of([1, 2, 3, 4, 5])
  plan = draw(run, terms, Request { size: 2 })
  expect plan.extended(run_of([1, 2, 3.01, 4, 5]), 3) fails Problem {
    message: "these aren't the invoices that the sample was drawn from",
  }

  expect plan.extended(run, 2) fails Problem {
    message: "--size is the new total, and the sample already has 2",
  }

  expect plan.extended(run, 6) fails Problem { message: "can't draw 6 from a run of 5 invoices" }
}

// Each of these plans is consistent, so only the run can show what's wrong with it.
test "sampling more refuses a saved sample that isn't the run's" {
  run = run_of([1, 2, 3, 40, 50, 60, 700])
  var plan = draw(run, terms, Request { size: 5, band_limit: 2 })
  match each(0..4) {
    0 => plan.drawn[0].id = "the very large one"
    1 => plan.drawn[1].id = "an ordinary one"
    2 => plan.drawn[1].amount = 1.5
    else => (plan.drawn[1].id, plan.drawn[4].id) = (copy plan.drawn[4].id, copy plan.drawn[1].id)
  }

  expect Plan.from_json(plan.to_json()).extended(run, 6) fails Problem {
    message: "the plan is damaged: its sample isn't the run's",
  }
}

test "sampling more refuses saved bands that aren't the run's" {
  run = run_of([1, 2, 3, 4, 40, 50, 60, 700])
  var plan = draw(run, terms, Request { size: 5, band_limit: 2 })
  match each(0..4) {
    0 => plan.bands[0].count = 3
    1 => plan.bands[0].count = 5
    2 => plan.bands[1].total = 15
    else => plan.bands[1].largest = 61
  }

  expect Plan.from_json(plan.to_json()).extended(run, 8) fails Problem {
    message: "the plan is damaged: its bands aren't the run's",
  }
}

// The claims would allow `extended` to refuse everything.
test "a plan that was saved can always be extended, until it holds the whole run" (
  cents: List<i16>,
  steps: List<u8>,
  seed: Int,
) {
  run = run_of([1, 1] + cents.map(units => money.Amount(Money.units(units))))
  very_large = run.invoices.count(invoice => invoice.magnitude() >= 100)
  request = Request { size: min(very_large + 6, run.invoices.size), very_large: 100, band_limit: 3 }
  var plan = draw(run, Terms { ..terms, seed }, request)
  for step in steps + [255] {
    left = run.invoices.size - plan.drawn.size
    if left == 0 { break }
    size = plan.drawn.size + max(left * Int(step) / 255, 1)
    plan = Plan.from_json(plan.to_json()).extended(run, size)
    expect plan.bands.sum(band => plan.drawn_from(band).size) == size
  }

  expect plan.drawn.sorted_by(invoice => invoice.id[..]) == run.invoices
}
