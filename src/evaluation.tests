import ./billing { Run }
import ./money { Money }
import ./plan { Request, Terms }
import ./samples { all_correct, all_lost, checked, phone_bills, run_of, terms }

fn audit_with_tolerance(tolerance: Money, allowance: Allowance? = none) -> Plan {
  plan.draw(phone_bills(5000), Terms { ..terms, tolerance }, Request { size: 200, allowance })
}

test "a clean sample is accepted only if it's large enough for the tolerance" {
  (tolerance, allowance, expected): (Money, Allowance?, Verdict) = each(
    (10_000, 0, :accept),
    (1000, 0, :sample_more),
    (12_000, none, :accept),
    (10_000, none, :sample_more),
  )
  audit = audit_with_tolerance(tolerance, allowance)
  expect evaluate(audit, all_correct(audit)).verdict == expected
}

test "one unchecked invoice withholds the estimates and the acceptance" {
  audit = audit_with_tolerance(1_000_000)
  skipped = audit.drawn[each(0, 100, 199)]
  var corrections = all_correct(audit)
  _ = corrections.swap_remove(skipped.id)
  result = evaluate(audit, corrections)
  expect result.verdict == :finish_checking and result.projections is none
  expect result.unchecked == [skipped]
}

test "errors that cancel out still reject a run" {
  audit = audit_with_tolerance(1000)
  result = evaluate(
    audit,
    checked(
      audit,
      invoice => invoice.amount + if number(invoice) % 2 == 0 { Money(5) } else { Money(-5) },
    ),
  )
  expect result.verdict == :reject
  expect result.overcharges.count + result.undercharges.count == 200
}

test "all that's said of overcharges is the same whatever was undercharged" (errors: [i32; 16]) {
  audit = plan.draw(phone_bills(200), terms, Request { size: 16, very_large: 1000, band_limit: 3 })
  var with_under: Corrections = Map(), without: Corrections = Map()
  for at, invoice in audit.drawn {
    with_under[invoice.id] = :amount(invoice.amount - Money.units(errors[at]))
    without[invoice.id] = :amount(invoice.amount - Money.units(max(errors[at], 0)))
  }

  (one, other) = (evaluate(audit, with_under), evaluate(audit, without))
  expect one.verdict == other.verdict and one.overcharges == other.overcharges
  expect one.projections is not none
  expect one.projections?.overcharges == other.projections?.overcharges
}

test "a run that's checked in full has exact totals, and always gets a decision" (
  pairs: [(i16, i16); 6],
) {
  run = run_of(pairs[..].map(pair => Amount(pair.0)))
  audit = plan.draw(run, terms, Request { size: 6 })
  result = evaluate(audit, checked(audit, invoice => Amount(pairs[number(invoice)].1)))
  over = 100 * pairs[..].sum(pair => max(Int(pair.0) - pair.1, 0))
  under = 100 * pairs[..].sum(pair => max(Int(pair.1) - pair.0, 0))
  projections = result.projections else panic("all were checked")
  expect projections.overcharges.cents == Range { low: over, high: over }
  expect projections.undercharges.cents == Range { low: under, high: under }
  expect projections.net.difference.value == F64(over - under)
  expect result.verdict == if over > 100_000 { Verdict.reject } else { Verdict.accept }
}

fn number(invoice: Invoice) -> Int {
  invoice.id[1..].to_int() else panic("an id is N and a number")
}

type Fault = rare_and_whole | common_and_small | flat_fee | business_only | small_and_rare_whole

fn error_in(fault: Fault, invoice: Invoice) -> Money {
  (at, whole) = (number(invoice), Money(invoice.magnitude()))
  match fault {
    :rare_and_whole if at % 211 == 0 => whole
    :common_and_small if at % 3 == 0 => whole.div(10, :down)
    :flat_fee if at % 17 == 0 => min(whole, 4.99)
    :business_only if at % 350 == 0 => whole
    :small_and_rare_whole => if at % 61 == 0 { whole } else { whole.div(50, :down) }
    else => 0
  }
}

// What an audit finds if the fault overcharges its invoices, or if it undercharges them.
fn projection(audit: Plan, fault: Fault, is_over: Bool) -> Projection {
  sign = if is_over { 1 } else { -1 }
  corrections = checked(audit, invoice => invoice.amount - error_in(fault, invoice) * sign)
  all = evaluate(audit, corrections).projections else panic("all were checked")
  if is_over { all.overcharges } else { all.undercharges }
}

// How many audits had a lower bound above the truth, and how many had an upper bound below it.
data Misses { too_high: Int = 0, too_low: Int = 0 }

// Counts one audit, which has a range for each of its rounds.
fn Misses.add(edit self, ranges: [Range], truth: Int) {
  if ranges.any(range => range.low > truth) { @too_high += 1 }
  if ranges.any(range => range.high < truth) { @too_low += 1 }
}

fn Misses.most(self) -> Int { max(@too_high, @too_low) }

// Each bound may be wrong in 2.5% of audits, which is 10 of these 400.
test "over many seeds, the estimates center on the truth and the bounds hold it" {
  set_time_limit(120s)
  fault = each(Fault.all)
  is_over = each(true, false)
  request = Request { size: 150, allowance: each(0, none) }
  run = phone_bills(3000)
  truth = run.invoices.sum(invoice => error_in(fault, invoice)).units
  wrong_invoices = run.invoices.count(invoice => error_in(fault, invoice) > 0)
  var amount = Misses {}, rate = Misses {}, by_difference = 0.0, by_ratio = 0.0, likely = 0.0
  for seed in 0..400 {
    audit = plan.draw(run, Terms { ..terms, seed }, request)
    found = projection(audit, fault, is_over)
    amount.add([found.cents], truth)
    rate.add([found.invoices], wrong_invoices)
    by_difference += found.estimates.difference.value / 400
    by_ratio += (found.estimates.ratio?.value else panic("something was billed")) / 400
    likely += F64(found.likely_rate.units * run.invoices.size) / 10_000 / 400
  }

  expect amount.most() <= 10 and rate.most() <= 10
  expect 0.85 < by_difference / F64(truth) < 1.15 and 0.85 < by_ratio / F64(truth) < 1.15
  expect 0.85 < likely / F64(wrong_invoices) < 1.15
}

// The smallest bills are the most thinly sampled. Here some of them left out far more than they
// billed, which the bounds on the amount don't allow for.
test "the bounds on a rate hold however large the errors are" {
  set_time_limit(120s)
  run = phone_bills(3000)
  wrong_invoices = run.invoices.count(lacks_a_charge)
  var rate = Misses {}
  for seed in 0..400 {
    audit = plan.draw(run, Terms { ..terms, seed }, Request { size: 150 })
    corrections =
      checked(audit, invoice => if lacks_a_charge(invoice) { 500 } else { invoice.amount })
    all = evaluate(audit, corrections).projections else panic("all were checked")
    rate.add([all.undercharges.invoices], wrong_invoices)
  }

  expect rate.most() <= 10
}

fn lacks_a_charge(invoice: Invoice) -> Bool {
  invoice.magnitude() < 25 and number(invoice) % 2 == 0
}

// The results of an audit whose sample is doubled twice, whatever it shows.
fn three_rounds(run: Run, take audit: Plan, correct: fn(Invoice) -> Amount) -> List<Evaluation> {
  var results = List<Evaluation>()
  for round in 1..=3 {
    if round > 1 { audit = audit.extended(run, 2 * audit.drawn.size) }
    results.push(evaluate(audit, checked(audit, correct)))
  }

  results
}

// The tolerance is a cent below the truth, so every acceptance is wrong, and each audit has three
// chances of one. 5% is 10 of these 200.
test "over several rounds, a run is seldom wrongly accepted, and a bound seldom misses" {
  set_time_limit(120s)
  fault = each(Fault.all)
  request = Request { size: 100, allowance: each(0, none) }
  run = phone_bills(3000)
  truth = run.invoices.sum(invoice => error_in(fault, invoice))
  wrong_invoices = run.invoices.count(invoice => error_in(fault, invoice) > 0)
  var accepted = 0, amount = Misses {}, rate = Misses {}
  for seed in 0..200 {
    results = three_rounds(
      run,
      plan.draw(run, Terms { ..terms, seed, tolerance: truth - 0.01 }, request),
      invoice => invoice.amount - error_in(fault, invoice),
    )
    if results.any(result => result.verdict is :accept) { accepted += 1 }
    found = results.map(result => result.projections?.overcharges else panic("all were checked"))
    amount.add(found.map(round => round.cents), truth.units)
    rate.add(found.map(round => round.invoices), wrong_invoices)
  }

  expect accepted <= 10 and amount.most() <= 10 and rate.most() <= 10
}

// The cents of error that an audit has to allow for on any invoice, unless it's told otherwise.
// That's the average ordinary bill, rounded up.
fn ordinary_bill(run: Run, very_large: Money) -> Int {
  sizes = run.invoices.map(invoice => invoice.amount.units.abs())
  ordinary = sizes.filter(cents => 0 < cents < very_large.units)
  if ordinary.is_empty() { very_large.units } else { ordinary.sum().ceil_div(ordinary.size) }
}

type Few = Int where 1 <= it <= 12

test "the upper bounds leave room for any undrawn invoice to be out by an ordinary bill" (
  bills: List<(i16, i8)>,
  zero_bills: Few,
  undrawn: Few,
  band_limit: Few,
  seed: Int,
) {
  billed_and_errors = bills + List.filled(zero_bills, (i16(0), i8(0)))
  run = run_of(billed_and_errors.map(bill => Amount(Money.units(bill.0))))
  request = Request { size: max(run.invoices.size - undrawn, 1), very_large: 300, band_limit }
  audit = plan.draw(run, Terms { ..terms, seed }, request) catch e {
    expect e.message.contains("is too small")
    return
  }

  expect audit.allowance.units == ordinary_bill(run, 300)
  if audit.drawn.size == run.invoices.size { return }

  result = evaluate(
    audit,
    checked(audit, invoice => invoice.amount - Money.units(billed_and_errors[number(invoice)].1)),
  )
  all = result.projections else panic("all were checked")
  expect all.overcharges.cents.high >= result.overcharges.cents + ordinary_bill(run, 300)
  expect all.undercharges.cents.high >= result.undercharges.cents + ordinary_bill(run, 300)
}

// Of each ten bills, one or six are zero or small. One in `spacing` of those is overcharged by an
// ordinary bill, and as many are undercharged by one. The tolerance is a cent below the truth.
// The first round's bounds may each miss in 5 of these 200 audits, and all three rounds' in 10.
test "errors on zero and small bills seldom escape the bounds, or get a run accepted" {
  set_time_limit(120s)
  small: Amount = each(0, 0.01, -2.5)
  (small_in_ten, spacing) = each((1, 3), (6, 10))
  others = phone_bills(2000).invoices
  run = run_of(List.filled_by(2000, at => if at % 10 < small_in_ten {
    small
  } else {
    others[at].amount
  }))

  request = Request { size: 150, very_large: 1000 }
  error = Money.units(ordinary_bill(run, 1000))
  truth = error * run.invoices.count(invoice => sign_of_error(invoice, small, spacing) == 1)
  expect truth
    == error * run.invoices.count(invoice => sign_of_error(invoice, small, spacing) == -1)

  var accepted = 0, first_round = [Misses {}; 2], any_round = [Misses {}; 2]
  for seed in 0..200 {
    results = three_rounds(
      run,
      plan.draw(run, Terms { ..terms, seed, tolerance: truth - 0.01 }, request),
      invoice => invoice.amount - error * sign_of_error(invoice, small, spacing),
    )
    if results.any(result => result.verdict is :accept) { accepted += 1 }
    all = results.map(result => result.projections else panic("all were checked"))
    for at, ranges in [
      all.map(round => round.overcharges.cents),
      all.map(round => round.undercharges.cents),
    ] {
      first_round[at].add(ranges[..1], truth.units)
      any_round[at].add(ranges, truth.units)
    }
  }

  expect accepted <= 10
  expect first_round[..].all(misses => misses.most() <= 5)
  expect any_round[..].all(misses => misses.most() <= 10)
}

// Returns 1 if an invoice is overcharged, -1 if it's undercharged, and otherwise 0.
fn sign_of_error(invoice: Invoice, small: Amount, spacing: Int) -> Int {
  if invoice.amount != small { return 0 }
  match number(invoice) / 10 % spacing {
    0 => 1
    1 => -1
    else => 0
  }
}

test "a lost bill or credit gives the figures that 0.00 would" (errors: [i16?; 8]) {
  run = run_of(List.filled_by(20, at => Amount(30 * at - 205)))
  audit = plan.draw(run, terms, Request { size: 8, very_large: 350, band_limit: 2 })
  var with_lost: Corrections = Map(), with_zeros: Corrections = Map()
  for at, invoice in audit.drawn {
    entry = errors[at].map(cents => Entry.amount(invoice.amount - Money.units(cents)))
    with_lost[invoice.id] = entry else :lost
    with_zeros[invoice.id] = entry else :amount(0)
  }

  (one, other) = (evaluate(audit, with_lost), evaluate(audit, with_zeros))
  expect one.unchecked.is_empty() and one.lost().count == errors[..].count(error => error is none)
  expect one.overcharges == other.overcharges and one.undercharges == other.undercharges
  expect one.projections == other.projections
}

test "a lost zero bill doesn't count as correct, even with no allowance" {
  (tolerance, expected): (Money, Verdict) = each((0, :reject), (0.01, :accept))
  audit = plan.draw(run_of([0]), Terms { ..terms, tolerance }, Request { size: 1, allowance: 0 })
  result = evaluate(audit, all_lost(audit))
  expect result.overcharges == Found { count: 1, cents: 1, run_at_least: 1 }
  expect result.unchecked.is_empty() and result.cautious_bound == 1 and result.verdict == expected
}

// Each invoice is overcharged by up to its size or the allowance, and the tolerance is a cent too
// low for those findings.
test "losing records never gets a run accepted that they'd have kept from it" (
  bills: [(i8, u8, Bool); 12],
  is_whole_run: Bool,
) {
  run = run_of(bills[..].map(bill => Amount(Money.units(3 * Int(bill.0)))))
  allowance: Allowance = each(0, 0.3, 2.55)
  request = Request { size: if is_whole_run { 12 } else { 8 }, very_large: 10, allowance }
  var audit = plan.draw(run, terms, request)
  var corrections = checked(audit, invoice => {
    most = Money(max(invoice.magnitude(), allowance))
    invoice.amount - (most * Int(bills[number(invoice)].1)).div(255, :up)
  })

  found = evaluate(audit, corrections).projections else panic("all were checked")
  if found.overcharges.cents.high == 0 { return }
  audit.terms.tolerance = Money.units(Int(found.overcharges.cents.high) - 1)
  for invoice in audit.drawn {
    if bills[number(invoice)].2 { corrections[invoice.id] = :lost }
  }

  expect evaluate(audit, corrections).verdict is not :accept
}

test "a lost bill needs room in the tolerance for itself or the allowance, whichever is more" {
  (billed, tolerance, expected): (Amount, Money, Verdict) = each(
    (1, 0.99, :reject),
    (1, 39.99, :find_records),
    (1, 40, :accept),
    (-1, 39.99, :find_records),
    (-1, 40, :accept),
    (-90, 89.99, :find_records),
    (-90, 90, :accept),
    (90, 89.99, :reject),
    (90, 90, :accept),
  )
  request = Request { size: 1, allowance: 40 }
  audit = plan.draw(run_of([billed]), Terms { ..terms, tolerance }, request)
  expect evaluate(audit, all_lost(audit)).verdict == expected
}
