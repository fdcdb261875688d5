import ./money { Amount, Money }
import ./plan { Request, Terms }
import ./samples { all_correct, checked, phone_bills, run_of, terms }

fn audit(tolerance: Money, size: Int = 100) -> Plan {
  plan.draw(phone_bills(5000), Terms { ..terms, tolerance }, Request { size })
}

// Evaluates an audit whose invoices are each overcharged by this many hundredths.
fn evaluate_at(plan: Plan, percent: Int) -> Evaluation {
  corrections = checked(plan, invoice => {
    invoice.amount - (invoice.magnitude() * percent).div(100, :down)
  })

  evaluation.evaluate(plan, corrections)
}

test "the suggested size decides an audit whose errors go on" {
  (percent, expected) = each((0, verdict.Verdict.accept), (1, :accept), (2, :reject))
  first = audit(6900)
  expect evaluate_at(first, percent).verdict == :sample_more

  size = size_to_decide(first, evaluate_at(first, percent)) else panic("none is lost")
  expect evaluate_at(first.extended(phone_bills(5000), size), percent).verdict == expected
}

// With a band for each of three fixed prices, a sample's error rates are exactly the run's, so
// there's no luck in this. An allowance of 50.00 or more would put two prices in one band.
test "the suggested size is a quarter more than is needed" {
  (percent, expected) = each((0, verdict.Verdict.accept), (1, :accept), (2, :reject))
  prices: List<Amount> = [20, 50, 150]
  run = run_of(List.filled_by(5000, at => prices[at % 3]))
  request = Request { size: 100, allowance: each(0, 45) }
  first = plan.draw(run, Terms { ..terms, tolerance: 6500 }, request)
  size = size_to_decide(first, evaluate_at(first, percent)) else panic("none is lost")
  expect evaluate_at(first.extended(run, size * 4 / 5), percent).verdict == expected
  expect evaluate_at(first.extended(run, size * 7 / 10), percent).verdict == :sample_more
}

// Most of the bills are zero, so they need most of the sample.
test "the suggested sizes leave room for errors on zero bills" {
  run = run_of(List.filled_by(5000, at => if at % 10 == 0 { Amount(150) } else { 0 }))
  strict = Terms { ..terms, tolerance: 3000 }
  request = Request { size: 100, very_large: 1000, allowance: 45 }
  first = plan.draw(run, strict, request)
  needed = size_to_accept(first) else panic("100 invoices are too few")
  expect size_to_accept(plan.draw(run, strict, Request { ..request, size: needed })) is none
  expect size_to_accept(plan.draw(run, strict, Request { ..request, size: needed * 9 / 10 }))
    is not none

  size = size_to_decide(first, evaluate_at(first, 0)) else panic("none is lost")
  expect evaluate_at(first.extended(run, size * 4 / 5), 0).verdict == :accept
  expect evaluate_at(first.extended(run, size * 7 / 10), 0).verdict == :sample_more
}

test "a tolerance of zero takes the whole run" { expect size_to_accept(audit(0)) == 5000 }

test "a sample that's too small to accept is noticed before anyone checks it" {
  size = size_to_accept(audit(5000)) else panic("100 invoices are too few")
  expect size_to_accept(audit(5000, size)) is none
  expect size_to_accept(audit(5000, size * 4 / 5)) is not none
}

// The credit is very large, so it stands for no others, and takes 20,000.00 out of the tolerance.
test "a lost very large credit needs the size that a clean run would, with that much less room" {
  run = run_of([-20_000] + List.filled(1000, Amount(50)))
  first = plan.draw(run, Terms { ..terms, tolerance: 21_000 }, Request { size: 100 })
  var corrections = all_correct(first)
  corrections["N00000"] = :lost
  size = size_to_decide(first, evaluation.evaluate(first, corrections))

  strict = Plan { ..first, terms: Terms { ..terms, tolerance: 1000 } }
  expect size is not none and size == size_to_decide(strict, evaluate_at(strict, 0))
}

// One bill of 1.00 in 30 projects to 3.33⅓. With an allowance of 3.00, a lost one may be 10.00.
test "there's no size just if the tolerance is from the ordinary total to below the cautious one" {
  (entry, tolerance, has_size): (Entry, Money, Bool) = each(
    (:lost, 3.33, true),
    (:lost, 3.34, false),
    (:lost, 9.99, false),
    (:lost, 10, true),
    (:amount(0), 3.33, true),
    (:amount(0), 3.34, true),
  )
  request = Request { size: 30, allowance: 3 }
  first = plan.draw(run_of(List.filled(100, 1)), Terms { ..terms, tolerance }, request)
  var corrections = all_correct(first)
  corrections[first.drawn[0].id] = entry
  expect size_to_decide(first, evaluation.evaluate(first, corrections))
    == if has_size { some(100) } else { none }
}
