import ./evaluation { Corrections, Entry }
import ./plan { Request, Terms }
import ./samples { run_of, terms }

// One invoice in 25,000 is 0.004%, which would be 0.00% if it were rounded to the nearest.
test "a rate that could be a single invoice isn't shown as zero" {
  run = run_of(List.filled(25_000, 10))
  audit = plan.draw(run, terms, Request { size: 24_999 })
  var corrections: Corrections =
    Map.of(audit.drawn, invoice => (invoice.id, Entry.amount(invoice.amount)))
  clean = describe_evaluation(audit, evaluation.evaluate(audit, corrections))
  expect clean.count("They could affect up to 0.01% of invoices, and come to as much as 10.00.")
    == 2

  corrections[audit.drawn[0].id] = :amount(9)
  one_error = describe_evaluation(audit, evaluation.evaluate(audit, corrections))
  rates = one_error.lines().first_where(line => line.contains("Error rate")) else ""
  expect rates.words().list() == ["Error", "rate", "0.01%", "0.00%", "0.01%"]
}

test "the report says when only lost small bills keep a run from being accepted" {
  run = run_of(List.filled(100, 1))
  audit = plan.draw(run, Terms { ..terms, tolerance: 3700 }, Request { size: 10, allowance: 40 })
  zeros = Map.of(audit.drawn, invoice => (invoice.id, Entry.amount(0)))
  expect evaluation.evaluate(audit, zeros).verdict == :accept

  lost = Map.of(audit.drawn, invoice => (invoice.id, Entry.lost))
  expect describe_verdict(audit, evaluation.evaluate(audit, lost)) == """
    Verdict: SAMPLE MORE
    A lost invoice may have been overcharged by the whole allowance, even if its bill was less.
    Overcharges could then be 4,000.00, which is above the tolerance of 3,700.00.
    """
}
