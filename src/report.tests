import ./evaluation { Corrections, Entry }
import ./money { Amount, Money }
import ./plan { Request, Terms }
import ./samples { run_of, terms }

// One invoice in 25,000 is 0.004%, which would be 0.00% if it were rounded to the nearest.
test "a rate that could be a single invoice isn't shown as zero" {
  run = run_of(List.filled(25_000, 10))
  audit = plan.draw(run, terms, Request { size: 24_999 })
  var corrections: Corrections =
    Map.of(audit.drawn, invoice => (invoice.id, Entry.amount(invoice.amount)))
  clean = describe_evaluation(audit, evaluation.evaluate(audit, corrections))
  expect clean.count("They could affect up to 0.01% of invoices, and come to as much as 10.00.")
    == 2

  corrections[audit.drawn[0].id] = :amount(9)
  one_error = describe_evaluation(audit, evaluation.evaluate(audit, corrections))
  rates = one_error.lines().first_where(line => line.contains("Error rate")) else ""
  expect rates.words().list() == ["Error", "rate", "0.01%", "0.00%", "0.01%"]
}

test "the report says when only lost small bills keep a run from being accepted" {
  run = run_of(List.filled(100, 1))
  audit = plan.draw(run, Terms { ..terms, tolerance: 3700 }, Request { size: 10, allowance: 40 })
  zeros = Map.of(audit.drawn, invoice => (invoice.id, Entry.amount(0)))
  expect evaluation.evaluate(audit, zeros).verdict == :accept

  lost = Map.of(audit.drawn, invoice => (invoice.id, Entry.lost))
  expect describe_verdict(audit, evaluation.evaluate(audit, lost)) == """
    Verdict: SAMPLE MORE
    A lost invoice may have been overcharged by the whole allowance, even if its bill was less.
    Overcharges could then be 4,000.00, which is above the tolerance of 3,700.00.
    """
}

type BandCount = Int where 5 <= it <= 300
type SampleSize = Int where 8 <= it <= 15
type Sign = Int where -1 <= it <= 1

// The model counts in 360,360ths, which any band's sample of up to 15 divides.
const unit = 360_360

test "the estimated error rate is the bands' weighted rate, rounded up once" (
  counts: [BandCount; 3],
  size: SampleSize,
  signs: [Sign; 15],
) {
  run = run_of(
    List.filled(counts[0], Amount(10))
      + List.filled(counts[1], Amount(-30))
      + List.filled(counts[2], Amount(90))
      + [5000]
  )
  audit = plan.draw(run, terms, Request { size, very_large: 1000, allowance: 0, band_limit: 3 })
  var corrections: Corrections = Map()
  for at, invoice in audit.drawn {
    corrections[invoice.id] = :amount(invoice.amount - Money.units(signs[at]))
  }

  var expected = List<Text>()
  for sign in [1, -1] {
    var wrong = 0
    for at, invoice in audit.drawn {
      band = audit.bands.first_where(band => band.holds(invoice)) else panic("it's in a band")
      if signs[at] == sign { wrong += band.count * unit / audit.drawn_from(band).size }
    }

    hundredths = (wrong * 10_000).ceil_div(run.invoices.size * unit)
    if wrong > 0 { expected.push("{Percent.units(hundredths)}%") }
  }

  text = describe_evaluation(audit, evaluation.evaluate(audit, corrections))
  rows = text.lines().filter(line => line.contains("Error rate"))
  expect rows.map(row => Text(row.words().list()[2])) == expected
}
