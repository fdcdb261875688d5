import ./bands { Allowance }
import ./evaluation { Corrections, Entry }
import ./money { Amount, Money }
import ./plan { Request, Terms }
import ./samples { all_correct, all_lost, checked, run_of, terms }

// One invoice in 25,000 is 0.004%, which would be 0.00% if it were rounded to the nearest.
test "a rate that could be a single invoice isn't shown as zero" {
  run = run_of(List.filled(25_000, 10))
  audit = plan.draw(run, terms, Request { size: 24_999 })
  var corrections = all_correct(audit)
  clean = describe_evaluation(audit, evaluation.evaluate(audit, corrections))
  expect clean.count("They could affect up to 0.01% of invoices, and come to as much as 10.00.")
    == 2

  corrections[audit.drawn[0].id] = :amount(9)
  one_error = describe_evaluation(audit, evaluation.evaluate(audit, corrections))
  rates = one_error.lines().first_where(line => line.contains("Error rate")) else ""
  expect rates.words().list() == ["Error", "rate", "0.01%", "0.00%", "0.01%"]
}

test "the report says when only lost small bills keep a run from being accepted" {
  run = run_of(List.filled(100, 1))
  audit = plan.draw(run, Terms { ..terms, tolerance: 3700 }, Request { size: 10, allowance: 40 })
  zeros = checked(audit, _ => 0)
  expect evaluation.evaluate(audit, zeros).verdict == :accept

  expect describe_verdict(audit, evaluation.evaluate(audit, all_lost(audit))) == """
    Verdict: SAMPLE MORE
    A lost invoice may have been overcharged by its own size, or by the allowance if that's more.
    Overcharges are between 47.95 and 4,000.00, so they could be on either side of the tolerance of 3,700.00.
    At this rate no sample would decide it, so look for the lost records first.
    """
}

type BandCount = Int where 5 <= it <= 300
type SampleSize = Int where 8 <= it <= 15
type Sign = Int where -1 <= it <= 1

// The model counts in 360,360ths, which any band's sample of up to 15 divides.
const unit = 360_360

test "the estimated error rate is the bands' weighted rate, rounded up once" (
  counts: [BandCount; 3],
  size: SampleSize,
  signs: [Sign; 15],
) {
  run = run_of(
    List.filled(counts[0], Amount(10))
      + List.filled(counts[1], Amount(-30))
      + List.filled(counts[2], Amount(90))
      + [5000]
  )
  audit = plan.draw(run, terms, Request { size, very_large: 1000, allowance: 0, band_limit: 3 })
  var corrections: Corrections = Map()
  for at, invoice in audit.drawn {
    corrections[invoice.id] = :amount(invoice.amount - Money.units(signs[at]))
  }

  var expected = List<Text>()
  for sign in [1, -1] {
    var wrong = 0
    for at, invoice in audit.drawn {
      band = audit.bands.first_where(band => band.holds(invoice)) else panic("it's in a band")
      if signs[at] == sign { wrong += band.count * unit / audit.drawn_from(band).size }
    }

    hundredths = (wrong * 10_000).ceil_div(run.invoices.size * unit)
    if wrong > 0 { expected.push("{Percent.units(hundredths)}%") }
  }

  text = describe_evaluation(audit, evaluation.evaluate(audit, corrections))
  rows = text.lines().filter(line => line.contains("Error rate"))
  expect rows.map(row => Text(row.words().list()[2])) == expected
}

// A bill is overcharged by `share` 255ths of its size, the allowance or a cent, whichever is most.
data Bill { cents: i8, share: u8, is_lost: Bool }

fn upper_bound(audit: Plan, corrections: Corrections) -> i128 {
  evaluation.evaluate(audit, corrections).projections?.overcharges.cents.high
    else panic("none is unchecked")
}

test "the report never claims more than the lost invoices' records could bear out" (
  bills: [Bill; 12],
  is_whole_run: Bool,
) {
  allowance: Allowance = each(0, 0.3, 2.55)
  run = run_of(bills[..].map(bill => Amount(Money.units(3 * Int(bill.cents)))))
  request = Request {
    size: if is_whole_run { 12 } else { 8 },
    very_large: 10,
    allowance,
    band_limit: 2,
  }

  var audit = plan.draw(run, terms, request)
  var entered: Corrections = Map(), truth: Corrections = Map(), worst: Corrections = Map()
  for at, invoice in run.invoices {
    most = max(Money(max(invoice.magnitude(), allowance)), 0.01)
    found = Entry.amount(invoice.amount - (most * Int(bills[at].share)).div(255, :up))
    truth[invoice.id] = found
    entered[invoice.id] = if bills[at].is_lost { :lost } else { found }
    worst[invoice.id] = if bills[at].is_lost { :amount(invoice.amount - most) } else { found }
  }

  bound = upper_bound(audit, worst)
  expect bound >= upper_bound(audit, truth)

  // The tolerance is either just enough, or as low as it can be without rejecting the run.
  low = evaluation.evaluate(audit, entered).overcharges.run_at_least
  tolerance = each(bound, low)
  audit.terms.tolerance = Money.units(Int(tolerance))
  text = describe_evaluation(audit, evaluation.evaluate(audit, entered))
  expect text.contains(
    if tolerance == bound {
      "Overcharges are at most {format_cents(bound)},"
    } else {
      "Overcharges are between {format_cents(low)} and {format_cents(bound)},"
    }
  )

  lost = audit.drawn.count(invoice => entered.get(invoice.id) is some(:lost))
  expect text.contains("may have been overcharged") == (bound > upper_bound(audit, entered))
  expect text.contains("was checked") == (is_whole_run and lost == 0)
  expect text.contains("but {lost} couldn't be checked") == (is_whole_run and lost > 0)
}

// Each ten drawn invoices are overcharged by these cents, or lost where there's none.
fn evaluate_at_rate(audit: Plan, errors: [u8?; 10]) -> Evaluation {
  var corrections: Corrections = Map()
  for at, invoice in audit.drawn {
    entry = errors[at % 10].map(cents => Entry.amount(invoice.amount - Money.units(cents)))
    corrections[invoice.id] = entry else :lost
  }

  evaluation.evaluate(audit, corrections)
}

// The bills are equal and each size is a multiple of ten, so the rates go on exactly. The tolerance
// is `place` 256ths of the way from the first round's lower bound to its upper one.
test "at the same rates, the suggested size decides, or else not even the whole run does" (
  cents: i8,
  allowance: u8,
  errors: [u8?; 10],
  place: u8,
) {
  run = run_of(List.filled(300, Amount(Money.units(cents))))
  request = Request { size: 20, very_large: 10, allowance: Allowance(Money.units(allowance)) }
  var audit = plan.draw(run, terms, request)
  first = evaluate_at_rate(audit, errors)
  (low, high) = (first.overcharges.run_at_least, first.cautious_bound)
  if low == high { return }
  audit.terms.tolerance = Money.units(Int(low + (high - low) * place / 256))

  text = describe_verdict(audit, evaluate_at_rate(audit, errors))
  expect text.starts_with("Verdict: SAMPLE MORE")
  if text.strip_suffix(" should decide it.")?.words().last() is some(digits) {
    size = digits.to_int() else panic("it's a size")
    expect evaluate_at_rate(audit.extended(run, size), errors).verdict is :accept | :reject
  } else {
    expect evaluate_at_rate(audit.extended(run, 300), errors).verdict == :find_records
    expect text.ends_with("no sample would decide it, so look for the lost records first.")
  }
}
