// Works out the chance of wrongly accepting a run over several rounds, with no luck in it. The
// bounds have the least to spare when every bill is the same, and each error is a whole bill or the
// whole allowance.
import ./bands { Band }
import ./billing { Invoice }
import ./evaluation
import ./money { Amount, Money }
import ./plan { Plan, Terms }

const run_size = 1_000_000
const wrong_invoices = 20_000

// Each error is 1.00, on a run whose bills are all the same.
table Bills | amount: Amount | allowance: Amount {
  whole     | 1              | 0
  zero      | 0              | 1
}

// Whether a sample that finds this many errors accepts the run. The tolerance is a cent below the
// truth, so it never should.
fn accepts(
  bills: Bills,
  confidence: Confidence,
  round: Positive,
  size: Size,
  errors: Size,
) -> Bool {
  amount = bills.amount
  audit = Plan {
    terms: Terms { seed: 0, tolerance: Money(wrong_invoices) - 0.01, confidence },
    run_fingerprint: "",
    very_large: 2,
    allowance: bills.allowance,
    bands: [Band { smallest: amount, largest: amount, count: run_size, total: amount * run_size }],
    rounds: round,
    drawn: List.filled_by(size, at => Invoice { id: "{at}", amount }),
  }

  var corrections = Map<Text, evaluation.Entry>()
  for at, invoice in audit.drawn {
    corrections[invoice.id] = :amount(if at < errors { amount - 1 } else { amount })
  }

  evaluation.evaluate(audit, corrections).verdict is :accept
}

fn least_size_to_accept(
  bills: Bills,
  confidence: Confidence,
  round: Positive,
  errors: Size,
) -> Size {
  sizes = List.filled_by(2048, at => Size(20 + at))
  sizes[sizes.partition_point(size => not accepts(bills, confidence, round, size, errors))]
}

// The auditor gives up on the run after finding more errors than this.
const most_errors = 10

// A sample has grown from `drawn` to `size`. Returns the chance of each number of errors in it, up
// to `most_errors`, if it had `errors` before.
fn chances_of_errors(drawn: Size, errors: Size, size: Size) -> List<F64> {
  var chances = List.filled(most_errors + 2, 0.0)
  chances[errors] = 1.0
  for seen in drawn..size {
    for found in reverse 0..most_errors + 1 {
      one_more = chances[found] * F64(wrong_invoices - found) / F64(run_size - seen)
      chances[found] -= one_more
      chances[found + 1] += one_more
    }
  }

  chances.first_items(most_errors + 1)
}

// This auditor wants to accept. Each round is just large enough for that, if it finds no more
// errors. If every round had the first one's bounds, 95% confidence would leave a risk of over 8%.
test "the risk of wrongly accepting stays within what the confidence leaves, over six rounds" {
  set_time_limit(120s)
  bills = each(Bills.all)
  confidence: Confidence = each(50, 95, 99)

  // The chance that the audit is still going on, for each size and number of errors.
  var undecided = Map.of_pairs([((Size(0), Size(0)), 1.0)]), risk = 0.0
  for round in 1..=6 {
    sizes = List.filled_by(
      most_errors + 1,
      errors => least_size_to_accept(bills, confidence, round, errors),
    )
    var next = Map<(Size, Size), F64>()
    for (drawn, errors), chance in undecided {
      size = sizes[errors]
      expect size > drawn
      chances = chances_of_errors(drawn, errors, size)
      risk += chance * chances[errors]
      for found in errors + 1..=most_errors {
        expect size < sizes[found]
        next.get_or_insert((size, found), 0.0) += chance * chances[found]
      }
    }

    undecided = next
  }

  // The first round alone may use half of it, so a much lower risk would mean wasted checking.
  allowed = F64(10_000 - confidence.units) / 10_000
  expect allowed / 2 < risk <= allowed
}
