// Made-up billing runs and entries, for the other modules' tests.
import random
import ./bands { Band }
import ./billing { Invoice, Run }
import ./evaluation { Corrections, Entry }
import ./money { Amount, Money }
import ./plan { Plan, Terms }
import ./strata { Check, Stratum }

pub const terms = Terms { seed: 7, tolerance: 1000, confidence: 95 }

pub fn run_of(amounts: [Amount]) -> Run {
  Run(List.filled_by(amounts.size, at => Invoice { id: "N{at.zero_pad(5)}", amount: amounts[at] }))
}

// Most bills are near 45.00, one in 50 is a business's and one in 200 is a credit.
pub fn phone_bills(count: Size) -> Run {
  var rng = random.new(1), amounts = List<Amount>()
  for at in 0..count {
    scale = if at % 50 == 0 { 20.0 } else if at % 200 == 1 { -1.0 } else { 1.0 }
    cents = (4500.0 * scale * (0.6 * rng.normal()).exp()).round().to_int() else panic("it's small")
    amounts.push(Money.units(cents))
  }

  run_of(amounts)
}

// The entries if each drawn invoice should have had the amount that `correct` gives.
pub fn checked(audit: Plan, correct: fn(Invoice) -> Amount) -> Corrections {
  Map.of(audit.drawn, invoice => (invoice.id, Entry.amount(correct(invoice))))
}

pub fn all_correct(audit: Plan) -> Corrections { checked(audit, invoice => invoice.amount) }

pub fn all_lost(audit: Plan) -> Corrections {
  Map.of(audit.drawn, invoice => (invoice.id, Entry.lost))
}

// A band of `count` invoices, with a sample that's given as pairs of billed and correct amounts.
pub fn stratum(count: Size, largest: Amount, total: Money, pairs: [(Amount, Amount)]) -> Stratum {
  Stratum {
    band: Band { smallest: 0, largest, count, total },
    drawn: pairs.size,
    checks: pairs.map(((amount, correct)) => Check {
      invoice: Invoice { id: "", amount },
      correct,
    }),
  }
}
