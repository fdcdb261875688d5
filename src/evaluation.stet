// Turns the corrected amounts into figures for the whole run, and a verdict.
part undercharges

import ./bands { Allowance }
import ./billing { Invoice }
import ./bounds { Evidence, Range }
import ./distributions { Tail }
import ./estimates { Estimate }
import ./money { Amount }
import ./plan { Percent, Plan }
import ./strata { Check, Direction, Stratum, at_stake_in, overcharges_in, undercharges_in }
import ./verdict { Coverage, Verdict }

// An invoice's correct amount, or that the records to work it out from are gone.
pub type Entry = amount(Amount) | lost

// What has been entered for each invoice, by its id. One that has no entry is unchecked.
pub type Corrections = Map<Text, Entry>

// The amount that the figures take to be correct.
fn counted_amount(invoice: Invoice, entry: Entry) -> Amount {
  claim if entry is :amount(correct) { result == correct }
  claim if entry is :lost and invoice.amount != 0 { result == 0 }
  claim if entry is :lost and invoice.amount == 0 { result == -0.01 }

  // An invoice only counts as correct if someone entered the amount that it was billed.
  claim if result == invoice.amount { entry == :amount(invoice.amount) }

  match entry {
    :amount(correct) => correct
    // At 0.00, a zero bill would count as correct, though nobody has checked it.
    :lost => if invoice.amount == 0 { -0.01 } else { 0 }
  }
}

pub fn unchecked_among(drawn: [Invoice], corrections: Corrections) -> List<Invoice> {
  claim result.is_empty() == drawn.all(invoice => corrections.has(invoice.id))

  drawn.filter(invoice => not corrections.has(invoice.id))
}

pub fn lost_among(drawn: [Invoice], corrections: Corrections) -> List<Invoice> {
  drawn.filter(invoice => corrections.get(invoice.id) is some(:lost))
}

// What can be said of overcharges, or of undercharges, however few invoices have been checked.
pub data Found { count: Int, cents: i128, run_at_least: i128 }

pub data Estimates { difference: Estimate, ratio: Estimate? }

// What can only be said once every drawn invoice has been checked.
pub data Projection { estimates: Estimates, cents: Range, likely_rate: Percent, invoices: Range }

pub data Projections { overcharges: Projection, undercharges: Projection, net: Estimates }

// `cautious_bound` is the upper bound on overcharges, in cents, if each lost invoice was
// overcharged by its size, or by the allowance if that's more.
pub data Evaluation {
  strata: List<Stratum>,
  tail: Tail,
  coverage: Coverage,
  unchecked: List<Invoice>,
  overcharges: Found,
  undercharges: Found,
  projections: Projections?,
  cautious_bound: i128,
  verdict: Verdict,
}

// What there is to show of one direction. It has no projection while an invoice is unchecked, or if
// the whole run was drawn.
pub data Figures { found: Found, projection: Projection? }

pub fn Evaluation.figures(self, direction: Direction) -> Figures {
  shown = if @coverage is :sample { @projections } else { none }
  match direction {
    :overcharge => Figures { found: @overcharges, projection: shown?.overcharges }
    :undercharge => Figures { found: @undercharges, projection: shown?.undercharges }
  }
}

// How many invoices are lost, and the cents of overcharges that the figures count for them.
pub data Lost { count: Int, cents: i128 }

pub fn Evaluation.lost(self) -> Lost {
  var lost = Lost { count: 0, cents: 0 }
  for stratum in @strata {
    for check in stratum.checks {
      if not check.is_lost { continue }
      lost.count += 1

      // A lost credit is an undercharge, which mustn't be netted against the rest.
      lost.cents += check.error(:overcharge)
    }
  }

  lost
}

pub fn evaluate(plan: Plan, corrections: Corrections) -> Evaluation {
  // An unchecked invoice never counts as correct, and the audit never waits for a lost one.
  claim (result.projections is none) == plan.drawn.any(invoice => not corrections.has(invoice.id))
  claim match result.projections {
    some(projections) => {
      (result.verdict is :accept) == (result.cautious_bound <= plan.terms.tolerance.units)
        and result.cautious_bound >= projections.overcharges.cents.high
        and (result.cautious_bound == projections.overcharges.cents.high
          or lost_among(plan.drawn, corrections).any(invoice => invoice.amount < plan.allowance))
    }
    none => result.verdict is :finish_checking | :reject
  }

  claim (result.verdict is :reject)
    == (result.overcharges.run_at_least > plan.terms.tolerance.units)

  // The totals found are those of the checked invoices, and neither is netted against the other.
  claim result.overcharges.cents == overcharged(plan.drawn, corrections)
  claim result.undercharges.cents == undercharged(plan.drawn, corrections)
  claim result.overcharges.cents == result.strata.sum(stratum => overcharges_in(stratum.checks))
  claim result.undercharges.cents == result.strata.sum(stratum => undercharges_in(stratum.checks))

  // Undercharges never hide overcharges.
  claim if overcharged(plan.drawn, corrections) > plan.terms.tolerance.units {
    result.verdict is :reject
  }

  // Nor does losing an invoice's records, unless it's out by more than its size and the allowance.
  claim result.cautious_bound >= at_stake(plan.drawn, corrections, plan.allowance)
  claim if result.verdict is :accept {
    at_stake(plan.drawn, corrections, plan.allowance) <= plan.terms.tolerance.units
  }

  // A sample never shows that no invoice is wrong.
  claim if plan.drawn.size < plan.bands.sum(band => band.count)
      and result.projections is some(projections) {
    projections.overcharges.invoices.high >= 1 and projections.undercharges.invoices.high >= 1
  }

  // Nor does it show that an undrawn invoice, however small, isn't out by the whole allowance.
  claim if plan.drawn.size < plan.bands.sum(band => band.count)
      and result.projections is some(projections) {
    projections.overcharges.cents.high
        >= overcharged(plan.drawn, corrections) + plan.allowance.units
      and projections.undercharges.cents.high
        >= undercharged(plan.drawn, corrections) + plan.allowance.units
  }

  strata = stratify(plan, corrections)
  tail = verdict.risk_for_round(plan.terms.confidence, plan.rounds)
  unchecked = unchecked_among(plan.drawn, corrections)
  coverage = coverage_of(plan, unchecked)
  over = bounds.gather(strata, :overcharge, plan.allowance)
  under = bounds.gather(strata, :undercharge, plan.allowance)
  over_cents = bounds.range(over, tail)
  under_cents = bounds.range(under, tail)
  projections: Projections? = if coverage is not :unfinished {
    Projections {
      overcharges: project(strata, :overcharge, over, over_cents, tail),
      undercharges: project(strata, :undercharge, under, under_cents, tail),
      net: estimate(strata, tail, check => check.net_error()),
    }
  } else {
    none
  }

  proof large_bills_hide_nothing(plan.drawn, corrections, plan.allowance)
  cautious = verdict.cautious_range(over_cents, strata, plan.allowance, tail)
  Evaluation {
    strata,
    tail,
    coverage,
    unchecked,
    overcharges: found(over, over_cents),
    undercharges: found(under, under_cents),
    projections,
    cautious_bound: cautious.high,
    verdict: verdict.decide(cautious, plan.terms.tolerance, coverage),
  }
}

fn coverage_of(plan: Plan, unchecked: [Invoice]) -> Coverage {
  if not unchecked.is_empty() { return :unfinished }
  if plan.drawn.size == plan.invoice_count() { :whole_run } else { :sample }
}

// The cents by which the checked invoices among these were overcharged.
spec fn overcharged(invoices: [Invoice], corrections: Corrections) -> Int {
  invoices.sum(invoice => match corrections.get(invoice.id) {
    some(entry) => max(invoice.amount.units - counted_amount(invoice, entry).units, 0)
    none => 0
  })
}

spec fn undercharged(invoices: [Invoice], corrections: Corrections) -> Int {
  invoices.sum(invoice => match corrections.get(invoice.id) {
    some(entry) => max(counted_amount(invoice, entry).units - invoice.amount.units, 0)
    none => 0
  })
}

// The cents by which these invoices may have been overcharged, leaving out the unchecked ones.
spec fn at_stake(invoices: [Invoice], corrections: Corrections, allowance: Allowance) -> Int {
  invoices.sum(invoice => match corrections.get(invoice.id) {
    some(:amount(correct)) => max(invoice.amount.units - correct.units, 0)
    some(:lost) => max(max(invoice.amount.units.abs(), allowance.units), 1)
    none => 0
  })
}

// A lost bill of at least the allowance already counts for all that's at stake on it. A credit is
// never such a bill, however large it is, since its amount is negative.
proof fn large_bills_hide_nothing(
  invoices: [Invoice],
  corrections: Corrections,
  allowance: Allowance,
) {
  claim at_stake(invoices, corrections, allowance) == overcharged(invoices, corrections)
    or lost_among(invoices, corrections).any(invoice => invoice.amount < allowance)
}

// The checks of those among these invoices that are in the band at `home`.
spec fn checks_in(plan: Plan, home: Int, invoices: [Invoice], corrections: Corrections) -> [Check] {
  invoice = invoices.last() else return []
  earlier = checks_in(plan, home, invoices[..invoices.size - 1], corrections)
  entry = corrections.get(invoice.id) else return earlier
  if bands.position(plan.bands, invoice) != home { return earlier }
  earlier + [Check { invoice, correct: counted_amount(invoice, entry), is_lost: entry is :lost }]
}

fn stratify(plan: Plan, corrections: Corrections) -> List<Stratum> {
  claim result.size == plan.bands.size and every at, stratum in result {
    stratum.band == plan.bands[at]
      and stratum.drawn == plan.drawn.count(invoice => bands.position(plan.bands, invoice) == at)
      and stratum.checks == checks_in(plan, at, plan.drawn, corrections)
  }

  claim result.sum(stratum => overcharges_in(stratum.checks))
    == overcharged(plan.drawn, corrections)
  claim result.sum(stratum => undercharges_in(stratum.checks))
    == undercharged(plan.drawn, corrections)
  claim result.sum(stratum => at_stake_in(stratum.checks, plan.allowance))
    == at_stake(plan.drawn, corrections, plan.allowance)
  claim if plan.drawn.size < plan.bands.sum(band => band.count) {
    result.any(stratum => stratum.drawn < stratum.band.count)
  }

  var drawn = List.filled(plan.bands.size, 0)
  var checks = List.filled(plan.bands.size, List<Check>())
  for at, invoice in plan.drawn {
    invariant drawn.size == plan.bands.size and checks.size == plan.bands.size and drawn.sum() == at
    invariant checks.sum(overcharges_in) == overcharged(plan.drawn[..at], corrections)
    invariant checks.sum(undercharges_in) == undercharged(plan.drawn[..at], corrections)
    invariant checks.sum(in_band => at_stake_in(in_band, plan.allowance))
      == at_stake(plan.drawn[..at], corrections, plan.allowance)
    invariant every band in 0..plan.bands.size {
      drawn[band]
          == plan.drawn[..at].count(each_one => bands.position(plan.bands, each_one) == band)
        and checks[band] == checks_in(plan, band, plan.drawn[..at], corrections)
    }

    home = bands.position(plan.bands, invoice) else panic("a drawn invoice is in a band")
    drawn[home] += 1
    if corrections.get(invoice.id) is some(entry) {
      correct = counted_amount(invoice, entry)
      checks[home].push(Check { invoice, correct, is_lost: entry is :lost })
    }
  }

  strata = List.filled_by(plan.bands.size, at => {
    Stratum { band: plan.bands[at], drawn: drawn[at], checks: checks[at] }
  })

  prove strata.map(stratum => stratum.checks) == checks
  prove strata.map(stratum => stratum.band) == plan.bands
  prove strata.map(stratum => Int(stratum.drawn)) == drawn
  strata
}

fn found(evidence: [Evidence], cents: Range) -> Found {
  Found {
    count: evidence.sum(band => band.errors.size),
    cents: bounds.found(evidence),
    run_at_least: cents.low,
  }
}

fn project(
  strata: [Stratum],
  direction: Direction,
  evidence: [Evidence],
  cents: Range,
  tail: Tail,
) -> Projection {
  claim result.cents == cents
  claim if evidence.any(band => band.drawn < band.count) { result.invoices.high >= 1 }

  Projection {
    estimates: estimate(strata, tail, check => check.error(direction)),
    cents,
    likely_rate: estimates.error_rate(strata, direction),
    invoices: bounds.range(evidence.map(band => band.counted()), tail),
  }
}

fn estimate(strata: [Stratum], tail: Tail, error: fn(Check) -> Int) -> Estimates {
  Estimates {
    difference: estimates.difference(strata, tail, error),
    ratio: estimates.ratio(strata, tail, error),
  }
}
