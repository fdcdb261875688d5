// Decides what to do with a run, from the bounds on its overcharges.
import ./bands { Allowance }
import ./bounds { Evidence, Range }
import ./distributions { Tail }
import ./plan { Confidence, Positive, Tolerance }
import ./strata { Stratum, at_stake_in, may_hide_overcharges, overcharges_in }

// An audit that's at `finish_checking` waits for its unchecked invoices, and one that's at
// `find_records` for its lost ones. The user is given the same verdict for both.
pub table Verdict | label: Str        | exit_code: u8 {
  accept          | "ACCEPT"          | 0
  reject          | "REJECT"          | 1
  sample_more     | "SAMPLE MORE"     | 3
  finish_checking | "FINISH CHECKING" | 4
  find_records    | "FINISH CHECKING" | 4
}

// How much of the run has an entry on the sheets, whether that's an amount or `lost`.
pub type Coverage =
  | unfinished  // A drawn invoice has none.
  | sample      // Each drawn invoice has one, and there are more to draw.
  | whole_run

// `overcharges` has to allow for any lost invoices, as `cautious_range` does.
pub fn decide(overcharges: Range, tolerance: Tolerance, coverage: Coverage) -> Verdict {
  if overcharges.low > tolerance.units { return :reject }
  match coverage {
    :unfinished => :finish_checking
    :sample | :whole_run if overcharges.high <= tolerance.units => :accept
    :sample => :sample_more
    :whole_run => :find_records
  }
}

// Raises the top of the conservative range of overcharges to the cautious bound. So what a lost
// invoice may hide can keep a run from being accepted, but can't get it rejected.
pub fn cautious_range(
  conservative: Range,
  strata: [Stratum],
  allowance: Allowance,
  tail: Tail,
) -> Range {
  spec counted = strata.sum(stratum => overcharges_in(stratum.checks))
  spec at_stake = strata.sum(stratum => at_stake_in(stratum.checks, allowance))
  claim result.low == conservative.low and result.high >= conservative.high
  claim if conservative.high >= counted { result.high >= at_stake }
  claim if at_stake == counted { result == conservative }

  // With nothing hidden, the evidence is the same, and working out its bound again only costs time.
  if not strata.any(stratum => may_hide_overcharges(stratum.checks, allowance)) {
    return conservative
  }

  cautious = bounds.range(cautious_evidence(strata, allowance), tail)
  Range { ..conservative, high: max(conservative.high, cautious.high) }
}

// The evidence on overcharges, if each lost invoice was overcharged by as much as it may have been.
pub fn cautious_evidence(strata: [Stratum], allowance: Allowance) -> List<Evidence> {
  claim bounds.found(result) == strata.sum(stratum => at_stake_in(stratum.checks, allowance))

  bounds.gather_by(strata, allowance, check => check.cautious_overcharge(allowance))
}

// Every round is another chance of a wrong verdict, so the rounds share the risk. They get 1/2,
// 1/6, 1/12 and so on of it, which never add up to more than the whole.
pub fn risk_for_round(confidence: Confidence, round: Positive) -> Tail {
  F64(10_000 - confidence.units) / 10_000 / (F64(round) * (F64(round) + 1))
}

test "overcharges that equal the tolerance are acceptable" {
  expect decide(Range { low: 0, high: 500 }, 5, each(:sample, :whole_run)) == :accept
  expect decide(Range { low: 500, high: 501 }, 5, :sample) == :sample_more
  expect decide(Range { low: 500, high: 501 }, 5, :whole_run) == :find_records
  expect decide(Range { low: 501, high: 900 }, 5, each(Coverage.all)) == :reject
  expect decide(Range { low: 0, high: each(0, 900) }, 5, :unfinished) == :finish_checking
}

test "the rounds' risks add up to no more than the confidence leaves" {
  expect risk_for_round(95, 1) == 0.025
  var total = 0.0
  for round in 1..=1000 { total += risk_for_round(95, round) }
  expect 0.0499 < total < 0.05
}
