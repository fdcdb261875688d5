// Breaks the overcharges, or the undercharges, down by what caused them.
import ./bands { Allowance }
import ./bounds { Evidence, Range }
import ./evaluation { Evaluation, Figures }
import ./plan { Plan, Positive }
import ./problem { problem }
import ./sheet { CauseCells }
import ./split { Part, split_error }
import ./strata { Check, Direction, Stratum, overcharges_in, undercharges_in }
import ./weights { Exact, Weights, round_to_total }

// `found` drawn invoices have this cause, for `cents` in total. `share` is none while an
// invoice is unchecked, or if the whole run was drawn.
pub data Cause { name: Text, found: Size, cents: i128, share: Share? = none }

// What a cause comes to over the whole run.
pub data Share { invoices: i128, estimate: i128, cents: Range }

// A Share whose estimate is still to be rounded, together with the other causes'.
data ExactShare { invoices: i128, estimate: Exact, cents: Range }

// `all` counts each invoice once, however many causes it has.
pub data Breakdown { causes: List<Cause>, all: Cause }

// One invoice's error, or the part of it that has one cause. `band` is its stratum's position.
data Finding { band: Size, cents: Positive }

data Group { name: Text, findings: List<Finding> }

pub fn break_down(
  plan: Plan,
  evaluation: Evaluation,
  direction: Direction,
  cells: CauseCells,
) -> Breakdown {
  // No cent is lost, or counted under two causes.
  claim if succeeds {
    result.causes.sum(cause => cause.cents) == errors_in(evaluation.strata, direction)
  }

  claim if succeeds and not result.causes.is_empty() and result.all.share is some(all) {
    result.causes.sum(cause => cause.share?.estimate else 0) == all.estimate
  }

  strata = evaluation.strata
  Figures { found, projection } = evaluation.figures(direction)

  // The groups' order settles ties, in both the rounding and the rows.
  groups = group(strata, direction, cells)
  var all = Cause { name: "all", found: found.count, cents: found.cents }
  var causes = groups.map(tally)
  prove causes.sum(cause => cause.cents) == errors_in(strata, direction)

  if projection is some(reported) {
    estimate = bounds.to_nearest_integer(reported.estimates.difference.value)
    invoices = invoices_in(bounds.gather(strata, direction, plan.allowance), Weights(strata))
    all.share = Share { invoices, estimate, cents: reported.cents }
    shares = share_out(groups, evaluation, plan.allowance, estimate)
    spec amounts = causes.map(cause => cause.cents)
    causes = List.filled_by(causes.size, at => Cause { ..causes[at], share: shares[at] })
    prove causes.map(cause => cause.cents) == amounts
    prove causes.map(cause => cause.share?.estimate else 0) == shares.map(share => share.estimate)
  }

  causes.sort_by(cause => -(cause.share?.estimate else cause.cents))
  Breakdown { causes, all }
}

fn tally(cause: Group) -> Cause {
  claim result.cents == total_of(cause.findings)

  cents = cause.findings.sum(finding => i128(finding.cents))
  Cause { name: cause.name, found: cause.findings.size, cents }
}

// Projects each cause's findings as if there were no others. The estimates add up to `total`.
fn share_out(
  causes: [Group],
  evaluation: Evaluation,
  allowance: Allowance,
  total: i128,
) -> List<Share> {
  claim result.size == causes.size
  claim causes.is_empty() or result.sum(share => share.estimate) == total

  weights = Weights(evaluation.strata)
  exact = causes.map(cause => {
    evidence = evidence_of(cause.findings, evaluation.strata, allowance)
    ExactShare {
      invoices: invoices_in(evidence, weights),
      estimate: weights.exact_total(evidence.map(band => band.total())),
      cents: bounds.range(evidence, evaluation.tail),
    }
  })

  estimates = round_to_total(exact.map(share => share.estimate), total)
  List.filled_by(causes.size, at => {
    Share { invoices: exact[at].invoices, estimate: estimates[at], cents: exact[at].cents }
  })
}

fn evidence_of(findings: [Finding], strata: [Stratum], allowance: Allowance) -> List<Evidence> {
  var errors = List.filled(strata.size, List<Size>())
  for finding in findings { errors[finding.band].push(finding.cents) }
  List.filled_by(strata.size, at => bounds.of_errors(strata[at], errors[at], allowance))
}

fn invoices_in(evidence: [Evidence], weights: Weights) -> i128 {
  weights.total_to_nearest(evidence.map(band => i128(band.errors.size)))
}

spec fn errors_in(strata: [Stratum], direction: Direction) -> Int {
  strata.sum(stratum => errors_among(stratum.checks, direction))
}

spec fn errors_among(checks: [Check], direction: Direction) -> Int {
  if direction is :overcharge { overcharges_in(checks) } else { undercharges_in(checks) }
}

spec fn total_of(findings: [Finding]) -> Int { findings.sum(finding => finding.cents) }

// Returns each cause's findings, in order of name.
fn group(strata: [Stratum], direction: Direction, cells: CauseCells) -> List<Group> {
  claim if succeeds {
    result.sum(cause => total_of(cause.findings)) == errors_in(strata, direction)
  }

  var by_cause = Map<Text, List<Finding>>()
  for band, stratum in strata {
    invariant by_cause.values().sum(total_of) == errors_in(strata[..band], direction)

    for at, check in stratum.checks {
      invariant by_cause.values().sum(total_of)
        == errors_in(strata[..band], direction) + errors_among(stratum.checks[..at], direction)

      error = Positive.of(check.error(direction)) else continue
      parts = parts_of(check, error, cells)
      spec before = by_cause.values().sum(total_of)
      for added, part in parts {
        invariant by_cause.values().sum(total_of) == before + parts[..added].sum(done => done.cents)

        by_cause.get_or_insert(part.cause, []).push(Finding { band, cents: part.cents })
      }
    }
  }

  groups = by_cause.map((name, findings) => Group { name, findings })
  prove groups.map(cause => cause.findings) == by_cause.values()
  groups.sorted_by(cause => cause.name[..])
}

fn parts_of(check: Check, error: Positive, cells: CauseCells) -> List<Part> {
  claim if succeeds { result.sum(part => part.cents) == error }

  if check.is_lost { return [Part { cause: "(lost)", cents: error }] }
  id = check.invoice.id
  cell = cells.get(id) else return split_error("", error)
  split_error(cell.text, error) catch e {
    fail problem("{cell.sheet_name}: line {cell.line}: invoice {id}: {e.message}")
  }
}
