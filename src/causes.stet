// Breaks the overcharges, or the undercharges, down by what caused them.
import ./bands { Allowance }
import ./billing { Invoice }
import ./bounds { Evidence, Range }
import ./evaluation { Evaluation }
import ./plan { Plan, Positive }
import ./problem { problem }
import ./sheet { CauseCells }
import ./split { Part, split_error }
import ./strata { Measure, Stratum }
import ./weights { Weights, round_to_total }

// `found` drawn invoices have this cause, for `cents` in total. `projected` is none while an
// invoice is unchecked, or if the whole run was drawn.
pub data Cause { name: Text, found: Size, cents: i128, projected: Projected? = none }

// What a cause comes to over the whole run.
pub data Projected { invoices: i128, estimate: i128, cents: Range }

// `all` counts each invoice once, however many causes it has.
pub data Breakdown { causes: List<Cause>, all: Cause }

// One invoice's error, or the part of it that has one cause. `band` is its stratum's position.
data Finding { band: Size, cents: Positive }

pub fn break_down(
  plan: Plan,
  evaluation: Evaluation,
  direction: Measure,
  cells: CauseCells,
) -> Breakdown {
  require direction is not :net

  strata = evaluation.strata
  (found, projection) = if direction is :overcharge {
    (evaluation.overcharges, evaluation.projections?.overcharges)
  } else {
    (evaluation.undercharges, evaluation.projections?.undercharges)
  }

  // In order of name, which settles ties in both the rounding and the rows.
  groups = group(strata, direction, cells).entry_list().sorted_by(entry => entry.key[..])
  var all = Cause { name: "all", found: found.count, cents: found.cents }
  var causes = groups.map(entry => Cause {
    name: entry.key,
    found: entry.value.size,
    cents: entry.value.sum(finding => i128(finding.cents)),
  })

  if projection is some(whole_run) and plan.drawn.size < plan.invoice_count() {
    estimate = bounds.whole(whole_run.estimates.difference.value)
    invoices = invoices_in(bounds.gather(strata, direction, plan.allowance), Weights(strata))
    all.projected = Projected { invoices, estimate, cents: whole_run.cents }
    shares = project(groups.map(entry => entry.value), evaluation, plan.allowance, estimate)
    for at, edit cause in causes { cause.projected = shares[at] }
  }

  causes.sort_by(cause => -(cause.projected?.estimate else cause.cents))
  Breakdown { causes, all }
}

// Projects each cause's findings as if there were no others. The estimates add up to `total`.
fn project(
  causes: [List<Finding>],
  evaluation: Evaluation,
  allowance: Allowance,
  total: i128,
) -> List<Projected> {
  weights = Weights(evaluation.strata)
  alone = causes.map(findings => {
    evidence = evidence_of(findings, evaluation.strata, allowance)
    exact = weights.project(evidence.map(band => band.errors.sum(cents => i128(cents))))
    (invoices_in(evidence, weights), exact, bounds.range(evidence, evaluation.tail))
  })

  estimates = round_to_total(alone.map(figures => figures.1), total)
  List.filled_by(causes.size, at => {
    Projected { invoices: alone[at].0, estimate: estimates[at], cents: alone[at].2 }
  })
}

fn evidence_of(findings: [Finding], strata: [Stratum], allowance: Allowance) -> List<Evidence> {
  var errors = List.filled(strata.size, List<Size>())
  for finding in findings { errors[finding.band].push(finding.cents) }
  List.filled_by(strata.size, at => bounds.of_errors(strata[at], errors[at], allowance))
}

fn invoices_in(evidence: [Evidence], weights: Weights) -> i128 {
  weights.project_to_nearest(evidence.map(band => i128(band.errors.size)))
}

fn group(strata: [Stratum], direction: Measure, cells: CauseCells) -> Map<Text, List<Finding>> {
  var by_cause = Map<Text, List<Finding>>()
  for band, stratum in strata {
    for check in stratum.checks {
      error = Positive.of(check.error(direction)) else continue
      for part in parts_of(check.invoice, error, cells) {
        by_cause.get_or_insert(part.cause, []).push(Finding { band, cents: part.cents })
      }
    }
  }

  by_cause
}

fn parts_of(invoice: Invoice, error: Positive, cells: CauseCells) -> List<Part> {
  cell = cells.get(invoice.id) else return split_error("", error)
  split_error(cell.text, error) catch e {
    fail problem("{cell.sheet_name}: line {cell.line}: invoice {invoice.id}: {e.message}")
  }
}
