// Breaks the overcharges, or the undercharges, down by what caused them.
import ./billing { Invoice }
import ./evaluation { Evaluation }
import ./plan { Positive }
import ./problem { problem }
import ./sheet { CauseCells }
import ./split { Part, split_error }
import ./strata { Measure, Stratum }

// `found` drawn invoices have this cause, for `cents` in total.
pub data Cause { name: Text, found: Size, cents: i128 }

// `all` counts each invoice once, however many causes it has.
pub data Breakdown { causes: List<Cause>, all: Cause }

// One invoice's error, or the part of it that has one cause. `band` is its stratum's position.
data Finding { band: Size, cents: Positive }

pub fn break_down(evaluation: Evaluation, direction: Measure, cells: CauseCells) -> Breakdown {
  require direction is not :net

  found = if direction is :overcharge { evaluation.overcharges } else { evaluation.undercharges }
  causes = group(evaluation.strata, direction, cells).map((name, findings) => Cause {
    name,
    found: findings.size,
    cents: findings.sum(finding => i128(finding.cents)),
  })

  Breakdown {
    causes: causes.sorted_by(cause => (-cause.cents, cause.name[..])),
    all: Cause { name: "all", found: found.count, cents: found.cents },
  }
}

fn group(strata: [Stratum], direction: Measure, cells: CauseCells) -> Map<Text, List<Finding>> {
  var by_cause = Map<Text, List<Finding>>()
  for band, stratum in strata {
    for check in stratum.checks {
      error = Positive.of(check.error(direction)) else continue
      for part in parts_of(check.invoice, error, cells) {
        by_cause.get_or_insert(part.cause, []).push(Finding { band, cents: part.cents })
      }
    }
  }

  by_cause
}

fn parts_of(invoice: Invoice, error: Positive, cells: CauseCells) -> List<Part> {
  cell = cells.get(invoice.id) else return split_error("", error)
  split_error(cell.text, error) catch e {
    fail problem("{cell.sheet_name}: line {cell.line}: invoice {invoice.id}: {e.message}")
  }
}
