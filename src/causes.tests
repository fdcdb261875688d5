import ./billing { Invoice }
import ./evaluation { Corrections, evaluate }
import ./money { Money }
import ./plan { Request }
import ./samples { phone_bills, run_of, terms }
import ./sheet { CauseCell }

const names: List<Text> = ["fee", "roaming", "tax"]

// What a checker found on one invoice: the cents of it under each of the names.
data Faults { is_over: Bool, cents: [u16; 3] }

// The amounts that would be entered if only the causes at these positions were real.
fn corrections_for(audit: Plan, faults: [Faults], only: [Int]) -> Corrections {
  var corrections: Corrections = Map()
  for at, invoice in audit.drawn {
    error = Money.units(only.sum(cause => Int(faults[at].cents[cause])))
    corrections[invoice.id] =
      :amount(invoice.amount + if faults[at].is_over { -error } else { error })
  }

  corrections
}

fn cells_for(audit: Plan, faults: [Faults]) -> CauseCells {
  var cells: CauseCells = Map()
  for at, invoice in audit.drawn {
    var parts = List<Text>()
    for cause, cents in reverse faults[at].cents {
      if cents > 0 { parts.push("{names[cause]}={Money.units(cents)}") }
    }

    cells[invoice.id] = CauseCell { text: parts.join(";"), sheet_name: "sheet", line: at }
  }

  cells
}

// The model counts in 360,360ths, which any band's sample of up to 15 divides.
const unit = 360_360

fn stands_for(audit: Plan, invoice: Invoice) -> Int {
  band = audit.bands.first_where(band => band.holds(invoice)) else panic("it's in a band")
  band.count * unit / audit.drawn_from(band).size
}

// The row for these causes together, with its estimate rounded down, and the fraction that's left.
fn plain_row(audit: Plan, faults: [Faults], is_over: Bool, name: Str, only: [Int]) -> (Cause, Int) {
  var found = 0, cents = 0, invoices = 0, estimate = 0
  for at, invoice in audit.drawn {
    error = only.sum(cause => Int(faults[at].cents[cause]))
    if faults[at].is_over != is_over or error == 0 { continue }
    found += 1
    cents += error
    invoices += stands_for(audit, invoice)
    estimate += stands_for(audit, invoice) * error
  }

  alone = evaluate(audit, corrections_for(audit, faults, only)).projections else panic("checked")
  share = Share {
    invoices: (invoices + unit / 2) / unit,
    estimate: estimate / unit,
    cents: if is_over { alone.overcharges.cents } else { alone.undercharges.cents },
  }

  (Cause { name, found, cents, share }, estimate % unit)
}

fn estimate_of(cause: Cause) -> i128 { cause.share?.estimate else panic("it's projected") }

test "the rows match a plain reading of the rules, in a second round" (
  faults: [Faults; 15],
  is_over: Bool,
) {
  set_time_limit(120s)
  run = phone_bills(200)
  first = plan.draw(run, terms, Request { size: 10, very_large: 1000, band_limit: 3 })
  audit = first.extended(run, 15)
  evaluation = evaluate(audit, corrections_for(audit, faults, [0, 1, 2]))
  projections = evaluation.projections else panic("all were checked")
  reported = if is_over { projections.overcharges } else { projections.undercharges }
  total = bounds.to_nearest_integer(reported.estimates.difference.value)

  var all = plain_row(audit, faults, is_over, "all", [0, 1, 2]).0
  if edit all.share is some(share) { share.estimate = total }
  var rows = List.filled_by(3, at => plain_row(audit, faults, is_over, names[at], [at]))
  rows.retain(row => row.0.found > 0)
  rows.sort_by(row => (-row.1, row.0.name[..]))
  for at in 0..Int(total - rows.sum(row => estimate_of(row.0))) {
    if edit rows[at].0.share is some(share) { share.estimate += 1 }
  }

  causes = rows.map(row => row.0).sorted_by(cause => (-estimate_of(cause), cause.name[..]))
  direction: Direction = if is_over { :overcharge } else { :undercharge }
  expect break_down(audit, evaluation, direction, cells_for(audit, faults))
    == Breakdown { causes, all }
}

test "lost invoices get the row that 0.00 and a cause of their own would, whatever their cells say" (
  faults: [Faults; 15],
  is_lost: [Bool; 15],
  is_over: Bool,
) {
  run = run_of(List.filled_by(40, at => money.Amount(10 * at - 155)))
  audit = plan.draw(run, terms, Request { size: 15, band_limit: 3 })
  var with_lost = corrections_for(audit, faults, [0, 1, 2]), with_zeros = copy with_lost
  var named = cells_for(audit, faults)
  for at, invoice in audit.drawn {
    if not is_lost[at] { continue }
    with_lost[invoice.id] = :lost
    with_zeros[invoice.id] = :amount(0)
    named[invoice.id] = CauseCell { text: "(lost)", sheet_name: "sheet", line: at }
  }

  direction: Direction = if is_over { :overcharge } else { :undercharge }
  expect break_down(audit, evaluate(audit, with_lost), direction, cells_for(audit, faults))
    == break_down(audit, evaluate(audit, with_zeros), direction, named)
}

test "the estimates add up to the report's, even where that has lost its cents" (errors: [u16; 7]) {
  audit = plan.draw(run_of(List.filled(1000, 10)), terms, Request { size: 7 })
  var corrections: Corrections = Map(), cells: CauseCells = Map()
  for at, invoice in audit.drawn {
    cents = if at == 0 { 1 } else { 999_999_999_999_999 - Int(errors[at]) }
    corrections[invoice.id] = :amount(invoice.amount - Money.units(cents))
    cells[invoice.id] = CauseCell { text: "fault {at}", sheet_name: "sheet", line: at }
  }

  evaluation = evaluate(audit, corrections)
  reported = evaluation.projections?.overcharges.estimates.difference else panic("all were checked")
  causes = break_down(audit, evaluation, :overcharge, cells).causes
  expect causes.sum(estimate_of) == bounds.to_nearest_integer(reported.value)
  expect causes[6].name == "fault 0" and 142 <= estimate_of(causes[6]) <= 143
}
