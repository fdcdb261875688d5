// The list of invoices to put right.
import csv
import ./billing { Details, Invoice }
import ./evaluation { Corrections, Entry }
import ./money { Money }
import ./sheet { CauseCells }
import ./strata { Check }

const headings: List<Text> = [
  "invoice", "billed", "correct", "overcharged", "undercharged", "cause",
]

// Returns the invoices that were found wrong, in order of id. Nobody found a lost one wrong.
pub fn found_wrong(drawn: [Invoice], corrections: Corrections) -> List<Check> {
  claim every check in result {
    drawn.has(check.invoice)
      and corrections.get(check.invoice.id) == :amount(check.correct)
      and check.correct != check.invoice.amount
  }

  claim every invoice in drawn {
    if corrections.get(invoice.id) is some(:amount(correct)) and correct != invoice.amount {
      result.has(Check { invoice, correct })
    }
  }

  claim result.size == drawn.count(
    invoice => corrections.get(invoice.id) is some(:amount(correct)) and correct != invoice.amount
  )

  wrong = drawn.filter_map(invoice => match corrections.get(invoice.id) {
    some(:amount(correct)) if correct != invoice.amount => some(Check { invoice, correct })
    else => none
  })

  wrong.sorted_by(check => check.invoice.id[..])
}

pub fn to_csv(wrong: [Check], causes: CauseCells, details: Details) -> Text {
  // After the headings, each of these invoices gets one row, and there are no others.
  claim csv.Writer.write_row.calls.size == 1 + wrong.size
  claim every check in wrong {
    any csv.Writer.write_row(_, cells) returned _ {
      cells.size >= 3
        and cells[..3] == [check.invoice.id, check.invoice.amount.text(), check.correct.text()]
    }
  }

  all_headings = headings + details.headings

  // The four amounts stay numbers, and the rest is marked as a sheet's ids are.
  formats = List.filled_by(all_headings.size, at => if 1 <= at <= 4 {
    csv.ColumnFormat.general
  } else {
    :words
  })

  var writer = csv.Writer.for_people(',', formats, line_ending: :lf)
  writer.write_row(all_headings)
  for check in wrong {
    id = check.invoice.id
    cells: List<Text> = [
      id,
      check.invoice.amount.text(),
      check.correct.text(),
      Money.units(check.error(:overcharge)).text(),
      Money.units(check.error(:undercharge)).text(),
      causes.get(id)?.text else "",
    ]
    writer.write_row(cells + (details.cells.get(id) else panic("a drawn invoice is in the run")))
  }

  "\u{feff}{writer.take_text()}"  // Excel needs this mark to read UTF-8.
}

test "an invoice that should have been 0.00 is wrong, but a lost one isn't" {
  (free, lost) = (Invoice { id: "A", amount: 10 }, Invoice { id: "B", amount: each(10, 0, -10) })
  corrections = Map.of_pairs([(free.id, Entry.amount(0)), (lost.id, Entry.lost)])
  expect found_wrong([free, lost], corrections) == [Check { invoice: free, correct: 0 }]
}
