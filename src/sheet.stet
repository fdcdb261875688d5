// The worksheets that people fill in as they check the invoices.
import csv
import ./billing { Invoice }
import ./evaluation { Corrections }
import ./money { Amount }
import ./problem { problem }
import ./rows { Row }

// The `correct` column starts empty, so that an invoice that nobody looks at stays unchecked.
pub fn blank_sheet(invoices: [Invoice]) -> Text {
  var writer = csv.Writer.for_people(',', [:words], line_ending: :lf)
  writer.write_row(["invoice", "billed", "correct"])
  for invoice in invoices.sorted_by(invoice => invoice.id[..]) {
    writer.write_row([invoice.id, invoice.amount.text(), ""])
  }

  "\u{feff}{writer.take_text()}"  // Excel needs this mark to read UTF-8.
}

// What has come back so far, from any number of sheets.
pub type Returns {
  billed: Map<Text, Amount>,
  listed: Set<Text> = Set(),
  pub readonly corrections: Corrections = Map(),
}

pub fn Returns.new(drawn: [Invoice]) -> Returns {
  Returns { billed: Map.of(drawn, invoice => (invoice.id, invoice.amount)) }
}

pub fn Returns.add_sheet(edit self, text: Str) {
  rows.each_row(text, ["invoice", "billed", "correct"], row => @add_row(row))
}

fn Returns.add_row(edit self, row: Row) {
  claim if row.cells.get(2) == "" { @corrections == old @corrections }

  id = csv.unescape_formula(row.cells[0])
  place = "line {row.line}: invoice {id}"
  billed = @billed.get(id) else fail problem("{place} isn't in the sample")
  if @listed.has(id) { fail problem("{place} is listed twice") }

  // This catches a sheet that's from another run, or whose columns were sorted separately.
  if row.amount(1) != billed {
    fail problem("{place} was billed {billed}, not {row.cells[1]}")
  }

  @listed.add(id)
  if not row.cells[2].is_empty() { @corrections[id] = row.amount(2) }
}
