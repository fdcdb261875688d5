// The worksheets that people fill in as they check the invoices.
import csv
import ./billing { Invoice }

// The `correct` column starts empty, so that an invoice that nobody looks at stays unchecked.
pub fn blank_sheet(invoices: [Invoice]) -> Text {
  var writer = csv.Writer.for_people(',', [:words], line_ending: :lf)
  writer.write_row(["invoice", "billed", "correct"])
  for invoice in invoices.sorted_by(invoice => invoice.id[..]) {
    writer.write_row([invoice.id, invoice.amount.text(), ""])
  }

  "\u{feff}{writer.take_text()}"  // Excel needs this mark to read UTF-8.
}

test "a spreadsheet won't run an id, or drop its zeros" {
  invoices = [Invoice { id: "=1+1", amount: -5 }, Invoice { id: "007", amount: 1200.5 }]
  expect blank_sheet(invoices).lines()[1..] == [`"'007","1200.50",""`, `"'=1+1","-5.00",""`]
}
