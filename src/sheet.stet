// The worksheets that people fill in as they check the invoices.
import csv
import ./billing { Invoice }
import ./evaluation { Corrections, Entry }
import ./money { Amount }
import ./problem { problem }
import ./rows { Row }

const headings: List<Text> = ["invoice", "billed", "correct", "cause"]

// The `correct` column starts empty, so that an invoice that nobody looks at stays unchecked.
// The earliest sheets had no `cause` column.
pub fn blank_sheet(invoices: [Invoice], has_cause: Bool = true) -> Text {
  // After the headings, each invoice gets one row, and there are no others.
  claim csv.Writer.write_row.calls.size == 1 + invoices.size
  claim every invoice in invoices {
    any csv.Writer.write_row(_, cells) returned _ {
      if has_cause {
        cells == [invoice.id, invoice.amount.text(), "", ""]
      } else {
        cells == [invoice.id, invoice.amount.text(), ""]
      }
    }
  }

  var writer = csv.Writer.for_people(',', [:words], line_ending: :lf)
  width = if has_cause { 4 } else { 3 }
  writer.write_row(headings[..width])
  for invoice in invoices.sorted_by(invoice => invoice.id[..]) {
    cells: List<Text> = [invoice.id, invoice.amount.text(), "", ""]
    writer.write_row(cells[..width])
  }

  "\u{feff}{writer.take_text()}"  // Excel needs this mark to read UTF-8.
}

// Whether nobody has entered anything in the `correct` column.
pub fn is_blank(text: Str) -> Bool {
  var entries = 0
  rows.each_row(text, ["correct"], row => if not row.cells[0].is_empty() { entries += 1 })
  entries == 0
}

// A cause as it was entered, and where.
pub data CauseCell { text: Text, sheet_name: Text, line: Size }

// The cause cells that aren't blank, by their invoices' ids.
pub type CauseCells = Map<Text, CauseCell>

// This is apart from `Returns`, so that a report never reads a cause.
pub fn add_causes(edit causes: CauseCells, sheet_name: Str, text: Str) {
  if not rows.headings_of(text).any(heading => heading.lower_ascii() == "cause") { return }
  rows.each_row(text, ["invoice", "cause"], row => if not row.cells[1].is_empty() {
    id = csv.unescape_formula(row.cells[0])
    causes[id] = CauseCell { text: row.cells[1], sheet_name, line: row.line }
  })
}

// What has come back so far, from any number of sheets.
pub type Returns {
  billed: Map<Text, Amount>,
  listed: Set<Text> = Set(),
  pub readonly corrections: Corrections = Map(),
}
  // An entry is only held for an invoice that's in the sample, and whose row has been read.
  claim every id: Text {
    if @corrections.has(id) { @billed.has(id) and @listed.has(id) }
  }

pub fn Returns.new(drawn: [Invoice]) -> Returns {
  claim result.corrections.is_empty() and result.listed.is_empty()
  claim every id: Text {
    result.billed.has(id) == drawn.any(invoice => invoice.id == id)
  }

  claim every id: Text {
    if result.billed.get(id) is some(amount) { drawn.has(Invoice { id, amount }) }
  }

  Returns { billed: Map.of(drawn, invoice => (invoice.id, invoice.amount)) }
}

pub fn Returns.add_sheet(edit self, text: Str) {
  rows.each_row(text, ["invoice", "billed", "correct"], row => @add_row(row), remarks: "cause")
}

fn Returns.add_row(edit self, row: Row) {
  require row.cells.size == 3

  spec named = csv.unescape_formula(row.cells[0])
  spec entered = entry_in(row.cells[2])
  claim if row.cells.get(2) == "" { @corrections == old @corrections }

  // A filled cell records its entry for the row's invoice, which had none. No other is touched.
  claim if succeeds and row.cells[2] != "" {
    entered is not none and @corrections.get(named) == entered and not (old @corrections).has(named)
  }

  claim every id: Text {
    id == named or @corrections.get(id) == (old @corrections).get(id)
  }

  claim if fails { @corrections == old @corrections }

  // A row is taken just if it's the first for a drawn invoice, has the amount that was billed,
  // and is blank, is marked lost or has a correct amount.
  claim succeeds
    == (@billed.get(named) is some(amount)
      and not (old @listed).has(named)
      and money.parse_amount(row.cells[1]) == amount
      and (row.cells[2] == "" or entered is not none))
  claim if succeeds {
    every id: Text { @listed.has(id) == (id == named or (old @listed).has(id)) }
  }

  claim @billed == old @billed

  id = csv.unescape_formula(row.cells[0])
  place = "line {row.line}: invoice {id}"
  billed = @billed.get(id) else fail problem("{place} isn't in the sample")
  if @listed.has(id) { fail problem("{place} is listed twice") }

  // This catches a sheet that's from another run, or whose columns were sorted separately.
  if row.amount(1) != billed {
    fail problem("{place} was billed {billed}, not {row.cells[1]}")
  }

  @listed.add(id)
  cell = row.cells[2]
  if cell.is_empty() { return }
  @corrections[id] = if cell.equals_no_case_ascii("lost") { :lost } else { :amount(row.amount(2)) }
}

spec fn entry_in(cell: Str) -> Entry? {
  if cell.equals_no_case_ascii("lost") { return Entry.lost }
  Entry.amount(try money.parse_amount(cell))
}
