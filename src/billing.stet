// A billing run: all the invoices that a sample is drawn from.
import codec
import sha256
import ./money { Amount, Money }
import ./problem { problem }
import ./rows

pub data Invoice { id: Text, amount: Amount }

// The amount without its sign. A large credit can be as wrong as a large bill.
pub fn Invoice.magnitude(self) -> Amount {
  if @amount < 0 { -@amount } else { @amount }
}

pub spec fn has_no_repeats(invoices: [Invoice]) -> Bool {
  every j in 0..invoices.size {
    every i in 0..j { invoices[i].id != invoices[j].id }
  }
}

pub fn are_distinct(invoices: [Invoice]) -> Bool {
  claim result == has_no_repeats(invoices)

  Set.of(invoices.map(invoice => invoice.id)).size == invoices.size
}

// The invoices are in order of their ids, so the order of a file's rows can't affect a sample.
pub type Run { pub readonly invoices: List<Invoice>, pub readonly total_magnitude: Money }
  claim has_no_repeats(@invoices)
  claim every at in 1..@invoices.size { @invoices[at - 1].id < @invoices[at].id }
  claim @total_magnitude.units == @invoices.sum(invoice => invoice.amount.units.abs())

pub fn Run.new(take invoices: List<Invoice>) -> Run {
  claim if succeeds { is_permutation(result.invoices, old invoices) }

  if invoices.is_empty() { fail problem("there are no invoices") }
  invoices.sort_by(invoice => invoice.id[..])
  for at in 1..invoices.size {
    id = invoices[at].id
    if id == invoices[at - 1].id { fail problem("invoice {id} is listed twice") }
  }

  cents = Int.of(invoices.sum(invoice => i128(invoice.magnitude().units)))
    else fail problem("the amounts are too large to add up")
  Run { invoices, total_magnitude: Money.units(cents) }
}

// A draw uses nothing but its arguments, so this is why the same invoices give the same sample.
pub proof fn order_is_ignored(one: List<Invoice>, other: List<Invoice>) {
  require is_permutation(one, other)

  claim if Run(one) returns a and Run(other) returns b { a == b }
}

// A hash that changes if any id or amount does.
pub fn Run.fingerprint(self) -> Text {
  var hash = sha256.Sha256.new()
  for invoice in @invoices {
    hash.add("{invoice.id.size} {invoice.id} {invoice.amount}\n")
  }

  codec.hex(hash.digest())
}

// Reads CSV that has the columns `invoice` and `amount`.
pub fn read_run(text: Str) -> Run {
  var invoices = List<Invoice>()
  rows.each_row(text, ["invoice", "amount"], row => {
    if row.cells[0].is_empty() { fail problem("line {row.line}: the invoice has no id") }
    invoices.push(Invoice { id: row.cells[0], amount: row.amount(1) })
  })

  Run(invoices)
}

// A run's other columns, such as the account, and some invoices' cells in them, by id.
pub data Details { headings: List<Text>, cells: Map<Text, List<Text>> }

pub fn read_details(text: Str, ids: Set<Text>) -> Details {
  headings = rows.headings_of(text)
  var others = List<Size>(), cells = Map<Text, List<Text>>()
  for at, heading in headings {
    if heading.lower_ascii() is not "invoice" | "amount" { others.push(at) }
  }

  rows.each_row(text, ["invoice"], row => {
    id = row.cells[0]
    if ids.has(id) {
      cells[id] = others.map(at => Text(row.as_written[at].trim()))
    }
  })

  Details { headings: others.map(at => headings[at]), cells }
}
