// Shares an invoice's error among the causes that its cell names.
import ./money
import ./plan { Positive }
import ./problem { problem }

pub data Part { cause: Text, cents: Positive }

// Reads a cell such as `roaming` or `roaming=7.00; tax=0.50`, which has no spaces around it.
pub fn split_error(cell: Str, cents: Positive) -> List<Part> {
  claim if succeeds { result.sum(part => part.cents) == cents }

  if cell.is_empty() { return [Part { cause: "(none given)", cents }] }
  if not cell.has('=') and not cell.has(';') { return [Part { cause: cell.lower_ascii(), cents }] }

  parts = cell.split(';').map(
    text => read_part(text.trim())
      else fail problem("\"{text.trim()}\" isn't a name and an amount above zero, such as tax=0.50")
  )
  var named = Set<Text>()
  for part in parts {
    if named.has(part.cause) { fail problem("\"{part.cause}\" is named twice") }
    named.add(part.cause)
  }

  total = parts.sum(part => i128(part.cents))
  if total != cents {
    fail problem(
      "the parts add up to {money.format_cents(total)}, but the error is {money.format_cents(cents)}"
    )
  }

  parts
}

fn read_part(text: Str) -> Part? {
  (name, rest) = text.cut('=')
  amount = try money.parse_amount((try rest).trim())
  if name.trim().is_empty() { return none }
  Part { cause: name.trim().lower_ascii(), cents: try Positive.of(amount.units) }
}
