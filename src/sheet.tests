import random
import ./problem { Problem }

test "a spreadsheet won't run an id, or drop its zeros" {
  invoices = [Invoice { id: "=1+1", amount: -5 }, Invoice { id: "007", amount: 1200.5 }]
  expect blank_sheet(invoices).lines()[1..] == [`"'007","1200.50","",""`, `"'=1+1","-5.00","",""`]
}

fn returns() -> Returns {
  Returns(["A", "B", "C", "D"][..].map(id => Invoice { id, amount: 10 }))
}

test "a blank or a missing row is unchecked, and a zero isn't" {
  var back = returns()
  back.add_sheet("note,correct,billed,invoice\nfine,10,10.0,A\nlost?, ,10,B\n,0,10,C\n")
  expect back.corrections.keys() == ["A", "C"] and back.corrections.get("C") == :amount(0)
}

fn refusal(sheets: [Str]) -> Text {
  var back = returns()
  for text in sheets {
    back.add_sheet("invoice,billed,correct\n{text}") catch Problem(e) { return e.message }
  }

  "accepted"
}

test "refuses a row that it can't trust" {
  expect refusal(["Z,10,10"]) == "line 2: invoice Z isn't in the sample"
  expect refusal(["A,10,10\nA,10,9"]) == "line 3: invoice A is listed twice"
  expect refusal(["A,10,", "A,10,9"]) == "line 2: invoice A is listed twice"
  expect refusal(["A,9,9"]) == "line 2: invoice A was billed 10.00, not 9"
  expect refusal(["A,10,ok"]) == `line 2: "ok" isn't an amount such as 1234.50`
}

test "lost is read in any case, and with spaces around it" {
  var back = returns()
  back.add_sheet("invoice,billed,correct\nA,10,{each("lost", " LOST ", "\tlOsT", `" Lost"`)}\n")
  expect back.corrections.keys() == ["A"] and back.corrections.get("A") == :lost
}

test "no other word means lost, and a lost row is checked like any other" {
  word = each("lost?", "los", "l ost", "lost 5", "(lost)", "missing")
  expect refusal(["A,10,{word}"]) == "line 2: \"{word}\" isn't an amount such as 1234.50"
  expect refusal(["A,lost,lost"]) == `line 2: "lost" isn't an amount such as 1234.50`
  expect refusal(["A,9,lost"]) == "line 2: invoice A was billed 10.00, not 9"
  expect refusal(["A,10,lost", "A,10,9"]) == "line 2: invoice A is listed twice"
}

test "a sheet with only a lost invoice isn't blank" {
  expect not is_blank("invoice,billed,correct\nA,10,\nB,10,lost\n")
}

type Cell = missing | blank | lost | filled(Amount)

test "each invoice gets the amount on its own row, however the sheets are arranged" (
  cells: [Cell; 5],
  seed: Int,
) {
  invoices = List.filled_by(5, at => Invoice { id: "N{at}", amount: money.Money(at % 2) })
  var rng = random.new(seed), back = Returns(invoices), order: List<Size> = [0, 1, 2, 3, 4]
  rng.shuffle(edit order)
  for on_sheet in order.chunks(3) {
    var columns: List<Size> = [0, 1, 2, 3]
    rng.shuffle(edit columns)
    var table_rows: List<List<Text>> = [["invoice", "billed", "correct", "note"]]
    for at in on_sheet {
      if cells[at] is :missing { continue }
      correct = match cells[at] {
        :filled(amount) => amount.text()
        :lost => "lost"
        else => ""
      }

      table_rows.push([invoices[at].id, invoices[at].amount.text(), correct, "7.00"])
    }

    back.add_sheet(table_rows.map(row => columns.map(at => row[at]).join(",")).join("\n"))
  }

  var expected: Corrections = Map()
  for at, cell in cells {
    if cell is :filled(amount) { expected["N{at}"] = :amount(amount) }
    if cell is :lost { expected["N{at}"] = :lost }
  }

  expect back.corrections == expected
}

test "refuses a sheet that has two columns of correct amounts" {
  var back = returns()
  expect back.add_sheet("invoice,billed,correct,Correct\nA,10,10,9\n") fails Problem {
    message: "two columns have the same name, on line 1",
  }
}

table Piece       | text: Str {
  apostrophe      | "'"
  quote           | "\""
  comma           | ","
  equals          | "="
  minus           | "-"
  zero            | "0"
  letter          | "é"
  space           | " "
  tab             | "\t"
  newline         | "\n"
  carriage_return | "\r"
  semicolon       | ";"
  plus            | "+"
  at_sign         | "@"
  byte_order_mark | "\u{feff}"
}

test "any id survives the trip through a sheet" (pieces: List<Piece>, last: Piece) {
  id = Text((pieces + [last]).map(piece => piece.text).join("").trim())
  invoices = [Invoice { id: if id.is_empty() { "A" } else { id }, amount: -1.5 }]
  var back = Returns(invoices)
  back.add_sheet(blank_sheet(invoices))
  expect back.listed.keys() == [invoices[0].id] and back.corrections.is_empty()
}

test "a row with only a cause is skipped, but one with anything else needs an invoice" {
  var back = returns()
  back.add_sheet("invoice,billed,correct,Cause,note\n,,,tax=,\nA,10,9,tax=;,\n")
  expect back.corrections.keys() == ["A"]
  expect back.add_sheet(
    "invoice,billed,correct,cause,note\n{each(",,9,tax,", ",,,tax,lost")}\n"
  ) fails Problem { message: "line 2: invoice  isn't in the sample" }
}
