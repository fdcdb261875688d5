import ./problem { Problem }

test "reads a spreadsheet's export, and sorts it by id" {
  run = read_run("\u{feff}Name, Amount ,INVOICE\r\n\"Doe, J\", 12.5 ,B\r\n,,\r\nRoe,-3,A\r\n")
  expect run.invoices == [Invoice { id: "A", amount: -3 }, Invoice { id: "B", amount: 12.5 }]
  expect run.total_magnitude == 15.5
}

test "two other columns may have the same name" {
  run = read_run("invoice,date,amount,Date\nA,2027-01-01,12.5,2027-01-31\n")
  expect run.invoices == [Invoice { id: "A", amount: 12.5 }]
}

fn refusal(text: Str) -> Text {
  _ = read_run(text) catch Problem(e) { return e.message }
  "accepted"
}

test "refuses a run that it can't trust" {
  expect refusal("invoice,amount\n") == "there are no invoices"
  expect refusal("invoice,total\nA,1\n") == `there's no column named "amount"`
  expect refusal("invoice,amount\nA,1\nB,2\n A ,3\n") == "invoice A is listed twice"
  expect refusal("invoice,amount\nA,1\n,2\n") == "line 3: the invoice has no id"
  expect refusal("invoice,amount\nA,\n") == `line 2: "" isn't an amount such as 1234.50`
  expect refusal("invoice,amount\nA,1,200.00\n")
    == "a row has a different number of cells than the header, on line 2"
}

test "refuses a total that doesn't fit" {
  invoices = List.filled_by(10_000, at => Invoice { id: "{at}", amount: 9_999_999_999_999.99 })
  expect Run(invoices) fails Problem { message: "the amounts are too large to add up" }
}

test "damaged input is read or refused" (position: u16, new_byte: u8?) {
  var input = copy "invoice,amount\n\"A,1\",12.50\nB,-3\n".bytes
  at = Int(position) % input.size
  if new_byte is some(byte) { input[at] = byte } else { input.truncate(at) }
  _ = refusal(input.utf8_lossy())
}

// Saved plans hold the fingerprint, so they couldn't be extended if it were worked out differently.
test "the fingerprint is the SHA-256 of each id and amount" {
  expect read_run("invoice,amount\nB,-2.5\nA,1\n").fingerprint()
    == "530ab4145273e3dec6fa2efe49ba813449e23d525a8b00078d4f1c0d7b018122"
}
