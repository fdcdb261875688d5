fn cells_in(text: Str) -> List<List<Text>> {
  var found = List<List<Text>>()
  each_row(text, ["invoice", "amount"], row => found.push(row.cells))
  found
}

test "other columns make no difference, whatever they're called and wherever they are" {
  var headings: List<Text> = ["amount", "invoice"], cells: List<Text> = ["5", "A"]
  for _ in 0..2 {
    at = each(0..3)
    headings.insert(at, each("", "note", " Note", "amount due", "invoices"))
    cells.insert(at, "7")
  }

  expect cells_in("{headings.join(",")}\n{cells.join(",")}\n") == [["A", "5"]]
}

test "a column that's needed can't be there twice" {
  repeated = each("invoice", "amount", " Amount ")
  expect cells_in("invoice,amount,{repeated}\nA,5,7\n") fails Problem {
    message: "two columns have the same name, on line 1",
  }
}

test "a row that's too short or too long is refused" {
  expect cells_in("invoice,amount,note\nA,5,\n\n{each("B", "B,5", "B,1,200,")}\n") fails Problem {
    message: "a row has a different number of cells than the header, on line 4",
  }
}

expect cells_in("") fails Problem { message: `there's no column named "invoice"` }
