import ./problem { Problem }

test "a name takes the whole error" {
  expect split_error("Late FEE, École", 750) == [Part { cause: "late fee, École", cents: 750 }]
  expect split_error("", 750) == [Part { cause: "(none given)", cents: 750 }]
}

test "a split's names and amounts lose their spaces" {
  expect split_error("roaming=7.00; Tax = 0.5", 750)
    == [Part { cause: "roaming", cents: 700 }, Part { cause: "tax", cents: 50 }]
  expect split_error("discount=60", 6000) == [Part { cause: "discount", cents: 6000 }]
}

fn refusal(cell: Str) -> Text {
  _ = split_error(cell, 750) catch Problem(e) { return e.message }
  "accepted"
}

test "each part needs a name and an amount above zero" {
  part = each("", "tax", "tax=", "=0.50", "tax=0", "tax=-0.50", "tax=0.500", "tax=0.50=0.50")
  expect refusal("roaming=7.50; {part}")
    == "\"{part}\" isn't a name and an amount above zero, such as tax=0.50"
}

test "the parts have their own names, and add up to the error" {
  expect refusal("tax=7; Tax =0.50") == `"tax" is named twice`
  expect refusal("roaming=7.00; tax=0.49") == "the parts add up to 7.49, but the error is 7.50"
  expect refusal("roaming=7.51") == "the parts add up to 7.51, but the error is 7.50"
}

test "parts that are too large to add up in an Int are refused" {
  cell = List.filled_by(10_000, at => "{at}=9999999999999.99").join(";")
  expect refusal(cell) == "the parts add up to 99,999,999,999,999,900.00, but the error is 7.50"
}
