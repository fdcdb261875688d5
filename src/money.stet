// Exact amounts of money, in a currency with two decimal places.

pub type Money = Decimal(2)

// One invoice's amount, which is negative for a credit. It has at most 15 digits, since that's all
// that a spreadsheet keeps.
pub type Amount = Money where -9_999_999_999_999.99 <= it <= 9_999_999_999_999.99

pub fn parse_amount(text: Str) -> Amount? {
  // An exponent, as in 1.2E+11, is a sign that a spreadsheet has rounded the number.
  if text.has('e') or text.has('E') { return none }

  // Money.read allows extra zeros, but 5.000 may well mean five thousand.
  if text.cut('.').1 is some(places) and places.size > 2 { return none }
  Amount.of(try Money.read(text))
}

// An amount on the command line, which is read by the same rules as one in a file.
pub data AmountOption { amount: Amount }

pub AmountOption is Shown {
  fn text(self) -> Text { @amount.text() }
}

pub AmountOption is FromText {
  misfit = "has to be an amount such as 1234.50"
  fn read(text: Str) -> AmountOption? { AmountOption { amount: try parse_amount(text) } }
}

pub fn format(money: Money) -> Text { money.text().with_commas() }

// Formats a total that may be too large for Money.
pub fn format_cents(cents: i128) -> Text {
  sign = if cents < 0 { "-" } else { "" }
  "{sign}{(cents.abs() / 100).text().with_commas()}.{Int(cents.abs() % 100).zero_pad(2)}"
}

expect parse_amount("12.5") == 12.50
expect parse_amount("-0.01") == -0.01
expect parse_amount(each("", "n/a", "1,200.00", "$5", "1.005", "1.2E+11", "10000000000000")) is none
expect format(-1234567.8) == "-1,234,567.80"

test "both ways of formatting agree" (cents: Int) {
  expect format_cents(cents) == format(Money.units(cents))
}

test "a number with separators, or more than two places, is never read as an amount" {
  sign = each("", "-")
  whole = each("", "0", "5", "120")
  separator = each(".", ",", " ", "'", "_")
  for thousandths in 0..1000 {
    for ending in ["", "0", ".50", ",50"] {
      expect parse_amount("{sign}{whole}{separator}{thousandths.zero_pad(3)}{ending}") is none
    }
  }
}

test "an amount is read exactly, with or without its trailing zeros" (amount: Amount) {
  expect parse_amount(each(amount.text(), amount.text().without_trailing_zeros())) == amount
}
