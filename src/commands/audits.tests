// The runs, audits and sheets that more than one command's tests use.
import ../money
import ./helpers { Audit }

// Thirty bills of 10.00 to 39.00, nine of 300.00 to 380.00 and one of 5,000.00.
pub fn run_text() -> Text {
  var text = "invoice,amount\nbig,5000\n"
  for at in 0..30 { text.add("s{at},{10 + at}\n") }
  for at in 0..9 { text.add("m{at},{300 + 10 * at}\n") }
  text
}

pub const draw_command = "draw run.csv audit --size 8 --seed 1 --tolerance 1000 --bands 2"

// The samples and figures that follow from this are the same as before audits had an allowance.
pub const draw_without_allowance = "{draw_command} --allowance 0"

// Seventy bills of 20.14 to 29.87, ten of 150.00 to 195.00 and one of 5,000.00, largest id first.
pub fn run_with_customers() -> Text {
  names = ["Ann Lee", "Bo Okafor", `"Diaz, Carmen"`, "Zoë Hart"]
  var text = "account,invoice,amount,Customer\nAC7081,B081,5000.00,Quayside Haulage\n"
  for at in reverse 1..=80 {
    amount =
      money.Money.units(if at > 70 { 15_000 + 500 * (at - 71) } else { 2000 + 137 * at % 1000 })
    text.add("AC{7000 + at},B{at.zero_pad(3)},{amount},{names[at % 4]}\n")
  }

  text
}

pub const customers = Audit {
  run: run_with_customers(),
  options: "--size 10 --seed 3 --tolerance 100 --bands 2",
}

pub const customers_plan = """
  Sample:     10 of 81 invoices, from seed 3, in 1 round
  Very large: 846.95 or more
  Allowance:  43.37 of error on any invoice, however small
  Tolerance:  100.00 of overcharges, at 95% confidence

  Band            From        To  Invoices     Total  Drawn
  1              20.14     29.87        70  1,744.45      5
  2             150.00    195.00        10  1,725.00      4
  very large  5,000.00  5,000.00         1  5,000.00      1
  all                                   81  8,469.45     10

  """

pub const named_causes = """
  invoice,billed,correct,cause
  B011,25.07,20.07,Roaming
  B037,20.69,20.69,ok; no fault
  B047,24.39,19.39, roaming 
  B055,25.35,27.35,unbilled calls
  B064,27.68,27.68,
  B073,160.00,159.49,
  B074,165.00,154.99,tax
  B078,185.00,185.00,
  B080,195.00,195.00,
  B081,5000.00,4940.00,Discount

  """

pub const one_unchecked = """
  invoice,billed,correct,cause
  B011,25.07,20.07,roaming
  B037,20.69,,tax
  B047,24.39,19.39,roaming
  B055,25.35,25.35,
  B064,27.68,27.68,
  B073,160.00,160.00,
  B074,165.00,155.00,late fee
  B078,185.00,185.00,
  B080,195.00,195.00,
  B081,5000.00,4940.00,discount

  """

// 24 bills of 20.50 to 32.00, 12 of 80.00 to 107.50 and one of 2,400.00.
pub fn run_with_accounts() -> Text {
  var text = "invoice,account,amount\n"
  for at in 1..=36 {
    cents = if at <= 24 { 2000 + 50 * at } else { 8000 + 250 * (at - 25) }
    text.add("B{at.zero_pad(2)},AC{100 + at},{money.Money.units(cents)}\n")
  }

  "{text}B37,AC137,2400.00\n"
}

pub const accounts = Audit {
  run: run_with_accounts(),
  options: "--size 21 --seed 4 --tolerance 1000",
}

pub const accounts_plan = """
  Sample:     21 of 37 invoices, from seed 4, in 1 round
  Very large: 197.86 or more
  Allowance:  48.75 of error on any invoice, however small
  Tolerance:  1,000.00 of overcharges, at 95% confidence

  Band            From        To  Invoices     Total  Drawn
  1              20.50     32.00        24    630.00     10
  2              80.00    107.50        12  1,125.00     10
  very large  2,400.00  2,400.00         1  2,400.00      1
  all                                   37  4,155.00     21

  """

pub const one_lost = """
  invoice,billed,correct,cause
  B02,21.00,21.00,
  B04,22.00,22.00,
  B06,23.00,18.00,late fee
  B09,24.50,24.50,
  B10,25.00,25.00,
  B11,25.50,25.50,
  B17,28.50,28.50,
  B18,29.00,29.00,
  B19,29.50,29.50,
  B23,31.50,31.50,
  B26,82.50,82.50,
  B27,85.00,87.00,unbilled calls
  B28,87.50,87.50,
  B30,92.50,92.50,
  B31,95.00,lost,roaming=1.00; tax=
  B32,97.50,97.50,
  B33,100.00,100.00,
  B34,102.50,102.50,
  B35,105.00,105.00,
  B36,107.50,107.50,
  B37,2400.00,2400.00,

  """

// The rows of a run for `count` invoices, numbered from 1, which take these amounts in turn.
pub fn numbered(prefix: Str, count: Size, amounts: [Str]) -> Text {
  List
    .filled_by(count, at => "{prefix}{(at + 1).zero_pad(5)},{amounts[at % amounts.size]}\n")
    .join("")
}

pub fn audit_of(run_rows: Str, options: Str) -> Audit {
  Audit { run: "invoice,amount\n{run_rows}", options: "--seed 1 {options}" }
}

pub const tenth_zero =
  audit_of(numbered("I", 900, ["50"]) + numbered("Z", 100, ["0"]), "--size 100 --tolerance 3000")
