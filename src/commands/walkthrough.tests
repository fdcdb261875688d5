// Follows one audit through all its rounds, with everything that's printed on the way.
import server/scenarios { CommandResult, run_command, write_file }
import ../main { with_tool }
import ../money { Money }
import ./helpers { footnote, refused }

// Thirty bills of 20.50 to 35.00, eight of 120.00 to 155.00, one of 500.00 and a credit of 900.00.
fn run_with_large_credit() -> Text {
  var text = "invoice,amount\n"
  for at in 1..=38 {
    cents = if at <= 30 { 2000 + 50 * at } else { 12_000 + 500 * (at - 31) }
    text.add("T{at.zero_pad(2)},{Money.units(cents)}\n")
  }

  "{text}T39,500.00\nT40,-900.00\n"
}

const first_round = """
  Sample:     14 of 40 invoices, from seed 5, in 1 round
  Very large: 500.00 or more
  Allowance:  50.86 of error on any invoice, however small
  Tolerance:  700.00 of overcharges, at 90% confidence

  Band          From      To  Invoices     Total  Drawn
  1            20.50   35.00        30    832.50      7
  2           120.00  155.00         8  1,100.00      5
  very large  500.00  900.00         2  1,400.00      2
  all                               40  3,332.50     14

  """

const second_round = """
  Sample:     24 of 40 invoices, from seed 5, in 2 rounds
  Very large: 500.00 or more
  Allowance:  50.86 of error on any invoice, however small
  Tolerance:  700.00 of overcharges, at 90% confidence

  Band          From      To  Invoices     Total  Drawn
  1            20.50   35.00        30    832.50     14
  2           120.00  155.00         8  1,100.00      8
  very large  500.00  900.00         2  1,400.00      2
  all                               40  3,332.50     24

  """

const third_round = """
  Sample:     40 of 40 invoices, from seed 5, in 3 rounds
  Very large: 500.00 or more
  Allowance:  50.86 of error on any invoice, however small
  Tolerance:  700.00 of overcharges, at 90% confidence

  Band          From      To  Invoices     Total  Drawn
  1            20.50   35.00        30    832.50     30
  2           120.00  155.00         8  1,100.00      8
  very large  500.00  900.00         2  1,400.00      2
  all                               40  3,332.50     40

  """

test "an audit is drawn, checked and extended until it holds the whole run" with scenarios {
  with_tool(() => {
    write_file("run.csv", run_with_large_credit())
    expect run_command(
      "draw run.csv audit --size 14 --seed 5 --tolerance 700 --confidence 90 --very-large 500 --bands 2"
    )
      == CommandResult {
        stdout: """
          {first_round}
          Enter each invoice's correct amount in audit/sheet-1.csv, even if it was billed correctly.
          Note: even with no errors, this sample is too small for the run to be accepted. With these bands, it needed about 20.

          """,
      }

    write_file(
      "audit/sheet-1.csv",
      """
        invoice,billed,correct,cause
        T05,22.50,,
        T07,23.50,,
        T10,25.00,,
        T11,25.50,,
        T15,27.50,,
        T16,28.00,,
        T24,32.00,,
        T31,120.00,,
        T32,125.00,,
        T33,130.00,,
        T34,135.00,,
        T35,140.00,,
        T39,500.00,,
        T40,-900.00,-1600.01,

        """,
    )
    expect run_command("report audit") == CommandResult {
      exit_code: 1,
      stdout: """
        {first_round}
        Unchecked: T05, T07, T10, T11, T15, T16, T24, T31, T32, T33 and 3 more
        There are no estimates or upper bounds until every drawn invoice is checked.

        Overcharges so far: 1 found, for 700.01
        Undercharges so far: none found

        Verdict: REJECT
        Overcharges are at least 700.01, which is above the tolerance of 700.00.

        """,
    }

    write_file("changed.csv", run_with_large_credit().replace("T07,23.50", "T07,23.51"))
    expect run_command("extend changed.csv audit --size 24")
      == refused("these aren't the invoices that the sample was drawn from")

    write_file(
      "audit/sheet-1.csv",
      """
        invoice,billed,correct,cause
        T05,22.50,18.50,Roaming
        T07,23.50,23.50,
        T10,25.00,25.00,
        T11,25.50,25.50,
        T15,27.50,27.50,
        T16,28.00,28.00,
        T24,32.00,32.00,
        T31,120.00,120.00,
        T32,125.00,125.00,
        T33,130.00,130.00,
        T34,135.00,135.00,
        T35,140.00,140.00,
        T39,500.00,500.00,
        T40,-900.00,-925.00,discount

        """,
    )
    expect run_command("extend run.csv audit --size 24") == CommandResult {
      stdout: """
        {second_round}
        Enter each invoice's correct amount in audit/sheet-2.csv, even if it was billed correctly.

        """,
    }

    write_file(
      "audit/sheet-2.csv",
      """
        invoice,billed,correct,cause
        T02,21.00,15.00,roaming=1.00; late fee=5.00
        T17,28.50,30.00,unbilled calls
        T18,29.00,29.00,
        T21,30.50,30.50,
        T22,31.00,31.00,
        T23,31.50,31.50,
        T30,35.00,35.00,
        T36,145.00,145.00,
        T37,150.00,150.00,
        T38,155.00,155.00,

        """,
    )
    expect run_command("report audit") == CommandResult {
      stdout: """
        {second_round}
        Overcharges: 3 found, for 35.00
          Whole run     Estimate  Lower   Upper
          Difference       46.43  35.00   72.31
          Ratio            46.32  35.00   73.15
          Conservative            35.00  510.96
          Error rate      13.22%  7.50%  45.00%

        Undercharges: 1 found, for 1.50
          Whole run     Estimate  Lower   Upper
          Difference        3.21   1.50    8.80
          Ratio             3.20   1.50    8.78
          Conservative             1.50  452.51
          Error rate       5.36%  2.50%  32.50%

        Overcharges less undercharges
          Whole run   Estimate  Lower  Upper
          Difference     43.21  16.14  70.29
          Ratio          43.12  15.26  70.98

        {footnote(confidence: "96.66")}

        Verdict: ACCEPT
        Overcharges are at most 510.96, which is within the tolerance of 700.00.

        """,
    }

    expect run_command("extend run.csv audit --size 40") == CommandResult {
      stdout: """
        {third_round}
        Enter each invoice's correct amount in audit/sheet-3.csv, even if it was billed correctly.

        """,
    }

    write_file(
      "audit/sheet-3.csv",
      """
        invoice,billed,correct,cause
        T01,20.50,17.50,
        T03,21.50,23.00,tax
        T04,22.00,22.00,
        T06,23.00,23.00,
        T08,24.00,24.00,
        T09,24.50,24.50,
        T12,26.00,26.00,
        T13,26.50,26.50,
        T14,27.00,27.00,
        T19,29.50,29.50,
        T20,30.00,30.00,
        T25,32.50,32.50,
        T26,33.00,33.00,
        T27,33.50,33.50,
        T28,34.00,34.00,
        T29,34.50,34.50,

        """,
    )
    expect run_command("report audit") == CommandResult {
      stdout: """
        {third_round}
        Every invoice in the run was checked, so there's nothing to estimate.

        Overcharges: 4 found, for 38.00
        Undercharges: 2 found, for 3.00

        Verdict: ACCEPT
        Overcharges are at most 38.00, which is within the tolerance of 700.00.

        """,
    }

    expect run_command("causes audit") == CommandResult {
      stdout: """
        Sample:     40 of 40 invoices, from seed 5, in 3 rounds

        Overcharges: 4 found, for 38.00
          Cause         Found  Amount
          discount          1   25.00
          late fee          1    5.00
          roaming           2    5.00
          (none given)      1    3.00
          all               4   38.00

        Undercharges: 2 found, for 3.00
          Cause           Found  Amount
          tax                 1    1.50
          unbilled calls      1    1.50
          all                 2    3.00

        """,
    }
  })
}
