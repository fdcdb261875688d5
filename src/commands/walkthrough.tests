// Each of these tests follows one audit through several commands.
import server/scenarios { CommandResult, run_command, write_file }
import ../main { with_tool }
import ../money { Money }
import ./audits { audit_of, tenth_zero }
import ./helpers { fill_in, footnote, ids_on_sheet, refused, report, with_audit, without_checksum }

// Thirty bills of 20.50 to 35.00, eight of 120.00 to 155.00, one of 500.00 and a credit of 900.00.
fn run_with_large_credit() -> Text {
  var text = "invoice,amount\n"
  for at in 1..=38 {
    cents = if at <= 30 { 2000 + 50 * at } else { 12_000 + 500 * (at - 31) }
    text.add("T{at.zero_pad(2)},{Money.units(cents)}\n")
  }

  "{text}T39,500.00\nT40,-900.00\n"
}

const first_round = """
  Sample:     14 of 40 invoices, from seed 5, in 1 round
  Very large: 500.00 or more
  Allowance:  50.86 of error on any invoice, however small
  Tolerance:  700.00 of overcharges, at 90% confidence

  Band          From      To  Invoices     Total  Drawn
  1            20.50   35.00        30    832.50      7
  2           120.00  155.00         8  1,100.00      5
  very large  500.00  900.00         2  1,400.00      2
  all                               40  3,332.50     14

  """

const second_round = """
  Sample:     24 of 40 invoices, from seed 5, in 2 rounds
  Very large: 500.00 or more
  Allowance:  50.86 of error on any invoice, however small
  Tolerance:  700.00 of overcharges, at 90% confidence

  Band          From      To  Invoices     Total  Drawn
  1            20.50   35.00        30    832.50     14
  2           120.00  155.00         8  1,100.00      8
  very large  500.00  900.00         2  1,400.00      2
  all                               40  3,332.50     24

  """

const third_round = """
  Sample:     40 of 40 invoices, from seed 5, in 3 rounds
  Very large: 500.00 or more
  Allowance:  50.86 of error on any invoice, however small
  Tolerance:  700.00 of overcharges, at 90% confidence

  Band          From      To  Invoices     Total  Drawn
  1            20.50   35.00        30    832.50     30
  2           120.00  155.00         8  1,100.00      8
  very large  500.00  900.00         2  1,400.00      2
  all                               40  3,332.50     40

  """

test "an audit is drawn, checked and extended until it holds the whole run" with scenarios {
  with_tool(() => {
    write_file("run.csv", run_with_large_credit())
    expect run_command(
      "draw run.csv audit --size 14 --seed 5 --tolerance 700 --confidence 90 --very-large 500 --bands 2"
    )
      == CommandResult {
        stdout: """
          {first_round}
          Enter each invoice's correct amount in audit/sheet-1.csv, even if it was billed correctly.
          Note: even with no errors, this sample is too small for the run to be accepted. With these bands, it needed about 20.

          """,
      }

    write_file(
      "audit/sheet-1.csv",
      """
        invoice,billed,correct,cause
        T05,22.50,,
        T07,23.50,,
        T10,25.00,,
        T11,25.50,,
        T15,27.50,,
        T16,28.00,,
        T24,32.00,,
        T31,120.00,,
        T32,125.00,,
        T33,130.00,,
        T34,135.00,,
        T35,140.00,,
        T39,500.00,,
        T40,-900.00,-1600.01,

        """,
    )
    expect run_command("report audit") == CommandResult {
      exit_code: 1,
      stdout: """
        {first_round}
        Unchecked: T05, T07, T10, T11, T15, T16, T24, T31, T32, T33 and 3 more
        There are no estimates or upper bounds until every drawn invoice is checked.

        Overcharges so far: 1 found, for 700.01
        Undercharges so far: none found

        Verdict: REJECT
        Overcharges are at least 700.01, which is above the tolerance of 700.00.

        """,
    }

    write_file("changed.csv", run_with_large_credit().replace("T07,23.50", "T07,23.51"))
    expect run_command("extend changed.csv audit --size 24")
      == refused("these aren't the invoices that the sample was drawn from")

    write_file(
      "audit/sheet-1.csv",
      """
        invoice,billed,correct,cause
        T05,22.50,18.50,Roaming
        T07,23.50,23.50,
        T10,25.00,25.00,
        T11,25.50,25.50,
        T15,27.50,27.50,
        T16,28.00,28.00,
        T24,32.00,32.00,
        T31,120.00,120.00,
        T32,125.00,125.00,
        T33,130.00,130.00,
        T34,135.00,135.00,
        T35,140.00,140.00,
        T39,500.00,500.00,
        T40,-900.00,-925.00,discount

        """,
    )
    expect run_command("extend run.csv audit --size 24") == CommandResult {
      stdout: """
        {second_round}
        Enter each invoice's correct amount in audit/sheet-2.csv, even if it was billed correctly.

        """,
    }

    write_file(
      "audit/sheet-2.csv",
      """
        invoice,billed,correct,cause
        T02,21.00,15.00,roaming=1.00; late fee=5.00
        T17,28.50,30.00,unbilled calls
        T18,29.00,29.00,
        T21,30.50,30.50,
        T22,31.00,31.00,
        T23,31.50,31.50,
        T30,35.00,35.00,
        T36,145.00,145.00,
        T37,150.00,150.00,
        T38,155.00,155.00,

        """,
    )
    expect run_command("report audit") == CommandResult {
      stdout: """
        {second_round}
        Overcharges: 3 found, for 35.00
          Whole run     Estimate  Lower   Upper
          Difference       46.43  35.00   72.31
          Ratio            46.32  35.00   73.15
          Conservative            35.00  510.96
          Error rate      13.22%  7.50%  45.00%

        Undercharges: 1 found, for 1.50
          Whole run     Estimate  Lower   Upper
          Difference        3.21   1.50    8.80
          Ratio             3.20   1.50    8.78
          Conservative             1.50  452.51
          Error rate       5.36%  2.50%  32.50%

        Overcharges less undercharges
          Whole run   Estimate  Lower  Upper
          Difference     43.21  16.14  70.29
          Ratio          43.12  15.26  70.98

        {footnote(confidence: "96.66")}

        Verdict: ACCEPT
        Overcharges are at most 510.96, which is within the tolerance of 700.00.

        """,
    }

    expect run_command("extend run.csv audit --size 40") == CommandResult {
      stdout: """
        {third_round}
        Enter each invoice's correct amount in audit/sheet-3.csv, even if it was billed correctly.

        """,
    }

    write_file(
      "audit/sheet-3.csv",
      """
        invoice,billed,correct,cause
        T01,20.50,17.50,
        T03,21.50,23.00,tax
        T04,22.00,22.00,
        T06,23.00,23.00,
        T08,24.00,24.00,
        T09,24.50,24.50,
        T12,26.00,26.00,
        T13,26.50,26.50,
        T14,27.00,27.00,
        T19,29.50,29.50,
        T20,30.00,30.00,
        T25,32.50,32.50,
        T26,33.00,33.00,
        T27,33.50,33.50,
        T28,34.00,34.00,
        T29,34.50,34.50,

        """,
    )
    expect run_command("report audit") == CommandResult {
      stdout: """
        {third_round}
        Every invoice in the run was checked, so there's nothing to estimate.

        Overcharges: 4 found, for 38.00
        Undercharges: 2 found, for 3.00

        Verdict: ACCEPT
        Overcharges are at most 38.00, which is within the tolerance of 700.00.

        """,
    }

    expect run_command("causes audit") == CommandResult {
      stdout: """
        Sample:     40 of 40 invoices, from seed 5, in 3 rounds

        Overcharges: 4 found, for 38.00
          Cause         Found  Amount
          discount          1   25.00
          late fee          1    5.00
          roaming           2    5.00
          (none given)      1    3.00
          all               4   38.00

        Undercharges: 2 found, for 3.00
          Cause           Found  Amount
          tax                 1    1.50
          unbilled calls      1    1.50
          all                 2    3.00

        """,
    }
  })
}

// 24 zero bills, 16 of 30.00, a credit of 30.01, 12 bills of 90.00 and one of 5,000.00.
fn run_with_zero_bills() -> Text {
  var text = "invoice,amount\nC01,-30.01\nBIG,5000.00\n"
  for at in 1..=24 { text.add("Z{at.zero_pad(2)},0.00\n") }
  for at in 1..=16 { text.add("P{at.zero_pad(2)},30.00\n") }
  for at in 1..=12 { text.add("Q{at.zero_pad(2)},90.00\n") }
  text
}

const draw_zero_bills = "draw run.csv audit --size 17 --seed 7 --tolerance 600 --bands 3"

test "the allowance decides the cuts, the shares, the bounds and the suggested sizes"
    with scenarios {
  with_tool(() => {
    write_file("run.csv", run_with_zero_bills())
    expect run_command(draw_zero_bills) == CommandResult {
      stdout: """
        Sample:     17 of 54 invoices, from seed 7, in 1 round
        Very large: 387.65 or more
        Allowance:  54.83 of error on any invoice, however small
        Tolerance:  600.00 of overcharges, at 95% confidence

        Band            From        To  Invoices     Total  Drawn
        1               0.00     30.01        41    510.01     11
        2              90.00     90.00        12  1,080.00      5
        very large  5,000.00  5,000.00         1  5,000.00      1
        all                                   54  6,590.01     17

        Enter each invoice's correct amount in audit/sheet-1.csv, even if it was billed correctly.
        Note: even with no errors, this sample is too small for the run to be accepted. With these bands, it needed about 30.

        """,
    }

    expect ids_on_sheet(1) == "BIG P03 Q03 Q04 Q06 Q08 Q09 Z02 Z03 Z04 Z08 Z13 Z14 Z18 Z19 Z21 Z22"
    fill_in("audit/sheet-1.csv", [("Z02", "-45.00")])
    expect run_command("report audit") == CommandResult {
      exit_code: 3,
      stdout: """
        Sample:     17 of 54 invoices, from seed 7, in 1 round
        Very large: 387.65 or more
        Allowance:  54.83 of error on any invoice, however small
        Tolerance:  600.00 of overcharges, at 95% confidence

        Band            From        To  Invoices     Total  Drawn
        1               0.00     30.01        41    510.01     11
        2              90.00     90.00        12  1,080.00      5
        very large  5,000.00  5,000.00         1  5,000.00      1
        all                                   54  6,590.01     17

        Overcharges: 1 found, for 45.00
          Whole run     Estimate  Lower     Upper
          Difference      167.73  45.00    475.45
          Ratio           223.77  45.00    535.70
          Conservative            45.00  1,112.59
          Error rate       6.91%  1.85%    38.89%

        Undercharges: none found, which doesn't show that there are none
          They could affect up to 25.93% of invoices, and come to as much as 796.80.

        Overcharges less undercharges
          Whole run   Estimate    Lower   Upper
          Difference    167.73  -139.99  475.45
          Ratio         223.77   -88.17  535.70

        {footnote()}

        Verdict: SAMPLE MORE
        Overcharges are between 45.00 and 1,112.59, so they could be on either side of the tolerance of 600.00.
        If the errors go on at this rate, extending the sample to 54 should decide it.

        """,
    }

    expect run_command("extend run.csv audit --size 30") == CommandResult {
      stdout: """
        Sample:     30 of 54 invoices, from seed 7, in 2 rounds
        Very large: 387.65 or more
        Allowance:  54.83 of error on any invoice, however small
        Tolerance:  600.00 of overcharges, at 95% confidence

        Band            From        To  Invoices     Total  Drawn
        1               0.00     30.01        41    510.01     20
        2              90.00     90.00        12  1,080.00      9
        very large  5,000.00  5,000.00         1  5,000.00      1
        all                                   54  6,590.01     30

        Enter each invoice's correct amount in audit/sheet-2.csv, even if it was billed correctly.

        """,
    }
  })
}

test "if every ordinary bill is zero, the allowance is the very large amount" with scenarios {
  with_tool(() => {
    write_file("run.csv", "invoice,amount\nA,0.00\nB,0.00\nC,0.00\nD,0.00\nE,0.00\nF,100.00\n")
    expect run_command("draw run.csv audit --size 3 --seed 1 --tolerance 0") == CommandResult {
      stdout: """
        Sample:     3 of 6 invoices, from seed 1, in 1 round
        Very large: 33.34 or more
        Allowance:  33.34 of error on any invoice, however small
        Tolerance:  0.00 of overcharges, at 95% confidence

        Band          From      To  Invoices   Total  Drawn
        1             0.00    0.00         5    0.00      2
        very large  100.00  100.00         1  100.00      1
        all                                6  100.00      3

        Enter each invoice's correct amount in audit/sheet-1.csv, even if it was billed correctly.
        Note: even with no errors, this sample is too small for the run to be accepted. With these bands, it needed about 6.

        """,
    }

    expect ids_on_sheet(1) == "A D F"
    fill_in("audit/sheet-1.csv")
    expect report()
      == (
        3,
        """
            Overcharges: none found, which doesn't show that there are none
              They could affect up to 50.00% of invoices, and come to as much as 100.02.

            Undercharges: none found, which doesn't show that there are none
              They could affect up to 50.00% of invoices, and come to as much as 100.02.

            {footnote()}

            Verdict: SAMPLE MORE
            Overcharges are between 0.00 and 100.02, so they could be on either side of the tolerance of 0.00.
            If the errors go on at this rate, extending the sample to 6 should decide it.

            """,
      )
  })
}

// The plan that `draw_zero_bills` saved before audits had an allowance, apart from its layout.
const earlier_plan: Str = embed "../../test/plan-without-allowance.json"

test "an earlier audit, or one with an allowance of 0, has the samples and figures that it had"
    with scenarios {
  saved: Text? = each(some(earlier_plan), without_checksum(earlier_plan), none)
  with_tool(() => {
    write_file("run.csv", run_with_zero_bills())
    head = """
      Sample:     17 of 54 invoices, from seed 7, in 1 round
      Very large: 387.65 or more
      Allowance:  0.00 of error on any invoice, however small
      Tolerance:  600.00 of overcharges, at 95% confidence

      Band            From        To  Invoices     Total  Drawn
      1               0.00      0.00        24      0.00      2
      2              30.00     30.01        17    510.01      5
      3              90.00     90.00        12  1,080.00      9
      very large  5,000.00  5,000.00         1  5,000.00      1
      all                                   54  6,590.01     17

      """
    expect run_command("{draw_zero_bills} --allowance 0") == CommandResult {
      stdout: "{head}\nEnter each invoice's correct amount in audit/sheet-1.csv, even if it was billed correctly.\n",
    }

    expect ids_on_sheet(1) == "BIG P03 P10 P12 P15 P16 Q03 Q04 Q05 Q06 Q07 Q08 Q09 Q11 Q12 Z13 Z21"
    if saved is some(text) { write_file("audit/plan.json", text) }
    fill_in("audit/sheet-1.csv")
    expect run_command("report audit") == CommandResult {
      stdout: """
        {head}
        Overcharges: none found, which doesn't show that there are none
          They could affect up to 68.52% of invoices, and come to as much as 442.67.

        Undercharges: none found, which doesn't show that there are none
          They could affect up to 68.52% of invoices, and come to as much as 442.67.

        {footnote()}

        Verdict: ACCEPT
        Overcharges are at most 442.67, which is within the tolerance of 600.00.

        """,
    }

    expect run_command("extend run.csv audit --size 30").stdout
      .contains("Allowance:  0.00 of error")
    expect ids_on_sheet(2) == "C01 P01 P02 P04 P05 P06 P09 P11 P13 P14 Q01 Q02 Q10"
    expect report().0 == 4
  })
}

test "a lost credit hides no overcharge, and a lost zero bill adds a cent" with scenarios {
  with_audit(audit_of("A,50\nB,-30\nC,0\n", "--size 3 --tolerance 1000"), () => {
    write_file("audit/sheet-1.csv", "invoice,billed,correct\nA,50,lost\nB,-30,lost\nC,0,lost\n")
    (code, text) = report()
    expect code == 0 and text.starts_with("Lost: 3 invoices, counted as overcharged by 50.01\n")
    expect run_command("causes audit") == CommandResult {
      stdout: """
        Sample:     3 of 3 invoices, from seed 1, in 1 round

        Overcharges: 2 found, for 50.01
          Cause   Found  Amount
          (lost)      2   50.01
          all         2   50.01

        Undercharges: 1 found, for 30.00
          Cause   Found  Amount
          (lost)      1   30.00
          all         1   30.00

        """,
    }

    expect run_command("errors run.csv audit") == CommandResult {
      stdout: "\u{feff}invoice,billed,correct,overcharged,undercharged,cause\n",
      stderr: "billing-audit: 3 invoices lost, and not listed\n",
    }
  })
}

test "a lost zero bill counts as overcharged by 0.01, and isn't waited for" with scenarios {
  with_audit(tenth_zero, () => {
    fill_in("audit/sheet-1.csv", [("Z00087", "lost")])
    expect run_command("report audit") == CommandResult {
      stdout: """
        Sample:     100 of 1,000 invoices, from seed 1, in 1 round
        Very large: 450.00 or more
        Allowance:  50.00 of error on any invoice, however small
        Tolerance:  3,000.00 of overcharges, at 95% confidence

        Band  From     To  Invoices      Total  Drawn
        1     0.00  50.00     1,000  45,000.00    100
        all                   1,000  45,000.00    100

        Lost: 1 invoice, counted as overcharged by 0.01

        Overcharges: 1 found, for 0.01
          Whole run     Estimate  Lower     Upper
          Difference        0.10   0.01      0.29
          Ratio             0.10   0.01      0.29
          Conservative             0.01  1,844.63
          Error rate       1.00%  0.10%     5.60%

        Undercharges: none found, which doesn't show that there are none
          They could affect up to 3.70% of invoices, and come to as much as 1,844.44.

        Overcharges less undercharges
          Whole run   Estimate  Lower  Upper
          Difference      0.10  -0.09   0.29
          Ratio           0.10  -0.09   0.29

        {footnote()}

        Verdict: ACCEPT
        A lost invoice may have been overcharged by its own size, or by the allowance if that's more.
        Overcharges are at most 2,785.83, which is within the tolerance of 3,000.00.

        """,
    }

    expect run_command("causes audit") == CommandResult {
      stdout: """
        Sample:     100 of 1,000 invoices, from seed 1, in 1 round

        Overcharges: 1 found, for 0.01
          Cause   Found  Amount  Invoices  Estimate  Lower     Upper
          (lost)      1    0.01        10      0.10   0.01  1,844.63
          all         1    0.01        10      0.10   0.01  1,844.63

        Undercharges: none found, which doesn't show that there are none
          They could affect up to 3.70% of invoices, and come to as much as 1,844.44.

        """,
    }

    expect run_command("errors run.csv audit") == CommandResult {
      stdout: "\u{feff}invoice,billed,correct,overcharged,undercharged,cause\n",
      stderr: "billing-audit: 1 invoice lost, and not listed\n",
    }
  })
}
