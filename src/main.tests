// These tests run the real main on a simulated machine.
import csv
import server/scenarios { CommandResult, check_concurrent, read_file, run_command, write_file }
import ./commands/audits {
  audit_of, customers, draw_command, draw_without_allowance, run_text, tenth_zero,
}
import ./commands/helpers {
  fill_in, footnote, ids_on_sheet, refused, report, with_audit, without_checksum,
}

// Runs a scene on a machine that has `run_text` in run.csv. Only this file can name main.
pub fn with_tool(scene: fn()) {
  scenarios.run(main, autostart: false, files: [("run.csv", run_text().bytes)], scene)
}

test "five thousand with a point for a separator isn't taken as five" with scenarios {
  with_tool(() => {
    misfit = "has to be an amount such as 1234.50 (see --help)"
    expect run_command(draw_command.replace("1000", "5.000")) == refused("--tolerance {misfit}")
    expect run_command("{draw_command} --very-large 5.000") == refused("--very-large {misfit}")
    expect run_command("{draw_command} --allowance 5.000") == refused("--allowance {misfit}")

    _ = run_command(draw_command)
    fill_in("audit/sheet-1.csv", [("big", "5.000")])
    expect run_command("report audit")
      == refused(`audit/sheet-1.csv: line 2: "5.000" isn't an amount such as 1234.50`)
  })
}

table Concurrent    | arguments: Str {
  report            | "report audit"
  extend            | "extend run.csv audit --size 12"
  extend_further    | "extend run.csv audit --size 20"
  start             | "draw run.csv new --size 8 --seed 1 --tolerance 1"
  start_differently | "draw run.csv new --size 9 --seed 2 --tolerance 1"
}

test "two commands at once act as if one ran after the other" (
  first: Concurrent,
  second: Concurrent,
) with scenarios {
  with_tool(() => {
    _ = run_command(draw_command)
    check_concurrent(first.arguments, second.arguments)
  })
}

// 24 zero bills, 16 of 30.00, a credit of 30.01, 12 bills of 90.00 and one of 5,000.00.
fn run_with_zero_bills() -> Text {
  var text = "invoice,amount\nC01,-30.01\nBIG,5000.00\n"
  for at in 1..=24 { text.add("Z{at.zero_pad(2)},0.00\n") }
  for at in 1..=16 { text.add("P{at.zero_pad(2)},30.00\n") }
  for at in 1..=12 { text.add("Q{at.zero_pad(2)},90.00\n") }
  text
}

const draw_zero_bills = "draw run.csv audit --size 17 --seed 7 --tolerance 600 --bands 3"

test "the allowance decides the cuts, the shares, the bounds and the suggested sizes"
    with scenarios {
  with_tool(() => {
    write_file("run.csv", run_with_zero_bills())
    expect run_command(draw_zero_bills) == CommandResult {
      stdout: """
        Sample:     17 of 54 invoices, from seed 7, in 1 round
        Very large: 387.65 or more
        Allowance:  54.83 of error on any invoice, however small
        Tolerance:  600.00 of overcharges, at 95% confidence

        Band            From        To  Invoices     Total  Drawn
        1               0.00     30.01        41    510.01     11
        2              90.00     90.00        12  1,080.00      5
        very large  5,000.00  5,000.00         1  5,000.00      1
        all                                   54  6,590.01     17

        Enter each invoice's correct amount in audit/sheet-1.csv, even if it was billed correctly.
        Note: even with no errors, this sample is too small for the run to be accepted. With these bands, it needed about 30.

        """,
    }

    expect ids_on_sheet(1) == "BIG P03 Q03 Q04 Q06 Q08 Q09 Z02 Z03 Z04 Z08 Z13 Z14 Z18 Z19 Z21 Z22"
    fill_in("audit/sheet-1.csv", [("Z02", "-45.00")])
    expect run_command("report audit") == CommandResult {
      exit_code: 3,
      stdout: """
        Sample:     17 of 54 invoices, from seed 7, in 1 round
        Very large: 387.65 or more
        Allowance:  54.83 of error on any invoice, however small
        Tolerance:  600.00 of overcharges, at 95% confidence

        Band            From        To  Invoices     Total  Drawn
        1               0.00     30.01        41    510.01     11
        2              90.00     90.00        12  1,080.00      5
        very large  5,000.00  5,000.00         1  5,000.00      1
        all                                   54  6,590.01     17

        Overcharges: 1 found, for 45.00
          Whole run     Estimate  Lower     Upper
          Difference      167.73  45.00    475.45
          Ratio           223.77  45.00    535.70
          Conservative            45.00  1,112.59
          Error rate       6.91%  1.85%    38.89%

        Undercharges: none found, which doesn't show that there are none
          They could affect up to 25.93% of invoices, and come to as much as 796.80.

        Overcharges less undercharges
          Whole run   Estimate    Lower   Upper
          Difference    167.73  -139.99  475.45
          Ratio         223.77   -88.17  535.70

        {footnote()}

        Verdict: SAMPLE MORE
        Overcharges are between 45.00 and 1,112.59, so they could be on either side of the tolerance of 600.00.
        If the errors go on at this rate, extending the sample to 54 should decide it.

        """,
    }

    expect run_command("extend run.csv audit --size 30") == CommandResult {
      stdout: """
        Sample:     30 of 54 invoices, from seed 7, in 2 rounds
        Very large: 387.65 or more
        Allowance:  54.83 of error on any invoice, however small
        Tolerance:  600.00 of overcharges, at 95% confidence

        Band            From        To  Invoices     Total  Drawn
        1               0.00     30.01        41    510.01     20
        2              90.00     90.00        12  1,080.00      9
        very large  5,000.00  5,000.00         1  5,000.00      1
        all                                   54  6,590.01     30

        Enter each invoice's correct amount in audit/sheet-2.csv, even if it was billed correctly.

        """,
    }
  })
}

test "if every ordinary bill is zero, the allowance is the very large amount" with scenarios {
  with_tool(() => {
    write_file("run.csv", "invoice,amount\nA,0.00\nB,0.00\nC,0.00\nD,0.00\nE,0.00\nF,100.00\n")
    expect run_command("draw run.csv audit --size 3 --seed 1 --tolerance 0") == CommandResult {
      stdout: """
        Sample:     3 of 6 invoices, from seed 1, in 1 round
        Very large: 33.34 or more
        Allowance:  33.34 of error on any invoice, however small
        Tolerance:  0.00 of overcharges, at 95% confidence

        Band          From      To  Invoices   Total  Drawn
        1             0.00    0.00         5    0.00      2
        very large  100.00  100.00         1  100.00      1
        all                                6  100.00      3

        Enter each invoice's correct amount in audit/sheet-1.csv, even if it was billed correctly.
        Note: even with no errors, this sample is too small for the run to be accepted. With these bands, it needed about 6.

        """,
    }

    expect ids_on_sheet(1) == "A D F"
    fill_in("audit/sheet-1.csv")
    expect report()
      == (
        3,
        """
            Overcharges: none found, which doesn't show that there are none
              They could affect up to 50.00% of invoices, and come to as much as 100.02.

            Undercharges: none found, which doesn't show that there are none
              They could affect up to 50.00% of invoices, and come to as much as 100.02.

            {footnote()}

            Verdict: SAMPLE MORE
            Overcharges are between 0.00 and 100.02, so they could be on either side of the tolerance of 0.00.
            If the errors go on at this rate, extending the sample to 6 should decide it.

            """,
      )
  })
}

// The plan that `draw_zero_bills` saved before audits had an allowance, apart from its layout.
const earlier_plan: Str = embed "../test/plan-without-allowance.json"

test "an earlier audit, or one with an allowance of 0, has the samples and figures that it had"
    with scenarios {
  saved: Text? = each(some(earlier_plan), without_checksum(earlier_plan), none)
  with_tool(() => {
    write_file("run.csv", run_with_zero_bills())
    head = """
      Sample:     17 of 54 invoices, from seed 7, in 1 round
      Very large: 387.65 or more
      Allowance:  0.00 of error on any invoice, however small
      Tolerance:  600.00 of overcharges, at 95% confidence

      Band            From        To  Invoices     Total  Drawn
      1               0.00      0.00        24      0.00      2
      2              30.00     30.01        17    510.01      5
      3              90.00     90.00        12  1,080.00      9
      very large  5,000.00  5,000.00         1  5,000.00      1
      all                                   54  6,590.01     17

      """
    expect run_command("{draw_zero_bills} --allowance 0") == CommandResult {
      stdout: "{head}\nEnter each invoice's correct amount in audit/sheet-1.csv, even if it was billed correctly.\n",
    }

    expect ids_on_sheet(1) == "BIG P03 P10 P12 P15 P16 Q03 Q04 Q05 Q06 Q07 Q08 Q09 Q11 Q12 Z13 Z21"
    if saved is some(text) { write_file("audit/plan.json", text) }
    fill_in("audit/sheet-1.csv")
    expect run_command("report audit") == CommandResult {
      stdout: """
        {head}
        Overcharges: none found, which doesn't show that there are none
          They could affect up to 68.52% of invoices, and come to as much as 442.67.

        Undercharges: none found, which doesn't show that there are none
          They could affect up to 68.52% of invoices, and come to as much as 442.67.

        {footnote()}

        Verdict: ACCEPT
        Overcharges are at most 442.67, which is within the tolerance of 600.00.

        """,
    }

    expect run_command("extend run.csv audit --size 30").stdout
      .contains("Allowance:  0.00 of error")
    expect ids_on_sheet(2) == "C01 P01 P02 P04 P05 P06 P09 P11 P13 P14 Q01 Q02 Q10"
    expect report().0 == 4
  })
}

// What the report says, and what an extension then prints and saves.
fn report_and_extension(audit: Str, sheet_rows: [List<Text>]) -> (CommandResult, List<Text?>) {
  _ = run_command(draw_without_allowance.replace("audit", audit))
  var writer = csv.Writer.for_programs(',')
  for cells in sheet_rows { writer.write_row(cells) }
  write_file("{audit}/sheet-1.csv", writer.take_text())
  reported = run_command("report {audit}")
  expect run_command("extend run.csv {audit} --size 15").exit_code == 0
  (reported, [read_file("{audit}/plan.json"), read_file("{audit}/sheet-2.csv")])
}

test "nothing in the cause column changes a report or the next round" (
  causes: [Text; 9],
  is_repeated: Bool,
) with scenarios {
  set_time_limit(120s)
  lines = "invoice,billed,correct big,5000,4900 m0,300,300 m3,330,300 m4,340,340 m6,360,360 "
    + "m8,380,380 s12,22,22 s5,15,16 ,,"
  without = lines.words().map(line => line.split(',').map(cell => Text(cell)))
  var with_causes = copy without
  for at, cause in ["cause"] + causes[..] {
    with_causes[at].push(cause)
    if is_repeated { with_causes[at].insert(0, cause) }
  }

  with_tool(() => {
    plain = report_and_extension("plain", without)
    expect plain.0.exit_code == 3
    expect report_and_extension("audit", with_causes) == plain
  })
}

test "causes and errors refuse an audit that report would" with scenarios {
  command = each("causes audit", "errors run.csv audit")
  with_tool(() => {
    _ = run_command(draw_command)
    (path, text) = each(
      ("plan.json", "[]"),
      ("sheet-1.csv", "invoice,billed,correct,cause\nbig,5001,1,tax\n"),
      ("sheet-2.csv", "invoice,billed,correct,cause\nm1,310,1,tax\n"),
    )
    write_file("audit/{path}", text)
    reported = run_command("report audit")
    expect reported.exit_code == 2 and run_command(command) == reported
  })
}

test "a sheet with two cause columns has no one cause to show" with scenarios {
  with_audit(customers, () => {
    write_file(
      "audit/sheet-1.csv",
      "invoice,billed,correct,cause,Cause\nB011,25.07,20.07,tax,roaming\n",
    )
    expect run_command(each("causes audit", "errors run.csv audit"))
      == refused("audit/sheet-1.csv: two columns have the same name, on line 1")
  })
}

test "causes and errors exit with 4 while an invoice is unchecked, even if the run is rejected"
    with scenarios {
  with_audit(customers, () => {
    write_file(
      "audit/sheet-1.csv",
      "invoice,billed,correct,cause\nB081,5000,0,tax\nB011,25.07,,tax=\n",
    )
    expect run_command("report audit").exit_code == 1
    expect run_command(each("causes audit", "errors run.csv audit")).exit_code == 4
  })
}

test "a lost credit hides no overcharge, and a lost zero bill adds a cent" with scenarios {
  with_audit(audit_of("A,50\nB,-30\nC,0\n", "--size 3 --tolerance 1000"), () => {
    write_file("audit/sheet-1.csv", "invoice,billed,correct\nA,50,lost\nB,-30,lost\nC,0,lost\n")
    (code, text) = report()
    expect code == 0 and text.starts_with("Lost: 3 invoices, counted as overcharged by 50.01\n")
    expect run_command("causes audit") == CommandResult {
      stdout: """
        Sample:     3 of 3 invoices, from seed 1, in 1 round

        Overcharges: 2 found, for 50.01
          Cause   Found  Amount
          (lost)      2   50.01
          all         2   50.01

        Undercharges: 1 found, for 30.00
          Cause   Found  Amount
          (lost)      1   30.00
          all         1   30.00

        """,
    }

    expect run_command("errors run.csv audit") == CommandResult {
      stdout: "\u{feff}invoice,billed,correct,overcharged,undercharged,cause\n",
      stderr: "billing-audit: 3 invoices lost, and not listed\n",
    }
  })
}

test "a lost zero bill counts as overcharged by 0.01, and isn't waited for" with scenarios {
  with_audit(tenth_zero, () => {
    fill_in("audit/sheet-1.csv", [("Z00087", "lost")])
    expect run_command("report audit") == CommandResult {
      stdout: """
        Sample:     100 of 1,000 invoices, from seed 1, in 1 round
        Very large: 450.00 or more
        Allowance:  50.00 of error on any invoice, however small
        Tolerance:  3,000.00 of overcharges, at 95% confidence

        Band  From     To  Invoices      Total  Drawn
        1     0.00  50.00     1,000  45,000.00    100
        all                   1,000  45,000.00    100

        Lost: 1 invoice, counted as overcharged by 0.01

        Overcharges: 1 found, for 0.01
          Whole run     Estimate  Lower     Upper
          Difference        0.10   0.01      0.29
          Ratio             0.10   0.01      0.29
          Conservative             0.01  1,844.63
          Error rate       1.00%  0.10%     5.60%

        Undercharges: none found, which doesn't show that there are none
          They could affect up to 3.70% of invoices, and come to as much as 1,844.44.

        Overcharges less undercharges
          Whole run   Estimate  Lower  Upper
          Difference      0.10  -0.09   0.29
          Ratio           0.10  -0.09   0.29

        {footnote()}

        Verdict: ACCEPT
        A lost invoice may have been overcharged by its own size, or by the allowance if that's more.
        Overcharges are at most 2,785.83, which is within the tolerance of 3,000.00.

        """,
    }

    expect run_command("causes audit") == CommandResult {
      stdout: """
        Sample:     100 of 1,000 invoices, from seed 1, in 1 round

        Overcharges: 1 found, for 0.01
          Cause   Found  Amount  Invoices  Estimate  Lower     Upper
          (lost)      1    0.01        10      0.10   0.01  1,844.63
          all         1    0.01        10      0.10   0.01  1,844.63

        Undercharges: none found, which doesn't show that there are none
          They could affect up to 3.70% of invoices, and come to as much as 1,844.44.

        """,
    }

    expect run_command("errors run.csv audit") == CommandResult {
      stdout: "\u{feff}invoice,billed,correct,overcharged,undercharged,cause\n",
      stderr: "billing-audit: 1 invoice lost, and not listed\n",
    }
  })
}
