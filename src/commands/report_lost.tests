// Tests of `report`, when an invoice's records are lost.
import server/scenarios { CommandResult, run_command, write_file }
import ./audits { accounts, accounts_plan, audit_of, numbered, one_lost, tenth_zero }
import ./helpers { fill_in, footnote, refused, report, with_audit }

test "report counts a lost invoice as wholly overcharged, and says so" with scenarios {
  with_audit(accounts, () => {
    write_file("audit/sheet-1.csv", one_lost)
    expect run_command("report audit") == CommandResult {
      stdout: """
        {accounts_plan}
        Lost: 1 invoice, counted as overcharged by 95.00

        Overcharges: 2 found, for 100.00
          Whole run     Estimate   Lower   Upper
          Difference      126.00  100.00  225.66
          Ratio           125.02  100.00  224.95
          Conservative            100.00  710.34
          Error rate       9.73%   5.40%  43.25%

        Undercharges: 1 found, for 2.00
          Whole run     Estimate  Lower   Upper
          Difference        2.40   2.00    4.46
          Ratio             2.38   2.00    4.46
          Conservative             2.00  480.39
          Error rate       3.25%  2.70%  32.44%

        Overcharges less undercharges
          Whole run   Estimate  Lower   Upper
          Difference    123.60  23.70  223.50
          Ratio         122.64  22.48  222.79

        {footnote()}

        Verdict: ACCEPT
        Overcharges are at most 710.34, which is within the tolerance of 1,000.00.

        """,
    }
  })
}

test "lost invoices can get a run rejected" with scenarios {
  with_audit(accounts, () => {
    write_file("audit/sheet-1.csv", one_lost.replace("2400.00,2400.00", "2400.00, LOST "))
    expect run_command("report audit") == CommandResult {
      exit_code: 1,
      stdout: """
        {accounts_plan}
        Lost: 2 invoices, counted as overcharged by 2,495.00

        Overcharges: 3 found, for 2,500.00
          Whole run     Estimate     Lower     Upper
          Difference    2,526.00  2,500.00  2,625.66
          Ratio         2,525.02  2,500.00  2,624.95
          Conservative            2,500.00  3,110.34
          Error rate      12.44%     8.10%    45.95%

        Undercharges: 1 found, for 2.00
          Whole run     Estimate  Lower   Upper
          Difference        2.40   2.00    4.46
          Ratio             2.38   2.00    4.46
          Conservative             2.00  480.39
          Error rate       3.25%  2.70%  32.44%

        Overcharges less undercharges
          Whole run   Estimate     Lower     Upper
          Difference  2,523.60  2,423.70  2,623.50
          Ratio       2,522.64  2,422.48  2,622.79

        {footnote()}

        Verdict: REJECT
        Overcharges are at least 2,500.00, which is above the tolerance of 1,000.00.

        """,
    }
  })
}

test "report waits for a blank invoice, and not for a lost one" with scenarios {
  filled = one_lost.replace("21.00,21.00", "21.00,").replace("lost,roaming=1.00; tax=", "Lost,")
  with_audit(accounts, () => {
    write_file("audit/sheet-1.csv", filled)
    expect run_command("report audit") == CommandResult {
      exit_code: 4,
      stdout: """
        {accounts_plan}
        Lost: 1 invoice, counted as overcharged by 95.00

        Unchecked: B02
        There are no estimates or upper bounds until every drawn invoice is checked.

        Overcharges so far: 2 found, for 100.00
        Undercharges so far: 1 found, for 2.00

        Verdict: FINISH CHECKING
        No correct amount has been entered for 1 invoice.

        """,
    }
  })
}

test "an invoice whose records turn up is like any other" with scenarios {
  with_audit(accounts, () => {
    write_file("audit/sheet-1.csv", one_lost.replace("lost,roaming=1.00; tax=", "92.00,roaming"))
    expect run_command("report audit") == CommandResult {
      stdout: """
        {accounts_plan}
        Overcharges: 2 found, for 8.00
          Whole run     Estimate  Lower   Upper
          Difference       15.60   8.00   35.10
          Ratio            15.48   8.00   35.10
          Conservative             8.00  504.41
          Error rate       9.73%  5.40%  43.25%

        Undercharges: 1 found, for 2.00
          Whole run     Estimate  Lower   Upper
          Difference        2.40   2.00    4.46
          Ratio             2.38   2.00    4.46
          Conservative             2.00  480.39
          Error rate       3.25%  2.70%  32.44%

        Overcharges less undercharges
          Whole run   Estimate  Lower  Upper
          Difference     13.20  -6.45  32.85
          Ratio          13.10  -6.64  32.83

        {footnote()}

        Verdict: ACCEPT
        Overcharges are at most 504.41, which is within the tolerance of 1,000.00.

        """,
    }
  })
}

test "report refuses a word that's nearly lost" with scenarios {
  with_audit(accounts, () => {
    write_file("audit/sheet-1.csv", one_lost.replace("lost,roaming=1.00; tax=", "lost?,"))
    expect run_command("report audit")
      == refused(`audit/sheet-1.csv: line 16: "lost?" isn't an amount such as 1234.50`)
  })
}

test "losing a large credit doesn't get a bad run accepted" with scenarios {
  run_rows = "C,-20000\n{numbered("I", 1000, ["50"])}"
  with_audit(audit_of(run_rows, "--size 100 --tolerance 5000"), () => {
    fill_in("audit/sheet-1.csv", [("C", "-30000")])
    expect report().0 == 1

    fill_in("audit/sheet-1.csv", [("C", "lost")])
    expect run_command("report audit") == CommandResult {
      exit_code: 3,
      stdout: """
        Sample:     100 of 1,001 invoices, from seed 1, in 1 round
        Very large: 700.00 or more
        Allowance:  50.00 of error on any invoice, however small
        Tolerance:  5,000.00 of overcharges, at 95% confidence

        Band             From         To  Invoices      Total  Drawn
        1               50.00      50.00     1,000  50,000.00     99
        very large  20,000.00  20,000.00         1  20,000.00      1
        all                                  1,001  70,000.00    100

        Lost: 1 invoice, counted as overcharged by 0.00

        Overcharges: none found, which doesn't show that there are none
          They could affect up to 3.80% of invoices, and come to as much as 1,863.08.

        Undercharges: 1 found, for 20,000.00
          Whole run      Estimate      Lower      Upper
          Difference    20,000.00        n/a        n/a
          Ratio         20,000.00        n/a        n/a
          Conservative             20,000.00  21,863.08
          Error rate        0.10%      0.09%      3.90%

        Overcharges less undercharges
          Whole run     Estimate  Lower  Upper
          Difference  -20,000.00    n/a    n/a
          Ratio       -20,000.00    n/a    n/a

        {footnote()}

        Verdict: SAMPLE MORE
        A lost invoice may have been overcharged by its own size, or by the allowance if that's more.
        Overcharges are between 0.00 and 21,863.08, so they could be on either side of the tolerance of 5,000.00.
        At this rate no sample would decide it, so look for the lost records first.

        """,
    }
  })
}

test "a whole run with a lost invoice isn't said to be checked, or free of overcharges"
    with scenarios {
  with_audit(audit_of("A,50\nB,50\nC,-10\n", "--size 3 --tolerance 100"), () => {
    fill_in("audit/sheet-1.csv", [("C", "lost")])
    expect run_command("report audit") == CommandResult {
      stdout: """
        Sample:     3 of 3 invoices, from seed 1, in 1 round
        Very large: 36.67 or more
        Allowance:  10.00 of error on any invoice, however small
        Tolerance:  100.00 of overcharges, at 95% confidence

        Band         From     To  Invoices   Total  Drawn
        1           10.00  10.00         1   10.00      1
        very large  50.00  50.00         2  100.00      2
        all                              3  110.00      3

        Lost: 1 invoice, counted as overcharged by 0.00

        Every invoice in the run was drawn, but 1 couldn't be checked.

        Overcharges: none found
        Undercharges: 1 found, for 10.00

        Verdict: ACCEPT
        A lost invoice may have been overcharged by its own size, or by the allowance if that's more.
        Overcharges are at most 10.00, which is within the tolerance of 100.00.

        """,
    }
  })
}

test "a whole run that a lost invoice holds back is between the bounds" with scenarios {
  with_audit(audit_of("A,50\nB,50\nC,-10\n", "--size 3 --tolerance 5"), () => {
    fill_in("audit/sheet-1.csv", [("C", "lost")])
    expect run_command("report audit") == CommandResult {
      exit_code: 4,
      stdout: """
        Sample:     3 of 3 invoices, from seed 1, in 1 round
        Very large: 36.67 or more
        Allowance:  10.00 of error on any invoice, however small
        Tolerance:  5.00 of overcharges, at 95% confidence

        Band         From     To  Invoices   Total  Drawn
        1           10.00  10.00         1   10.00      1
        very large  50.00  50.00         2  100.00      2
        all                              3  110.00      3

        Lost: 1 invoice, counted as overcharged by 0.00

        Every invoice in the run was drawn, but 1 couldn't be checked.

        Overcharges: none found
        Undercharges: 1 found, for 10.00

        Verdict: FINISH CHECKING
        A lost invoice may have been overcharged by its own size, or by the allowance if that's more.
        Overcharges are between 0.00 and 10.00, so they could be on either side of the tolerance of 5.00.

        """,
    }
  })
}

test "an acceptance that lost invoices hold back gets a size that would decide it" with scenarios {
  with_audit(tenth_zero, () => {
    fill_in("audit/sheet-1.csv", [("Z00076", "lost"), ("Z00087", "lost")])
    expect run_command("report audit") == CommandResult {
      exit_code: 3,
      stdout: """
        Sample:     100 of 1,000 invoices, from seed 1, in 1 round
        Very large: 450.00 or more
        Allowance:  50.00 of error on any invoice, however small
        Tolerance:  3,000.00 of overcharges, at 95% confidence

        Band  From     To  Invoices      Total  Drawn
        1     0.00  50.00     1,000  45,000.00    100
        all                   1,000  45,000.00    100

        Lost: 2 invoices, counted as overcharged by 0.02

        Overcharges: 2 found, for 0.02
          Whole run     Estimate  Lower     Upper
          Difference        0.20   0.02      0.46
          Ratio             0.20   0.02      0.48
          Conservative             0.02  1,844.80
          Error rate       2.00%  0.20%     7.30%

        Undercharges: none found, which doesn't show that there are none
          They could affect up to 3.70% of invoices, and come to as much as 1,844.44.

        Overcharges less undercharges
          Whole run   Estimate  Lower  Upper
          Difference      0.20  -0.06   0.46
          Ratio           0.20  -0.07   0.48

        {footnote()}

        Verdict: SAMPLE MORE
        A lost invoice may have been overcharged by its own size, or by the allowance if that's more.
        Overcharges are between 0.02 and 3,612.35, so they could be on either side of the tolerance of 3,000.00.
        If the errors go on at this rate, extending the sample to 250 should decide it.

        """,
    }
  })
}

test "no size is promised if not even the whole run would decide" with scenarios {
  run_rows = numbered("I", 20_000, ["1", "100"])
  with_audit(audit_of(run_rows, "--size 100 --tolerance 40000"), () => {
    lost = List.filled_by(1000, at => "I{(20 * at + 1).zero_pad(5)}")
    fill_in("audit/sheet-1.csv", lost.map(id => (id[..], "lost")))
    expect run_command("report audit") == CommandResult {
      exit_code: 3,
      stdout: """
        Sample:     100 of 20,000 invoices, from seed 1, in 1 round
        Very large: 10,100.00 or more
        Allowance:  50.50 of error on any invoice, however small
        Tolerance:  40,000.00 of overcharges, at 95% confidence

        Band    From      To  Invoices         Total  Drawn
        1       1.00    1.00    10,000     10,000.00     34
        2     100.00  100.00    10,000  1,000,000.00     66
        all                     20,000  1,010,000.00    100

        Lost: 4 invoices, counted as overcharged by 4.00

        Overcharges: 4 found, for 4.00
          Whole run     Estimate   Lower      Upper
          Difference    1,176.47   65.36   2,287.59
          Ratio         1,176.47   65.36   2,287.59
          Conservative            320.54  57,819.39
          Error rate       5.89%   1.60%     15.07%

        Undercharges: none found, which doesn't show that there are none
          They could affect up to 5.43% of invoices, and come to as much as 55,892.12.

        Overcharges less undercharges
          Whole run   Estimate  Lower     Upper
          Difference  1,176.47  65.36  2,287.59
          Ratio       1,176.47  65.36  2,287.59

        {footnote()}

        Verdict: SAMPLE MORE
        A lost invoice may have been overcharged by its own size, or by the allowance if that's more.
        Overcharges are between 320.54 and 153,219.12, so they could be on either side of the tolerance of 40,000.00.
        At this rate no sample would decide it, so look for the lost records first.

        """,
    }
  })
}
