// Tests of `causes`.
import server/scenarios { CommandResult, run_command, write_file }
import ./audits {
  accounts, audit_of, customers, customers_plan, named_causes, one_lost, one_unchecked,
}
import ./helpers { footnote, refused, with_audit }

test "causes projects each cause over the whole run" with scenarios {
  with_audit(customers, () => {
    write_file("audit/sheet-1.csv", named_causes)
    expect run_command("causes audit") == CommandResult {
      stdout: """
        Sample:     10 of 81 invoices, from seed 3, in 1 round

        Overcharges: 5 found, for 80.52
          Cause         Found  Amount  Invoices  Estimate  Lower     Upper
          roaming           2   10.00        28    140.00  16.95  2,487.33
          discount          1   60.00         1     60.00  60.00  2,299.82
          tax               1   10.01         3     25.02  10.01  2,286.93
          (none given)      1    0.51         3      1.28   0.51  2,242.22
          all               5   80.52        34    226.30  86.97  2,587.81

        Undercharges: 1 found, for 2.00
          Cause           Found  Amount  Invoices  Estimate  Lower     Upper
          unbilled calls      1    2.00        14     28.00   2.00  2,292.54
          all                 1    2.00        14     28.00   2.00  2,292.54

        """,
    }
  })
}

test "causes stops at the amounts while an invoice is unchecked" with scenarios {
  with_audit(customers, () => {
    write_file("audit/sheet-1.csv", one_unchecked)
    expect run_command("causes audit") == CommandResult {
      exit_code: 4,
      stdout: """
        Sample:     10 of 81 invoices, from seed 3, in 1 round

        Unchecked: B037
        There are no estimates or upper bounds until every drawn invoice is checked.

        Overcharges so far: 4 found, for 80.00
          Cause     Found  Amount
          discount      1   60.00
          late fee      1   10.00
          roaming       2   10.00
          all           4   80.00

        Undercharges so far: none found

        """,
    }
  })
}

test "causes has nothing to estimate if the whole run was drawn" with scenarios {
  with_audit(audit_of("007,2000\nB,5\nC,5\n", "--size 3 --tolerance 0"), () => {
    write_file(
      "audit/sheet-1.csv",
      "invoice,billed,correct,cause\n'007,2000,500,tax=1;roaming=1499\nB,5,3,\nC,5,5,;\n",
    )
    expect run_command("causes audit") == CommandResult {
      stdout: """
        Sample:     3 of 3 invoices, from seed 1, in 1 round

        Overcharges: 2 found, for 1,502.00
          Cause         Found    Amount
          roaming           1  1,499.00
          (none given)      1      2.00
          tax               1      1.00
          all               2  1,502.00

        Undercharges: none found

        """,
    }
  })
}

const split_causes = """
  invoice,billed,correct,cause
  B011,25.07,17.57,roaming=7.00; Tax = 0.5
  B037,20.69,20.69,
  B047,24.39,19.39,roaming
  B055,25.35,25.35,
  B064,27.68,27.68,
  B073,160.00,160.00,
  B074,165.00,146.00,tax=1.50;late fee=17.50
  B078,185.00,185.00,
  B080,195.00,195.00,
  B081,5000.00,4940.00,discount=60

  """

test "causes gives each part of a split to its own cause" with scenarios {
  with_audit(customers, () => {
    write_file("audit/sheet-1.csv", split_causes)
    expect run_command("causes audit") == CommandResult {
      stdout: """
        Sample:     10 of 81 invoices, from seed 3, in 1 round

        Overcharges: 4 found, for 91.50
          Cause     Found  Amount  Invoices  Estimate  Lower     Upper
          roaming       2   12.00        28    168.00  17.66  2,540.04
          discount      1   60.00         1     60.00  60.00  2,299.82
          late fee      1   17.50         3     43.75  17.50  2,322.19
          tax           2    2.00        17     10.75   2.00  2,259.20
          all           4   91.50        32    282.50  95.72  2,686.49

        Undercharges: none found, which doesn't show that there are none
          They could affect up to 64.20% of invoices, and come to as much as 2,239.82.

        """,
    }
  })
}

test "a bad split is refused by causes, and not by report" with scenarios {
  with_audit(customers, () => {
    write_file("audit/sheet-1.csv", split_causes.replace("Tax = 0.5", "tax=0.40"))
    expect run_command("causes audit") == refused(
      "audit/sheet-1.csv: line 2: invoice B011: the parts add up to 7.40, but the error is 7.50"
    )
    expect run_command("report audit") == CommandResult {
      exit_code: 3,
      stdout: """
        {customers_plan}
        Overcharges: 4 found, for 91.50
          Whole run     Estimate  Lower     Upper
          Difference      282.50  91.50    549.28
          Ratio           281.38  91.50    549.39
          Conservative            95.72  2,686.49
          Error rate      38.89%  6.17%    92.60%

        Undercharges: none found, which doesn't show that there are none
          They could affect up to 64.20% of invoices, and come to as much as 2,239.82.

        Overcharges less undercharges
          Whole run   Estimate  Lower   Upper
          Difference    282.50  15.72  549.28
          Ratio         281.38  13.36  549.39

        {footnote()}

        Verdict: SAMPLE MORE
        Overcharges are between 95.72 and 2,686.49, so they could be on either side of the tolerance of 100.00.
        If the errors go on at this rate, extending the sample to 30 should decide it.

        """,
    }
  })
}

test "causes puts a lost invoice under (lost), and ignores its bad split" with scenarios {
  with_audit(accounts, () => {
    write_file("audit/sheet-1.csv", one_lost)
    expect run_command("causes audit") == CommandResult {
      stdout: """
        Sample:     21 of 37 invoices, from seed 4, in 1 round

        Overcharges: 2 found, for 100.00
          Cause     Found  Amount  Invoices  Estimate   Lower   Upper
          (lost)        1   95.00         1    114.00   95.00  690.51
          late fee      1    5.00         2     12.00    5.00  498.46
          all           2  100.00         4    126.00  100.00  710.34

        Undercharges: 1 found, for 2.00
          Cause           Found  Amount  Invoices  Estimate  Lower   Upper
          unbilled calls      1    2.00         1      2.40   2.00  480.39
          all                 1    2.00         1      2.40   2.00  480.39

        """,
    }
  })
}
