// Tests of `report`, with no invoice lost.
import server/scenarios { CommandResult, read_file, remove_file, run_command, write_file }
import ../main { with_tool }
import ./audits { audit_of, draw_command, draw_without_allowance, numbered }
import ./helpers { fill_in, footnote, ids_on_sheet, refused, report, with_audit }

test "report keeps overcharges and undercharges apart" with scenarios {
  with_tool(() => {
    _ = run_command(draw_without_allowance)
    fill_in("audit/sheet-1.csv", [("big", "4900"), ("m3", "300"), ("s5", "16")])
    expect report()
      == (
        3,
        """
          Overcharges: 2 found, for 130.00
            Whole run     Estimate   Lower     Upper
            Difference      154.00  130.00    246.54
            Ratio           156.41  130.00    249.77
            Conservative            130.00  2,724.87
            Error rate       7.00%   5.00%    85.00%

          Undercharges: 1 found, for 1.00
            Whole run     Estimate  Lower     Upper
            Difference       15.00   1.00     52.25
            Ratio            15.67   1.00     54.01
            Conservative             1.00  2,551.44
            Error rate      37.50%  2.50%    82.50%

          Overcharges less undercharges
            Whole run   Estimate  Lower   Upper
            Difference    139.00  39.24  238.76
            Ratio         140.74  41.50  239.97

          {footnote()}

          Verdict: SAMPLE MORE
          Overcharges are between 130.00 and 2,724.87, so they could be on either side of the tolerance of 1,000.00.
          If the errors go on at this rate, extending the sample to 30 should decide it.

          """,
      )
  })
}

test "a clean sample doesn't claim that there are no errors" with scenarios {
  with_tool(() => {
    _ = run_command(draw_without_allowance.replace("1000", "3000"))
    fill_in("audit/sheet-1.csv")
    (code, text) = report()
    expect code == 0
    expect text.starts_with("""
      Overcharges: none found, which doesn't show that there are none
        They could affect up to 80.00% of invoices, and come to as much as 2,523.20.
      """)
    expect text.ends_with(
      "ACCEPT\nOvercharges are at most 2,523.20, which is within the tolerance of 3,000.00.\n"
    )
  })
}

test "an unfinished sheet can reject a run, but can't accept it" with scenarios {
  with_tool(() => {
    _ = run_command(draw_without_allowance.replace("1000", "3000"))
    fill_in("audit/sheet-1.csv", [("m0", ""), ("s5", " "), ("m4", "339")])
    expect report()
      == (
        4,
        """
          Unchecked: m0, s5
          There are no estimates or upper bounds until every drawn invoice is checked.

          Overcharges so far: 1 found, for 1.00
          Undercharges so far: none found

          Verdict: FINISH CHECKING
          No correct amount has been entered for 2 invoices.

          """,
      )

    write_file("audit/sheet-1.csv", "invoice,billed,correct\nbig,5000,1999.99\n")
    (code, text) = report()
    expect code == 1
    expect text.ends_with(
      "REJECT\nOvercharges are at least 3,000.01, which is above the tolerance of 3,000.00.\n"
    )
  })
}

test "a run that's checked in full has no estimates" with scenarios {
  with_tool(() => {
    _ = run_command(draw_command.replace("--size 8", "--size 40"))
    fill_in("audit/sheet-1.csv", [("s5", "14")])
    expect report()
      == (
        0,
        """
          Every invoice in the run was checked, so there's nothing to estimate.

          Overcharges: 1 found, for 1.00
          Undercharges: none found

          Verdict: ACCEPT
          Overcharges are at most 1.00, which is within the tolerance of 1,000.00.

          """,
      )
  })
}

test "one error in 300 is a rate of 0.34%, and 21 are exactly 7.00%" with scenarios {
  with_audit(audit_of(numbered("I", 400, ["50"]), "--size 300 --tolerance 1000"), () => {
    listed = ids_on_sheet(1)
    ids = listed.words().list()
    fill_in("audit/sheet-1.csv", [(ids[0], "45")] + ids[1..22].map(id => (id, "51")))
    expect run_command("report audit") == CommandResult {
      stdout: """
        Sample:     300 of 400 invoices, from seed 1, in 1 round
        Very large: 66.67 or more
        Allowance:  50.00 of error on any invoice, however small
        Tolerance:  1,000.00 of overcharges, at 95% confidence

        Band   From     To  Invoices      Total  Drawn
        1     50.00  50.00       400  20,000.00    300
        all                      400  20,000.00    300

        Overcharges: 1 found, for 5.00
          Whole run     Estimate  Lower   Upper
          Difference        6.67   5.00   13.23
          Ratio             6.67   5.00   13.23
          Conservative             5.00  258.48
          Error rate       0.34%  0.25%   2.00%

        Undercharges: 21 found, for 21.00
          Whole run     Estimate  Lower   Upper
          Difference       28.00  22.19   33.81
          Ratio            28.00  22.19   33.81
          Conservative            21.00  283.81
          Error rate       7.00%  5.25%  10.75%

        Overcharges less undercharges
          Whole run   Estimate   Lower   Upper
          Difference    -21.33  -30.16  -12.50
          Ratio         -21.33  -30.16  -12.50

        {footnote()}

        Verdict: ACCEPT
        Overcharges are at most 258.48, which is within the tolerance of 1,000.00.

        """,
    }
  })
}

test "one error in 250 is a rate of exactly 0.40%" with scenarios {
  with_audit(audit_of(numbered("I", 400, ["50"]), "--size 250 --tolerance 1000"), () => {
    fill_in("audit/sheet-1.csv", [(ids_on_sheet(1).cut(' ').0, each("45", "55"))])
    expect report().1.contains("Error rate       0.40%")
  })
}

test "report names the file that's wrong" with scenarios {
  with_tool(() => {
    expect run_command("report audit") == refused("audit/plan.json: no such file or folder")
    _ = run_command(draw_command)
    write_file("audit/sheet-1.csv", "invoice,billed,correct\nm1,310,310\n")
    expect run_command("report audit/")
      == refused("audit/sheet-1.csv: line 2: invoice m1 isn't in the sample")
    write_file("audit/plan.json", "[]")
    expect run_command("report audit").stderr.contains("audit/plan.json is damaged")
  })
}

test "report doesn't accept a run because a band's count was damaged" with scenarios {
  with_tool(() => {
    _ = run_command(draw_command.replace("1000", "2000"))
    fill_in("audit/sheet-1.csv")
    expect report().0 == 3

    saved = read_file("audit/plan.json") else panic("the plan was written")
    write_file("audit/plan.json", saved.replace(`"count": 30`, `"count": 3`))
    expect run_command("report audit")
      == refused("audit/plan.json is damaged: it has changed since it was saved")
  })
}

test "a run isn't accepted over a filled sheet that an older plan doesn't count" with scenarios {
  with_tool(() => {
    _ = run_command(draw_command.replace("1000", "3000"))
    fill_in("audit/sheet-1.csv")
    first_plan = read_file("audit/plan.json") else panic("the plan was written")
    _ = run_command("extend run.csv audit --size 15")
    fill_in("audit/sheet-2.csv", [("m1", "-3000")])
    expect report().0 == 1

    write_file("audit/plan.json", first_plan)
    expect run_command("report audit") == refused(
      "audit/sheet-2.csv: it has amounts, but plan.json doesn't count it. "
        + "Move it aside, repeat the extend that wrote it, and put it back"
    )

    filled = read_file("audit/sheet-2.csv") else panic("the sheet was left alone")
    remove_file("audit/sheet-2.csv")
    _ = run_command("extend run.csv audit --size 15")
    write_file("audit/sheet-2.csv", filled)
    expect report().0 == 1
  })
}

type LaterSheet = missing | blank | overcharged

test "a report counts every overcharge on the folder's sheets, or is refused" with scenarios {
  set_time_limit(120s)
  later = [each(LaterSheet.all), each(LaterSheet.all)]
  with_tool(() => {
    var plans = List<Text>()
    for command in [
      draw_command,
      "extend run.csv audit --size 12",
      "extend run.csv audit --size 15",
    ] {
      _ = run_command(command)
      plans.push(read_file("audit/plan.json") else panic("the plan was written"))
    }

    for at, state in later {
      path = "audit/sheet-{at + 2}.csv"
      last_row = read_file(path)?.lines().last() else panic("the sheet has a row")
      if state is :missing { remove_file(path) }
      if state is :overcharged {
        write_file(path, "invoice,billed,correct\n{last_row.trim_suffix(",")}0\n")
      }
    }

    for extensions, saved in plans {
      write_file("audit/plan.json", saved)
      result = run_command("report audit")
      if later[..extensions].has(:missing) or later[extensions..].has(:overcharged) {
        expect result.exit_code == 2 and result.stdout == ""
      } else {
        count = later[..].count(state => state is :overcharged)
        found = if count == 0 { "none" } else { "{count}" }
        expect result.stdout.contains("Overcharges so far: {found} found")
      }
    }
  })
}
