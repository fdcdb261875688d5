// Tests of `draw`.
import server/scenarios { CommandResult, check_all_or_nothing, read_file, run_command, write_file }
import ../main { with_tool }
import ./audits {
  accounts, accounts_plan, customers, customers_plan, draw_command, draw_without_allowance,
}
import ./helpers { refused }

test "draw prints the bands and writes a sheet" with scenarios {
  with_tool(() => {
    expect run_command(draw_without_allowance) == CommandResult {
      stdout: """
        Sample:     8 of 40 invoices, from seed 1, in 1 round
        Very large: 1,099.38 or more
        Allowance:  0.00 of error on any invoice, however small
        Tolerance:  1,000.00 of overcharges, at 95% confidence

        Band            From        To  Invoices     Total  Drawn
        1              10.00     39.00        30    735.00      2
        2             300.00    380.00         9  3,060.00      5
        very large  5,000.00  5,000.00         1  5,000.00      1
        all                                   40  8,795.00      8

        Enter each invoice's correct amount in audit/sheet-1.csv, even if it was billed correctly.
        Note: even with no errors, this sample is too small for the run to be accepted. With these bands, it needed about 20.

        """,
    }

    expect read_file("audit/sheet-1.csv") == """
      \u{feff}invoice,billed,correct,cause
      big,5000.00,,
      m0,300.00,,
      m3,330.00,,
      m4,340.00,,
      m6,360.00,,
      m8,380.00,,
      s12,22.00,,
      s5,15.00,,

      """
  })
}

test "draw uses each of its options" with scenarios {
  with_tool(() => {
    expect run_command(draw_command.replace("1000", "-0.01"))
      == refused("--tolerance: can't be negative (see --help)")
    expect run_command("{draw_command} --very-large 0")
      == refused("--very-large: must be above 0 (see --help)")
    expect run_command("{draw_command} --allowance -0.01")
      == refused("--allowance: can't be negative (see --help)")

    options = "--size 7 --seed -3 --tolerance 0 --confidence 99.5 --very-large 370.5 --bands 1"
    expect run_command("draw run.csv audit {options} --allowance 1200.5").stdout.starts_with("""
      Sample:     7 of 40 invoices, from seed -3, in 1 round
      Very large: 370.50 or more
      Allowance:  1,200.50 of error on any invoice, however small
      Tolerance:  0.00 of overcharges, at 99.5% confidence

      Band          From        To  Invoices     Total  Drawn
      1            10.00    370.00        38  3,415.00      5
      very large  380.00  5,000.00         2  5,380.00      2
      """)
  })
}

test "draw notes a sample that's too small for the run to be accepted" with scenarios {
  with_tool(() => {
    expect customers.draw() == CommandResult {
      stdout: """
        {customers_plan}
        Enter each invoice's correct amount in audit/sheet-1.csv, even if it was billed correctly.
        Note: even with no errors, this sample is too small for the run to be accepted. With these bands, it needed about 81.

        """,
    }
  })
}

test "draw has no note if a clean sample would get the run accepted" with scenarios {
  with_tool(() => {
    expect accounts.draw() == CommandResult {
      stdout: """
        {accounts_plan}
        Enter each invoice's correct amount in audit/sheet-1.csv, even if it was billed correctly.

        """,
    }
  })
}

test "draw says what's wrong with its input" with scenarios {
  with_tool(() => {
    write_file("bad.csv", "invoice,amount\nA,1\nA,2\n")
    expect run_command(draw_command.replace("run", "bad"))
      == refused("bad.csv: invoice A is listed twice")
    expect run_command(draw_command.replace("run", "x")) == refused("x.csv: no such file or folder")
    expect run_command("{draw_command} --confidence 100").stderr.contains("below 100")
    expect read_file("audit/plan.json") is none
  })
}

test "draw never replaces an audit or a sheet" with scenarios {
  with_tool(() => {
    write_file("audit/sheet-1.csv", "someone's work")
    expect run_command(draw_command) == refused("audit/sheet-1.csv is in the way")
    expect read_file("audit/sheet-1.csv") == "someone's work"

    elsewhere = draw_command.replace("audit", "other")
    expect run_command(elsewhere).exit_code == 0
    expect run_command(elsewhere) == refused("other already holds an audit")
  })
}

test "a blank sheet that was left before sheets had causes is still reused" with scenarios {
  with_tool(() => {
    earlier = """
      \u{feff}invoice,billed,correct
      big,5000.00,
      m0,300.00,
      m3,330.00,
      m4,340.00,
      m6,360.00,
      m8,380.00,
      s12,22.00,
      s5,15.00,

      """
    write_file("audit/sheet-1.csv", earlier)
    expect run_command(draw_without_allowance.replace("--seed 1", "--seed 2"))
      == refused("audit/sheet-1.csv is in the way")
    expect run_command(draw_without_allowance).exit_code == 0
    expect read_file("audit/sheet-1.csv") == earlier
  })
}

test "an interrupted draw leaves a whole audit or none" with scenarios {
  with_tool(() => check_all_or_nothing(draw_command, reads: ["report audit"]))
}
