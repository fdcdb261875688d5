// These tests run the real main on a simulated machine.
import server/scenarios { CommandResult, read_file, run_command, write_file }

// Thirty bills of 10.00 to 39.00, nine of 300.00 to 380.00 and one of 5,000.00.
fn run_text() -> Text {
  var text = "invoice,amount\nbig,5000\n"
  for at in 0..30 { text.add("s{at},{10 + at}\n") }
  for at in 0..9 { text.add("m{at},{300 + 10 * at}\n") }
  text
}

fn with_tool(scene: fn()) {
  scenarios.run(main, autostart: false, files: [("run.csv", run_text().bytes)], scene)
}

const draw_command = "draw run.csv audit --size 8 --seed 1 --tolerance 1000 --bands 2"

fn refused(message: Str) -> CommandResult {
  CommandResult { exit_code: 2, stderr: "billing-audit: {message}\n" }
}

test "draw prints the bands and writes a sheet" with scenarios {
  with_tool(() => {
    expect run_command(draw_command) == CommandResult {
      stdout: """
        Sample:     8 of 40 invoices, from seed 1, in 1 round
        Very large: 1,099.38 or more
        Tolerance:  1,000.00 of overcharges, at 95% confidence

        Band            From        To  Invoices     Total  Drawn
        1              10.00     39.00        30    735.00      2
        2             300.00    380.00         9  3,060.00      5
        very large  5,000.00  5,000.00         1  5,000.00      1
        all                                   40  8,795.00      8

        Enter each invoice's correct amount in audit/sheet-1.csv, even if it was billed correctly.

        """,
    }

    expect read_file("audit/sheet-1.csv") == """
      \u{feff}invoice,billed,correct
      big,5000.00,
      m0,300.00,
      m3,330.00,
      m4,340.00,
      m6,360.00,
      m8,380.00,
      s12,22.00,
      s5,15.00,

      """
  })
}

test "draw never replaces an audit or a sheet" with scenarios {
  with_tool(() => {
    write_file("audit/sheet-1.csv", "someone's work")
    expect run_command(draw_command) == refused("audit/sheet-1.csv is in the way")
    expect read_file("audit/sheet-1.csv") == "someone's work"

    elsewhere = draw_command.replace("audit", "other")
    expect run_command(elsewhere).exit_code == 0
    expect run_command(elsewhere) == refused("other already holds an audit")
  })
}

test "draw says what's wrong with its input" with scenarios {
  with_tool(() => {
    write_file("bad.csv", "invoice,amount\nA,1\nA,2\n")
    expect run_command(draw_command.replace("run", "bad"))
      == refused("bad.csv: invoice A is listed twice")
    expect run_command(draw_command.replace("run", "x")) == refused("x.csv: no such file or folder")
    expect run_command("{draw_command} --confidence 100").stderr.contains("below 100")
    expect read_file("audit/plan.json") is none
  })
}
