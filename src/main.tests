// These tests, and those in commands/, run the real main on a simulated machine. The ones here are
// of rules that several commands share.
import csv
import server/scenarios { CommandResult, check_concurrent, read_file, run_command, write_file }
import ./commands/audits { customers, draw_command, draw_without_allowance, run_text }
import ./commands/helpers { fill_in, refused, with_audit }

// Runs a scene on a machine that has `run_text` in run.csv. Only this file can name main.
pub fn with_tool(scene: fn()) {
  scenarios.run(main, autostart: false, files: [("run.csv", run_text().bytes)], scene)
}

test "five thousand with a point for a separator isn't taken as five" with scenarios {
  with_tool(() => {
    misfit = "has to be an amount such as 1234.50 (see --help)"
    expect run_command(draw_command.replace("1000", "5.000")) == refused("--tolerance {misfit}")
    expect run_command("{draw_command} --very-large 5.000") == refused("--very-large {misfit}")
    expect run_command("{draw_command} --allowance 5.000") == refused("--allowance {misfit}")

    _ = run_command(draw_command)
    fill_in("audit/sheet-1.csv", [("big", "5.000")])
    expect run_command("report audit")
      == refused(`audit/sheet-1.csv: line 2: "5.000" isn't an amount such as 1234.50`)
  })
}

test "causes and errors refuse an audit that report would" with scenarios {
  command = each("causes audit", "errors run.csv audit")
  with_tool(() => {
    _ = run_command(draw_command)
    (path, text) = each(
      ("plan.json", "[]"),
      ("sheet-1.csv", "invoice,billed,correct,cause\nbig,5001,1,tax\n"),
      ("sheet-2.csv", "invoice,billed,correct,cause\nm1,310,1,tax\n"),
    )
    write_file("audit/{path}", text)
    reported = run_command("report audit")
    expect reported.exit_code == 2 and run_command(command) == reported
  })
}

test "a sheet with two cause columns has no one cause to show" with scenarios {
  with_audit(customers, () => {
    write_file(
      "audit/sheet-1.csv",
      "invoice,billed,correct,cause,Cause\nB011,25.07,20.07,tax,roaming\n",
    )
    expect run_command(each("causes audit", "errors run.csv audit"))
      == refused("audit/sheet-1.csv: two columns have the same name, on line 1")
  })
}

test "causes and errors exit with 4 while an invoice is unchecked, even if the run is rejected"
    with scenarios {
  with_audit(customers, () => {
    write_file(
      "audit/sheet-1.csv",
      "invoice,billed,correct,cause\nB081,5000,0,tax\nB011,25.07,,tax=\n",
    )
    expect run_command("report audit").exit_code == 1
    expect run_command(each("causes audit", "errors run.csv audit")).exit_code == 4
  })
}

// What the report says, and what an extension then prints and saves.
fn report_and_extension(audit: Str, sheet_rows: [List<Text>]) -> (CommandResult, List<Text?>) {
  _ = run_command(draw_without_allowance.replace("audit", audit))
  var writer = csv.Writer.for_programs(',')
  for cells in sheet_rows { writer.write_row(cells) }
  write_file("{audit}/sheet-1.csv", writer.take_text())
  reported = run_command("report {audit}")
  expect run_command("extend run.csv {audit} --size 15").exit_code == 0
  (reported, [read_file("{audit}/plan.json"), read_file("{audit}/sheet-2.csv")])
}

test "nothing in the cause column changes a report or the next round" (
  causes: [Text; 9],
  is_repeated: Bool,
) with scenarios {
  set_time_limit(120s)
  lines = "invoice,billed,correct big,5000,4900 m0,300,300 m3,330,300 m4,340,340 m6,360,360 "
    + "m8,380,380 s12,22,22 s5,15,16 ,,"
  without = lines.words().map(line => line.split(',').map(cell => Text(cell)))
  var with_causes = copy without
  for at, cause in ["cause"] + causes[..] {
    with_causes[at].push(cause)
    if is_repeated { with_causes[at].insert(0, cause) }
  }

  with_tool(() => {
    plain = report_and_extension("plain", without)
    expect plain.0.exit_code == 3
    expect report_and_extension("audit", with_causes) == plain
  })
}

table Concurrent    | arguments: Str {
  report            | "report audit"
  extend            | "extend run.csv audit --size 12"
  extend_further    | "extend run.csv audit --size 20"
  start             | "draw run.csv new --size 8 --seed 1 --tolerance 1"
  start_differently | "draw run.csv new --size 9 --seed 2 --tolerance 1"
}

test "two commands at once act as if one ran after the other" (
  first: Concurrent,
  second: Concurrent,
) with scenarios {
  with_tool(() => {
    _ = run_command(draw_command)
    check_concurrent(first.arguments, second.arguments)
  })
}
