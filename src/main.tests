// These tests run the real main on a simulated machine.
import server/scenarios { CommandResult, run_command }

fn with_tool(scene: fn()) {
  files = [("run.csv", "invoice,amount\nA,1\nB,2\n"), ("bad.csv", "invoice,amount\nA,1\nA,2\n")]
  scenarios.run(main, autostart: false, files: files.map(x => (x.0, x.1.bytes)), scene)
}

fn refused(message: Str) -> CommandResult {
  CommandResult { exit_code: 2, stderr: "billing-audit: {message}\n" }
}

test "reads a run, or says what's wrong with it" with scenarios {
  with_tool(() => {
    expect run_command("run.csv") == CommandResult { stdout: "2 invoices, 3.00\n" }
    expect run_command("bad.csv") == refused("bad.csv: invoice A is listed twice")
    expect run_command("x") == refused("x: no such file or folder")
  })
}
