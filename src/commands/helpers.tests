// What the commands' tests use to start an audit, fill in its sheets and read what comes back.
import csv
import server/scenarios { CommandResult, read_file, run_command, write_file }
import ../main { with_tool }

// The text of a run, and the options to draw its first round with.
pub data Audit { run: Text, options: Text }

pub fn Audit.draw(self) -> CommandResult {
  write_file("run.csv", @run)
  run_command("draw run.csv audit {@options}")
}

// Runs a scene that starts with this audit drawn, and its sheet blank.
pub fn with_audit(audit: Audit, scene: fn()) {
  with_tool(() => {
    expect audit.draw().exit_code == 0
    scene()
  })
}

// Fills in a sheet, with the billed amount for each invoice that isn't among the `changes`. It
// leaves out the `cause` column, as the earliest sheets did.
pub fn fill_in(path: Str, changes: [(Str, Str)] = []) {
  blank = read_file(path) else panic("the sheet was written")
  var filled = "invoice,billed,correct\n"
  for cells in csv.rows(blank, ',')[1..] {
    correct = changes.first_where(change => change.0 == cells[0])?.1 else cells[1]
    filled.add("{cells[0]},{cells[1]},{correct}\n")
  }

  write_file(path, filled)
}

pub fn ids_on_sheet(round: Int) -> Text {
  text = read_file("audit/sheet-{round}.csv") else panic("the sheet was written")
  csv.rows(text, ',')[1..].map(cells => cells[0]).join(" ")
}

// The ids and amounts on these rounds' sheets, as someone who opens them would find them.
pub fn listed_on_sheets(rounds: Int) -> List<(Text, Text)> {
  var listed = List<(Text, Text)>()
  for round in 1..=rounds {
    text = read_file("audit/sheet-{round}.csv") else panic("each round has a sheet")
    for cells in csv.rows(text, ',')[1..] {
      expect cells[2..] == ["", ""]
      listed.push((csv.unescape_formula(cells[0]), cells[1]))
    }
  }

  listed.sorted()
}

// The plan as it was saved before plans had checksums.
pub fn without_checksum(saved: Str) -> Text {
  saved.lines().filter(line => not line.contains(`"checksum"`)).join("\n")
}

pub fn refused(message: Str) -> CommandResult {
  CommandResult { exit_code: 2, stderr: "billing-audit: {message}\n" }
}

// Returns the report's exit code, and what follows its table of bands.
pub fn report() -> (Int, Text) {
  result = run_command("report audit")
  (Int(result.exit_code), result.stdout.split_text("\n\n").list()[2..].join("\n\n"))
}

// What the report says under its estimates.
pub fn footnote(confidence: Str = "95") -> Text {
  """
    Bounds are two-sided, at {confidence}% confidence. The difference and ratio bounds are too narrow
    when errors are few, so the verdict uses the conservative ones. Those assume that no unseen
    error is larger than the allowance, or its band's largest invoice or error if that's more.
    """
}
