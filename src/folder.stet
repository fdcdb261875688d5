// An audit's folder, which holds plan.json and a worksheet for each round.
import io
import ./billing { Invoice, Run }
import ./evaluation { Corrections }
import ./plan { Plan, Positive }
import ./problem { Problem, problem }
import ./sheet { CauseCells }

pub data Folder { path: Path, name: Text }

pub fn Folder.sheet_name(self, round: Int) -> Text { "{@name}/sheet-{round}.csv" }

fn Folder.sheet_path(self, round: Int) -> Path { "{@path}/sheet-{round}.csv" }

fn round_of_sheet(file_name: Str) -> Int? {
  round = try file_name.trim_prefix("sheet-").trim_suffix(".csv").to_int()
  if file_name == "sheet-{round}.csv" { round } else { none }
}

expect round_of_sheet("sheet-12.csv") == 12
expect round_of_sheet(each("sheet-02.csv", "sheet-2 (copy).csv", "sheet-2.xlsx", "2.csv")) is none

fn Folder.plan_path(self) -> Path { "{@path}/plan.json" }

pub fn Folder.start(self, plan: Plan) {
  io.make_folders(@path)
  _lock = io.lock("{@path}/")
  if io.exists(@plan_path()) { fail problem("{@name} already holds an audit") }
  @save_round(plan, plan.drawn)
}

pub fn Folder.extend(self, run: Run, size: Positive) -> Plan {
  _lock = io.lock("{@path}/")
  before = @read_plan()
  after = before.extended(run, size)
  @save_round(after, after.drawn[before.drawn.size..])
  after
}

pub fn Folder.read_plan(self) -> Plan {
  text = io.read_text(@plan_path())
  Plan.from_json(text) catch e { fail problem("{@name}/plan.json is damaged: {e.message}") }
}

pub fn Folder.read_corrections(self, plan: Plan) -> Corrections {
  var returns = sheet.Returns(plan.drawn)
  @each_sheet(plan, (_, text) => returns.add_sheet(text))
  returns.corrections
}

pub fn Folder.read_corrections_and_causes(self, plan: Plan) -> (Corrections, CauseCells) {
  var returns = sheet.Returns(plan.drawn), causes: CauseCells = Map()
  @each_sheet(plan, (name, text) => {
    returns.add_sheet(text)
    sheet.add_causes(edit causes, name, text)
  })

  (returns.corrections, causes)
}

// Calls `handle` with the name and the text of each sheet that the plan counts.
fn Folder.each_sheet(self, plan: Plan, handle: fn(Str, Str) fails Problem) {
  @check_uncounted_sheets(plan)
  for round in 1..=plan.rounds {
    name = @sheet_name(round)
    text = io.read_text(@sheet_path(round))
    handle(name, text) catch e { fail problem("{name}: {e.message}") }
  }
}

// An interrupted extension, or a plan that was put back from a backup, leaves sheets that the plan
// doesn't count. A report may pass over them, but not over what someone has found and entered.
fn Folder.check_uncounted_sheets(self, plan: Plan) {
  for round in io.list_names(@path).filter_map(name => round_of_sheet(name)) {
    if round <= plan.rounds { continue }
    text = io.read_text(@sheet_path(round))
    is_blank = sheet.is_blank(text) catch e { fail problem("{@sheet_name(round)}: {e.message}") }
    if not is_blank {
      fail problem(
        "{@sheet_name(round)}: it has amounts, but plan.json doesn't count it. "
          + "Move it aside, repeat the extend that wrote it, and put it back"
      )
    }
  }
}

// A round exists once the plan counts it, so the plan is saved last. A sheet is never replaced,
// since it may hold someone's work, but one that an interrupted run left is reused.
fn Folder.save_round(self, plan: Plan, new_invoices: [Invoice]) {
  // The plan is only saved once this round's sheet is there, and lists just the new invoices.
  claim before io.save(saved_path, saved, _) {
    saved_path == @plan_path()
      and saved == plan.to_json().bytes
      and (@has_sheet(plan.rounds, sheet.blank_sheet(new_invoices).bytes)
        or @has_sheet(plan.rounds, sheet.blank_sheet(new_invoices, has_cause: false).bytes))
  }

  claim before io.save_new(path, _, _) { path == @sheet_path(plan.rounds) }
  claim if succeeds { io.save returned _ }
  claim never uses files except [files.read, io.save_new, io.sync_parent, io.save]

  path = @sheet_path(plan.rounds)
  text = sheet.blank_sheet(new_invoices)
  io.save_new(path, text) catch io.Error { reason: :exists, .. } {
    found = io.read(path)
    if found != text.bytes and found != sheet.blank_sheet(new_invoices, has_cause: false).bytes {
      fail problem("{@sheet_name(plan.rounds)} is in the way")
    }

    io.sync_parent(path)
  }

  io.save(@plan_path(), plan.to_json())
}

// The round's sheet has been saved with these contents, or was found to have them already.
spec fn Folder.has_sheet(self, round: Int, contents: [u8]) -> Bool {
  (any io.save_new(path, saved, _) returned _ { path == @sheet_path(round) and saved == contents })
    or any io.read(path, _) returned found { path == @sheet_path(round) and found == contents }
}
