import cli
import io
import system
import ./billing
import ./causes
import ./errors
import ./evaluation { evaluate, lost_among, unchecked_among }
import ./folder { Folder }
import ./money { AmountOption }
import ./plan { Confidence, Plan, Positive, Request, Terms }
import ./problem { Problem, problem }
import ./report
import ./verdict { Verdict }

// Audits a billing run for overcharges, by a sample that's checked by hand.
type Command =
  | draw(invoices: cli.File, audit: cli.File, DrawOptions)  // draw a sample into a new folder
  | report(audit: cli.File)  // estimate the errors from the checked sheets, and give a verdict
  // draw more invoices, onto a new sheet
  | extend(invoices: cli.File, audit: cli.File, ExtendOptions)
  | causes(audit: cli.File)                      // break the errors down by what caused them
  | errors(invoices: cli.File, audit: cli.File)  // list the invoices that were found wrong, as CSV

type UnsignedOption = AmountOption where it.amount >= 0, "can't be negative"
type ThresholdOption = AmountOption where it.amount > 0, "must be above 0"

data DrawOptions {
  size: Positive,                // how many invoices to draw
  seed: Int,                     // the same seed draws the same sample
  tolerance: UnsignedOption,     // the most overcharging that's acceptable across the run
  confidence: Confidence = 95,   // how sure a verdict has to be, from 50 to 99.99
  very_large: ThresholdOption?,  // draw each invoice of this amount or more (default: total / size)
  allowance: UnsignedOption?,    // the error to allow for on any invoice (default: the average)
  bands: Positive?,              // the most bands for the other invoices (default: up to 10)
}

data ExtendOptions {
  size: Positive,  // the new size of the whole sample
}

Command is cli.Cli
ExtendOptions is cli.Cli

DrawOptions is cli.Cli {
  tolerance as "--tolerance AMOUNT"
  confidence as "--confidence PERCENT"
  very_large as "--very-large AMOUNT"
  allowance as "--allowance AMOUNT"
}

// The first sheet is given the whole sample, and each later one is given just what its round added
// to the saved plan. So the sheets list the sample between them, and no invoice twice.
claim before Folder.save_round(_, saved, listed) {
  billing.has_no_repeats(saved.drawn)
    and if saved.rounds == 1 {
      listed == saved.drawn
    } else {
      last Folder.read_plan returned earlier
        and saved.rounds == earlier.rounds + 1
        and saved.drawn == earlier.drawn + listed
    }
}

// No file is written in any other way.
claim never uses files except [files.read, io.make_folders, io.lock, Folder.save_round]

// The other codes belong to the verdicts.
const exit_error: u8 = 2

fn read_run(file: cli.File) -> billing.Run { parse_run(file, io.read_text(file.path())) }

fn parse_run(file: cli.File, text: Str) -> billing.Run {
  billing.read_run(text) catch e { fail problem("{file.text()}: {e.message}") }
}

fn folder_at(file: cli.File) -> Folder {
  Folder { path: file.path(), name: file.text().trim_suffix("/") }
}

fn draw(invoices: cli.File, folder: Folder, options: DrawOptions) -> u8 {
  terms = Terms {
    seed: options.seed,
    tolerance: options.tolerance.amount,
    confidence: options.confidence,
  }

  request = Request {
    size: options.size,
    very_large: options.very_large?.amount,
    allowance: options.allowance?.amount,
    band_limit: options.bands,
  }

  drawn = plan.draw(read_run(invoices), terms, request)
  folder.start(drawn)
  print_round(folder, drawn)
  0
}

fn extend(invoices: cli.File, folder: Folder, size: Positive) -> u8 {
  print_round(folder, folder.extend(read_run(invoices), size))
  0
}

fn print_round(folder: Folder, audit: Plan) {
  io.write_stdout(report.describe_round(audit, folder.sheet_name(audit.rounds)))
}

fn print_report(folder: Folder) -> u8 {
  // A script can take 0 to mean that the run was accepted, with no drawn invoice unchecked.
  claim if succeeds and result == 0 {
    last Folder.read_plan returned saved
      and last Folder.read_corrections returned entered
      and saved.drawn.all(invoice => entered.has(invoice.id))
      and evaluate(saved, entered).verdict is :accept
  }

  audit = folder.read_plan()
  evaluation = evaluate(audit, folder.read_corrections(audit))
  io.write_stdout(report.describe_evaluation(audit, evaluation))
  evaluation.verdict.exit_code
}

fn print_causes(folder: Folder) -> u8 {
  claim never uses files except [files.read]
  claim before report.describe_causes(_, reported, overcharges, undercharges) {
    overcharges.causes.sum(cause => cause.cents) == reported.overcharges.cents
      and undercharges.causes.sum(cause => cause.cents) == reported.undercharges.cents
  }

  audit = folder.read_plan()
  (corrections, cause_cells) = folder.read_corrections_and_causes(audit)
  evaluation = evaluate(audit, corrections)
  over = causes.break_down(audit, evaluation, :overcharge, cause_cells)
  under = causes.break_down(audit, evaluation, :undercharge, cause_cells)
  io.write_stdout(report.describe_causes(audit, evaluation, over, under))
  if evaluation.coverage is :unfinished { Verdict.finish_checking.exit_code } else { 0 }
}

fn print_errors(invoices: cli.File, folder: Folder) -> u8 {
  claim never uses files except [files.read]
  claim before errors.to_csv(listed, _, _) {
    last Folder.read_plan returned saved
      and last Folder.read_corrections_and_causes returned entered
      and billing.has_no_repeats(saved.drawn)
      and listed == errors.found_wrong(saved.drawn, entered.0)
  }

  // A lost invoice is never on the list to refund.
  claim before errors.to_csv(listed, _, _) {
    last Folder.read_corrections_and_causes returned entered
      and listed.all(check => entered.0.get(check.invoice.id) != :lost)
  }

  text = io.read_text(invoices.path())
  audit = folder.read_plan()
  audit.check_run(parse_run(invoices, text))
  (corrections, cause_cells) = folder.read_corrections_and_causes(audit)
  wrong = errors.found_wrong(audit.drawn, corrections)
  details = billing.read_details(text, Set.of(wrong.map(check => check.invoice.id)))
  io.write_stdout(errors.to_csv(wrong, cause_cells, details))

  lost = lost_among(audit.drawn, corrections).size
  if lost > 0 {
    io.print_error("billing-audit: {lost.with_noun("invoice")} lost, and not listed")
  }

  unchecked = unchecked_among(audit.drawn, corrections).size
  if unchecked == 0 { return 0 }
  io.print_error("billing-audit: {unchecked.with_noun("invoice")} unchecked, so more may be wrong")
  Verdict.finish_checking.exit_code
}

fn perform(command: Command) -> u8 {
  match command {
    :draw(invoices, audit, options) => draw(invoices, folder_at(audit), options)
    :report(audit) => print_report(folder_at(audit))
    :extend(invoices, audit, options) => extend(invoices, folder_at(audit), options.size)
    :causes(audit) => print_causes(folder_at(audit))
    :errors(invoices, audit) => print_errors(invoices, folder_at(audit))
  }
}

fn main() -> u8 {
  command = cli.read<Command>("billing-audit") catch e { return cli.report(e) }
  perform(command) catch e {
    message = match e {
      Problem(problem) => problem.message
      io.Error(error) => "{error.unquoted()}"
    }

    io.report(exit_error, "billing-audit: {system.unquoted_line(message)}")
  }
}
