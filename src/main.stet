import cli
import io
import system
import ./billing
import ./money
import ./problem { Problem, problem }

// Audits a billing run for overcharges, by a sample that's checked by hand.
data Options { invoices: cli.File }

Options is cli.Cli { invoices as "INVOICES" }

const exit_error: u8 = 2

fn read_run(file: cli.File) -> billing.Run {
  text = io.read_text(file.path())
  billing.read_run(text) catch e { fail problem("{file.text()}: {e.message}") }
}

fn perform(options: Options) -> u8 {
  run = read_run(options.invoices)
  io.write_stdout("{run.invoices.size} invoices, {money.format(run.total_magnitude)}\n")
  0
}

fn main() -> u8 {
  options = cli.read<Options>("billing-audit") catch e { return cli.report(e) }
  perform(options) catch e {
    message = match e {
      Problem(problem) => problem.message
      io.Error(error) => "{error.unquoted()}"
    }

    io.report(exit_error, "billing-audit: {system.unquoted_line(message)}")
  }
}
