// failover [--prepare] [INVENTORY]
//
// Predicts which services will follow a database failover. It exits with 0 if no edits are
// required, 1 if some are, 2 if the inventory can't be used, and 3 if the report was lost.
import cli
import io
import system
import ./inventory
import ./plan
import ./preparation
import ./report

// Predicts which services will follow a database failover, which will need a restart and which will
// stay behind. INVENTORY is a JSON file, and the default is standard input.
//
// With --prepare, the report begins with the TTLs to lower, the strings to move to an alias and the
// services to restart while the old primary still runs. It doesn't check whether certificates cover
// the alias, or whether a restart beforehand disturbs users.
data Options {
  inventory: cli.File?,
  prepare: Bool,  // plan what can be done before the switch
}

Options is cli.Cli { inventory as "INVENTORY" }

fn complain(exit_code: u8, message: Str) -> u8 {
  io.report(exit_code, "failover: {system.unquoted_line(message)}")
}

// Prints the report, and returns the exit code.
fn deliver(text: Str, needs_edits: Bool) -> u8 {
  io.write_stdout(text) catch e { return complain(3, "the report is incomplete: {e}") }
  if needs_edits { 1 } else { 0 }
}

fn main() -> u8 {
  options = cli.read<Options>("failover") catch e {
    // cli would repeat the option, which may have a connection string stuck to it.
    if e.reason == :unknown_option { return complain(2, "unknown option (see --help)") }
    return cli.report(e)
  }

  // A connection string may have been passed in place of the file, so no message has its name.
  if options.inventory is some(file) and file.text().contains("://") {
    return complain(2, "INVENTORY must be a JSON file, and not a URL")
  }

  source = io.reader_or_stdin(options.inventory?.path()).read_all() catch e {
    return complain(2, "can't read the inventory: {e.reason}")
  }

  gathered = inventory.parse(source) catch e { return complain(2, e.message) }
  if options.prepare {
    prepared = preparation.make(gathered)
    return deliver(report.render_preparation(prepared), prepared.needs_edits)
  }

  predicted = plan.make(gathered)
  deliver(report.render(predicted), predicted.needs_edits())
}
