// The command that drives the library.
import cli
import io
import system
import ./catalog { Catalog }

// Checks a catalog.
data Arguments {
  catalog: cli.File,  // the catalog, in JSON
}

Arguments is cli.Cli { catalog as "CATALOG" }

// Prints the message on standard error, with any control characters escaped, and returns the code.
fn report_error(exit_code: u8, message: Str) -> u8 {
  io.report(exit_code, "ordercode: {system.unquoted_line(message)}")
}

fn main() -> u8 {
  arguments = cli.read<Arguments>("ordercode") catch e { return cli.report(e) }
  source = io.read(arguments.catalog.path()) catch e { return report_error(2, "{e}") }
  _ = Catalog.read(source) catch e { return report_error(2, "invalid catalog: {e.message}") }
  0
}
