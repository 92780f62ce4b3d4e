// The command that drives the library. It exits with 1 if the code gets no price, with 2 if the
// arguments or the catalog are wrong, and with 3 if the quote can't be written.
import cli
import io
import ordercode { Catalog, PricePerKg, Refusal, Terms, TooLarge, quote }
import system
import ./report { quote_text, refusal_text }

// Prices a controller's order code.
data Arguments {
  catalog: cli.File,   // the catalog, in JSON
  code: Text,          // the order code
  copper: PricePerKg,  // today's price for a kilogram of copper
  customer: Text?,     // whose discounts to give, if anyone's
}

Arguments is cli.Cli {
  catalog as "CATALOG"
  code as "CODE"
  copper as "--copper PRICE"
  customer as "--customer ID"
}

// Prints the message on standard error, with any control characters escaped, and returns the code.
fn report_error(exit_code: u8, message: Str) -> u8 {
  io.report(exit_code, "ordercode: {system.unquoted_line(message)}")
}

fn print_quote(catalog: Catalog, code: Str, terms: Terms) -> u8 {
  text = quote_text(quote(catalog, code, terms)) catch e {
    match e {
      Refusal(refusal) => io.print_error("ordercode: {refusal_text(refusal, code)}")
      TooLarge(_) => io.print_error("ordercode: the quote's numbers are too large")
    }

    return 1
  }

  io.write_stdout(text) catch e { return report_error(3, "the quote is incomplete: {e}") }
  0
}

fn main() -> u8 {
  arguments = cli.read<Arguments>("ordercode") catch e { return cli.report(e) }
  source = io.read(arguments.catalog.path()) catch e { return report_error(2, "{e}") }
  catalog = Catalog.read(source) catch e { return report_error(2, "invalid catalog: {e.message}") }

  var terms = Terms { copper_per_kg: arguments.copper }
  if arguments.customer is some(id) {
    terms.discounts =
      catalog.customers.get(id) else return report_error(2, "there's no customer {id}")
  }

  print_quote(catalog, arguments.code, terms)
}
