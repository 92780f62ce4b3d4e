// The command that drives the library. It exits with 1 if the code or the order gets no price, with
// 2 if the arguments or the catalog are wrong or the order is unreadable or empty, and with 3 if
// the quote can't be written.
import cli
import io
import ordercode {
  Catalog, EmptyOrder, Fault, FaultyOrder, LineNumber, PricePerKg, Refusal, Terms, TooLarge,
  Warning, quote_order_text,
}
import system
import ./quoting { printable_quote }
import ./report {
  fault_text, order_csv, order_text, quote_text, quote_too_large, refusal_text, warning_text,
}
import ./spelling { TypedAmount }

// Prices a controller's order code, or a whole order.
data Arguments {
  catalog: cli.File,   // the catalog, in JSON
  code: Text?,         // the order code, unless there's --order
  order: cli.File?,    // an order, with a quantity and a code on each line
  copper: PricePerKg,  // today's price for a kilogram of copper
  customer: Text?,     // whose discounts to give, if anyone's
  // an amount off each controller, in the catalog's currency (at least 0)
  trade_in: TypedAmount = TypedAmount { value: 0 },
  csv: Bool,  // print only the order's rows, as CSV
}
  where code is none or order is none, "CODE can't be combined with --order",
    code is not none or order is not none, "CODE or --order is needed",
    not csv or order is not none, "--csv needs --order",
    trade_in.value >= 0, "--trade-in must be at least 0"

Arguments is cli.Cli {
  catalog as "CATALOG"
  code as "CODE"
  order as "--order FILE"
  copper as "--copper PRICE"
  customer as "--customer ID"
  trade_in as "--trade-in AMOUNT"
}

// Prints the message on standard error, with any control characters escaped, and returns the code.
fn report_error(exit_code: u8, message: Str) -> u8 {
  io.report(exit_code, "ordercode: {system.unquoted_line(message)}")
}

// Warnings are printed last, so that a long quote doesn't push them off the screen.
fn print_warning(warning: Warning?, line: LineNumber? = none) {
  if warning is some(given) { io.print_error("ordercode: {warning_text(given, line)}") }
}

fn print_quote(catalog: Catalog, code: Str, terms: Terms) -> u8 {
  {
    priced = printable_quote(catalog, code, terms)
    exit_code = print_text(quote_text(priced))
    print_warning(priced.configuration.warning)
    exit_code
  } catch e {
    match e {
      Refusal(refusal) => {
        io.print_error("ordercode: {refusal_text(refusal, code)}")
        print_warning(refusal.warning)
      }
      TooLarge(_) => io.print_error("ordercode: {quote_too_large}")
    }

    1
  }
}

fn print_order(catalog: Catalog, path: Path, terms: Terms, as_csv: Bool) -> u8 {
  source = io.read(path) catch e { return report_error(2, "{e}") }
  {
    order = quote_order_text(catalog, source, terms)
    exit_code = print_text(if as_csv { order_csv(order) } else { order_text(order) })
    for row in order.rows {
      print_warning(order.quotes[row.code].configuration.warning, row.line)
    }

    exit_code
  } catch e {
    match e {
      EmptyOrder(_) => return report_error(2, "the order has no entries")
      FaultyOrder(faulty) => print_faults(faulty.faults)
      TooLarge(_) => io.print_error("ordercode: the order's totals are too large")
    }

    1
  }
}

fn print_faults(faults: [Fault]) {
  for fault in faults { io.print_error("ordercode: {fault_text(fault)}") }
  for fault in faults {
    if fault.problem is :refused(_, refusal) { print_warning(refusal.warning, fault.line) }
  }
}

fn print_text(text: Str) -> u8 {
  io.write_stdout(text) catch e { return report_error(3, "the quote is incomplete: {e}") }
  0
}

fn read_arguments() -> Arguments {
  arguments = cli.read<Arguments>("ordercode", reject_repeats: true)

  // `reject_repeats` only covers the flags that take a value. Any word after -- is an operand.
  words = Env.args()
  flags_end = words.find_where(word => word == "--") else words.size
  if words[..flags_end].count(word => word == "--csv") > 1 {
    fail cli.invalid("ordercode", "--csv was given twice")
  }

  arguments
}

fn main() -> u8 {
  arguments = read_arguments() catch e { return cli.report(e) }
  source = io.read(arguments.catalog.path()) catch e { return report_error(2, "{e}") }
  catalog = Catalog.read(source) catch e { return report_error(2, "invalid catalog: {e.message}") }

  var terms = Terms { copper_per_kg: arguments.copper, trade_in: arguments.trade_in.value }
  if arguments.customer is some(id) {
    terms.discounts =
      catalog.customers.get(id) else return report_error(2, "there's no customer {id}")
  }

  if arguments.order is some(file) {
    return print_order(catalog, file.path(), terms, arguments.csv)
  }

  print_quote(catalog, arguments.code else panic("there's a code or an order"), terms)
}
