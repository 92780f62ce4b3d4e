// Writes a quote, an order or a refusal for people to read, and an order's rows as CSV.
import csv
import printf
import unicode
import ./amounts { Fine, Money }
import ./configuration { Configuration, power_of }
import ./entries { LineNumber }
import ./layout { Bay }
import ./lines { Basis, Line }
import ./ordering { Fault, OrderQuote, Row }
import ./parts_list { PartTotal }
import ./quoting { Quote, is_printable }
import ./refusal { Refusal }
import ./warning { Warning }

pub const quote_too_large = "the quote's numbers are too large"

pub fn quote_text(quote: Quote) -> Text {
  proved require is_printable(quote)

  code = quote.configuration.code
  var rows: List<List<Text>> = [["Item", "Basis", quote.currency, "Characters"]]
  rows += section(quote.hardware, "Hardware", quote.hardware_price, code)
  rows += section(quote.charges, "List price", quote.list_price, code)
  rows += section(quote.discounts, "After discounts", quote.discounted_price, code)
  rows += quote.surcharges.map(line => line_row(line, code))
  rows.push(total_row("Net price", quote.net_price))

  prices = unicode.format_table(rows, [:left, :left, :right])
  capacity = quote.configuration.layout.map(bay_row) + [power_row(quote.configuration)]
  "Quote for {code}\n\n{prices}\n{unicode.format_table(capacity, [])}"
}

// The reason, and then the code with the refused characters marked.
pub fn refusal_text(refusal: Refusal, code: Str) -> Text {
  marks = " ".repeat(refusal.at.start) + "^".repeat(refusal.at.end - refusal.at.start)
  [refusal.message(), "  {code}", "  {marks}"]
    .map(line => printf.replace_control_chars(line))
    .join("\n")
}

pub fn order_text(order: OrderQuote) -> Text {
  proved require every _, quote in order.quotes { is_printable(quote) }

  var sections: List<Text> = [
    entries_table(order.rows),
    totals_table(order),
    parts_table(order.parts),
  ]
  for _, quote in order.quotes { sections.push(quote_text(quote)) }
  sections.join("\n")
}

pub fn order_csv(order: OrderQuote) -> Text {
  var text = "line,quantity,code,list,discounts,surcharge,net,total\n"
  for row in order.rows { csv.add_exact_row(edit text, entry_cells(row), ',', :lf) }
  text
}

pub fn fault_text(fault: Fault) -> Text {
  why: Text = match fault.problem {
    :malformed => "malformed: expected a quantity from 1 to 1000000, one space or tab, and a code"
    :refused(code, refusal) => refusal_text(refusal, code)
    :too_large => quote_too_large
  }

  "line {fault.line}: {why}"
}

// It's always one line, whatever a part's name holds.
pub fn warning_text(warning: Warning, line: LineNumber?) -> Text {
  place = if line is some(number) { "line {number}: " } else { "" }
  "warning: {place}{printf.replace_control_chars(warning.message())}"
}

fn entries_table(rows: [Row]) -> Text {
  header: List<Text> = [
    "Line", "Quantity", "Code", "List", "Discounts", "Surcharge", "Net", "Total",
  ]
  unicode.format_table([header] + rows.map(entry_cells), [
    :right,
    :right,
    :left,
    :right,
    :right,
    :right,
    :right,
    :right,
  ])
}

fn entry_cells(row: Row) -> List<Text> {
  [
    "{row.line}",
    "{row.quantity}",
    row.code,
    row.list_price.text(),
    row.discounts.text(),
    row.surcharge.text(),
    row.net_price.text(),
    row.total.text(),
  ]
}

fn totals_table(order: OrderQuote) -> Text {
  rows: List<List<Text>> = [
    ["Controllers", "{order.controllers}"],
    ["Order total", order.total.text(), order.currency],
    ["Of which copper surcharge", order.surcharge.text(), order.currency],
  ]

  unicode.format_table(rows, [:left, :right])
}

fn parts_table(parts: [PartTotal]) -> Text {
  var rows: List<List<Text>> = [["Part", "Name", "Units", "Included", "Lines"]]
  for part in parts {
    lines = part.lines.map(line => "{line}").join(", ")
    rows.push([part.id, part.name, "{part.units}", "{part.included}", lines])
  }

  unicode.format_table(rows, [:left, :left, :right, :right])
}

fn section(lines: [Line], total_name: Str, total: Money, code: Str) -> List<List<Text>> {
  if lines.is_empty() { return [] }
  lines.map(line => line_row(line, code)) + [total_row(total_name, total)]
}

fn line_row(line: Line, code: Str) -> List<Text> {
  characters = line.causes.map(span => "{code[span.start..span.end]}@{span}").join(" ")
  ["  {line.name}", basis_text(line.basis), line.amount.text(), characters]
}

fn total_row(name: Str, total: Money) -> List<Text> { [name, "", total.text()] }

fn basis_text(basis: Basis) -> Text {
  match basis {
    :option => "option"
    :part(id, quantity, _, :included) => "{quantity} {id}, included"
    :part(id, quantity, unit_price, _) => "{quantity} {id} at {unit_price}"
    :share(percent, base) => "{short(percent)}% of {base}"
    :metal(weight, rate) => "{short(weight)} kg at {short(rate)}/kg"
    :offered(amount) => "{amount} offered"
  }
}

fn bay_row(bay: Bay) -> List<Text> {
  each = if bay.count > 1 { " in each" } else { "" }
  [
    "{bay.count} {bay.rack_id}",
    "{bay.slots - bay.free_slots} of {bay.slots} slots{each}",
    bay.modules.map(fitting => "{fitting.count} {fitting.id}").join(", "),
  ]
}

fn power_row(configuration: Configuration) -> List<Text> {
  power = power_of(configuration) else panic("the quote is printable")
  ["Power", "{short(power.drawn)} of {short(power.given)} W"]
}

fn short(number: Fine) -> Text { number.text().without_trailing_zeros() }
