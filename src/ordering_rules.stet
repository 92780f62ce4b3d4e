// The terms in which ordering's claims are stated.
part of ordering

// Each is the quote that its code gets on these terms, and can be printed.
spec fn are_quotes_on(quotes: Map<Text, Quote>, catalog: Catalog, terms: Terms) -> Bool {
  every code, priced in quotes {
    quote(catalog, code, terms) returns same and identical(priced, same) and is_printable(priced)
  }
}

spec fn is_as_alone(priced: Quote, catalog: Catalog, code: Str, terms: Terms) -> Bool {
  configure(catalog, code) returns alone
    and identical(priced.configuration, alone)
    and surcharge_in(priced)
      == copper_cents(alone.items, catalog.copper_base_per_kg, terms.copper_per_kg)
}

spec fn surcharge_in(priced: Quote) -> Int {
  priced.net_price.units - priced.discounted_price.units
}

spec fn is_good(line: OrderLine, catalog: Catalog, terms: Terms) -> Bool {
  match line {
    :entry(entry) => quote(catalog, entry.code, terms) returns priced and is_printable(priced)
    :blank => true
    :malformed => false
  }
}

spec fn is_problem_of(problem: Problem, line: OrderLine, catalog: Catalog, terms: Terms) -> Bool {
  if is_good(line, catalog, terms) { return false }
  :entry(entry) = line else return problem is :malformed
  if quote(catalog, entry.code, terms) fails Refusal(alone) {
    problem is :refused(code, refusal) and code == entry.code and refusal == alone
  } else {
    problem is :too_large
  }
}

// Just the lines that aren't good are listed, in order, and each with its own problem.
spec fn lists_faults(faults: [Fault], catalog: Catalog, lines: [OrderLine], terms: Terms) -> Bool {
  (every fault in faults {
    fault.line <= lines.size and is_problem_of(fault.problem, lines[fault.line - 1], catalog, terms)
  })
    and (every at, line in lines {
      is_good(line, catalog, terms) or any fault in faults { fault.line == at + 1 }
    })
    and every j in 0..faults.size, i in 0..j { faults[i].line < faults[j].line }
}

// There's a row for each entry, in order.
spec fn lists_rows(rows: [Row], lines: [OrderLine], quotes: Map<Text, Quote>) -> Bool {
  rows.size == lines.count(line => line is :entry(_))
    and (every row in rows {
      row.line <= lines.size and is_row_of(row, lines[row.line - 1], quotes)
    })
    and every j in 0..rows.size, i in 0..j { rows[i].line < rows[j].line }
}

spec fn is_row_of(row: Row, line: OrderLine, quotes: Map<Text, Quote>) -> Bool {
  line is :entry(entry)
    and quotes.get(entry.code) is some(priced)
    and row.quantity == entry.quantity
    and row.code == entry.code
    and row.list_price == priced.list_price
    and row.discounts.units == priced.list_price.units - priced.discounted_price.units
    and row.surcharge.units == surcharge_in(priced)
    and row.net_price == priced.net_price
    and row.total.units == entry.quantity * priced.net_price.units
}

spec fn net_cents(lines: [OrderLine], quotes: Map<Text, Quote>) -> Int {
  sum_over(lines, code => quotes.get(code)?.net_price.units else 0)
}

spec fn surcharge_cents(lines: [OrderLine], quotes: Map<Text, Quote>) -> Int {
  sum_over(lines, code => if quotes.get(code) is some(priced) { surcharge_in(priced) } else { 0 })
}
