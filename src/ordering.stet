// Prices a whole order, or reports all that's wrong with it.
part ordering_rules, proofs/ordering

import ./amounts { Count, Price, Quantity, TooLarge, add, add_counts, times }
import ./catalog { Catalog }
import ./configuration { configure }
import ./entries {
  Entry, EntryQuantity, LineNumber, OrderLine, controllers_in, read_lines, sum_over,
}
import ./lines { copper_cents }
import ./parts_list {
  PartTotal, has_each_code, items_of, list_parts, lists_parts, units_delivered, units_in,
}
import ./quoting {
  Quote, Terms, has_right_discounted_price, has_right_list_price, is_printable, printable_quote,
  quote,
}
import ./refusal { Refusal }

// An entry's prices. All but `total` are for one controller.
pub data Row {
  line: LineNumber,
  quantity: EntryQuantity,
  code: Text,
  list_price: Price,
  discounts: Price,
  surcharge: Price,
  net_price: Price,
  total: Price,
}

pub data OrderQuote {
  rows: List<Row>,
  controllers: Quantity,
  currency: Text,
  total: Price,
  surcharge: Price,  // How much of the total is for copper.
  parts: List<PartTotal>,
  quotes: Map<Text, Quote>,  // One controller's, by its code, in order of first appearance.
}

pub type Problem = malformed | refused(code: Text, refusal: Refusal) | too_large
pub data Fault { line: LineNumber, problem: Problem }

pub data FaultyOrder { faults: List<Fault> }
pub data EmptyOrder {}

// An entry's line number is its place in the list.
pub fn quote_order(catalog: Catalog, entries: [Entry], terms: Terms) -> OrderQuote {
  quote_lines(catalog, entries.map(entry => OrderLine.entry(entry)), terms)
}

pub fn quote_order_text(catalog: Catalog, source: [u8], terms: Terms) -> OrderQuote {
  quote_lines(catalog, read_lines(source), terms)
}

fn quote_lines(catalog: Catalog, lines: [OrderLine], terms: Terms) -> OrderQuote {
  claim never panics
  claim terminates

  // An order is priced whole or not at all, and every faulty line is reported.
  claim if succeeds { has_each_code(result.quotes, lines) }
  claim if count_controllers(lines) returns count {
    order_terms = with_volume_discount(terms, catalog, count)
    if fails FaultyOrder(faulty) {
      lists_faults(faulty.faults, catalog, lines, order_terms) and not faulty.faults.is_empty()
    } else {
      every line in lines { is_good(line, catalog, order_terms) }
    }
  }

  claim if fails EmptyOrder(_) {
    every line in lines { line is :blank }
  }

  claim if succeeds { result.controllers == controllers_in(lines) }
  claim if succeeds {
    with_volume_discount(terms, catalog, result.controllers) returns _
  }

  claim if succeeds {
    are_quotes_on(result.quotes, catalog, with_volume_discount(terms, catalog, result.controllers))
  }

  claim if succeeds {
    order_terms = with_volume_discount(terms, catalog, result.controllers)
    every _, priced in result.quotes {
      has_right_list_price(priced) and has_right_discounted_price(priced, order_terms)
    }
  }

  // The rest of the order has no effect on a controller's parts, layout or surcharge.
  claim if succeeds {
    every code, priced in result.quotes { is_as_alone(priced, catalog, code, terms) }
  }

  claim if succeeds { lists_rows(result.rows, lines, result.quotes) }
  claim if succeeds { result.total.units == net_cents(lines, result.quotes) }
  claim if succeeds {
    result.surcharge.units == surcharge_cents(lines, result.quotes)
  }

  claim if succeeds { lists_parts(result.parts, catalog, lines, result.quotes) }

  controllers = count_controllers(lines)

  // Every line is tried before anything is totaled, so that an overflow can't hide a fault.
  quotes = quote_each_code(catalog, lines, with_volume_discount(terms, catalog, controllers))
  if controllers == 0 { fail EmptyOrder {} }

  rows = rows_for(lines, quotes)
  var total: Price = 0, surcharge: Price = 0
  for row in rows {
    total = add(total, row.total)
    surcharge = add(surcharge, times(row.surcharge, row.quantity))
  }

  parts = list_parts(catalog, lines, quotes)
  OrderQuote { rows, controllers, currency: catalog.currency, total, surcharge, parts, quotes }
}

fn count_controllers(lines: [OrderLine]) -> Count {
  claim if succeeds { result == controllers_in(lines) }
  claim succeeds == (controllers_in(lines) <= Int.max_value())

  var controllers: Count = 0
  for line in lines {
    if line is :entry(entry) { controllers = add_counts(controllers, entry.quantity) }
  }

  controllers
}

fn with_volume_discount(terms: Terms, catalog: Catalog, controllers: Count) -> Terms {
  claim result.copper_per_kg == terms.copper_per_kg and result.trade_in == terms.trade_in
  claim if catalog.volume_discount(controllers) is some(last) {
    result.discounts == terms.discounts + [last]
  } else {
    result.discounts == terms.discounts
  }

  discount = catalog.volume_discount(controllers) else return terms
  Terms { ..terms, discounts: terms.discounts + [discount] }
}

fn quote_each_code(catalog: Catalog, lines: [OrderLine], terms: Terms) -> Map<Text, Quote> {
  claim if succeeds {
    has_each_code(result, lines) and are_quotes_on(result, catalog, terms)
  }

  claim if succeeds {
    every line in lines { is_good(line, catalog, terms) }
  }

  claim if fails faulty {
    lists_faults(faulty.faults, catalog, lines, terms) and not faulty.faults.is_empty()
  }

  var quotes = Map<Text, Quote>(), faults = List<Fault>()
  for at, line in lines {
    invariant are_quotes_on(quotes, catalog, terms)
    invariant lists_faults(faults, catalog, lines[..at], terms)
    invariant not faults.is_empty() or has_each_code(quotes, lines[..at])

    if line is :malformed { faults.push(Fault { line: at + 1, problem: :malformed }) }
    :entry(entry) = line else continue
    if quotes.has(entry.code) { continue }

    quotes[entry.code] = printable_quote(catalog, entry.code, terms) catch e {
      problem: Problem = match e {
        Refusal(refusal) => :refused(entry.code, refusal)
        TooLarge(_) => :too_large
      }

      faults.push(Fault { line: at + 1, problem })
      continue
    }
  }

  if not faults.is_empty() { fail FaultyOrder { faults } }
  quotes
}

fn rows_for(lines: [OrderLine], quotes: Map<Text, Quote>) -> List<Row> {
  proved require has_each_code(quotes, lines)
  proved require every _, priced in quotes {
    priced.discounted_price <= priced.list_price and priced.discounted_price <= priced.net_price
  }

  claim if succeeds { lists_rows(result, lines, quotes) }
  claim if succeeds {
    result.sum(row => row.total.units) == net_cents(lines, quotes)
  }

  claim if succeeds {
    result.sum(row => row.surcharge.units * row.quantity) == surcharge_cents(lines, quotes)
  }

  var rows = List<Row>()
  for at, line in lines {
    :entry(entry) = line else continue
    priced = quotes.get(entry.code) else panic("every entry's code was quoted")
    rows.push(Row {
      line: at + 1,
      quantity: entry.quantity,
      code: entry.code,
      list_price: priced.list_price,
      discounts: priced.list_price - priced.discounted_price,
      surcharge: priced.net_price - priced.discounted_price,
      net_price: priced.net_price,
      total: times(priced.net_price, entry.quantity),
    })
  }

  rows
}
