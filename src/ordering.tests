import ./catalog { Part }
import ./refusal { Span }
import ./sample {
  acme_terms, catalog_of, list_terms, module_of, rack, requiring, sample, sample_json_with_steps,
  sample_with, supply,
}

const kit = "RC5-K1D-DRDX-1B"
const motion = "RC5-C2A-MMRR-1B"
const plain = "RC5-C1A-DXXX-00"

fn order_of(entries: [(EntryQuantity, Str)]) -> List<Entry> {
  entries.map(((quantity, code)) => Entry { quantity, code })
}

test "below the first step, each controller has the quote that its code gets alone" {
  (quantity, total) = each((1, "1188.79"), (9, "10699.11"))
  order = quote_order(sample(), [Entry { quantity, code: kit }], acme_terms())
  expect order.total.text() == total
  expect order.quotes.values() == [quote(sample(), kit, acme_terms())]
}

test "different codes reach a step together, and it follows the customer's discounts" {
  order = quote_order(sample(), order_of([(6, kit), (4, motion)]), acme_terms())
  expect order.rows.map(row => "{row.line} {row.net_price} {row.total}")
    == ["1 1153.34 6920.04", "2 2899.42 11597.68"]
  expect order.controllers == 10 and order.currency == "EUR"
  expect order.total == 18517.72 and order.surcharge == 100.94

  steps = order.quotes.values().map(priced => priced.discounts[2])
  expect steps.map(line => line.amount) == [-35.45, -89.22]
  expect steps.map(line => line.basis) == [:share(3, 1181.82), :share(3, 2973.86)]
  for line in steps {
    expect line.name == "Volume discount" and line.causes == [Span { start: 0, end: 15 }]
  }
}

test "the parts list has each delivered part once, in the catalog's order" {
  order = quote_order(sample(), order_of([(6, kit), (4, motion)]), acme_terms())
  expect order.parts.map(part => "{part.id} {part.units} {part.included} {part.lines}") == [
    "CPU-1 6 6 [1]",
    "CPU-2 4 0 [2]",
    "DI-16 12 0 [1]",
    "RO-8 14 0 [1, 2]",
    "AX-2 8 0 [2]",
    "TB-20 42 12 [1, 2]",
    "RACK-4 16 6 [1, 2]",
    "RACK-9 4 0 [2]",
    "PS-AC75 4 0 [2]",
    "PS-DC40 6 6 [1]",
  ]
}

test "only the highest step applies, even with no customer" {
  (quantity, prices) = each(
    (24, "1065.26 25566.24 111.84"),
    (25, "1032.46 25811.50 116.50"),
    (1_000_000, "1032.46 1032460000.00 4660000.00"),
  )
  order = quote_order(sample(), [Entry { quantity, code: plain }], list_terms)
  expect "{order.rows[0].net_price} {order.total} {order.surcharge}" == prices
}

test "controllers share no slots, power or included parts" {
  entries = order_of([(1, "RC5-K1D-XXXX-00"), (1, "RC5-C1D-DXXX-00")])
  order = quote_order(sample(), entries, list_terms)
  expect order.rows.map(row => row.net_price) == [853.85, 1117.29]
  expect order.total == 1971.14
  expect order.parts.has(PartTotal {
    id: "TB-20",
    name: "20-pin connector",
    units: 3,
    included: 2,
    lines: [1, 2],
  })
}

test "a step of 100% leaves the surcharge" {
  catalog = Catalog.read(sample_json_with_steps(`{"name": "Gift", "from": 2, "percent": 100}`))
  order = quote_order(catalog, order_of([(2, kit)]), acme_terms())
  expect order.total == 13.94 and order.surcharge == 13.94
}

test "a catalog needs no volume discounts" {
  catalog = Catalog.read(each(sample_json_with_steps(none), sample_json_with_steps("")))
  expect quote_order(catalog, order_of([(6, kit), (4, motion)]), acme_terms()).total == 19087.30
}

test "an order needs an entry" {
  expect quote_order(sample(), [], list_terms) fails EmptyOrder {}
  expect quote_order_text(sample(), each("", "\u{feff}", "\n \t\n"), list_terms) fails EmptyOrder {}
}

test "a malformed line is reported even if there's no entry" {
  expect quote_order_text(sample(), "\n1000001 {plain}", list_terms) fails FaultyOrder {
    faults: [Fault { line: 2, problem: :malformed }],
  }
}

test "blank lines count in line numbers, and a repeated code is quoted once" {
  source = "\u{feff}2\t{kit}\r\n\r\n4\t{motion}\r\n4\t{kit}"
  order = quote_order_text(sample(), source, acme_terms())
  merged = quote_order(sample(), order_of([(6, kit), (4, motion)]), acme_terms())
  expect order.rows.map(row => row.line) == [1, 3, 4]
  expect order.total == 18517.72
  expect order.parts.map(part => part.units) == merged.parts.map(part => part.units)
  expect order.parts.any(part => part.id == "TB-20" and part.lines == [1, 3, 4])
  expect order.quotes.keys() == [kit, motion]
}

fn faults_of(catalog: Catalog, entries: [(EntryQuantity, Str)]) -> List<Fault> {
  _ = quote_order(catalog, order_of(entries), list_terms) catch FaultyOrder(e) { return e.faults }
  []
}

test "a refused code is reported on each of its lines" {
  wrong = "RC5-C1A-DZXX-00"
  refusal = Refusal { at: Span { start: 9, end: 10 }, reason: :unknown_option("I/O", "Z") }
  expect faults_of(sample(), [(1, wrong), (2, kit), (3, wrong)])
    == [1, 3].map(line => Fault { line, problem: :refused(wrong, refusal) })
}

test "totals that don't fit are refused, however the order is split" {
  dear = sample_with("145.00", "90000000000000000.00")
  expect quote_order(dear, order_of([(1, plain)]), list_terms).total == 90000000000000953.06
  expect quote_order(dear, order_of([(2, plain)]), list_terms) fails TooLarge {}
  expect quote_order(dear, order_of([(1, plain), (1, plain)]), list_terms) fails TooLarge {}
}

test "totals only have to fit after a trade-in" {
  dear = sample_with("145.00", "90000000000000000.00")
  terms = Terms { ..list_terms, trade_in: 90000000000000000.00 }
  expect quote_order(dear, order_of([(2, plain)]), terms).total == 1906.12
}

test "units that don't fit are refused, even if they cost nothing" {
  screw = Part { name: "Screw", kind: :accessory, price: 0 }
  catalog = catalog_of([screw], [requiring([("Screw", Int.max_value())])])
  expect quote_order(catalog, order_of([(1, "A")]), list_terms).parts[0].units == Int.max_value()
  expect quote_order(catalog, order_of([(2, "A")]), list_terms) fails TooLarge {}
  expect quote_order(catalog, order_of([(1, "A"), (1, "A")]), list_terms) fails TooLarge {}
}

test "a total that doesn't fit hides no fault, and a code that's too large is one" {
  dear = sample_with("145.00", "90000000000000000.00")
  expect faults_of(dear, [(2, plain), (1, "RC5-C1A-DDXX-00")])
    == [Fault { line: 2, problem: :too_large }]
}

test "a code whose watts don't fit is a faulty line" {
  // It takes both supplies to power the module, and together they give too many watts.
  parts = [rack(4, 1), module_of(1, 600_000_000_000_000), supply(500_000_000_000_000, 1, 1)]
  catalog = catalog_of(parts, [requiring([("M1", 1)])])
  expect quote(catalog, "A", list_terms).net_price == 13
  expect faults_of(catalog, [(1, "A")]) == [Fault { line: 1, problem: :too_large }]
}
