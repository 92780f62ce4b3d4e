#!/bin/sh
# Adds the library to another project, as its users would, and tries all that README.md offers.
set -eu
library=$(cd "$(dirname "$0")/.." && pwd)

stet new shop tool empty
cd shop
stet add "$library" sales/ordercode
cp "$library/examples/catalog.json" src/catalog.json

cat > src/pricing.tests <<'END'
import sales/ordercode {
  Catalog, Discount, EmptyOrder, Entry, Fault, FaultyOrder, InvalidCatalog, Line, Refusal, Terms,
  TooLarge, Warning, configure, quote, quote_order, quote_order_text,
}

const source: Str = embed "catalog.json"

test "a code is priced" {
  catalog = Catalog.read(source)
  discounts = catalog.customers.get("acme") else panic("the example has acme")
  priced = quote(catalog, "RC5-K1D-DRDX-1B", Terms { discounts, copper_per_kg: 9.20 })
  expect priced.net_price == 1188.79
}

test "a trade-in is one of the terms" {
  catalog = Catalog.read(source)
  discounts = catalog.customers.get("acme") else panic("the example has acme")
  terms = Terms { discounts, copper_per_kg: 9.20, trade_in: 100 }
  priced = quote(catalog, "RC5-K1D-DRDX-1B", terms)
  expect describe(priced.discounts[2]) == "Trade-in discount -100.00 [1-15]"
  expect priced.discounts[2].basis == :offered(100) and priced.net_price == 1088.79
}

fn describe(line: Line) -> Text { "{line.name} {line.amount} {line.causes}" }

test "a caller can give its own discounts, and read each line" {
  terms = Terms { discounts: [Discount { name: "Fair", percent: 10 }], copper_per_kg: 0 }
  priced = quote(Catalog.read(source), "RC5-C1A-XXXX-00", terms)
  expect priced.discounts.map(describe) == ["Fair -93.00 [1-15]"]
  expect priced.hardware[0].basis is :part(_, 1, _, :required)
}

test "a code is configured without prices" {
  configuration = configure(Catalog.read(source), "RC5-C1A-XXXX-00")
  expect configuration.items.map(item => item.id) == ["CPU-1", "RACK-4", "PS-AC30"]
  expect configuration.layout.map(bay => bay.free_slots) == [2]
}

test "a caller can tell the failures apart" {
  terms = Terms { copper_per_kg: 0 }
  dear = Catalog.read(source.replace("145.00", "90000000000000000.00"))
  expect Catalog.read("") fails InvalidCatalog { .. }
  expect quote(dear, "RC5-C1A-XXXX-000", terms) fails Refusal { reason: :left_over, .. }
  expect quote(dear, "RC5-C1A-DDXX-00", terms) fails TooLarge {}
}

test "a price with a third decimal place makes the catalog invalid" {
  expect Catalog.read(source.replace("850.00", each(`1.250`, `"1.250"`, `850.000`)))
    fails InvalidCatalog { .. }
}

test "a quote or a refusal tells if a better way may have been missed" {
  supply = `"PS-7": {"name": "7.5 W", "kind": "supply", "price": 60, "slots": 1, "watts": 7.5},`
  listed = source.replace(`"parts": {`, `"parts": {` + supply)
  terms = Terms { copper_per_kg: 9.20 }
  weak = Catalog.read(listed)
  warning = quote(weak, "RC5-C2A-MMMM-00", terms).configuration.warning else panic("it's due")
  expect warning == Warning.weak_supply("7.5 W") and warning.message().contains("eight of")
  expect quote(weak, "RC5-C2A-MMRR-00", terms).configuration.warning is none
  expect quote(Catalog.read(source), "RC5-C2A-MMMM-00", terms).configuration.warning is none

  no_racks = Catalog.read(listed.replace(`"rack",`, `"rack", "added_as_needed": false,`))
  expect quote(no_racks, "RC5-C2A-MMMM-00", terms)
    fails Refusal { warning: some(:weak_supply("7.5 W")), .. }
  expect quote(no_racks, "RC5-C2A-MMRR-00", terms) fails Refusal { warning: none, .. }
}

test "an order is priced, or its faults are listed" {
  catalog = Catalog.read(source)
  terms = Terms { copper_per_kg: 9.20 }
  order = quote_order(catalog, [Entry { quantity: 25, code: "RC5-C1A-DXXX-00" }], terms)
  expect order.total == 25811.50 and order.rows[0].net_price == 1032.46
  expect order.parts[0].id == "CPU-1" and order.parts[0].units == 25
  expect order.quotes.get("RC5-C1A-DXXX-00")?.net_price == 1032.46
  expect quote_order(catalog, [], terms) fails EmptyOrder {}
  expect quote_order_text(catalog, "25", terms)
    fails FaultyOrder { faults: [Fault { line: 1, problem: :malformed }] }
}
END

stet test src/pricing.tests
