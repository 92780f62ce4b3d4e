#!/bin/sh
# Adds the library to another project, as its users would, and tries all that README.md offers.
set -eu
library=$(cd "$(dirname "$0")/.." && pwd)

stet new shop tool empty
cd shop
stet add "$library" sales/ordercode
cp "$library/examples/catalog.json" src/catalog.json

cat > src/pricing.tests <<'END'
import sales/ordercode {
  Catalog, Discount, InvalidCatalog, Line, Refusal, Terms, TooLarge, configure, quote,
}

const source: Str = embed "catalog.json"

test "a code is priced" {
  catalog = Catalog.read(source)
  discounts = catalog.customers.get("acme") else panic("the example has acme")
  priced = quote(catalog, "RC5-K1D-DRDX-1B", Terms { discounts, copper_per_kg: 9.20 })
  expect priced.net_price == 1188.79
}

fn describe(line: Line) -> Text { "{line.name} {line.amount} {line.causes}" }

test "a caller can give its own discounts, and read each line" {
  terms = Terms { discounts: [Discount { name: "Fair", percent: 10 }], copper_per_kg: 0 }
  priced = quote(Catalog.read(source), "RC5-C1A-XXXX-00", terms)
  expect priced.discounts.map(describe) == ["Fair -93.00 [1-15]"]
  expect priced.hardware[0].basis is :part(_, 1, _, :required)
}

test "a code is configured without prices" {
  configuration = configure(Catalog.read(source), "RC5-C1A-XXXX-00")
  expect configuration.items.map(item => item.id) == ["CPU-1", "RACK-4", "PS-AC30"]
  expect configuration.layout.map(bay => bay.free_slots) == [2]
}

test "a caller can tell the failures apart" {
  terms = Terms { copper_per_kg: 0 }
  dear = Catalog.read(source.replace("145.00", "90000000000000000.00"))
  expect Catalog.read("") fails InvalidCatalog { .. }
  expect quote(dear, "RC5-C1A-XXXX-000", terms) fails Refusal { reason: :left_over, .. }
  expect quote(dear, "RC5-C1A-DDXX-00", terms) fails TooLarge {}
}
END

stet test src/pricing.tests
