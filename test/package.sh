#!/bin/sh
# Adds the library to another project, as its users would, and calls it from there.
set -eu
library=$(cd "$(dirname "$0")/.." && pwd)

stet new shop tool empty
cd shop
stet add "$library" sales/ordercode
cp "$library/examples/catalog.json" src/catalog.json

cat > src/pricing.tests <<'END'
import sales/ordercode { Catalog, Terms, quote }

const source: Str = embed "catalog.json"

test "a code is priced" {
  catalog = Catalog.read(source)
  discounts = catalog.customers.get("acme") else panic("the example has acme")
  priced = quote(catalog, "RC5-K1D-DRDX-1B", Terms { discounts, copper_per_kg: 9.20 })
  expect priced.net_price == 1188.79
}
END

stet test src/pricing.tests
