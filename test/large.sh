#!/bin/sh
# Prices a code of 1,000 different modules, against a catalog of 10,000 modules, 10 racks and 10
# supplies, which is far more than a real controller has.
set -eu

awk 'BEGIN {
  printf "{\"currency\": \"EUR\", \"copper_base_per_kg\": 1.5, \"parts\": {"
  for (n = 1; n <= 10; n++) {
    printf "\"R%d\": {\"name\": \"Rack\", \"kind\": \"rack\", \"price\": 100, \"slots\": %d},", n, n
    printf "\"S%d\": {\"name\": \"Supply\", \"kind\": \"supply\", \"price\": 50, \"slots\": 1, \"watts\": %d},", n, 10 * n
  }
  for (n = 0; n < 10000; n++) {
    printf "%s\"M%d\": {\"name\": \"Module\", \"kind\": \"module\", \"price\": 10, \"slots\": 1, \"watts\": 1, \"copper_kg\": 0.01}", n ? "," : "", n
  }
  printf "}, \"groups\": [{\"name\": \"I/O\", \"repeat\": 1000, \"options\": {"
  for (n = 0; n < 10000; n++) {
    printf "%s\"%04d\": {\"name\": \"Module\", \"requires\": {\"M%d\": 1}}", n ? "," : "", n, n
  }
  printf "}}]}"
}' > catalog.json
code=$(awk 'BEGIN { for (n = 0; n < 10000; n += 10) printf "%04d", n }')

# The modules cost 10,000, their 10 supplies 500, the 101 racks 10,100, and 10 kg of copper 80.
"$PROGRAM" catalog.json "$code" --copper 9.5 > out 2> err
grep -q '^Net price  *20680\.00$' out
grep -q '^Power  *1000 of 1000 W$' out
grep -q '^ordercode: warning: .* more than 32 modules' err
