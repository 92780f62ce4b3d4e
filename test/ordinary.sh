#!/bin/sh
# Prices a controller at each limit of the exact search. Its figures are among the slowest that a
# hunt for slow ones found. It takes about 0.2 s, and the limit here leaves room for a busy machine.
set -eu
ulimit -t 2

cat > catalog.json <<'END'
{
  "currency": "EUR",
  "copper_base_per_kg": 1.5,
  "parts": {
    "R4":  {"name": "Rack", "kind": "rack", "price": 40, "slots": 4},
    "R3":  {"name": "Rack", "kind": "rack", "price": 205, "slots": 3},
    "R7":  {"name": "Rack", "kind": "rack", "price": 83, "slots": 7},
    "R32": {"name": "Rack", "kind": "rack", "price": 320, "slots": 32},
    "R6":  {"name": "Rack", "kind": "rack", "price": 43, "slots": 6},
    "R12": {"name": "Rack", "kind": "rack", "price": 83, "slots": 12},
    "S4":  {"name": "Supply", "kind": "supply", "price": 6, "slots": 4, "watts": 100},
    "S3":  {"name": "Supply", "kind": "supply", "price": 12, "slots": 3, "watts": 100},
    "S1":  {"name": "Supply", "kind": "supply", "price": 27, "slots": 1, "watts": 107},
    "S2":  {"name": "Supply", "kind": "supply", "price": 20, "slots": 2, "watts": 100},
    "M1":  {"name": "Module", "kind": "module", "price": 10, "slots": 1, "watts": 25},
    "M2":  {"name": "Module", "kind": "module", "price": 10, "slots": 2, "watts": 25},
    "M3":  {"name": "Module", "kind": "module", "price": 10, "slots": 3, "watts": 25},
    "M4":  {"name": "Module", "kind": "module", "price": 10, "slots": 4, "watts": 25}
  },
  "groups": [{"name": "I/O", "options": {
    "A": {"name": "Modules", "requires": {"M1": 7, "M2": 7, "M3": 10, "M4": 8}}
  }}]
}
END

"$PROGRAM" catalog.json A --copper 9.20 > out
grep -q '^Net price  *1157\.00$' out
