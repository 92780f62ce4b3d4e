#!/bin/sh
# Prices a million each of a thousand different codes from the example catalog, in under a second.
set -eu
catalog=$(dirname "$0")/../examples/catalog.json

awk 'BEGIN {
  for (n = 0; n < 1000; n++) {
    io = ""
    for (place = 0; place < 4; place++) io = io substr("XDRM", int(n / 4 ^ place) % 4 + 1, 1)
    printf "1000000 RC5-C2A-%s-%d%s\n", io, int(n / 256) % 2, n < 512 ? "B" : "0"
  }
}' > order

ulimit -t 1
"$PROGRAM" "$catalog" --order order --copper 9.20 --customer acme > out
grep -q '^Controllers  *1000000000$' out
grep -q '^Order total  *1975871240000\.00  EUR$' out
[ "$(grep -c '^Quote for ' out)" = 1000 ]
