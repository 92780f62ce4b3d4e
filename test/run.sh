#!/bin/sh
# Tests the output and exit codes of the built program, $PROGRAM. It runs in an empty folder.
set -eu
examples=$(dirname "$0")/../examples

# Runs a command, saves what it prints in the files out and err, and checks its exit code.
expect_exit() {
  expected_code=$1
  shift
  code=0
  "$@" > out 2> err || code=$?
  if [ "$code" != "$expected_code" ]; then
    echo "$*: expected exit code $expected_code, but got $code: $(cat err)"
    exit 1
  fi
}

expect_text() {
  grep -qF -- "$2" "$1" || { echo "expected '$2' in $1, but got: $(cat "$1")"; exit 1; }
}

expect_exit 0 "$PROGRAM" "$examples/catalog.json" RC5-K1D-DRDX-1B --copper 9.20 --customer acme
diff "$examples/quote.txt" out

expect_exit 0 "$PROGRAM" "$examples/catalog.json" --order "$examples/order.txt" --copper 9.20 --customer acme
diff "$examples/order_quote.txt" out

expect_exit 1 "$PROGRAM" "$examples/catalog.json" RC5-K1A-DRDX-1B --copper 9.20
expect_text err 'position 7'

expect_exit 2 "$PROGRAM" missing RC5-K1D-DRDX-1B --copper 9.20
expect_text err 'no such file or folder'

# Not every system has a device that's always full.
if [ -w /dev/full ]; then
  expect_exit 3 sh -c '"$@" > /dev/full' sh "$PROGRAM" "$examples/catalog.json" RC5-K1D-DRDX-1B --copper 9
  expect_text err 'the quote is incomplete'
  expect_exit 3 sh -c '"$@" > /dev/full' sh "$PROGRAM" "$examples/catalog.json" --order "$examples/order.txt" --copper 9

  # The warning still follows a quote that couldn't be written.
  supply='"PS-7": {"name": "7.5 W supply", "kind": "supply", "price": 60.00, "slots": 1, "watts": 7.5},'
  sed "s/\"parts\": {/& $supply/" "$examples/catalog.json" > weak.json
  expect_exit 3 sh -c '"$@" > /dev/full' sh "$PROGRAM" weak.json RC5-C2A-MMMM-00 --copper 9.20
  head -n 1 err > first
  tail -n 1 err > last
  expect_text first 'the quote is incomplete'
  expect_text last "since eight of \"7.5 W supply\" wouldn't cover the lack of power"
fi

expect_exit 0 "$PROGRAM" --help
expect_text out usage
