// Writes amounts in many ways wherever the command reads money, and checks what it makes of them.
import json
import server/scenarios { CommandResult, run_command, write_file }
import ./amounts { Money }
import ./catalog { Draft }
import ./command { failure, run_order, shows, with_tool }
import ./sample { sample_json, sample_order }

test "a wrong trade-in exits with 2" with scenarios {
  not_an_amount = "has to be a number with at most 2 decimal places"
  (amount, message) = each(
    ("-1", "must be at least 0"),
    ("10.005", not_an_amount),
    ("1.000", not_an_amount),
    ("1.250", not_an_amount),
    ("10.500", not_an_amount),
    ("ten", not_an_amount),
    ("92233720368547758.08", not_an_amount),
  )
  with_tool(() => {
    refused = failure(2, "--trade-in {message} (see --help)")
    expect run_command("catalog RC5-K1D-DRDX-1B --copper 9.20 --trade-in {amount}") == refused
    expect run_order(sample_order, "catalog --trade-in {amount}") == refused
  })
}

test "a trade-in with up to two decimal places is read by its value" with scenarios {
  (amount, shown, net) = each(
    ("1000", "1000.00", "188.79"),
    ("1000.00", "1000.00", "188.79"),
    ("10.5", "10.50", "1178.29"),
    ("1e2", "100.00", "1088.79"),
  )
  with_tool(() => {
    terms = "--copper {each("9.20", "9.200")} --customer acme --trade-in {amount}"
    ran = run_command("catalog RC5-K1D-DRDX-1B {terms}")
    expect shows(ran, "Trade-in discount {shown} offered -{shown} RC5-K1D-DRDX-1B@1-15")
    expect shows(ran, "Net price {net}")
  })
}

test "a price with a third decimal place makes the catalog invalid" with scenarios {
  (price, written, place) = each(
    ("850.00", "1.250", "groups[0].options.*.price, line 21"),
    ("850.00", `"1.250"`, "groups[0].options.*.price, line 21"),
    ("850.00", "850.000", "groups[0].options.*.price, line 21"),
    ("850.00", "1.255", "groups[0].options.*.price, line 21"),
    ("1180.00", "1.180", "parts.*.price, line 6"),
  )
  with_tool(() => {
    write_file("wrong", sample_json.replace(price, written))
    expect run_command("wrong RC5-K1D-DRDX-1B --copper 9.20")
      == failure(2, "invalid catalog: \"{place}\": must have at most 2 digits after the point")
  })
}

test "the catalog's copper price may have a third decimal place" with scenarios {
  with_tool(() => {
    write_file("finer", sample_json.replace(`_kg": 1.50,`, `_kg": 1.500,`))
    expect shows(run_command("finer RC5-K1D-DRDX-1B --copper 9.20"), "Net price 1665.66")
  })
}

// When a Draft is written, each amount of money has two decimal places, and no other number does.
test "the spelling is checked in just those fields of a Draft that are money" {
  pieces = json.encode(json.decode<Draft>(sample_json)).split('.').list()
  for at in 1..pieces.size {
    is_money = pieces[at].skip(0, digits) == Money.places
    padded = "{pieces[..at].join(".")}.0{pieces[at..].join(".")}"
    if is_money {
      expect check_prices(padded) fails json.Error { .. }
    } else {
      check_prices(padded)
    }
  }
}

type Whole = Int where 1 <= it <= 999
type Hundredths = Int where 0 <= it <= 99
type Places = Int where 0 <= it <= 6

// Any places after the second are zeros, so its value is always a whole number of cents.
data Amount { whole: Whole, hundredths: Hundredths, places: Places }

fn Amount.fraction(self) -> Text { "{@hundredths.zero_pad(2)}0000"[..@places] }

fn Amount.written(self) -> Text {
  if @places == 0 { "{@whole}" } else { "{@whole}.{@fraction()}" }
}

fn Amount.value(self) -> Money {
  Money.units(100 * @whole + ("{@fraction()}00"[..2].to_int() else panic("they're digits")))
}

// The usual spelling, such as 12.50, says what an amount with up to two places has to do.
fn expect_refused_or_as_usual(amount: Amount, run: fn(Str) -> CommandResult) {
  ran = run(amount.written())
  if amount.places > 2 {
    expect ran.exit_code == 2 and ran.stdout == ""
  } else {
    expect ran.exit_code == 0 and ran == run(amount.value().text())
  }
}

test "each price in a catalog is refused just if it has more than two places" (
  amount: Amount,
  is_quoted: Bool,
  which: u8,
) with scenarios {
  field = `"price": `
  pieces = sample_json.split_text(field).list()
  at = 1 + which % (pieces.size - 1)
  rest = pieces[at][pieces[at].skip(0, ascii_set("0123456789."))..]
  with_tool(() => {
    expect_refused_or_as_usual(amount, written => {
      price = if is_quoted { "\"{written}\"" } else { written }
      parts = [pieces[..at].join(field), "{price}{rest}"] + pieces[at + 1..].map(x => "{x}")
      write_file("catalog", parts.join(field))
      run_command("catalog RC5-K1D-DRDX-1B --copper 9.20")
    })
  })
}

test "a trade-in is refused just if it has more than two places" (amount: Amount) with scenarios {
  with_tool(() => {
    expect_refused_or_as_usual(amount, written => {
      run_command("catalog RC5-K1D-DRDX-1B --copper 9.20 --trade-in {written}")
    })
  })
}
