// Writes drawn amounts wherever the command reads money, and checks what it makes of them.
import server/scenarios { CommandResult, run_command, write_file }
import ./amounts { Money }
import ./command { with_tool }
import ./sample { sample_json }

type Whole = Int where 1 <= it <= 999
type Hundredths = Int where 0 <= it <= 99
type Places = Int where 0 <= it <= 6

// Any places after the second are zeros, so its value is always a whole number of cents.
data Amount { whole: Whole, hundredths: Hundredths, places: Places }

fn Amount.fraction(self) -> Text { "{@hundredths.zero_pad(2)}0000"[..@places] }

fn Amount.written(self) -> Text {
  if @places == 0 { "{@whole}" } else { "{@whole}.{@fraction()}" }
}

fn Amount.value(self) -> Money {
  Money.units(100 * @whole + ("{@fraction()}00"[..2].to_int() else panic("they're digits")))
}

// The usual spelling, such as 12.50, says what an amount with up to two places has to do.
fn expect_refused_or_as_usual(amount: Amount, run: fn(Str) -> CommandResult) {
  ran = run(amount.written())
  if amount.places > 2 {
    expect ran.exit_code == 2 and ran.stdout == ""
  } else {
    expect ran.exit_code == 0 and ran == run(amount.value().text())
  }
}

test "each price in a catalog is refused just if it has more than two places" (
  amount: Amount,
  is_quoted: Bool,
  which: u8,
) with scenarios {
  field = `"price": `
  pieces = sample_json.split_text(field).list()
  at = 1 + which % (pieces.size - 1)
  rest = pieces[at][pieces[at].skip(0, ascii_set("0123456789."))..]
  with_tool(() => {
    expect_refused_or_as_usual(amount, written => {
      price = if is_quoted { "\"{written}\"" } else { written }
      parts = [pieces[..at].join(field), "{price}{rest}"] + pieces[at + 1..].map(x => "{x}")
      write_file("catalog", parts.join(field))
      run_command("catalog RC5-K1D-DRDX-1B --copper 9.20")
    })
  })
}

test "a trade-in is refused just if it has more than two places" (amount: Amount) with scenarios {
  with_tool(() => {
    expect_refused_or_as_usual(amount, written => {
      run_command("catalog RC5-K1D-DRDX-1B --copper 9.20 --trade-in {written}")
    })
  })
}
