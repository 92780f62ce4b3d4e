// Refuses money that's written with more than two digits after its point. A Decimal is read by its
// value, so by itself it would take 1.250 for 1.25, where the writer may have meant 1250.
import json { Json }
import ./amounts { Money }

const digits = ascii_set("0123456789")

fn has_extra_places(number: Str) -> Bool {
  fraction = number.cut('.').1 else return false
  fraction.skip(0, digits) > Money.places
}

// An amount on the command line.
pub data TypedAmount { value: Money }

pub TypedAmount is Shown {
  fn text(self) -> Text { @value.text() }
}

pub TypedAmount is FromText {
  misfit = "has to be a number with at most 2 decimal places"

  fn read(text: Str) -> TypedAmount? {
    if has_extra_places(text) { return none }
    TypedAmount { value: try Money.read(text) }
  }
}

// Only the prices of a catalog, as they're written. A new field for money has to be listed here
// too, and spelling.tests checks that against a Draft's own fields.
//
// This repeats what Part and Option say, and costs a second reading of the JSON. But their prices
// are public, and so can't become WrittenPrices. A single reading would also change messages, since
// it would report an extra digit ahead of a negative price, or of a misspelled field further on.
data Prices { parts: Map<Text, Priced>, groups: List<PricedGroup> }
data PricedGroup { options: Map<Text, Priced> }
data Priced { price: WrittenPrice? }
data WrittenPrice { number: Text }

Prices is Json

WrittenPrice is Shown {
  fn text(self) -> Text { @number }
}

WrittenPrice is FromText {
  is_number = true
  misfit = "must have at most 2 digits after the point"

  fn read(text: Str) -> WrittenPrice? {
    if has_extra_places(text) { none } else { WrittenPrice { number: text } }
  }
}

// Fails with the place of the first price that has too many digits.
pub fn check_prices(catalog_json: [u8]) { _ = json.decode<Prices>(catalog_json) }
