// Tells that an answer came from the quick rule, and so may not be the best.
import ./limit { most_modules, most_rack_models, most_slots, most_supplies, most_supply_models }

// A part of the search's limit that a controller passes. `part` is a name, as in a refusal.
pub type Warning =
  | many_modules
  | many_rack_models
  | many_supply_models
  | wide_module(part: Text)
  | wide_supply(part: Text)
  | weak_supply(part: Text)

pub fn Warning.message(self) -> Text {
  why: Text = match self {
    :many_modules => "more than {spelled(most_modules)} modules and ordered supplies take slots"
    :many_rack_models => "more than {spelled(most_rack_models)} rack models may be added"
    :many_supply_models => "more than {spelled(most_supply_models)} supply models may be added"
    :wide_module(part) => "a module is wider than {spelled(most_slots)} slots: \"{part}\""
    :wide_supply(part) => "a supply is wider than {spelled(most_slots)} slots: \"{part}\""
    :weak_supply(part) => "{spelled(most_supplies)} of \"{part}\" wouldn't cover the lack of power"
  }

  "a cheaper way to add racks and supplies, or a way to fit, may have been missed, since {why}"
}

// A number below ten is written as a word.
fn spelled(number: Int) -> Text {
  words = ["zero", "one", "two", "three", "four", "five", "six", "seven", "eight", "nine"]
  if words.get(number) is some(word) { word } else { "{number}" }
}
