// Tells that an answer came from the quick rule, and so may not be the best.

// A part of the search's limit that a controller passes. `part` is a name, as in a refusal.
pub type Warning =
  | many_modules
  | many_rack_models
  | many_supply_models
  | wide_module(part: Text)
  | wide_supply(part: Text)
  | weak_supply(part: Text)

pub fn Warning.message(self) -> Text {
  why: Text = match self {
    :many_modules => "more than 32 modules and ordered supplies take slots"
    :many_rack_models => "more than six rack models may be added"
    :many_supply_models => "more than four supply models may be added"
    :wide_module(part) => "a module is wider than four slots: \"{part}\""
    :wide_supply(part) => "a supply is wider than four slots: \"{part}\""
    :weak_supply(part) => "eight of \"{part}\" wouldn't cover the lack of power"
  }

  "a cheaper way to add racks and supplies, or a way to fit, may have been missed, since {why}"
}
