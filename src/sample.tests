// The examples, and ways to build small catalogs and to show layouts, for the other tests.
import ./amounts { Count, Price, Quantity, Watts }
import ./catalog { Catalog, Draft, Group, Option, Part }
import ./layout { Bay }
import ./quoting { Terms }

pub const sample_json: Str = embed "../examples/catalog.json"
pub const sample_order: Str = embed "../examples/order.txt"

pub fn sample() -> Catalog {
  Catalog.read(sample_json) catch e { panic("{e.message}") }
}

// The terms for no customer.
pub const list_terms = Terms { copper_per_kg: 9.20 }

// The example's customer acme gets 25% off, and then 5%.
pub fn acme_terms(trade_in: Price = 0) -> Terms {
  Terms { ..list_terms, discounts: sample().customers["acme"], trade_in }
}

// The example catalog after one edit to its text.
pub fn sample_with(from: Str, to: Str) -> Catalog {
  expect sample_json.contains(from)
  Catalog.read(sample_json.replace(from, to))
}

// The example catalog's text with other volume steps, or with no such field.
pub fn sample_json_with_steps(steps: Str?) -> Text {
  (before, _) = sample_json.cut_text(",\n  \"volume_discounts\"")
  if steps is some(list) { "{before}, \"volume_discounts\": [{list}]}" } else { "{before}}" }
}

// The example catalog's text with a supply of one slot as its last part, PS-NEW.
pub fn sample_json_with_supply(name: Str, watts: Watts, price: Price) -> Text {
  part = """
    \{"name": "{name}", "kind": "supply", "price": {price}, "slots": 1, "watts": {watts}}
    """
  sample_json.replace("\n  },\n  \"groups\"", ", \"PS-NEW\": {part}}, \"groups\"")
}

pub fn sample_json_with_weak_supply() -> Text { sample_json_with_supply("7.5 W supply", 7.5, 60) }

// These parts are named by their sizes, as in R4, M2 and S75.
pub fn rack(slots: Count, price: Price) -> Part {
  Part { name: "R{slots}", kind: :rack, price, slots }
}

pub fn module_of(slots: Count, watts: Watts = 0) -> Part {
  Part { name: "M{slots}", kind: :module, price: 10, slots, watts }
}

pub fn supply(watts: Watts, slots: Count, price: Price) -> Part {
  Part { name: "S{watts.text().without_trailing_zeros()}", kind: :supply, price, slots, watts }
}

pub fn never_added(part: Part) -> Part { Part { ..part, added_as_needed: false } }

pub fn including(parts: [(Text, Quantity)]) -> Option {
  Option { name: "Kit", includes: Map.of(parts, entry => entry) }
}

pub fn requiring(parts: [(Text, Quantity)]) -> Option {
  Option { name: "Modules", requires: Map.of(parts, entry => entry) }
}

// It has a letter for each option.
pub fn code_of(options: [Option]) -> Text { "ABC"[..options.size] }

// Each part's id is its name, and the catalog's only code is `code_of(options)`.
pub fn draft_of(parts: [Part], options: [Option]) -> Draft {
  var groups = List<Group>()
  for at, option in options {
    letter: Text = code_of(options)[at..at + 1]
    groups.push(Group { name: letter, options: Map.of_pairs([(letter, option)]) })
  }

  by_id = Map.of(parts, part => (part.name, part))
  Draft { currency: "EUR", copper_base_per_kg: 1.50, parts: by_id, groups }
}

pub fn catalog_of(parts: [Part], options: [Option]) -> Catalog {
  Catalog.new(draft_of(parts, options))
}

// One line for each bay, as in "2 R7: [1 M3, 2 M2]".
pub fn racks_shown(layout: [Bay]) -> List<Text> {
  layout.map(bay => {
    modules = bay.modules.map(fitting => "{fitting.count} {fitting.id}").join(", ")
    "{bay.count} {bay.rack_id}: [{modules}]"
  })
}
