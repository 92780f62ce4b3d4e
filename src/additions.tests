// Tests which racks and supplies a quote adds, and where the modules sit.
import ./catalog { Catalog, Option, Part }
import ./quoting { Quote, Terms, quote }
import ./refusal { Refusal, Span }
import ./sample { catalog_of, including, module_of, never_added, rack, requiring, supply }

const terms = Terms { copper_per_kg: 9.20 }

fn quoted(parts: [Part], options: [Option]) -> Quote {
  quote(catalog_of(parts, options), "ABC"[..options.size], terms)
}

fn Quote.added(self) -> List<Text> {
  @configuration.items
    .filter(item => item.source == :added)
    .map(item => "{item.quantity} {item.id}")
}

fn Quote.racks(self) -> List<Text> {
  @configuration.layout.map(bay => {
    modules = bay.modules.map(fitting => "{fitting.count} {fitting.id}").join(", ")
    "{bay.count} {bay.rack_id}: {modules}"
  })
}

fn kit_options() -> List<Option> {
  [including([("R4", 1), ("R3", 1)]), requiring([("M3", 1)]), requiring([("M2", 2)])]
}

test "a kit that has room gets no other rack, in whichever order its racks are listed" {
  var racks: List<Part> = [rack(4, 100), rack(3, 80)]
  if each(false, true) { racks.reverse() }
  if each(false, true) { racks = racks.map(never_added) }
  priced = quoted(racks + [module_of(3), module_of(2)], kit_options())
  expect priced.added().is_empty() and priced.net_price == 30.00
  expect priced.racks().sorted() == ["1 R3: 1 M3", "1 R4: 2 M2"]
}

test "the power is blamed if the ordered parts alone would just fit" {
  racks = [rack(4, 100), rack(3, 80)].map(never_added)
  parts = racks + [module_of(3, 5), module_of(2), supply(30, 1, 130)]
  expect quoted(parts, kit_options()) fails Refusal {
    at: Span { start: 1, end: 2 },
    reason: :no_rack("S30"),
  }
}
