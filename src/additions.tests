// Tests which racks and supplies a quote adds, and where the modules sit.
import random
import ./amounts { Fine, Money, Quantity, TooLarge }
import ./catalog { Option, Part }
import ./controller { Controller }
import ./quoting { Quote, quote }
import ./refusal { Refusal, Span }
import ./report { quote_text }
import ./sample {
  acme_terms, catalog_of, code_of, including, list_terms, module_of, never_added, rack, racks_shown,
  requiring, sample, supply,
}
import ./ways { best_way, can_house_by_adding }

fn quoted(parts: [Part], options: [Option]) -> Quote {
  quote(catalog_of(parts, options), code_of(options), list_terms)
}

fn Quote.added(self) -> List<Text> {
  @configuration.items
    .filter(item => item.source == :added)
    .map(item => "{item.quantity} {item.id}")
}

fn kit_options() -> List<Option> {
  [including([("R4", 1), ("R3", 1)]), requiring([("M3", 1)]), requiring([("M2", 2)])]
}

test "a kit that has room gets no other rack, in whichever order its racks are listed" {
  var racks: List<Part> = [rack(4, 100), rack(3, 80)]
  if each(false, true) { racks.reverse() }
  if each(false, true) { racks = racks.map(never_added) }
  priced = quoted(racks + [module_of(3), module_of(2)], kit_options())
  expect priced.added().is_empty() and priced.net_price == 30.00
  expect racks_shown(priced.configuration.layout).sorted() == ["1 R3: [1 M3]", "1 R4: [2 M2]"]
}

test "the power is blamed if the ordered parts alone would just fit" {
  racks = [rack(4, 100), rack(3, 80)].map(never_added)
  parts = racks + [module_of(3, 5), module_of(2), supply(30, 1, 130)]
  expect quoted(parts, kit_options()) fails Refusal {
    at: Span { start: 1, end: 2 },
    reason: :no_rack("S30"),
    warning: none,
  }
}

// The modules are cut from the racks' own slots, so they're known to fit.
test "modules that the options' own racks could hold are never charged a rack" (seed: u64) {
  var rng = random.new(seed)
  var parts = [1, 2, 3, 4].map(slots => module_of(slots))
  var racks = List<(Text, Quantity)>(), modules = Map<Text, Int>()
  for slots in rng.sample([2, 3, 4, 5, 6, 7, 9], 1 + rng.below(3)) {
    count = 1 + rng.below(2)
    parts.push(Part { ..rack(slots, 100), added_as_needed: rng.chance(0.5) })
    racks.push(("R{slots}", count))
    for _ in 0..count {
      var free = slots
      while free > 0 {
        width = min(2 + rng.below(3), free)
        modules.increment("M{width}")
        free -= width
      }
    }
  }

  rng.shuffle(edit parts)
  required = requiring(modules.map((id, count) => (id, Quantity(count))))
  expect quoted(parts, [including(racks), required]).added().is_empty()
}

test "racks of two models are added if that's cheaper" {
  priced = quote(sample(), "RC5-C2A-MMMM-00", list_terms)
  expect priced.added() == ["1 RACK-4", "1 RACK-9", "1 PS-AC75"]
  expect priced.hardware.last_items(3).map(line => "{line.name} by {line.causes}") == [
    "4-slot rack by [5-6, 7, 9, 10, 11, 12]",
    "9-slot rack by [5-6, 7, 9, 10, 11, 12]",
    "75 W supply, 230 V AC by [5-6, 7, 9, 10, 11, 12]",
  ]
  expect priced.hardware_price == 4892.20 and priced.net_price == 4907.06
  expect priced.surcharges[0].basis == :metal(1.93, 7.70) and priced.surcharges[0].amount == 14.86
}

test "the charges and discounts follow from the cheaper racks" {
  priced = quote(sample(), "RC5-C2A-MMRR-1B", acme_terms())
  expect priced.added() == ["1 RACK-4", "1 RACK-9", "1 PS-AC75"]
  expect priced.hardware_price == 3794.40 and priced.list_price == 4173.84
  expect priced.surcharges[0].amount == 14.78 and priced.net_price == 2988.64
}

test "added racks are packed as tightly as they can be" {
  priced = quoted([rack(7, 100), module_of(3), module_of(2)], [requiring([("M3", 2), ("M2", 4)])])
  expect priced.added() == ["2 R7"] and priced.net_price == 260.00
  expect racks_shown(priced.configuration.layout) == ["2 R7: [1 M3, 2 M2]"]
}

test "at the same price, the fewest racks win" {
  priced = quoted([rack(4, 150), rack(8, 300), module_of(1)], [requiring([("M1", 6)])])
  expect priced.added() == ["1 R8"] and priced.net_price == 360.00
}

test "two different supplies are added if only they would fit" {
  parts = [never_added(rack(4, 100)), module_of(1, 100), supply(75, 2, 235), supply(30, 1, 130)]
  priced = quoted(parts, [including([("R4", 1)]), requiring([("M1", 1)])])
  expect priced.added() == ["1 S75", "1 S30"] and priced.net_price == 375.00
  expect quote_text(priced).ends_with(" 100 of 105 W\n")
}

test "the largest ordinary controller gets the cheapest racks and supplies" {
  racks = [rack(4, 160), rack(7, 240), rack(10, 320), rack(13, 400), rack(17, 500)]
  supplies = [supply(30, 1, 130), supply(75, 2, 235), supply(120, 3, 340)]
  modules = [1, 2, 3, 4].map(slots => module_of(slots, 6))
  priced = quoted(racks[..] + supplies + modules, [requiring(modules.map(part => (part.name, 8)))])
  expect priced.added() == ["5 R17", "1 S75", "1 S120"] and priced.net_price == 3395.00
  expect priced.configuration.layout.all(bay => bay.free_slots == 0)
  expect quote_text(priced).ends_with(" 192 of 195 W\n")
}

// The quick rule adds one model, so two show that the search ran.
test "the search takes up to 32 modules, of up to four slots" {
  parts = [rack(30, 100), rack(5, 30), module_of(1), module_of(4), module_of(5)]
  expect quoted(parts, [requiring([("M1", 32)])]).added() == ["1 R30", "1 R5"]
  expect quoted(parts, [requiring([("M1", 33)])]).added() == ["2 R30"]
  expect quoted(parts, [requiring([("M1", 27), ("M4", 1)])]).added() == ["1 R30", "1 R5"]
  expect quoted(parts, [requiring([("M1", 27), ("M5", 1)])]).added() == ["2 R30"]
}

test "the search takes up to six rack models, not counting those that can't be added" {
  dear = [6, 7, 8, 9, 10].map(slots => rack(slots, 900))
  parts = dear[..] + [rack(30, 100), rack(5, 30), module_of(1)]
  modules = requiring([("M1", 32)])
  expect quoted(parts, [modules]).added() == ["2 R30"]
  expect quoted(parts, [Option { ..modules, rules_out: ["R6"] }]).added() == ["1 R30", "1 R5"]
}

fn supplies_for_100_watts(others: [Part]) -> List<Text> {
  parts = others + [rack(20, 0), module_of(1, 100), supply(75, 2, 235), supply(30, 1, 130)]
  quoted(parts, [including([("R20", 1)]), requiring([("M1", 1)])]).added()
}

test "the search takes up to four supply models, of up to four slots, if eight of each would do" {
  expect supplies_for_100_watts([supply(12.5, 4, 900), supply(40, 1, 900)]) == ["1 S75", "1 S30"]
  expect supplies_for_100_watts([supply(12.4999, 4, 900)]) == ["2 S75"]
  expect supplies_for_100_watts([supply(12.5, 5, 900)]) == ["2 S75"]
  expect supplies_for_100_watts([supply(40, 1, 900), supply(50, 1, 900), supply(60, 1, 900)])
    == ["2 S75"]
}

test "the supplies on offer don't count toward the limit if no power is lacking" {
  parts = [rack(30, 100), rack(5, 30), module_of(1), supply(1, 9, 1)]
  expect quoted(parts, [requiring([("M1", 32)])]).added() == ["1 R30", "1 R5"]
}

test "huge racks, and huge numbers of them, are searched like any others" {
  most = Int.max_value()
  modules = requiring([("M3", 1), ("M2", 2), ("M1", 20)])
  parts = [rack(1, 1), rack(4, 100), rack(3, 80), module_of(3), module_of(2), module_of(1)]
  expect quoted(parts[..] + [rack(most, 170)], [modules]).added() == ["1 R{most}"]
  expect quoted(parts, [including([("R1", most)]), modules]).added() == ["1 R4", "1 R3"]
}

test "a controller whose only way is too dear for 64 bits isn't told that there's no room" {
  dearest = Money.units(Int.max_value())
  parts = [
    never_added(rack(4, 0)),
    module_of(1, 100),
    supply(75, 2, dearest),
    supply(30, 1, dearest),
  ]
  expect quoted(parts, [including([("R4", 1)]), requiring([("M1", 1)])]) fails TooLarge {}
}

test "the cheapest way wins, even if its quote is then too large" {
  heavy = Part { ..rack(1, 1), copper_kg: 900_000_000_000_000 }
  options = [requiring([("M1", 2)])]
  expect quoted([never_added(heavy), rack(2, 5), module_of(1)], options).added() == ["1 R2"]
  expect quoted([heavy, rack(2, 5), module_of(1)], options) fails TooLarge {}
}

// Prices are few and small, so that many ways tie. Eight of any supply would be enough.
fn drawn_controller(seed: u64) -> Controller {
  var rng = random.new(seed), parts = List<Part>(), ordered = List<Part>()
  for slots in rng.sample([1, 2, 3, 4, 5, 6, 7, 9, 10], 1 + rng.below(4)) {
    part = Part {
      ..rack(slots, Money.units(rng.below(slots + 1))),
      added_as_needed: rng.chance(0.7),
    }

    parts.push(part)
    if rng.chance(0.4) { ordered.grow_by(1 + rng.below(2), part) }
  }

  for watts in rng.sample([3, 4, 5, 7, 11], 1 + rng.below(4)) {
    part = supply(Fine.units(watts * 10_000), rng.below(5), Money.units(rng.below(watts)))
    parts.push(part)
    if rng.chance(0.1) { ordered.push(part) }
  }

  modules = [1, 2, 3, 4].map(slots => module_of(slots, Fine.units(rng.below(4) * 10_000)))
  for _ in 0..=rng.below(8) { ordered.push(modules[rng.below(4)]) }
  parts += modules
  rng.shuffle(edit parts)
  Controller { parts, ordered }
}

fn expect_best_way(controller: Controller) {
  options = controller.options()
  way = best_way(controller.ordered, controller.offered())
  priced = quoted(controller.parts, options) catch Refusal { reason: :no_rack(name), .. } {
    expect way is none
    if can_house_by_adding(
      controller.ordered,
      controller.offered().filter(part => part.kind == :rack),
    ) {
      expect controller.offered().last_where(part => part.kind == :supply)?.name == name
    } else {
      expect controller.ordered.any(part => part.name == name)
    }

    return
  }

  added = priced.configuration.items.filter(item => item.source == :added)
  expect way == added.flat_map(item => List.filled(item.quantity, item.part))
}

test "no other racks and supplies would be better, and a refusal means that none would do" (
  seed: u64,
) {
  expect_best_way(drawn_controller(seed))
}
