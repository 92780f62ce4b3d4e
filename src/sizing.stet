// Adds the supplies and racks that the modules still need.
part sizing_exact, sizing_rules, proofs/sizing

import ./amounts { Fine, Money, add, times }
import ./catalog { Catalog, Option, Part, PartKind, has_part }
import ./decoding { Pick }
import ./items { Item, causes_where, have_causes, is_cause_of }
import ./layout {
  Additions, Bay, NoRoom, added_rack_has_a_user, arrange, arrange_with_spares, has_no_added_rack,
  houses, houses_either_way, housed_item_has_rack, joined, wastes_no_rack,
}
import ./limit { most_modules, most_rack_models, most_slots, most_supplies, most_supply_models }
import ./refusal { Refusal, Span, in_order }
import ./search { Plan, best_plan }
import ./warning { Warning }

// There's a `warning` if cheaper racks and supplies may have been missed.
pub data Sizing { added: Additions, warning: Warning? }

// Returns the cheapest racks and supplies with which the items work. The two are chosen together,
// since a cheap supply may take so many slots that it costs a rack.
pub fn additions_for(catalog: Catalog, picks: [Pick], items: [Item]) -> Sizing {
  proved require are_ordered(items, catalog, picks) and have_causes(items)
  claim if succeeds { completes(result.added, items, catalog, picks) }
  claim if fails Refusal(refusal) { is_shortage(refusal, items, catalog, picks) }
  claim if fails Refusal(_) { not can_be_completed(items, catalog, picks) }

  // Nobody pays for a supply when those that the options bring are enough.
  claim if succeeds and is_powered(items) { are_racks(result.added.items) }

  // The search never loses a controller that the quick rule completes, or makes it dearer.
  claim if supply_choices(catalog, picks, items) returns models
      and quick_additions(catalog, picks, items, models) returns some(by_rule) {
    succeeds and is_no_worse(result.added, by_rule)
  }

  // Beyond the search's limit, nothing is added and no room is refused without a warning.
  claim if succeeds {
    result.warning
      == if result.added.items.is_empty() { none } else { beyond_limit(items, catalog, picks) }
  }

  claim if fails Refusal(refusal) { warns_of_no_room(refusal, items, catalog, picks) }

  proof someone_draws_power(items, catalog, picks)
  choices = supply_choices(catalog, picks, items)
  passed = limit_passed(items, offers_for(catalog, picks), choices)
  is_ordinary = passed is none
  added = cheapest_additions(catalog, picks, items, choices, is_ordinary) else {
    refusal = lack_of_room(catalog, picks, items, choices, is_ordinary)
    fail Refusal { ..refusal, warning: passed }
  }

  // No way is cheaper than adding nothing.
  Sizing { added, warning: if added.items.is_empty() { none } else { passed } }
}

// Only an ordinary controller is searched. Returns none if no room was found.
fn cheapest_additions(
  catalog: Catalog,
  picks: [Pick],
  items: [Item],
  choices: [List<Item>],
  is_ordinary: Bool,
) -> Additions? {
  proved require are_ordered(items, catalog, picks) and have_causes(items)
  proved require are_fair_choices(choices, items, catalog, picks)

  quick = quick_additions(catalog, picks, items, choices)
  if not is_ordinary { return quick }

  mixes = supply_mixes(catalog, picks, items, choices)
  searched = best_additions(catalog, picks, items, mixes) else return quick
  if quick is some(by_rule) and quick_rule_wins(by_rule, searched) { quick } else { searched }
}

// If the quick rule has found the same parts, its layout stands. It's only ever cheaper if the
// search has slipped.
fn quick_rule_wins(quick: Additions, searched: Additions) -> Bool {
  quick.items == searched.items or is_cheaper(quick, searched)
}

// Says what's to blame when no room was found. It's a supply only if there's room for everything
// that was ordered.
fn lack_of_room(
  catalog: Catalog,
  picks: [Pick],
  items: [Item],
  choices: [List<Item>],
  is_ordinary: Bool,
) -> Refusal {
  proved require are_ordered(items, catalog, picks) and have_causes(items)
  proved require are_fair_choices(choices, items, catalog, picks)
  claim if succeeds {
    result.reason is :no_rack(_) and is_shortage(result, items, catalog, picks)
  }

  proof someone_draws_power(items, catalog, picks)
  supply = choices.last()?.first()
  if not (is_ordinary and supply is not none and can_be_housed(catalog, picks, items)) {
    without_supplies = cheapest_racks(catalog, picks, items) catch NoRoom(no_room) {
      at = rightmost(picks, option => option.brings(no_room.item.id))
      return Refusal { at, reason: :no_rack(no_room.item.part.name) }
    }

    proof housed_items_have_racks(without_supplies, items, catalog, picks)
  }

  name = supply?.part.name else panic("power is lacking, or that would have done")
  Refusal { at: last_to_draw_power(catalog, picks), reason: :no_rack(name) }
}

// The rule for a controller of any size: the cheapest supplies of one model and racks of one model,
// when the widest modules are placed first.
fn quick_additions(
  catalog: Catalog,
  picks: [Pick],
  items: [Item],
  choices: [List<Item>],
) -> Additions? {
  proved require are_ordered(items, catalog, picks) and have_causes(items)
  proved require are_fair_choices(choices, items, catalog, picks)
  claim if succeeds and result is some(best) { completes(best, items, catalog, picks) }
  claim if succeeds and result is none {
    every choice in choices { not has_wide_rack(items + choice, catalog, picks) }
  }

  claim if succeeds and result is none and not choices.is_empty() and is_powered(items) {
    cheapest_racks(catalog, picks, items) fails NoRoom(_)
  }

  var cheapest: Additions? = none
  for tried, supplies in choices {
    invariant if cheapest is none and tried > 0 and is_powered(items) {
      cheapest_racks(catalog, picks, items) fails NoRoom(_)
    }

    invariant if cheapest is some(best) { completes(best, items, catalog, picks) }

    racks = cheapest_racks(catalog, picks, items + supplies) catch NoRoom(_) { continue }
    proof racks_and_supplies_complete(catalog, picks, items, racks, supplies)
    added = Additions { items: racks.items + supplies, layout: racks.layout }
    if is_cheaper(added, cheapest) { cheapest = added }
  }

  cheapest
}

// Each choice is enough of one model. If no power is lacking, the only choice is to add nothing.
fn supply_choices(catalog: Catalog, picks: [Pick], items: [Item]) -> List<List<Item>> {
  proved require are_ordered(items, catalog, picks) and have_causes(items)
  claim if succeeds {
    every choice in result { is_fair_choice(choice, items, catalog, picks) }
  }

  claim if succeeds and is_powered(items) {
    every choice in result { choice.is_empty() }
  }

  claim if succeeds { watts_lacking(items) succeeds }

  // Every supply that may be added is tried.
  claim if succeeds { not result.is_empty() }
  claim if succeeds and not is_powered(items) {
    every id, part in catalog.parts {
      part.kind != :supply or not is_addable(id, part, picks) or has_choice_of(result, part)
    }
  }

  claim if fails Refusal(refusal) {
    refusal.reason is :no_supply(_) and is_shortage(refusal, items, catalog, picks)
  }

  lacking = watts_lacking(items)
  if lacking <= 0 { return [[]] }

  consumers = causes_where(items, part => part.watts_drawn() > 0)
  causes = in_order(consumers + restrictions_on(:supply, catalog, picks))
  prove not causes.is_empty() by {
    if items.first_where(item => uses_one(item.part, :supply)) is some(user) {
      prove causes.has(user.causes[0])
    }
  }

  var choices = List<List<Item>>()
  for id, part in catalog.parts {
    invariant every done, supply in catalog.parts {
      if not _rest.has(done) and supply.kind == :supply and is_addable(done, supply, picks) {
        has_choice_of(choices, supply)
      }
    }

    if part.kind != :supply or not may_add(id, part, picks) { continue }
    quantity = lacking.units.ceil_div(part.watts.units)
    choice: List<Item> = [Item { id, part, quantity, source: :added, causes: copy causes }]
    prove power_lacking(items + choice) == lacking.units - part.watts.units * quantity
    prove are_added_for(choice, items, catalog, picks)
    choices.push(choice)
  }

  proof someone_draws_power(items, catalog, picks)
  if choices.is_empty() {
    fail Refusal { at: last_to_draw_power(catalog, picks), reason: :no_supply(lacking) }
  }

  choices
}

// This is negative if there's power to spare.
fn watts_lacking(items: [Item]) -> Fine {
  claim if succeeds { result.units == power_lacking(items) }

  var lacking: Fine = 0
  for item in items {
    lacking = add(lacking, times(item.part.watts_drawn() - item.part.watts_given(), item.quantity))
  }

  lacking
}

// Adds nothing if the items' own racks have room.
fn cheapest_racks(catalog: Catalog, picks: [Pick], items: [Item]) -> Additions {
  proved require has_no_added_rack(items) and have_causes(items)
  claim if succeeds { is_fair_housing(result, items, catalog, picks) }
  claim if fails NoRoom(no_room) {
    items.has(no_room.item)
      and uses_one(no_room.item.part, :rack)
      and not has_wide_rack(items, catalog, picks)
  }

  layout = arrange(items) catch no_room { return add_racks(catalog, picks, items, no_room.item) }
  Additions { items: [], layout }
}

// `homeless` is the widest part for which the items' own racks have no room.
fn add_racks(catalog: Catalog, picks: [Pick], items: [Item], homeless: Item) -> Additions {
  proved require items.has(homeless) and uses_one(homeless.part, :rack)
  proved require has_no_added_rack(items) and have_causes(items)
  claim if succeeds { is_fair_housing(result, items, catalog, picks) }
  claim if fails NoRoom(no_room) {
    no_room.item == homeless and not has_wide_rack(items, catalog, picks)
  }

  causes = rack_causes(catalog, picks, items)
  prove causes.has(homeless.causes[0])
  var cheapest: Additions? = none
  for id, part in catalog.parts {
    // Every candidate is sound, so the proof doesn't depend on which is cheapest.
    invariant if cheapest is some(best) { is_fair_housing(best, items, catalog, picks) }

    if part.kind != :rack or not may_add(id, part, picks) { continue }
    model = Item { id, part, quantity: 1, source: :added, causes: copy causes }
    prove is_added_for(model, items, catalog, picks)
    racks = arrange_with_spares(items, model) catch NoRoom(_) { continue }
    if is_cheaper(racks, cheapest) { cheapest = racks }
  }

  cheapest else fail NoRoom { item: homeless }
}

fn rack_causes(catalog: Catalog, picks: [Pick], items: [Item]) -> List<Span> {
  in_order(
    causes_where(items, part => part.slots_taken() > 0) + restrictions_on(:rack, catalog, picks)
  )
}

fn may_add(id: Str, part: Part, picks: [Pick]) -> Bool {
  part.added_as_needed and not picks.any(pick => pick.option.rules_out.has(id))
}

// The options that narrow the choice among parts of this kind, as a voltage does for supplies.
fn restrictions_on(kind: PartKind, catalog: Catalog, picks: [Pick]) -> List<Span> {
  claim every span: Span {
    result.has(span) == is_restriction(span, kind, catalog, picks)
  }

  picks
    .filter(pick => pick.option.rules_out.any(id => catalog.parts.get(id)?.kind == kind))
    .map(pick => pick.span)
}

// A price that doesn't fit is dearer than any that does, so it only matters if it's the sole
// choice.
fn is_cheaper(added: Additions, best_so_far: Additions?) -> Bool {
  best = best_so_far else return true
  price = list_price(added.items) catch _ { return false }
  best_price = list_price(best.items) catch _ { return true }
  price < best_price
}

fn list_price(items: [Item]) -> Money {
  claim succeeds == (list_cents(items) <= Int.max_value())
  claim if succeeds { result.units == list_cents(items) }

  var total: Money = 0
  for item in items { total = add(total, times(item.part.price, item.quantity)) }
  total
}

fn last_to_draw_power(catalog: Catalog, picks: [Pick]) -> Span {
  proved require any pick in picks { draws_power(pick.option, catalog) }
  claim is_last(result, picks, option => draws_power(option, catalog))

  rightmost(picks, option => catalog.parts.any((id, part) => {
    part.watts_drawn() > 0 and option.brings(id)
  }))
}

// A shortage is blamed on the last option that has a share in it.
fn rightmost(picks: [Pick], has_share: pure fn(Option) -> Bool) -> Span {
  proved require any pick in picks { has_share(pick.option) }
  claim is_last(result, picks, has_share)

  picks.last_where(pick => has_share(pick.option))?.span else panic("an option caused it")
}
