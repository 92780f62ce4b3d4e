// Sets up the search for an ordinary controller, and carries out its plan.
part of sizing

// One unit of each model that may be added, in the catalog's order, and with no causes yet.
fn offers_for(catalog: Catalog, picks: [Pick]) -> List<Item> {
  claim are_fair_additions(result, catalog, picks)

  catalog.parts.filter_map((id, part) => {
    if part.kind is not :rack | :supply or not may_add(id, part, picks) { return none }
    Item { id, part, quantity: 1, source: :added, causes: [] }
  })
}

// Returns none for an ordinary controller, which is small enough for the search. Each choice is
// enough supplies of one model.
fn limit_passed(items: [Item], offers: [Item], choices: [List<Item>]) -> Warning? {
  modules = items.filter(item => item.part.slots_taken() > 0)
  if modules.sum(item => i128(item.quantity)) > most_modules { return :many_modules }
  if offers.count(offer => offer.part.kind == :rack) > most_rack_models { return :many_rack_models }
  if choices.size > most_supply_models { return :many_supply_models }

  supplies = choices.flat_map(choice => choice)
  if (modules + supplies).first_where(item => item.part.slots > most_slots) is some(wide) {
    name = wide.part.name
    return if wide.part.kind == :supply { :wide_supply(name) } else { :wide_module(name) }
  }

  weak = try supplies.first_where(item => item.quantity > most_supplies)
  :weak_supply(weak.part.name)
}

// Some supplies, and what's still lacking with them, in the smallest unit of Watts.
data Mix { supplies: List<Item>, lacking: Int }

// Every mix of the choices' models that's enough, and has no supply to spare.
fn supply_mixes(
  catalog: Catalog,
  picks: [Pick],
  items: [Item],
  choices: [List<Item>],
) -> List<List<Item>> {
  proved require are_ordered(items, catalog, picks)
  proved require every choice in choices { is_fair_choice(choice, items, catalog, picks) }
  claim succeeds == (watts_lacking(items) succeeds)
  claim if succeeds {
    every mix in result { is_fair_choice(mix, items, catalog, picks) }
  }

  var mixes: List<Mix> = [Mix { supplies: [], lacking: watts_lacking(items).units }]
  for model in choices.flat_map(choice => choice) {
    invariant every mix in mixes { is_mix_for(mix, items, catalog, picks) }

    mixes = mixes.flat_map(mix => mix.topped_up(model))
  }

  mixes.filter(mix => mix.is_just_enough()).map(mix => mix.supplies)
}

// The mix with none of this model, with one, and so on until no power is lacking.
fn Mix.topped_up(self, model: Item) -> List<Mix> {
  claim every mix in result { mix == self or is_topped_up(mix, self, model) }

  var mixes: List<Mix> = [self], lacking = @lacking
  for quantity in 1..=model.quantity {
    invariant lacking == @lacking - (quantity - 1) * model.part.watts.units

    if lacking <= 0 { break }
    lacking -= model.part.watts.units
    mixes.push(Mix { supplies: @supplies + [Item { ..model, quantity }], lacking })
  }

  mixes
}

fn Mix.is_just_enough(self) -> Bool {
  @lacking <= 0 and @supplies.all(item => @lacking + item.part.watts.units > 0)
}

fn best_additions(
  catalog: Catalog,
  picks: [Pick],
  items: [Item],
  mixes: [List<Item>],
) -> Additions? {
  proved require are_ordered(items, catalog, picks) and have_causes(items)
  proved require every mix in mixes { is_fair_choice(mix, items, catalog, picks) }
  claim if result is some(best) { completes(best, items, catalog, picks) }

  plan = try best_plan(items, offers_for(catalog, picks), mixes)
  supplies = try mixes.get(plan.choice)
  racks = try planned_racks(catalog, picks, items + supplies, plan)
  proof racks_and_supplies_complete(catalog, picks, items, racks, supplies)
  Additions { items: racks.items + supplies, layout: racks.layout }
}

// Some racks would house the items, leaving aside their power.
fn can_be_housed(catalog: Catalog, picks: [Pick], items: [Item]) -> Bool {
  proved require are_ordered(items, catalog, picks) and have_causes(items)
  claim if result { each_has_a_rack(items, catalog, picks) }

  plan = best_plan(items, offers_for(catalog, picks), [[]]) else return false
  racks = planned_racks(catalog, picks, items, plan) else return false
  proof housed_items_have_racks(racks, items, catalog, picks)
  true
}

// The search isn't proved, so this returns none for a plan that doesn't work or wastes a rack.
fn planned_racks(catalog: Catalog, picks: [Pick], items: [Item], plan: Plan) -> Additions? {
  proved require has_no_added_rack(items) and have_causes(items)
  claim if result is some(racks) { is_fair_housing(racks, items, catalog, picks) }

  causes = rack_causes(catalog, picks, items)
  var racks = List<Item>()
  for position, offer in offers_for(catalog, picks) {
    invariant are_racks(racks) and are_fair_additions(racks, catalog, picks)
    invariant every rack in racks { rack.causes == causes }

    quantity = plan.parts.count(part => part == position)
    if offer.part.kind == :rack and quantity > 0 {
      racks.push(Item { ..offer, quantity, causes: copy causes })
    }
  }

  layout = arrange(items + racks, plan.batches) catch NoRoom(_) { return none }
  if layout.any(bay => bay.source == :added and bay.modules.is_empty()) { return none }
  prove every rack in racks { not rack.causes.is_empty() } by {
    added_rack_has_a_user(layout, items + racks, rack)
  }

  Additions { items: racks, layout: joined(layout) }
}
