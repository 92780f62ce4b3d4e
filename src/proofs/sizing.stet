part of sizing

// Racks take no slots, and neither racks nor supplies draw power.
proof fn additions_bring_no_causes(
  catalog: Catalog,
  picks: [Pick],
  items: [Item],
  racks: [Item],
  supplies: [Item],
) {
  require are_racks(racks) and are_added_for(racks, items + supplies, catalog, picks)
  require are_supplies(supplies) and are_added_for(supplies, items, catalog, picks)
  claim are_added_for(racks + supplies, items + (racks + supplies), catalog, picks)
}

proof fn racks_and_supplies_complete(
  catalog: Catalog,
  picks: [Pick],
  items: [Item],
  racks: Additions,
  supplies: [Item],
) {
  require is_fair_choice(supplies, items, catalog, picks)
  require is_fair_housing(racks, items + supplies, catalog, picks)
  claim is_complete(racks.items + supplies, racks.layout, items, catalog, picks)

  houses_either_way(racks.layout, items, supplies, racks.items)
  additions_bring_no_causes(catalog, picks, items, racks.items, supplies)
}

proof fn someone_draws_power(items: [Item], catalog: Catalog, picks: [Pick]) {
  require are_ordered(items, catalog, picks)
  claim is_powered(items) or any pick in picks { draws_power(pick.option, catalog) }
}

proof fn housed_items_have_racks(racks: Additions, items: [Item], catalog: Catalog, picks: [Pick]) {
  require is_fair_housing(racks, items, catalog, picks)
  claim each_has_a_rack(items, catalog, picks)

  prove every item in items {
    not uses_one(item.part, :rack) or any rack in items + racks.items {
      rack.part.kind == :rack and item.part.slots <= rack.part.slots
    }
  } by {
    if uses_one(item.part, :rack) {
      housed_item_has_rack(racks.layout, items + racks.items, item)
    }
  }
}
