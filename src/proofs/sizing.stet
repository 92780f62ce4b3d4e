part of sizing

proof fn racks_leave_power_alone(items: [Item], racks: [Item], supplies: [Item]) {
  require are_racks(racks)
  claim power_lacking(items + (racks + supplies)) == power_lacking(items + supplies)
  claim if wastes_no_supply(items + supplies) { wastes_no_supply(items + (racks + supplies)) }
}

// Racks take no slots, and neither racks nor supplies draw power.
proof fn additions_bring_no_causes(
  catalog: Catalog,
  picks: [Pick],
  items: [Item],
  racks: [Item],
  supplies: [Item],
) {
  require are_racks(racks) and are_added_for(racks, items + supplies, catalog, picks)
  require are_supplies(supplies) and are_added_for(supplies, items, catalog, picks)
  claim are_added_for(racks + supplies, items + (racks + supplies), catalog, picks)
}

proof fn someone_draws_power(items: [Item], catalog: Catalog, picks: [Pick]) {
  require are_ordered(items, catalog, picks)
  claim is_powered(items) or any pick in picks { draws_power(pick.option, catalog) }
}
