// What the claims about added racks and supplies mean.
part of sizing

pub spec fn is_powered(items: [Item]) -> Bool { power_lacking(items) <= 0 }

// In the smallest unit of Watts.
spec fn power_lacking(items: [Item]) -> Int {
  items.sum(item => {
    watts = item.part.watts.units * item.quantity
    if item.part.kind == :supply { -watts } else { watts }
  })
}

// It's a rack or a supply that the catalog offers for adding, and no option rules it out.
pub spec fn is_addable(id: Str, part: Part, picks: [Pick]) -> Bool {
  part.kind is :rack | :supply
    and part.added_as_needed
    and every pick in picks { not pick.option.rules_out.has(id) }
}

pub spec fn are_fair_additions(added: [Item], catalog: Catalog, picks: [Pick]) -> Bool {
  every item in added {
    catalog.parts.get(item.id) == item.part
      and item.source == :added
      and is_addable(item.id, item.part, picks)
  }
}

// Without any one of the added supplies, power would be lacking.
pub spec fn wastes_no_supply(items: [Item]) -> Bool {
  every item in items {
    if item.source == :added and item.part.kind == :supply {
      power_lacking(items) + item.part.watts.units > 0
    }
  }
}

// An added rack or supply names just the characters of the items that use one, and those of the
// options that rule out another of its kind.
pub spec fn is_added_for(added: Item, items: [Item], catalog: Catalog, picks: [Pick]) -> Bool {
  every span: Span {
    added.causes.has(span)
      == (is_cause_of(span, items, part => uses_one(part, added.part.kind))
        or is_restriction(span, added.part.kind, catalog, picks))
  }
}

// The part takes slots in a rack, or draws power from a supply.
spec fn uses_one(part: Part, kind: PartKind) -> Bool {
  part.kind != kind and if kind == :rack { part.slots > 0 } else { part.watts > 0 }
}

spec fn is_restriction(span: Span, kind: PartKind, catalog: Catalog, picks: [Pick]) -> Bool {
  any pick in picks {
    pick.span == span and any id in pick.option.rules_out { catalog.parts.get(id)?.kind == kind }
  }
}

spec fn are_added_for(added: [Item], items: [Item], catalog: Catalog, picks: [Pick]) -> Bool {
  every item in added {
    is_added_for(item, items, catalog, picks) and not item.causes.is_empty()
  }
}

// The options bring each of the items from the catalog.
spec fn are_ordered(items: [Item], catalog: Catalog, picks: [Pick]) -> Bool {
  every item in items {
    item.source != :added
      and catalog.parts.get(item.id) == item.part
      and any pick in picks { has_part(pick.option, item.id) }
  }
}

spec fn are_supplies(items: [Item]) -> Bool {
  every item in items { item.part.kind == :supply }
}

spec fn are_racks(items: [Item]) -> Bool {
  every item in items { item.part.kind == :rack }
}

// Some rack that may be added is wide enough for every item, and for a supply if one is needed.
pub spec fn can_be_completed(items: [Item], catalog: Catalog, picks: [Pick]) -> Bool {
  any id, rack in catalog.parts {
    rack.kind == :rack
      and is_addable(id, rack, picks)
      and all_fit(items, rack)
      and (is_powered(items) or any other, supply in catalog.parts {
        supply.kind == :supply and is_addable(other, supply, picks) and supply.slots <= rack.slots
      })
  }
}

spec fn all_fit(items: [Item], rack: Part) -> Bool {
  every item in items { item.part.kind == :rack or item.part.slots <= rack.slots }
}

spec fn has_wide_rack(items: [Item], catalog: Catalog, picks: [Pick]) -> Bool {
  any id, rack in catalog.parts {
    rack.kind == :rack and is_addable(id, rack, picks) and all_fit(items, rack)
  }
}

// No item is too wide for all of the options' own racks and all those that may be added.
spec fn each_has_a_rack(items: [Item], catalog: Catalog, picks: [Pick]) -> Bool {
  every item in items {
    not uses_one(item.part, :rack)
      or (any own in items { own.part.kind == :rack and item.part.slots <= own.part.slots })
      or any id, rack in catalog.parts {
        rack.kind == :rack and is_addable(id, rack, picks) and item.part.slots <= rack.slots
      }
  }
}

// The refusal points at the rightmost option that brings the part with no room, or draws power. A
// supply never takes the blame for an ordered part that no rack would hold.
pub spec fn is_shortage(refusal: Refusal, items: [Item], catalog: Catalog, picks: [Pick]) -> Bool {
  blames_power =
    not is_powered(items) and is_last(refusal.at, picks, option => draws_power(option, catalog))

  match refusal.reason {
    :no_supply(lacking) =>
      blames_power and lacking.units == power_lacking(items) and offers_no_supply(catalog, picks)
    :no_rack(name) => blames_item(refusal.at, name, items, picks)
      or (blames_power and names_supply(name, catalog) and each_has_a_rack(items, catalog, picks))
    else => false
  }
}

spec fn offers_no_supply(catalog: Catalog, picks: [Pick]) -> Bool {
  every id, part in catalog.parts { part.kind != :supply or not is_addable(id, part, picks) }
}

spec fn names_supply(name: Str, catalog: Catalog) -> Bool {
  any _, part in catalog.parts { part.kind == :supply and part.name == name }
}

spec fn blames_item(at: Span, name: Str, items: [Item], picks: [Pick]) -> Bool {
  any item in items {
    item.part.name == name
      and uses_one(item.part, :rack)
      and is_last(at, picks, option => has_part(option, item.id))
  }
}

spec fn draws_power(option: Option, catalog: Catalog) -> Bool {
  any id, part in catalog.parts { uses_one(part, :supply) and has_part(option, id) }
}

spec fn is_last(span: Span, picks: [Pick], matters: fn(Option) -> Bool) -> Bool {
  any i, pick in picks {
    pick.span == span
      and matters(pick.option)
      and every later in i + 1..picks.size { not matters(picks[later].option) }
  }
}

// The supplies are enough, with none to spare, and each may be added.
spec fn is_fair_choice(supplies: [Item], items: [Item], catalog: Catalog, picks: [Pick]) -> Bool {
  are_supplies(supplies)
    and is_powered(items + supplies)
    and wastes_no_supply(items + supplies)
    and are_fair_additions(supplies, catalog, picks)
    and are_added_for(supplies, items, catalog, picks)
}

// Each choice is fair, and none has a supply unless power is lacking.
spec fn are_fair_choices(
  choices: [List<Item>],
  items: [Item],
  catalog: Catalog,
  picks: [Pick],
) -> Bool {
  (every choice in choices { is_fair_choice(choice, items, catalog, picks) })
    and (not is_powered(items) or every choice in choices { choice.is_empty() })
}

// The racks hold the items, with none to spare, and each may be added.
spec fn is_fair_housing(racks: Additions, items: [Item], catalog: Catalog, picks: [Pick]) -> Bool {
  are_racks(racks.items)
    and houses(racks.layout, items + racks.items)
    and wastes_no_rack(racks.layout)
    and are_fair_additions(racks.items, catalog, picks)
    and are_added_for(racks.items, items, catalog, picks)
}

// With these additions the items are housed and powered, and nothing is added without need.
pub spec fn completes(added: Additions, items: [Item], catalog: Catalog, picks: [Pick]) -> Bool {
  is_complete(added.items, added.layout, items, catalog, picks)
}

spec fn is_complete(
  added: [Item],
  layout: [Bay],
  items: [Item],
  catalog: Catalog,
  picks: [Pick],
) -> Bool {
  all = items + added
  is_powered(all)
    and wastes_no_supply(all)
    and houses(layout, all)
    and wastes_no_rack(layout)
    and are_fair_additions(added, catalog, picks)
    and are_added_for(added, all, catalog, picks)
}

spec fn has_choice_of(choices: [List<Item>], supply: Part) -> Bool {
  any choice in choices { choice is [item] and item.part == supply }
}

// The mix has supplies that may be added, and knows what's lacking with them.
spec fn is_mix_for(mix: Mix, items: [Item], catalog: Catalog, picks: [Pick]) -> Bool {
  are_supplies(mix.supplies)
    and mix.lacking == power_lacking(items + mix.supplies)
    and are_fair_additions(mix.supplies, catalog, picks)
    and are_added_for(mix.supplies, items, catalog, picks)
}

spec fn is_topped_up(mix: Mix, before: Mix, model: Item) -> Bool {
  mix.supplies.last() is some(last)
    and mix.supplies == before.supplies + [Item { ..model, quantity: last.quantity }]
    and mix.lacking == before.lacking - last.quantity * model.part.watts.units
}

spec fn list_cents(items: [Item]) -> Int {
  items.sum(item => item.part.price.units * item.quantity)
}

// It costs no more, unless the other's price doesn't even fit. The same parts have the same layout.
spec fn is_no_worse(added: Additions, other: Additions) -> Bool {
  (list_cents(added.items) <= list_cents(other.items) or list_cents(other.items) > Int.max_value())
    and (added.items != other.items or added.layout == other.layout)
}

// The part of the limit that keeps these items from being searched, if any does.
pub spec fn beyond_limit(items: [Item], catalog: Catalog, picks: [Pick]) -> Warning? {
  if are_ordered(items, catalog, picks)
      and have_causes(items)
      and supply_choices(catalog, picks, items) returns choices {
    limit_passed(items, offers_for(catalog, picks), choices)
  } else {
    none
  }
}

pub spec fn warns_of_no_room(
  refusal: Refusal,
  items: [Item],
  catalog: Catalog,
  picks: [Pick],
) -> Bool {
  refusal.warning
    == if refusal.reason is :no_rack(_) { beyond_limit(items, catalog, picks) } else { none }
}
