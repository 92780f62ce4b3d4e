// What the claims about a layout mean.
part of layout

// The layout has exactly the racks among the items, and holds exactly the items that take slots.
pub spec fn houses(layout: [Bay], items: [Item]) -> Bool {
  (every id: Text, slots: Int, source: Source {
    racks_in(layout, id, slots, source) == racks_among(items, id, slots, source)
  })
    and every id: Text, slots: Int {
      modules_in(layout, id, slots) == modules_among(items, id, slots)
    }
}

// Each added rack holds a module, and no rack before it has room left for any that it holds. The
// options' own racks all come before it.
pub spec fn wastes_no_rack(layout: [Bay]) -> Bool {
  (every bay in layout { bay.source != :added or not bay.modules.is_empty() })
    and is_first_fit(layout)
    and has_added_racks_last(layout)
}

spec fn is_first_fit(layout: [Bay]) -> Bool {
  (every bay in layout { bay.count == 1 or has_no_room_for(bay, bay) })
    and every j in 0..layout.size, i in 0..j { has_no_room_for(layout[i], layout[j]) }
}

spec fn has_no_room_for(bay: Bay, other: Bay) -> Bool {
  every fitting in other.modules { bay.free_slots < fitting.slots }
}

spec fn has_added_racks_last(layout: [Bay]) -> Bool {
  every j in 0..layout.size, i in 0..j { layout[i].source != :added or layout[j].source == :added }
}

spec fn lists_added_racks_last(items: [Item]) -> Bool {
  every j in 0..items.size, i in 0..j { not is_added_rack(items[i]) or items[j].source == :added }
}

spec fn is_added_rack(item: Item) -> Bool { item.source == :added and item.part.kind == :rack }

pub spec fn has_no_added_rack(items: [Item]) -> Bool {
  every item in items { not is_added_rack(item) }
}

spec fn racks_in(layout: [Bay], id: Str, slots: Int, source: Source) -> Int {
  layout.sum(bay => if bay.rack_id == id and bay.slots == slots and bay.source == source {
    bay.count
  } else {
    0
  })
}

spec fn racks_among(items: [Item], id: Str, slots: Int, source: Source) -> Int {
  items.sum(item => if item.part.kind == :rack and item.source == source {
    units_if(item, id, slots)
  } else {
    0
  })
}

spec fn modules_in(layout: [Bay], id: Str, slots: Int) -> Int {
  layout.sum(bay => bay.count * modules_per_rack(bay, id, slots))
}

spec fn modules_per_rack(bay: Bay, id: Str, slots: Int) -> Int {
  bay.modules.sum(fitting => if fitting.id == id and fitting.slots == slots {
    fitting.count
  } else {
    0
  })
}

spec fn modules_among(items: [Item], id: Str, slots: Int) -> Int {
  items.sum(item => if item.part.kind != :rack and slots > 0 {
    units_if(item, id, slots)
  } else {
    0
  })
}

spec fn units_if(item: Item, id: Str, slots: Int) -> Int {
  if item.id == id and item.part.slots == slots { item.quantity } else { 0 }
}

spec fn racks_with_room(layout: [Bay], width: Int) -> Int {
  layout.sum(bay => if bay.free_slots >= width { bay.count } else { 0 })
}

spec fn racks_as_wide(items: [Item], width: Int) -> Int {
  items.sum(item => if item.part.kind == :rack and item.part.slots >= width {
    item.quantity
  } else {
    0
  })
}

spec fn module_count(items: [Item]) -> Int {
  items.sum(item => if item.part.kind != :rack and item.part.slots > 0 { item.quantity } else { 0 })
}

// Between them, the two lists have just the modules among the items.
spec fn share_modules(a: [Item], b: [Item], items: [Item]) -> Bool {
  module_count(a) + module_count(b) == module_count(items) and every id: Text, slots: Int {
    modules_among(a, id, slots) + modules_among(b, id, slots) == modules_among(items, id, slots)
  }
}

spec fn holds_the_same(a: [Bay], b: [Bay]) -> Bool {
  every id: Text, slots: Int, source: Source {
    racks_in(a, id, slots, source) == racks_in(b, id, slots, source)
      and modules_in(a, id, slots) == modules_in(b, id, slots)
  }
}
