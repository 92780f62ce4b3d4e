part of layout

proof fn bay_is_among(layout: [Bay], items: [Item], bay: Bay) {
  require houses(layout, items) and layout.has(bay)
  claim any item in items {
    item.part.kind == :rack
      and item.id == bay.rack_id
      and item.part.slots == bay.slots
      and item.source == bay.source
  }

  prove racks_in(layout, bay.rack_id, bay.slots, bay.source) > 0
}

// The order of the items doesn't matter.
pub proof fn houses_either_way(layout: [Bay], a: [Item], b: [Item], c: [Item]) {
  claim if houses(layout, a + b + c) { houses(layout, a + (c + b)) }
}

pub proof fn housed_item_has_rack(layout: [Bay], items: [Item], item: Item) {
  require houses(layout, items) and items.has(item) and item.part.slots_taken() > 0
  claim any rack in items {
    rack.part.kind == :rack and item.part.slots <= rack.part.slots
  }

  prove modules_in(layout, item.id, item.part.slots) > 0

  if layout.first_where(bay => modules_per_rack(bay, item.id, item.part.slots) > 0) is some(bay) {
    bay_is_among(layout, items, bay)
  }
}

// An added rack holds a module, so some item takes slots.
pub proof fn added_rack_has_a_user(layout: [Bay], items: [Item], rack: Item) {
  require houses(layout, items) and wastes_no_rack(layout)
  require items.has(rack) and rack.source == :added and rack.part.kind == :rack
  claim any item in items { item.part.slots_taken() > 0 }

  prove racks_in(layout, rack.id, rack.part.slots, :added) > 0

  if layout.first_where(bay => bay.source == :added) is some(bay) {
    fitting = bay.modules[0]
    prove modules_in(layout, fitting.id, fitting.slots) > 0
  }
}
