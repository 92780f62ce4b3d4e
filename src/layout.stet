// Places the modules in the racks. Comparing totals wouldn't do, since a wide module can't straddle
// two racks.
import ./amounts { Count, Quantity }
import ./items { Item, Source }

// `count` units of a part, each of which takes `slots` slots.
pub data Fitting { id: Text, slots: Quantity, count: Quantity }

// `count` racks of one model, each of which holds the same modules. Keeping such racks together
// makes the work independent of the quantities.
pub type Bay {
  pub readonly rack_id: Text,
  pub readonly source: Source,
  pub readonly slots: Count,
  pub readonly count: Quantity,
  pub readonly modules: List<Fitting>,
  pub readonly free_slots: Count,
}
  // No rack is overfull.
  claim @modules.sum(fitting => fitting.slots * fitting.count) + @free_slots == @slots

pub data NoRoom { item: Item }

// The layout has exactly the racks among the items, and holds exactly the items that take slots.
pub spec fn houses(layout: [Bay], items: [Item]) -> Bool {
  every id: Text, slots: Int {
    racks_in(layout, id, slots) == racks_among(items, id, slots)
      and modules_in(layout, id, slots) == modules_among(items, id, slots)
  }
}

spec fn racks_in(layout: [Bay], id: Str, slots: Int) -> Int {
  layout.sum(bay => if bay.rack_id == id and bay.slots == slots { bay.count } else { 0 })
}

spec fn racks_among(items: [Item], id: Str, slots: Int) -> Int {
  items.sum(item => if item.part.kind == :rack { units_if(item, id, slots) } else { 0 })
}

spec fn modules_in(layout: [Bay], id: Str, slots: Int) -> Int {
  layout.sum(bay => bay.count * modules_per_rack(bay, id, slots))
}

spec fn modules_per_rack(bay: Bay, id: Str, slots: Int) -> Int {
  bay.modules.sum(fitting => if fitting.id == id and fitting.slots == slots {
    fitting.count
  } else {
    0
  })
}

spec fn modules_among(items: [Item], id: Str, slots: Int) -> Int {
  items.sum(item => if item.part.kind != :rack and slots > 0 {
    units_if(item, id, slots)
  } else {
    0
  })
}

spec fn units_if(item: Item, id: Str, slots: Int) -> Int {
  if item.id == id and item.part.slots == slots { item.quantity } else { 0 }
}

// The widest modules go first, each into the first rack with room.
pub fn arrange(items: [Item]) -> List<Bay> fails NoRoom {
  claim if succeeds { houses(result, items) }

  var layout = empty_racks(items)
  widest_first = items.sorted_by(item => -item.part.slots)
  for at, item in widest_first {
    invariant every id: Text, slots: Int {
      racks_in(layout, id, slots) == racks_among(items, id, slots)
        and modules_in(layout, id, slots) == modules_among(widest_first[..at], id, slots)
    }

    if item.part.slots_taken() > 0 { place(edit layout, item) }
  }

  layout
}

fn empty_racks(items: [Item]) -> List<Bay> {
  claim every id: Text, slots: Int {
    racks_in(result, id, slots) == racks_among(items, id, slots)
      and modules_in(result, id, slots) == 0
  }

  var layout = List<Bay>()
  for item in items {
    if item.part.kind != :rack { continue }
    layout.push(Bay {
      rack_id: item.id,
      source: item.source,
      slots: item.part.slots,
      count: item.quantity,
      modules: [],
      free_slots: item.part.slots,
    })
  }

  layout
}

fn place(edit layout: List<Bay>, item: Item) fails NoRoom {
  require item.part.slots > 0
  claim if succeeds {
    every id: Text, slots: Int {
      racks_in(layout, id, slots) == racks_in(old layout, id, slots)
        and modules_in(layout, id, slots)
          == modules_in(old layout, id, slots) + units_if(item, id, slots)
    }
  }

  width = item.part.slots
  var left: Count = item.quantity
  while left > 0 {
    invariant every id: Text, slots: Int {
      racks_in(layout, id, slots) == racks_in(old layout, id, slots)
        and modules_in(layout, id, slots)
          == modules_in(old layout, id, slots)
            + if item.id == id and width == slots { item.quantity - left } else { 0 }
    }

    at = layout.find_where(bay => bay.free_slots >= width) else fail NoRoom { item }
    per_rack = min(layout[at].free_slots / width, left)
    racks = min(layout[at].count, left / per_rack)
    fit(edit layout, at, racks, Fitting { id: item.id, slots: width, count: per_rack })
    left -= racks * per_rack
  }
}

// Puts the fitting in each of a bay's first few racks. The rest become a bay of their own.
fn fit(edit layout: List<Bay>, at: Size, racks: Quantity, fitting: Fitting) {
  require at < layout.size and racks <= layout[at].count
  require fitting.slots * fitting.count <= layout[at].free_slots
  claim every id: Text, slots: Int {
    racks_in(layout, id, slots) == racks_in(old layout, id, slots)
  }

  claim every id: Text, slots: Int {
    modules_in(layout, id, slots)
      == modules_in(old layout, id, slots)
        + if fitting.id == id and fitting.slots == slots { racks * fitting.count } else { 0 }
  }

  bay = copy layout[at]
  layout[at] = Bay {
    ..bay,
    count: racks,
    modules: bay.modules + [fitting],
    free_slots: bay.free_slots - fitting.slots * fitting.count,
  }

  if racks < bay.count {
    layout.insert(at + 1, Bay { ..bay, count: bay.count - racks })
  }
}
