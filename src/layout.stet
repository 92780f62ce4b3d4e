// Places the modules in the racks. Comparing totals wouldn't do, since a wide module can't straddle
// two racks.
part layout_rules, proofs/layout

import ./amounts { Count, Quantity, add_counts }
import ./items { Item, Source }

// `count` units of a part, each of which takes `slots` slots.
pub data Fitting { id: Text, slots: Quantity, count: Quantity }

// `count` racks of one model, each of which holds the same modules. Keeping such racks together
// makes the work independent of the quantities.
pub type Bay {
  pub readonly rack_id: Text,
  pub readonly source: Source,
  pub readonly slots: Count,
  pub readonly count: Quantity,
  pub readonly modules: List<Fitting>,
  pub readonly free_slots: Count,
}
  // No rack is overfull.
  claim @modules.sum(fitting => fitting.slots * fitting.count) + @free_slots == @slots

pub data NoRoom { item: Item }

// Any `count` modules that take `slots` slots each.
pub data Batch { slots: Count, count: Count }

// Each module goes into the first rack with room. Those in the batches go first, in that order, and
// then the rest, widest first. Batches that list a packing rack by rack always find room.
pub fn arrange(items: [Item], batches: [Batch] = []) -> List<Bay> fails NoRoom {
  claim if succeeds { houses(result, items) and is_first_fit(result) }
  claim if fails no_room and batches.is_empty() {
    items.has(no_room.item) and no_room.item.part.slots_taken() > 0
  }

  claim if succeeds and lists_added_racks_last(items) { has_added_racks_last(result) }
  claim if succeeds and has_no_added_rack(items) {
    every bay in result { bay.source != :added }
  } by {
    if succeeds {
      prove every bay in result { not has_no_added_rack(items) or bay.source != :added } by {
        bay_is_among(result, items, bay)
      }
    }
  }

  // A part is never refused if there's a rack as wide as it for every module.
  claim if fails no_room {
    racks_as_wide(items, no_room.item.part.slots) < module_count(items)
  }

  var layout = empty_racks(items)
  queue = in_turn(items, batches)
  for at, item in queue {
    invariant every id: Text, slots: Int, source: Source {
      racks_in(layout, id, slots, source) == racks_among(items, id, slots, source)
        and modules_in(layout, id, slots) == modules_among(queue[..at], id, slots)
    }

    invariant every width: Int {
      racks_with_room(layout, width) >= racks_as_wide(items, width) - module_count(queue[..at])
    }

    if item.part.slots_taken() > 0 { place(edit layout, item) }
  }

  layout
}

// An item is split up if a batch takes only some of its units.
fn in_turn(items: [Item], batches: [Batch]) -> List<Item> {
  claim every id: Text, slots: Int {
    modules_among(result, id, slots) == modules_among(items, id, slots)
  }

  claim module_count(result) == module_count(items)
  claim if batches.is_empty() {
    every item in result { items.has(item) }
  }

  var queue = List<Item>(), waiting = items.sorted_by(item => -item.part.slots)
  for batch in batches {
    invariant share_modules(queue, waiting, items)

    var left = batch.count
    while left > 0 {
      invariant share_modules(queue, waiting, items)

      at = waiting.find_where(item => item.part.slots_taken() == batch.slots) else break
      quantity = min(left, waiting[at].quantity)
      queue.push(Item { ..waiting[at], quantity })
      if quantity == waiting[at].quantity {
        _ = waiting.remove(at)
      } else {
        waiting[at].quantity -= quantity
      }

      left -= quantity
    }
  }

  queue + waiting
}

// Batches fill one rack at a time, so this joins the neighbors that came out alike.
pub fn joined(layout: [Bay]) -> List<Bay> {
  proved require wastes_no_rack(layout)
  claim wastes_no_rack(result) and holds_the_same(result, layout)

  var bays = List<Bay>()
  for at, bay in layout {
    invariant wastes_no_rack(bays + layout[at..]) and holds_the_same(bays, layout[..at])

    if bays.last() is some(last)
        and last.is_like(bay)
        and last.count.checked_add(bay.count) is some(count) {
      bays[bays.size - 1].count = count
    } else {
      bays.push(bay)
    }
  }

  bays
}

fn Bay.is_like(self, other: Bay) -> Bool {
  @rack_id == other.rack_id
    and @source == other.source
    and @slots == other.slots
    and @modules == other.modules
}

// Some racks or supplies to add, and the layout of everything once they're there.
pub data Additions { items: List<Item>, layout: List<Bay> }

// Offers a spare rack like `model` for every module, after the items' own racks, and keeps those
// that get used.
pub fn arrange_with_spares(items: [Item], model: Item) -> Additions {
  proved require has_no_added_rack(items) and model.source == :added and model.part.kind == :rack
  claim if succeeds {
    houses(result.layout, items + result.items) and wastes_no_rack(result.layout)
  }

  claim if succeeds {
    every item in result.items { item == Item { ..model, quantity: item.quantity } }
  }

  claim if fails NoRoom(no_room) {
    items.has(no_room.item) and no_room.item.part.slots_taken() > model.part.slots
  }

  var modules: Count = 0
  for item in items {
    if item.part.slots_taken() > 0 { modules = add_counts(modules, item.quantity) }
  }

  with_spares = items + like(model, modules)
  prove module_count(with_spares) == modules
  prove every width: Int {
    width > model.part.slots or racks_as_wide(with_spares, width) >= modules
  }

  offered = arrange(with_spares)
  prove every bay in offered {
    bay.source != :added or (bay.rack_id == model.id and bay.slots == model.part.slots)
  } by {
    bay_is_among(offered, with_spares, bay)
  }

  layout = offered.filter(bay => bay.source != :added or not bay.modules.is_empty())
  prove racks_in(offered, model.id, model.part.slots, :added) == modules
  prove layout.sum(bay => if bay.source == :added { bay.count } else { 0 }) <= modules
  used = layout.sum(bay => if bay.source == :added { bay.count } else { 0 })
  prove every id: Text, slots: Int {
    modules_in(layout, id, slots) == modules_in(offered, id, slots)
  }

  prove every id: Text, slots: Int, source: Source {
    source == :added or racks_in(layout, id, slots, source) == racks_in(offered, id, slots, source)
  }

  prove every id: Text, slots: Int {
    racks_in(layout, id, slots, :added)
      == if id == model.id and slots == model.part.slots { used } else { 0 }
  }

  prove every id: Text, slots: Int { racks_among(items, id, slots, :added) == 0 }
  Additions { items: like(model, used), layout }
}

fn like(model: Item, quantity: Count) -> List<Item> {
  if quantity == 0 { [] } else { [Item { ..model, quantity }] }
}

fn empty_racks(items: [Item]) -> List<Bay> {
  claim every id: Text, slots: Int, source: Source {
    racks_in(result, id, slots, source) == racks_among(items, id, slots, source)
      and modules_in(result, id, slots) == 0
  }

  claim every width: Int {
    racks_with_room(result, width) == racks_as_wide(items, width)
  }

  claim every bay in result { bay.modules.is_empty() }
  claim if lists_added_racks_last(items) { has_added_racks_last(result) }

  var layout = List<Bay>()
  for at, item in items {
    invariant if any bay in layout { bay.source == :added } {
      any i in 0..at { is_added_rack(items[i]) }
    }

    if item.part.kind != :rack { continue }
    layout.push(Bay {
      rack_id: item.id,
      source: item.source,
      slots: item.part.slots,
      count: item.quantity,
      modules: [],
      free_slots: item.part.slots,
    })
  }

  layout
}

fn place(edit layout: List<Bay>, item: Item) fails NoRoom {
  require item.part.slots > 0
  claim if fails no_room {
    no_room.item == item and racks_with_room(old layout, item.part.slots) < item.quantity
  }

  claim every slots: Int {
    racks_with_room(layout, slots) >= racks_with_room(old layout, slots) - item.quantity
  }

  claim if succeeds {
    every id: Text, slots: Int, source: Source {
      racks_in(layout, id, slots, source) == racks_in(old layout, id, slots, source)
        and modules_in(layout, id, slots)
          == modules_in(old layout, id, slots) + units_if(item, id, slots)
    }
  }

  claim if is_first_fit(old layout) { is_first_fit(layout) }
  claim if has_added_racks_last(old layout) { has_added_racks_last(layout) }

  width = item.part.slots
  var left: Count = item.quantity
  while left > 0 {
    invariant every id: Text, slots: Int, source: Source {
      racks_in(layout, id, slots, source) == racks_in(old layout, id, slots, source)
        and modules_in(layout, id, slots)
          == modules_in(old layout, id, slots)
            + if item.id == id and width == slots { item.quantity - left } else { 0 }
    }

    invariant every slots: Int {
      racks_with_room(layout, slots) >= racks_with_room(old layout, slots) - (item.quantity - left)
    }

    at = layout.find_where(bay => bay.free_slots >= width) else fail NoRoom { item }
    per_rack = min(layout[at].free_slots / width, left)
    racks = min(layout[at].count, left / per_rack)
    fit(edit layout, at, racks, Fitting { id: item.id, slots: width, count: per_rack })
    left -= racks * per_rack
  }
}

// Puts the fitting in each of a bay's first few racks. The rest become a bay of their own.
fn fit(edit layout: List<Bay>, at: Size, racks: Quantity, fitting: Fitting) {
  require at < layout.size and racks <= layout[at].count
  require fitting.slots * fitting.count <= layout[at].free_slots
  claim every id: Text, slots: Int, source: Source {
    racks_in(layout, id, slots, source) == racks_in(old layout, id, slots, source)
  }

  claim every id: Text, slots: Int {
    modules_in(layout, id, slots)
      == modules_in(old layout, id, slots)
        + if fitting.id == id and fitting.slots == slots { racks * fitting.count } else { 0 }
  }

  claim every slots: Int {
    racks_with_room(layout, slots) >= racks_with_room(old layout, slots) - racks
  }

  spec is_first_with_room = every i in 0..at { (old layout)[i].free_slots < fitting.slots }
  spec fills_each =
    racks == 1 or (old layout)[at].free_slots - fitting.slots * fitting.count < fitting.slots
  claim if is_first_fit(old layout) and is_first_with_room and fills_each { is_first_fit(layout) }
  claim if has_added_racks_last(old layout) { has_added_racks_last(layout) }

  bay = copy layout[at]
  layout[at] = Bay {
    ..bay,
    count: racks,
    modules: bay.modules + [fitting],
    free_slots: bay.free_slots - fitting.slots * fitting.count,
  }

  if racks < bay.count {
    layout.insert(at + 1, Bay { ..bay, count: bay.count - racks })
  }
}
