import ./catalog { Part, PartKind }
import ./sample { racks_shown }

fn some_of(quantity: Quantity, id: Str, kind: PartKind, slots: Count) -> Item {
  Item {
    id,
    part: Part { name: id, kind, price: 0, slots, watts: if kind == :supply { 1 } else { 0 } },
    quantity,
    source: :required,
    causes: [],
  }
}

test "wide modules go first, and narrow ones fill the gaps" {
  items = [some_of(3, "io", :module, 1), some_of(2, "cpu", :module, 2), some_of(4, "r", :rack, 3)]
  expect racks_shown(arrange(items)) == ["2 r: [1 cpu, 1 io]", "1 r: [1 io]", "1 r: []"]
}

test "a module doesn't straddle two racks" {
  expect arrange([some_of(2, "r", :rack, 3), some_of(3, "cpu", :module, 2)]) fails NoRoom { .. }
}

test "a supply takes slots, and an accessory needs no rack" {
  expect arrange([some_of(1, "supply", :supply, 1)]) fails NoRoom { .. }
  expect arrange([some_of(1, "plug", :accessory, 0)]).is_empty()
}

test "a huge quantity takes no longer" {
  items = [some_of(1_000_000_000_001, "io", :module, 1), some_of(250_000_000_001, "r", :rack, 4)]
  expect racks_shown(arrange(items)) == ["250000000000 r: [4 io]", "1 r: [1 io]"]
}

test "batches go first, and racks that they fill alike share a row" {
  items = [some_of(5, "io", :module, 2), some_of(2, "cpu", :module, 3), some_of(3, "r", :rack, 7)]
  one_rack: List<Batch> = [Batch { slots: 3, count: 1 }, Batch { slots: 2, count: 2 }]
  expect racks_shown(joined(arrange(items, one_rack + one_rack)))
    == ["2 r: [1 cpu, 2 io]", "1 r: [1 io]"]
}

type Few = Int where 1 <= it <= 6

test "single and double modules are refused only if no packing exists" (
  racks: List<(Few, Few)>,
  singles: Few,
  doubles: Few,
) {
  items = racks.map(((count, slots)) => some_of(count, "r{slots}", :rack, slots))
    + [some_of(singles, "single", :module, 1), some_of(doubles, "double", :module, 2)]
  can_fit = doubles <= racks.sum(((count, slots)) => count * (slots / 2))
    and singles + 2 * doubles <= racks.sum(((count, slots)) => count * slots)
  if can_fit { _ = arrange(items) } else { expect arrange(items) fails NoRoom { .. } }
}
