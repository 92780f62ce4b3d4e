// Adds up the parts that the factory has to deliver for an order.
import ./amounts { Count, add_counts, times_count }
import ./catalog { Catalog }
import ./entries { EntryQuantity, LineNumber, OrderLine, sum_over }
import ./items { Item, units_of }
import ./quoting { Quote }

// `included` is how many of the units came included with an option.
pub data PartTotal {
  id: Text,
  name: Text,
  units: Count = 0,
  included: Count = 0,
  lines: List<LineNumber> = [],
}

pub spec fn has_each_code(quotes: Map<Text, Quote>, lines: [OrderLine]) -> Bool {
  every line in lines {
    if line is :entry(entry) { quotes.has(entry.code) }
  }
}

pub spec fn items_of(quotes: Map<Text, Quote>, code: Str) -> [Item] {
  if quotes.get(code) is some(priced) { priced.configuration.items } else { [] }
}

pub spec fn units_in(items: [Item], id: Str) -> Int {
  items.sum(item => if item.id == id { item.quantity } else { 0 })
}

pub spec fn units_delivered(lines: [OrderLine], quotes: Map<Text, Quote>, id: Str) -> Int {
  sum_over(lines, code => units_in(items_of(quotes, code), id))
}

pub spec fn units_included(lines: [OrderLine], quotes: Map<Text, Quote>, id: Str) -> Int {
  sum_over(lines, code => units_of(items_of(quotes, code), id, :included))
}

// Just the catalog's parts that are delivered are listed, each with the units of all the
// controllers.
pub spec fn lists_parts(
  parts: [PartTotal],
  catalog: Catalog,
  lines: [OrderLine],
  quotes: Map<Text, Quote>,
) -> Bool {
  (every part in parts {
    catalog.parts.has(part.id)
      and part.units == units_delivered(lines, quotes, part.id) > 0
      and part.included == units_included(lines, quotes, part.id)
  })
    and every id, _ in catalog.parts {
      units_delivered(lines, quotes, id) == 0 or any part in parts { part.id == id }
    }
}

spec fn units_so_far(totals: Map<Text, PartTotal>, id: Str) -> Int { totals.get(id)?.units else 0 }

spec fn included_so_far(totals: Map<Text, PartTotal>, id: Str) -> Int {
  totals.get(id)?.included else 0
}

spec fn are_delivered(totals: Map<Text, PartTotal>) -> Bool {
  every id, total in totals { total.id == id and total.units > 0 }
}

// Each delivered part once, in the catalog's order.
pub fn list_parts(
  catalog: Catalog,
  lines: [OrderLine],
  quotes: Map<Text, Quote>,
) -> List<PartTotal> {
  proved require has_each_code(quotes, lines)
  claim if succeeds { lists_parts(result, catalog, lines, quotes) }

  var totals = Map<Text, PartTotal>()
  for at, line in lines {
    invariant are_delivered(totals)
    invariant every id: Text {
      units_so_far(totals, id) == units_delivered(lines[..at], quotes, id)
    }

    invariant every id: Text {
      included_so_far(totals, id) == units_included(lines[..at], quotes, id)
    }

    :entry(entry) = line else continue
    priced = quotes.get(entry.code) else panic("every entry's code was quoted")
    add_controllers(edit totals, priced.configuration.items, entry.quantity, at + 1)
  }

  catalog.parts.keys().filter_map(id => totals.get(id))
}

fn add_controllers(
  edit totals: Map<Text, PartTotal>,
  items: [Item],
  quantity: EntryQuantity,
  line: LineNumber,
) {
  proved require are_delivered(totals)
  claim if succeeds { are_delivered(totals) }
  claim if succeeds {
    every id: Text {
      units_so_far(totals, id) == units_so_far(old totals, id) + quantity * units_in(items, id)
    }
  }

  claim if succeeds {
    every id: Text {
      included_so_far(totals, id)
        == included_so_far(old totals, id) + quantity * units_of(items, id, :included)
    }
  }

  for at, item in items {
    invariant are_delivered(totals)
    invariant every id: Text {
      units_so_far(totals, id)
        == units_so_far(old totals, id) + quantity * units_in(items[..at], id)
    }

    invariant every id: Text {
      included_so_far(totals, id)
        == included_so_far(old totals, id) + quantity * units_of(items[..at], id, :included)
    }

    units = times_count(item.quantity, quantity)
    edit total =
      totals.get_or_insert_by(item.id, () => PartTotal { id: item.id, name: item.part.name })
    total.units = add_counts(total.units, units)
    if item.source == :included { total.included = add_counts(total.included, units) }

    // A controller has an item for each source of a part.
    if total.lines.last() != line { total.lines.push(line) }
  }
}
