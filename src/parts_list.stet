// Adds up the parts that the factory has to deliver for an order.
import ./amounts { Count, add_counts, times_count }
import ./catalog { Catalog }
import ./entries { EntryQuantity, LineNumber, OrderLine }
import ./items { Item }
import ./quoting { Quote }

// `included` is how many of the units came included with an option.
pub data PartTotal {
  id: Text,
  name: Text,
  units: Count = 0,
  included: Count = 0,
  lines: List<LineNumber> = [],
}

// Each delivered part once, in the catalog's order. `quotes` has each entry's code.
pub fn list_parts(
  catalog: Catalog,
  lines: [OrderLine],
  quotes: Map<Text, Quote>,
) -> List<PartTotal> {
  var totals = Map<Text, PartTotal>()
  for at, line in lines {
    :entry(entry) = line else continue
    priced = quotes.get(entry.code) else panic("every entry's code was quoted")
    add_controllers(edit totals, priced.configuration.items, entry.quantity, at + 1)
  }

  catalog.parts.keys().filter_map(id => totals.get(id))
}

fn add_controllers(
  edit totals: Map<Text, PartTotal>,
  items: [Item],
  quantity: EntryQuantity,
  line: LineNumber,
) {
  for item in items {
    units = times_count(item.quantity, quantity)
    edit total =
      totals.get_or_insert_by(item.id, () => PartTotal { id: item.id, name: item.part.name })
    total.units = add_counts(total.units, units)
    if item.source == :included { total.included = add_counts(total.included, units) }

    // A controller has an item for each source of a part.
    if total.lines.last() != line { total.lines.push(line) }
  }
}
