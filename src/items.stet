// Works out the parts that the options bring, and which of them have to be paid for.
import ./amounts { Count, Quantity, add_counts }
import ./catalog { Catalog, Option, Part, can_be_met, has_part }
import ./decoding { Pick }
import ./refusal { Span, in_order }

pub type Source =
  | included  // It comes with an option, whose price covers it.
  | required  // An option requires it, and the included ones didn't suffice.
  | added     // It's a rack or a supply that the modules need.

// Some units of one part, with the characters that brought them.
pub data Item { id: Text, part: Part, quantity: Quantity, source: Source, causes: List<Span> }

pub spec fn units_of(items: [Item], id: Str, source: Source) -> Int {
  items.sum(item => if item.id == id and item.source == source { item.quantity } else { 0 })
}

// The items have each included unit of the part once, and beyond those only the units that are
// still lacking.
pub spec fn settles_part(items: [Item], picks: [Pick], id: Str) -> Bool {
  included = picks.sum(pick => pick.option.includes.get(id) else 0)
  required = picks.sum(pick => pick.option.requires.get(id) else 0)
  units_of(items, id, :included) == included
    and units_of(items, id, :required) == max(required - included, 0)
}

// The item's characters are those of the options that include its part, or of those that require
// it.
pub spec fn is_ordered_by(item: Item, picks: [Pick]) -> Bool {
  match item.source {
    :included => item.causes == spans_of(picks, option => option.includes.has(item.id))
    :required => item.causes == spans_of(picks, option => option.requires.has(item.id))
    :added => false
  }
}

spec fn spans_of(picks: [Pick], matters: fn(Option) -> Bool) -> [Span] {
  picks.filter(pick => matters(pick.option)).map(pick => pick.span)
}

pub spec fn have_causes(items: [Item]) -> Bool {
  every item in items { not item.causes.is_empty() }
}

// These characters brought an item whose part passes the test.
pub spec fn is_cause_of(span: Span, items: [Item], matters: fn(Part) -> Bool) -> Bool {
  any item in items { matters(item.part) and item.causes.has(span) }
}

// The characters that brought the items whose part passes the test, from left to right.
pub fn causes_where(items: [Item], matters: pure fn(Part) -> Bool) -> List<Span> {
  claim every span: Span { result.has(span) == is_cause_of(span, items, matters) }

  in_order(items.flat_map(item => if matters(item.part) { item.causes } else { [] }))
}

// The items are in the catalog's order.
pub fn items_for(catalog: Catalog, picks: [Pick]) -> List<Item> {
  claim if succeeds {
    every id, _ in catalog.parts { settles_part(result, picks, id) }
  }

  claim if succeeds {
    every item in result { catalog.parts.get(item.id) == item.part }
  }

  claim if succeeds {
    every item in result { is_ordered_by(item, picks) and not item.causes.is_empty() }
  }

  var items = List<Item>()
  for id, part in catalog.parts {
    invariant every item in items { not _rest.has(item.id) }

    // The parts that are done stay settled, since later items have other ids.
    invariant every done, _ in catalog.parts { _rest.has(done) or settles_part(items, picks, done) }

    more = items_of_part(id, part, picks)
    prove every other, _ in catalog.parts {
      if other == id or settles_part(items, picks, other) {
        settles_part(items + more, picks, other)
      }
    } by {
      settled_apart(items, more, picks, id, other)
    }

    items.append(more)
  }

  items
}

// Adding the items of a new part settles it, and disturbs no other.
proof fn settled_apart(items: [Item], more: [Item], picks: [Pick], id: Str, other: Str) {
  require every item in items { item.id != id }
  require every item in more { item.id == id }
  require settles_part(more, picks, id)
  claim if other == id or settles_part(items, picks, other) {
    settles_part(items + more, picks, other)
  }
}

fn items_of_part(id: Str, part: Part, picks: [Pick]) -> List<Item> {
  claim if succeeds { settles_part(result, picks, id) }
  claim if succeeds {
    every item in result {
      item.id == id
        and item.part == part
        and is_ordered_by(item, picks)
        and not item.causes.is_empty()
    }
  }

  included = tally(picks, option => option.includes.get(id) else 0)
  required = tally(picks, option => option.requires.get(id) else 0)

  var items = List<Item>()
  if included.units > 0 {
    items.push(Item {
      id,
      part,
      quantity: included.units,
      source: :included,
      causes: included.causes,
    })
  }

  if required.units > included.units {
    quantity = required.units - included.units
    items.push(Item { id, part, quantity, source: :required, causes: required.causes })
  }

  items
}

data Tally { units: Count, causes: List<Span> }

fn tally(picks: [Pick], units_in: pure fn(Option) -> Count) -> Tally {
  claim if succeeds { result.units == picks.sum(pick => units_in(pick.option)) }
  claim if succeeds {
    result.causes == spans_of(picks, option => units_in(option) > 0)
  }

  claim if succeeds { result.units == 0 or not result.causes.is_empty() }

  var units: Count = 0, causes = List<Span>()
  for pick in picks {
    more = units_in(pick.option)
    units = add_counts(units, more)
    if more > 0 { causes.push(pick.span) }
  }

  Tally { units, causes }
}

// An option brought the item.
pub proof fn is_brought(item: Item, picks: [Pick]) {
  require is_ordered_by(item, picks) and not item.causes.is_empty()
  claim any pick in picks { has_part(pick.option, item.id) }
}

// Nothing brings a part that the catalog lacks.
pub proof fn unlisted_is_settled(catalog: Catalog, items: [Item], picks: [Pick], id: Str) {
  require every pick in picks { can_be_met(pick.option, catalog.parts) }
  require every item in items { catalog.parts.has(item.id) }
  claim catalog.parts.has(id) or settles_part(items, picks, id)
}
