// Turns an order code into a controller that can be built.
import ./catalog { Catalog }
import ./compatibility { are_compatible, check_compatible }
import ./decoding { Pick, decode }
import ./items { Item, items_for, settles_part }
import ./layout { Bay, houses, uses_added_racks }
import ./sizing { additions_for, is_powered }

// Only a Configuration can be priced, so every quote keeps these claims.
pub type Configuration {
  pub readonly code: Text,
  pub readonly picks: List<Pick>,
  pub readonly items: List<Item>,
  pub readonly layout: List<Bay>,
}
  claim are_compatible(@picks)
  claim is_powered(@items)
  claim houses(@layout, @items)
  claim uses_added_racks(@layout)

pub fn configure(catalog: Catalog, code: Str) -> Configuration {
  claim if succeeds { identical(result.picks, decode(catalog, code)) }
  claim if succeeds {
    every id, _ in catalog.parts { settles_part(result.items, result.picks, id) }
  }

  claim if succeeds {
    every item in result.items { catalog.parts.get(item.id) == item.part }
  }

  picks = decode(catalog, code)
  check_compatible(picks)
  ordered = items_for(catalog, picks)
  added = additions_for(catalog, picks, ordered)
  Configuration { code, picks, items: ordered + added.items, layout: added.layout }
}
