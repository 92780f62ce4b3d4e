// Turns an order code into a controller that can be built.
import ./amounts { Watts, add, times }
import ./catalog { Catalog, has_part }
import ./compatibility { are_compatible, brought_is_allowed, check_compatible, is_first_objection }
import ./decoding { Pick, decode, is_first_fault, is_reading_of, is_well_formed }
import ./items {
  Item, have_causes, is_brought, is_ordered_by, items_for, settles_part, unlisted_is_settled,
}
import ./layout { Bay, houses, wastes_no_rack }
import ./refusal { Refusal }
import ./sizing {
  Sizing, additions_for, beyond_limit, can_be_completed, is_addable, is_added_for, is_powered,
  is_shortage, warns_of_no_room, wastes_no_supply,
}
import ./warning { Warning }

// Only a Configuration can be priced, so every quote keeps these claims.
pub type Configuration {
  pub readonly code: Text,
  pub readonly picks: List<Pick>,
  pub readonly items: List<Item>,
  pub readonly layout: List<Bay>,
  pub readonly warning: Warning?,  // Cheaper racks and supplies may have been missed.
}
  claim are_compatible(@picks)
  claim is_powered(@items) and wastes_no_supply(@items)
  claim houses(@layout, @items) and wastes_no_rack(@layout)
  claim have_causes(@items)

pub fn configure(catalog: Catalog, code: Str) -> Configuration {
  claim if succeeds {
    identical(result.picks, decode(catalog, code)) and result.code == code
  }

  claim if succeeds {
    is_well_formed(code, catalog.groups) and is_reading_of(result.picks, code, catalog.groups)
  }

  // An unknown option is reported before an incompatible one.
  claim if not is_well_formed(code, catalog.groups) {
    fails Refusal(refusal) and is_first_fault(refusal, code, catalog.groups)
  }

  claim if decode(catalog, code) returns picks and not are_compatible(picks) {
    fails Refusal(refusal) and is_first_objection(refusal, picks)
  }

  // Any other code is refused only for a shortage that the catalog can't make up.
  claim if decode(catalog, code) returns picks
      and are_compatible(picks)
      and fails Refusal(refusal) {
    ordered = items_for(catalog, picks)
    is_shortage(refusal, ordered, catalog, picks)
      and not can_be_completed(ordered, catalog, picks)
      and warns_of_no_room(refusal, ordered, catalog, picks)
  }

  // A controller has a warning just if it's beyond the search's limit, and something was added.
  claim if succeeds and items_for(catalog, result.picks) returns ordered {
    has_additions = any item in result.items { item.source == :added }
    result.warning
      == if has_additions { beyond_limit(ordered, catalog, result.picks) } else { none }
  }

  // This covers every id, so a required part can't be dropped for being missing from the catalog.
  claim if succeeds {
    every id: Text { settles_part(result.items, result.picks, id) }
  }

  // Nothing is delivered that an option rules out.
  claim if succeeds {
    every item in result.items, pick in result.picks { not pick.option.rules_out.has(item.id) }
  }

  claim if succeeds {
    every item in result.items { catalog.parts.get(item.id) == item.part }
  }

  // Whatever the options don't bring is a rack or a supply that may be added. Either way, an item
  // names the characters that caused it.
  claim if succeeds {
    every item in result.items {
      if item.source == :added {
        is_addable(item.id, item.part, result.picks)
          and is_added_for(item, result.items, catalog, result.picks)
      } else {
        is_ordered_by(item, result.picks)
      }
    }
  }

  picks = decode(catalog, code)
  check_compatible(picks)
  ordered = items_for(catalog, picks)

  // `items_for` only settles the catalog's parts, but no option brings any other.
  prove every id: Text { settles_part(ordered, picks, id) } by {
    unlisted_is_settled(catalog, ordered, picks, id)
  }

  // Compatible options don't rule out what any of them brings.
  prove every item in ordered {
    every pick in picks { not pick.option.rules_out.has(item.id) }
  } by {
    is_brought(item, picks)
    brought_is_allowed(catalog, picks, item.id)
  }

  // Sizing needs an option to blame for any item that has no room.
  prove every item in ordered {
    any pick in picks { has_part(pick.option, item.id) }
  } by {
    is_brought(item, picks)
  }

  Sizing { added, warning } = additions_for(catalog, picks, ordered)
  prove added.items.is_empty() == every item in ordered + added.items { item.source != :added }
  Configuration { code, picks, items: ordered + added.items, layout: added.layout, warning }
}

pub data Power { drawn: Watts, given: Watts }

// Returns none if either total doesn't fit in 64 bits.
pub fn power_of(configuration: Configuration) -> Power? {
  var drawn: Watts = 0, given: Watts = 0
  for item in configuration.items {
    drawn = add(drawn, times(item.part.watts_drawn(), item.quantity)) catch _ { return none }
    given = add(given, times(item.part.watts_given(), item.quantity)) catch _ { return none }
  }

  Power { drawn, given }
}
