// Prices an order code.
part proofs/quoting

import ./amounts { Price, PricePerKg, TooLarge, add }
import ./catalog { Catalog, Discount }
import ./configuration { Configuration, configure, power_of }
import ./lines {
  Line, cents_after, cents_in, charge_cents, charge_lines, charges_no_included_part, copper_cents,
  copper_lines, discount_lines, hardware_cents, hardware_lines, lists_charges, lists_copper,
  lists_discounts, lists_hardware, lists_trade_in, total, trade_in_lines,
}
import ./refusal { Refusal, Span }

// What a price depends on besides the catalog and the code.
pub data Terms {
  discounts: List<Discount> = [],
  copper_per_kg: PricePerKg,
  trade_in: Price = 0,  // What's offered off each controller, after all the other discounts.
}

// Each price is the total of all the lines above it.
pub data Quote {
  currency: Text,
  configuration: Configuration,
  hardware: List<Line>,
  hardware_price: Price,
  charges: List<Line>,
  list_price: Price,
  discounts: List<Line>,
  discounted_price: Price,
  surcharges: List<Line>,
  net_price: Price,
}

pub fn quote(catalog: Catalog, code: Str, terms: Terms) -> Quote {
  claim never panics
  claim terminates
  claim if succeeds { identical(result.configuration, configure(catalog, code)) }
  claim if configure(catalog, code) fails Refusal(refusal) {
    fails Refusal(same) and same == refusal
  }

  claim if configure(catalog, code) succeeds { succeeds or fails TooLarge(_) }
  claim if succeeds { has_right_list_price(result) and adds_up(result) }
  claim if succeeds {
    has_right_discounted_price(result, terms) and result.discounted_price <= result.list_price
  }

  claim if succeeds {
    has_right_lines(result, catalog, code, terms) and result.currency == catalog.currency
  }

  claim if succeeds { charges_no_included_part(result.hardware) }

  // The surcharge is paid in full, whatever the discounts are.
  claim if succeeds {
    result.net_price.units - result.discounted_price.units
      == copper_cents(result.configuration.items, catalog.copper_base_per_kg, terms.copper_per_kg)
  }

  configuration = configure(catalog, code)
  hardware = hardware_lines(configuration.picks, configuration.items)
  hardware_price = total(hardware)
  prove hardware_price >= 0
  charges = charge_lines(configuration.picks, hardware_price)
  list_price = add(hardware_price, total(charges))
  whole_code = Span { start: 0, end: code.size }
  discounts = discount_lines(terms.discounts, list_price, whole_code)
  left = list_price + total(discounts)
  surcharges = copper_lines(configuration.items, catalog.copper_base_per_kg, terms.copper_per_kg)

  // The price has to fit without the trade-in, so that one never changes which codes are refused.
  usual_price = add(left, total(surcharges))
  trade_in = trade_in_lines(terms.trade_in, left, whole_code)
  change = total(trade_in)

  Quote {
    currency: catalog.currency,
    configuration,
    hardware,
    hardware_price,
    charges,
    list_price,
    discounts: discounts + trade_in,
    discounted_price: left + change,
    surcharges,
    net_price: usual_price + change,
  }
}

// A printed quote shows the watts that are drawn and given, which `quote` never adds up. So for the
// command, and in any order, a code is too large unless those fit in 64 bits too.
pub fn printable_quote(catalog: Catalog, code: Str, terms: Terms) -> Quote {
  priced = quote(catalog, code, terms)
  if power_of(priced.configuration) is none { fail TooLarge {} }
  priced
}

pub spec fn is_printable(quote: Quote) -> Bool { power_of(quote.configuration) is not none }

pub spec fn has_right_list_price(quote: Quote) -> Bool {
  hardware = hardware_cents(quote.configuration.picks, quote.configuration.items)
  quote.hardware_price.units == hardware
    and quote.list_price.units == hardware + charge_cents(quote.configuration.picks, hardware)
}

pub spec fn has_right_discounted_price(quote: Quote, terms: Terms) -> Bool {
  left = cents_after(terms.discounts, quote.list_price.units)
  quote.discounted_price.units == max(left - terms.trade_in.units, 0)
}

spec fn has_right_lines(quote: Quote, catalog: Catalog, code: Str, terms: Terms) -> Bool {
  picks = quote.configuration.picks
  items = quote.configuration.items
  lists_hardware(quote.hardware, picks, items)
    and lists_charges(quote.charges, picks, quote.hardware_price.units)
    and has_right_discounts(quote.discounts, terms, quote.list_price.units, code.size)
    and lists_copper(quote.surcharges, items, catalog.copper_base_per_kg, terms.copper_per_kg)
}

// The percentages come first, and then any trade-in.
spec fn has_right_discounts(lines: [Line], terms: Terms, list_price: Int, code_size: Int) -> Bool {
  shares = terms.discounts.size
  left = cents_after(terms.discounts, list_price)
  shares <= lines.size
    and lists_discounts(lines[..shares], terms.discounts, list_price, code_size)
    and lists_trade_in(lines[shares..], terms.trade_in, left, code_size)
}

spec fn adds_up(quote: Quote) -> Bool {
  quote.hardware_price.units == cents_in(quote.hardware)
    and quote.list_price.units == quote.hardware_price.units + cents_in(quote.charges)
    and quote.discounted_price.units == quote.list_price.units + cents_in(quote.discounts)
    and quote.net_price.units == quote.discounted_price.units + cents_in(quote.surcharges)
}
