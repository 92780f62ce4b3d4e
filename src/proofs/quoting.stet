// Shows that a larger trade-in never raises a controller's price.
part of quoting

// With `terms.trade_in` at 0, this compares a trade-in with none.
pub proof fn larger_trade_in_never_costs_more(
  catalog: Catalog,
  code: Str,
  terms: Terms,
  larger: Price,
) {
  require terms.trade_in <= larger

  // The price doesn't rise, fall by more than the extra offer, or lose any of its surcharge.
  claim if quote(catalog, code, terms) returns before
      and quote(catalog, code, Terms { ..terms, trade_in: larger }) returns after {
    0 <= after.net_price.units <= before.net_price.units
      and before.net_price.units - after.net_price.units <= larger.units - terms.trade_in.units
      and cents_in(before.surcharges) == cents_in(after.surcharges) <= after.net_price.units
  }
}
