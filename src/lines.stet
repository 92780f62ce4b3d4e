// The lines of a quote, and the amount of each.
part lines_rules

import ./amounts {
  Kilograms, Money, Percent, Price, PricePerKg, Quantity, add, price_by_weight, rounded_cents,
  share_of, times,
}
import ./catalog { Discount }
import ./decoding { Pick }
import ./items { Item, Source, causes_where, have_causes, is_cause_of }
import ./refusal { Span }

// `causes` are the characters of the code that the line is due to.
pub data Line { name: Text, basis: Basis, amount: Money, causes: List<Span> }
  where not causes.is_empty()

// How a line's amount comes about.
pub type Basis =
  | option  // It's the option's own price.
  | part(id: Text, quantity: Quantity, unit_price: Price, source: Source)
  | share(percent: Percent, base: Price)
  | metal(weight: Kilograms, rate: PricePerKg)
  | offered(amount: Price)  // It's a trade-in, which may take off less than this.

pub fn total(lines: [Line]) -> Money {
  claim if succeeds { result.units == cents_in(lines) }

  var sum: Money = 0
  for line in lines { sum = add(sum, line.amount) }
  sum
}

pub fn hardware_lines(picks: [Pick], items: [Item]) -> List<Line> {
  claim if succeeds { lists_hardware(result, picks, items) }
  claim if succeeds { charges_no_included_part(result) }
  claim if succeeds { cents_in(result) == hardware_cents(picks, items) >= 0 }

  var lines = List<Line>()
  for pick in picks {
    if pick.option.price == 0 { continue }
    lines.push(Line {
      name: pick.option.name,
      basis: :option,
      amount: pick.option.price,
      causes: [pick.span],
    })
  }

  for item in items { lines.push(part_line(item)) }
  lines
}

fn part_line(item: Item) -> Line {
  unit_price: Money = if item.source == :included { 0 } else { item.part.price }
  Line {
    name: item.part.name,
    basis: :part(item.id, item.quantity, unit_price, item.source),
    amount: times(unit_price, item.quantity),
    causes: item.causes,
  }
}

pub fn charge_lines(picks: [Pick], hardware: Price) -> List<Line> {
  claim if succeeds { lists_charges(result, picks, hardware.units) }
  claim if succeeds { cents_in(result) == charge_cents(picks, hardware.units) >= 0 }

  var lines = List<Line>()
  for pick in picks {
    percent = pick.option.charge_percent else continue
    lines.push(Line {
      name: pick.option.name,
      basis: :share(percent, hardware),
      amount: share_of(hardware, percent),
      causes: [pick.span],
    })
  }

  lines
}

// A discount is on the whole controller, so its cause is the whole code.
pub fn discount_lines(discounts: [Discount], list_price: Price, whole_code: Span) -> List<Line> {
  proved require whole_code.start == 0
  claim if succeeds {
    lists_discounts(result, discounts, list_price.units, whole_code.end)
  }

  claim if succeeds {
    list_price.units + cents_in(result) == cents_after(discounts, list_price.units)
  }

  // Discounts never raise a price, or take more than all of it.
  claim if succeeds { -list_price.units <= cents_in(result) <= 0 }

  var lines = List<Line>(), left: Price = list_price
  for at, discount in discounts {
    invariant left.units == cents_after(discounts[..at], list_price.units)

    off = share_of(left, discount.percent)
    lines.push(Line {
      name: discount.name,
      basis: :share(discount.percent, left),
      amount: -off,
      causes: [whole_code],
    })

    left -= off
  }

  lines
}

// A trade-in comes out of what the other discounts left, and any more that was offered is lost.
pub fn trade_in_lines(offered: Price, left: Price, whole_code: Span) -> List<Line> {
  proved require whole_code.start == 0
  claim lists_trade_in(result, offered, left.units, whole_code.end)
  claim cents_in(result) == -min(offered.units, left.units)

  if offered == 0 { return [] }
  [
    Line {
      name: "Trade-in discount",
      basis: :offered(offered),
      amount: -min(offered, left),
      causes: [whole_code],
    },
  ]
}

// There's one line, so that it's rounded once, or none if no part has copper in it.
pub fn copper_lines(items: [Item], base: PricePerKg, today: PricePerKg) -> List<Line> {
  proved require have_causes(items)
  claim if succeeds { lists_copper(result, items, base, today) }
  claim if succeeds { cents_in(result) == copper_cents(items, base, today) >= 0 }

  var weight: Kilograms = 0
  for item in items {
    weight = add(weight, times(item.part.copper_kg, item.quantity))
  }

  if weight == 0 { return [] }

  prove any item in items { item.part.copper_kg > 0 }
  causes = causes_where(items, part => part.copper_kg > 0)

  rate: PricePerKg = max(today, base) - base
  [
    Line {
      name: "Copper surcharge",
      basis: :metal(weight, rate),
      amount: price_by_weight(weight, rate),
      causes,
    },
  ]
}
