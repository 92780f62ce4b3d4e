// What the claims about a quote's lines mean.
part of lines

pub spec fn cents_in(lines: [Line]) -> Int { lines.sum(line => line.amount.units) }

// The options' own prices, and every part but the included ones.
pub spec fn hardware_cents(picks: [Pick], items: [Item]) -> Int {
  picks.sum(pick => pick.option.price.units) + items.sum(item => if item.source == :included {
    0
  } else {
    item.part.price.units * item.quantity
  })
}

// There's a line for each option that has a price of its own, and then one for each item.
pub spec fn lists_hardware(lines: [Line], picks: [Pick], items: [Item]) -> Bool {
  priced = picks.filter(pick => pick.option.price > 0)
  lines.size == priced.size + items.size
    and (every i, pick in priced { is_option_line(lines[i], pick) })
    and every i, item in items { is_part_line(lines[priced.size + i], item) }
}

spec fn is_option_line(line: Line, pick: Pick) -> Bool {
  names_pick(line, pick) and line.basis is :option and line.amount == pick.option.price
}

spec fn names_pick(line: Line, pick: Pick) -> Bool {
  line.name == pick.option.name and line.causes == [pick.span]
}

spec fn is_part_line(line: Line, item: Item) -> Bool {
  each = if item.source == :included { 0 } else { item.part.price.units }
  line.name == item.part.name
    and line.causes == item.causes
    and line.amount.units == each * item.quantity
    and line.basis is :part(id, quantity, unit_price, source)
    and id == item.id
    and quantity == item.quantity
    and unit_price.units == each
    and source == item.source
}

// A line for an included part shows no price, and costs nothing.
pub spec fn charges_no_included_part(lines: [Line]) -> Bool {
  every line in lines {
    if line.basis is :part(_, _, unit_price, :included) { unit_price == 0 and line.amount == 0 }
  }
}

// Each charge is a share of the hardware alone, so their order doesn't matter.
pub spec fn charge_cents(picks: [Pick], hardware: Int) -> Int {
  picks.sum(pick => {
    if pick.option.charge_percent is some(percent) {
      rounded_cents(hardware * percent.units)
    } else {
      0
    }
  })
}

// There's a line for each option that has a percentage charge.
pub spec fn lists_charges(lines: [Line], picks: [Pick], hardware: Int) -> Bool {
  charged = picks.filter(pick => pick.option.charge_percent is not none)
  lines.size == charged.size
    and every i, pick in charged { is_charge_line(lines[i], pick, hardware) }
}

spec fn is_charge_line(line: Line, pick: Pick, hardware: Int) -> Bool {
  names_pick(line, pick)
    and line.basis is :share(percent, base)
    and pick.option.charge_percent == percent
    and base.units == hardware
    and line.amount.units == rounded_cents(hardware * percent.units)
}

// Each discount is a share of what the ones before it left.
pub spec fn cents_after(discounts: [Discount], list_price: Int) -> Int {
  last = discounts.last() else return list_price
  before = cents_after(discounts[..discounts.size - 1], list_price)
  before - rounded_cents(before * last.percent.units)
}

pub spec fn lists_discounts(
  lines: [Line],
  discounts: [Discount],
  list_price: Int,
  code_size: Int,
) -> Bool {
  lines.size == discounts.size and every i, discount in discounts {
    is_discount_line(lines[i], discount, cents_after(discounts[..i], list_price), code_size)
  }
}

spec fn is_discount_line(line: Line, discount: Discount, left: Int, code_size: Int) -> Bool {
  line.name == discount.name
    and names_whole_code(line, code_size)
    and line.basis is :share(percent, base)
    and percent == discount.percent
    and base.units == left
    and line.amount.units == -rounded_cents(left * percent.units)
}

spec fn names_whole_code(line: Line, code_size: Int) -> Bool {
  line.causes is [span] and span.start == 0 and span.end == code_size
}

// The line shows what was offered and what was taken off. An offer of 0 has none.
pub spec fn lists_trade_in(lines: [Line], offered: Price, left: Int, code_size: Int) -> Bool {
  if offered == 0 { return lines.is_empty() }
  lines is [line]
    and line.name == "Trade-in discount"
    and names_whole_code(line, code_size)
    and line.basis is :offered(amount)
    and amount == offered
    and line.amount.units == -min(offered.units, left)
}

// List prices cover copper up to the base price. The surcharge is the rest, on all the copper
// that's delivered.
pub spec fn copper_cents(items: [Item], base: PricePerKg, today: PricePerKg) -> Int {
  rounded_cents(copper_weight(items) * max(today.units - base.units, 0))
}

spec fn copper_weight(items: [Item]) -> Int {
  items.sum(item => item.part.copper_kg.units * item.quantity)
}

// The line shows the weight and the rate, and names just the characters that brought copper.
pub spec fn lists_copper(
  lines: [Line],
  items: [Item],
  base: PricePerKg,
  today: PricePerKg,
) -> Bool {
  if copper_weight(items) == 0 { return lines.is_empty() }
  lines is [line]
    and line.name == "Copper surcharge"
    and line.basis is :metal(weight, rate)
    and weight.units == copper_weight(items)
    and rate.units == max(today.units - base.units, 0)
    and every span: Span {
      line.causes.has(span) == is_cause_of(span, items, part => part.copper_kg > 0)
    }
}
