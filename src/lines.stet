// The lines of a quote, and the amount of each.
import ./amounts {
  Kilograms, Money, Percent, Price, PricePerKg, Quantity, add, price_by_weight, rounded_cents,
  share_of, times,
}
import ./catalog { Discount }
import ./decoding { Pick }
import ./items { Item, Source, causes_where, have_causes, is_cause_of }
import ./refusal { Span }

// `causes` are the characters of the code that the line is due to.
pub data Line { name: Text, basis: Basis, amount: Money, causes: List<Span> }
  where not causes.is_empty()

// How a line's amount comes about.
pub type Basis =
  | option  // It's the option's own price.
  | part(id: Text, quantity: Quantity, unit_price: Price, source: Source)
  | share(percent: Percent, base: Price)
  | metal(weight: Kilograms, rate: PricePerKg)
  | offered(amount: Price)  // It's a trade-in, which may take off less than this.

pub spec fn cents_in(lines: [Line]) -> Int { lines.sum(line => line.amount.units) }

pub fn total(lines: [Line]) -> Money {
  claim if succeeds { result.units == cents_in(lines) }

  var sum: Money = 0
  for line in lines { sum = add(sum, line.amount) }
  sum
}

// The options' own prices, and every part but the included ones.
pub spec fn hardware_cents(picks: [Pick], items: [Item]) -> Int {
  picks.sum(pick => pick.option.price.units) + items.sum(item => if item.source == :included {
    0
  } else {
    item.part.price.units * item.quantity
  })
}

// There's a line for each option that has a price of its own, and then one for each item.
pub spec fn lists_hardware(lines: [Line], picks: [Pick], items: [Item]) -> Bool {
  priced = picks.filter(pick => pick.option.price > 0)
  lines.size == priced.size + items.size
    and (every i, pick in priced { is_option_line(lines[i], pick) })
    and every i, item in items { is_part_line(lines[priced.size + i], item) }
}

spec fn is_option_line(line: Line, pick: Pick) -> Bool {
  names_pick(line, pick) and line.basis is :option and line.amount == pick.option.price
}

spec fn names_pick(line: Line, pick: Pick) -> Bool {
  line.name == pick.option.name and line.causes == [pick.span]
}

spec fn is_part_line(line: Line, item: Item) -> Bool {
  each = if item.source == :included { 0 } else { item.part.price.units }
  line.name == item.part.name
    and line.causes == item.causes
    and line.amount.units == each * item.quantity
    and line.basis is :part(id, quantity, unit_price, source)
    and id == item.id
    and quantity == item.quantity
    and unit_price.units == each
    and source == item.source
}

// A line for an included part shows no price, and costs nothing.
pub spec fn charges_no_included_part(lines: [Line]) -> Bool {
  every line in lines {
    if line.basis is :part(_, _, unit_price, :included) { unit_price == 0 and line.amount == 0 }
  }
}

pub fn hardware_lines(picks: [Pick], items: [Item]) -> List<Line> {
  claim if succeeds { lists_hardware(result, picks, items) }
  claim if succeeds { charges_no_included_part(result) }
  claim if succeeds { cents_in(result) == hardware_cents(picks, items) >= 0 }

  var lines = List<Line>()
  for pick in picks {
    if pick.option.price == 0 { continue }
    lines.push(Line {
      name: pick.option.name,
      basis: :option,
      amount: pick.option.price,
      causes: [pick.span],
    })
  }

  for item in items { lines.push(part_line(item)) }
  lines
}

fn part_line(item: Item) -> Line {
  unit_price: Money = if item.source == :included { 0 } else { item.part.price }
  Line {
    name: item.part.name,
    basis: :part(item.id, item.quantity, unit_price, item.source),
    amount: times(unit_price, item.quantity),
    causes: item.causes,
  }
}

// Each charge is a share of the hardware alone, so their order doesn't matter.
pub spec fn charge_cents(picks: [Pick], hardware: Int) -> Int {
  picks.sum(pick => {
    if pick.option.charge_percent is some(percent) {
      rounded_cents(hardware * percent.units)
    } else {
      0
    }
  })
}

// There's a line for each option that has a percentage charge.
pub spec fn lists_charges(lines: [Line], picks: [Pick], hardware: Int) -> Bool {
  charged = picks.filter(pick => pick.option.charge_percent is not none)
  lines.size == charged.size
    and every i, pick in charged { is_charge_line(lines[i], pick, hardware) }
}

spec fn is_charge_line(line: Line, pick: Pick, hardware: Int) -> Bool {
  names_pick(line, pick)
    and line.basis is :share(percent, base)
    and pick.option.charge_percent == percent
    and base.units == hardware
    and line.amount.units == rounded_cents(hardware * percent.units)
}

pub fn charge_lines(picks: [Pick], hardware: Price) -> List<Line> {
  claim if succeeds { lists_charges(result, picks, hardware.units) }
  claim if succeeds { cents_in(result) == charge_cents(picks, hardware.units) >= 0 }

  var lines = List<Line>()
  for pick in picks {
    percent = pick.option.charge_percent else continue
    lines.push(Line {
      name: pick.option.name,
      basis: :share(percent, hardware),
      amount: share_of(hardware, percent),
      causes: [pick.span],
    })
  }

  lines
}

// Each discount is a share of what the ones before it left.
pub spec fn cents_after(discounts: [Discount], list_price: Int) -> Int {
  last = discounts.last() else return list_price
  before = cents_after(discounts[..discounts.size - 1], list_price)
  before - rounded_cents(before * last.percent.units)
}

pub spec fn lists_discounts(
  lines: [Line],
  discounts: [Discount],
  list_price: Int,
  code_size: Int,
) -> Bool {
  lines.size == discounts.size and every i, discount in discounts {
    is_discount_line(lines[i], discount, cents_after(discounts[..i], list_price), code_size)
  }
}

spec fn is_discount_line(line: Line, discount: Discount, left: Int, code_size: Int) -> Bool {
  line.name == discount.name
    and names_whole_code(line, code_size)
    and line.basis is :share(percent, base)
    and percent == discount.percent
    and base.units == left
    and line.amount.units == -rounded_cents(left * percent.units)
}

spec fn names_whole_code(line: Line, code_size: Int) -> Bool {
  line.causes is [span] and span.start == 0 and span.end == code_size
}

// A discount is on the whole controller, so its cause is the whole code.
pub fn discount_lines(discounts: [Discount], list_price: Price, whole_code: Span) -> List<Line> {
  proved require whole_code.start == 0
  claim if succeeds {
    lists_discounts(result, discounts, list_price.units, whole_code.end)
  }

  claim if succeeds {
    list_price.units + cents_in(result) == cents_after(discounts, list_price.units)
  }

  // Discounts never raise a price, or take more than all of it.
  claim if succeeds { -list_price.units <= cents_in(result) <= 0 }

  var lines = List<Line>(), left: Price = list_price
  for at, discount in discounts {
    invariant left.units == cents_after(discounts[..at], list_price.units)

    off = share_of(left, discount.percent)
    lines.push(Line {
      name: discount.name,
      basis: :share(discount.percent, left),
      amount: -off,
      causes: [whole_code],
    })

    left -= off
  }

  lines
}

// The line shows what was offered and what was taken off. An offer of 0 has none.
pub spec fn lists_trade_in(lines: [Line], offered: Price, left: Int, code_size: Int) -> Bool {
  if offered == 0 { return lines.is_empty() }
  lines is [line]
    and line.name == "Trade-in discount"
    and names_whole_code(line, code_size)
    and line.basis is :offered(amount)
    and amount == offered
    and line.amount.units == -min(offered.units, left)
}

// A trade-in comes out of what the other discounts left, and any more that was offered is lost.
pub fn trade_in_lines(offered: Price, left: Price, whole_code: Span) -> List<Line> {
  proved require whole_code.start == 0
  claim lists_trade_in(result, offered, left.units, whole_code.end)
  claim cents_in(result) == -min(offered.units, left.units)

  if offered == 0 { return [] }
  [
    Line {
      name: "Trade-in discount",
      basis: :offered(offered),
      amount: -min(offered, left),
      causes: [whole_code],
    },
  ]
}

// List prices cover copper up to the base price. The surcharge is the rest, on all the copper
// that's delivered.
pub spec fn copper_cents(items: [Item], base: PricePerKg, today: PricePerKg) -> Int {
  rounded_cents(copper_weight(items) * max(today.units - base.units, 0))
}

spec fn copper_weight(items: [Item]) -> Int {
  items.sum(item => item.part.copper_kg.units * item.quantity)
}

// The line shows the weight and the rate, and names just the characters that brought copper.
pub spec fn lists_copper(
  lines: [Line],
  items: [Item],
  base: PricePerKg,
  today: PricePerKg,
) -> Bool {
  if copper_weight(items) == 0 { return lines.is_empty() }
  lines is [line]
    and line.name == "Copper surcharge"
    and line.basis is :metal(weight, rate)
    and weight.units == copper_weight(items)
    and rate.units == max(today.units - base.units, 0)
    and every span: Span {
      line.causes.has(span) == is_cause_of(span, items, part => part.copper_kg > 0)
    }
}

// There's one line, so that it's rounded once, or none if no part has copper in it.
pub fn copper_lines(items: [Item], base: PricePerKg, today: PricePerKg) -> List<Line> {
  proved require have_causes(items)
  claim if succeeds { lists_copper(result, items, base, today) }
  claim if succeeds { cents_in(result) == copper_cents(items, base, today) >= 0 }

  var weight: Kilograms = 0
  for item in items {
    weight = add(weight, times(item.part.copper_kg, item.quantity))
  }

  if weight == 0 { return [] }

  prove any item in items { item.part.copper_kg > 0 }
  causes = causes_where(items, part => part.copper_kg > 0)

  rate: PricePerKg = max(today, base) - base
  [
    Line {
      name: "Copper surcharge",
      basis: :metal(weight, rate),
      amount: price_by_weight(weight, rate),
      causes,
    },
  ]
}
