// The lines of a quote, and the amount of each.
import ./amounts {
  Kilograms, Money, Percent, Price, PricePerKg, Quantity, add, price_by_weight, rounded_cents,
  share_of, times,
}
import ./catalog { Discount }
import ./decoding { Pick }
import ./items { Item, Source, causes_where }
import ./refusal { Span }

// `causes` are the characters of the code that the line is due to.
pub data Line { name: Text, basis: Basis, amount: Money, causes: List<Span> }
  where not causes.is_empty()

// How a line's amount comes about.
pub type Basis =
  | option  // It's the option's own price.
  | part(id: Text, quantity: Quantity, unit_price: Price, source: Source)
  | share(percent: Percent, base: Price)
  | metal(weight: Kilograms, rate: PricePerKg)

pub spec fn cents_in(lines: [Line]) -> Int { lines.sum(line => line.amount.units) }

pub fn total(lines: [Line]) -> Money {
  claim if succeeds { result.units == cents_in(lines) }

  var sum: Money = 0
  for line in lines { sum = add(sum, line.amount) }
  sum
}

// The options' own prices, and every part but the included ones.
pub spec fn hardware_cents(picks: [Pick], items: [Item]) -> Int {
  picks.sum(pick => pick.option.price.units) + items.sum(item => if item.source == :included {
    0
  } else {
    item.part.price.units * item.quantity
  })
}

pub fn hardware_lines(picks: [Pick], items: [Item]) -> List<Line> {
  claim if succeeds { cents_in(result) == hardware_cents(picks, items) >= 0 }

  var lines = List<Line>()
  for pick in picks {
    if pick.option.price == 0 { continue }
    lines.push(Line {
      name: pick.option.name,
      basis: :option,
      amount: pick.option.price,
      causes: [pick.span],
    })
  }

  for item in items { lines.push(part_line(item)) }
  lines
}

fn part_line(item: Item) -> Line {
  unit_price: Money = if item.source == :included { 0 } else { item.part.price }
  Line {
    name: item.part.name,
    basis: :part(item.id, item.quantity, unit_price, item.source),
    amount: times(unit_price, item.quantity),
    causes: item.causes,
  }
}

// Each charge is a share of the hardware alone, so their order doesn't matter.
pub spec fn charge_cents(picks: [Pick], hardware: Int) -> Int {
  picks.sum(pick => {
    if pick.option.charge_percent is some(percent) {
      rounded_cents(hardware * percent.units)
    } else {
      0
    }
  })
}

pub fn charge_lines(picks: [Pick], hardware: Price) -> List<Line> {
  claim if succeeds { cents_in(result) == charge_cents(picks, hardware.units) >= 0 }

  var lines = List<Line>()
  for pick in picks {
    percent = pick.option.charge_percent else continue
    lines.push(Line {
      name: pick.option.name,
      basis: :share(percent, hardware),
      amount: share_of(hardware, percent),
      causes: [pick.span],
    })
  }

  lines
}

// Each discount is a share of what the ones before it left.
pub spec fn cents_after(discounts: [Discount], list_price: Int) -> Int {
  last = discounts.last() else return list_price
  before = cents_after(discounts[..discounts.size - 1], list_price)
  before - rounded_cents(before * last.percent.units)
}

// A discount is on the whole order, so its cause is the whole code.
pub fn discount_lines(discounts: [Discount], list_price: Price, whole_code: Span) -> List<Line> {
  claim if succeeds {
    list_price.units + cents_in(result) == cents_after(discounts, list_price.units)
  }

  // Discounts never raise a price, or take more than all of it.
  claim if succeeds { -list_price.units <= cents_in(result) <= 0 }

  var lines = List<Line>(), left: Price = list_price
  for discount in discounts {
    invariant left.units == list_price.units + cents_in(lines) and left <= list_price

    off = share_of(left, discount.percent)
    lines.push(Line {
      name: discount.name,
      basis: :share(discount.percent, left),
      amount: -off,
      causes: [whole_code],
    })

    left -= off
  }

  lines
}

// List prices cover copper up to the base price. The surcharge is the rest, on all the copper
// that's delivered.
pub spec fn copper_cents(items: [Item], base: PricePerKg, today: PricePerKg) -> Int {
  weight = items.sum(item => item.part.copper_kg.units * item.quantity)
  rounded_cents(weight * max(today.units - base.units, 0))
}

// There's one line, so that it's rounded once, or none if no part has copper in it.
pub fn copper_lines(items: [Item], base: PricePerKg, today: PricePerKg) -> List<Line> {
  claim if succeeds { cents_in(result) == copper_cents(items, base, today) >= 0 }

  var weight: Kilograms = 0
  for item in items {
    weight = add(weight, times(item.part.copper_kg, item.quantity))
  }

  if weight == 0 { return [] }

  rate: PricePerKg = max(today, base) - base
  [
    Line {
      name: "Copper surcharge",
      basis: :metal(weight, rate),
      amount: price_by_weight(weight, rate),
      causes: causes_where(items, part => part.copper_kg > 0),
    },
  ]
}
