// The exact numbers that a catalog and a quote are made of.

pub type Money = Decimal(2)
pub type Price = Money where it >= 0

pub type Fine = Decimal(4)
pub type Percent = Fine where it >= 0
pub type PercentOff = Fine where 0 <= it <= 100
pub type PricePerKg = Fine where it >= 0
pub type Kilograms = Fine where it >= 0
pub type Watts = Fine where it >= 0

pub type Count = Int where it >= 0
pub type Quantity = Int where it >= 1

// A catalog's numbers have no upper limit, so a total may not fit in 64 bits.
pub data TooLarge {}

pub fn add_counts(a: Count, b: Count) -> Count { a.checked_add(b) else fail TooLarge {} }

pub fn times_count(each: Count, count: Count) -> Count {
  each.checked_mul(count) else fail TooLarge {}
}

pub fn add<D: Decimal>(a: D, b: D) -> D { a.checked_add(b) else fail TooLarge {} }

pub fn times<D: Decimal>(each: D, count: Count) -> D {
  D.units(each.units.checked_mul(count) else fail TooLarge {})
}

// A price's share at a percentage, and a weight's price at a rate, are both a product of units
// divided by a million. Half a cent goes up.
pub spec fn rounded_cents(product: Int) -> Int { (product + 500_000).floor_div(1_000_000) }

pub fn share_of(base: Price, percent: Percent) -> Price {
  claim if succeeds { result.units == rounded_cents(base.units * percent.units) }

  Money.units(base.units.mul_div(percent.units, 1_000_000, :half_up) else fail TooLarge {})
}

pub fn price_by_weight(weight: Kilograms, rate: PricePerKg) -> Price {
  claim if succeeds { result.units == rounded_cents(weight.units * rate.units) }

  Money.units(weight.units.mul_div(rate.units, 1_000_000, :half_up) else fail TooLarge {})
}
