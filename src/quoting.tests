import ./amounts { PercentOff, TooLarge }
import ./catalog { Option }
import ./sample { acme_terms, catalog_of, list_terms, sample, sample_json, sample_with }

fn shown(lines: [Line]) -> List<Text> {
  lines.map(line => "{line.name} {line.amount} by {line.causes}")
}

test "a kit is charged once, and its parts aren't" {
  priced = quote(sample(), "RC5-K1D-DRDX-00", list_terms)
  expect shown(priced.hardware) == [
    "Starter kit 850.00 by [5-6]",
    "Standard processor 0.00 by [5-6]",
    "16 digital inputs 290.00 by [9, 11]",
    "8 relay outputs 189.50 by [10]",
    "20-pin connector 0.00 by [5-6]",
    "20-pin connector 18.40 by [9, 10, 11]",
    "4-slot rack 0.00 by [5-6]",
    "40 W supply, 24 V DC 0.00 by [5-6]",
    "4-slot rack 160.00 by [5-6, 9, 10, 11]",
  ]
  expect priced.hardware_price == 1507.90
}

test "each charge is a share of the hardware, added parts and all" {
  priced = quote(sample(), "RC5-C1A-XXXX-2B", list_terms)
  expect priced.hardware_price == 930.00
  expect shown(priced.charges) == ["Marine coating 116.25 by [14]", "48-hour burn-in 37.20 by [15]"]
  expect priced.list_price == 1083.45
}

test "half a cent goes up, and less goes down" {
  expect quote(sample_with("640.00", "640.04"), "RC5-C1A-XXXX-20", list_terms).charges[0].amount
    == 116.26
  expect quote(sample_with("640.00", "640.03"), "RC5-C1A-XXXX-20", list_terms).charges[0].amount
    == 116.25
}

test "a price that doesn't fit is refused" {
  catalog = sample_with("145.00", "90000000000000000.00")
  expect quote(catalog, "RC5-C1A-DXXX-00", list_terms).list_price == 90000000000000948.40
  expect quote(catalog, each("RC5-C1A-DDXX-00", "RC5-C1A-DXXX-0B"), list_terms) fails TooLarge {}
}

test "a charge or a surcharge that doesn't fit is refused" {
  dear = sample_json.replace("145.00", "90000000000000000.00")
  doubled = Catalog.read(dear.replace(`"charge_percent": 4`, `"charge_percent": 200`))
  expect quote(doubled, "RC5-C1A-DXXX-0B", list_terms) fails TooLarge {}

  heavy = sample_with(`"copper_kg": 0.03`, `"copper_kg": 900000000000000`)
  expect quote(heavy, "RC5-C1A-DXXX-00", Terms { copper_per_kg: 101.50 }).surcharges[0].amount
    == 90000000000000057.50
  expect quote(heavy, "RC5-C1A-DXXX-00", Terms { copper_per_kg: 111.50 }) fails TooLarge {}
}

fn with_discounts(percents: [PercentOff]) -> Terms {
  Terms { ..list_terms, discounts: percents.map(percent => Discount { name: "Off", percent }) }
}

test "each discount is on what the last one left, charges included" {
  priced = quote(sample(), "RC5-C1A-XXXX-2B", with_discounts([25, 5]))
  expect shown(priced.discounts) == ["Off -270.86 by [1-15]", "Off -40.63 by [1-15]"]
  expect priced.discounted_price == 771.96
}

test "discounts that add up to over 100% leave something to pay" {
  expect quote(sample(), "RC5-C1A-XXXX-00", with_discounts([60, 60])).discounted_price == 148.80
}

test "copper is surcharged above its base price" {
  priced = quote(sample(), "RC5-C1A-XRXX-00", list_terms)
  expect priced.surcharges[0].basis == :metal(0.695, 7.70)
  expect shown(priced.surcharges) == ["Copper surcharge 5.35 by [5-6, 7, 10]"]
  expect priced.net_price == 1143.25
}

test "the copper in an included part counts once" {
  expect quote(sample(), "RC5-K1D-DXXX-00", list_terms).surcharges[0].basis == :metal(0.53, 7.70)
}

test "a test that two groups offer is charged twice, unless not_with prevents it" {
  burn_in = Option { name: "Burn-in", price: 50, charge_percent: 4 }
  expect shown(quote(catalog_of([], [burn_in, burn_in]), "AB", list_terms).charges)
    == ["Burn-in 4.00 by [1]", "Burn-in 4.00 by [2]"]

  once = Option { ..burn_in, not_with: Map.of_pairs([("A", ["A"])]) }
  expect quote(catalog_of([], [burn_in, once]), "AB", list_terms) fails Refusal {
    reason: :incompatible(_, _, _),
    ..,
  }
}

test "cheap copper earns no credit" {
  expect quote(sample(), "RC5-C1A-XXXX-00", Terms { copper_per_kg: each(0, 1.49, 1.50) }).net_price
    == 930.00
}

test "no discount or charge changes the surcharge" (percents: List<PercentOff>) {
  priced = quote(sample(), "RC5-C1A-XXXX-2B", with_discounts(percents))
  expect priced.net_price - priced.discounted_price == 4.24
}

test "a controller that's given away still costs its surcharge" {
  expect quote(sample(), "RC5-C1A-XXXX-2B", with_discounts([100, 10])).net_price == 4.24
}

test "a trade-in follows the customer's discounts" {
  priced = quote(sample(), "RC5-K1D-DRDX-1B", acme_terms(trade_in: 100))
  expect shown(priced.discounts) == [
    "Distributor discount -414.67 by [1-15]",
    "Project discount -62.20 by [1-15]",
    "Trade-in discount -100.00 by [1-15]",
  ]
  expect priced.discounts[2].basis == :offered(100)
  expect priced.discounted_price == 1081.82 and priced.net_price == 1088.79
}

test "a trade-in needs no other discount" {
  priced = quote(sample(), "RC5-C1A-DXXX-00", Terms { ..list_terms, trade_in: 49.99 })
  expect shown(priced.discounts) == ["Trade-in discount -49.99 by [1-15]"]
  expect priced.net_price == 1048.07
}

test "a trade-in stops at the copper surcharge" {
  offers: List<(Price, Str)> = [
    (605.61, "-605.61 3.86"),
    (605.62, "-605.62 3.85"),
    (605.63, "-605.62 3.85"),
    (700, "-605.62 3.85"),
    (92233720368547758.07, "-605.62 3.85"),
  ]
  for (offered, prices) in offers {
    priced = quote(sample(), "RC5-K1D-XXXX-00", acme_terms(trade_in: offered))
    expect priced.discounts[2].basis == :offered(offered)
    expect "{priced.discounts[2].amount} {priced.net_price}" == prices
  }
}

test "a trade-in has its line even if nothing is left to take off" {
  priced = quote(sample(), "RC5-C1A-XXXX-2B", Terms { ..with_discounts([100]), trade_in: 50 })
  expect shown(priced.discounts[1..]) == ["Trade-in discount 0.00 by [1-15]"]
  expect priced.net_price == 4.24
}

test "a price that doesn't fit is refused, even if a trade-in would make it fit" {
  // The list price is the largest that fits, so it's the surcharge that's too much.
  catalog = sample_with("145.00", "92233720368546809.67")
  expect quote(catalog, "RC5-C1A-DXXX-00", Terms { copper_per_kg: 0 }).net_price
    == 92233720368547758.07
  expect quote(catalog, "RC5-C1A-DXXX-00", Terms {
    ..list_terms,
    trade_in: each(0, 100),
  }) fails TooLarge {}
}

test "the largest numbers that a catalog can hold give a quote or a refusal" {
  (field, from) = each(
    ("price", "145.00"),
    ("price", "160.00"),
    ("price", "850.00"),
    ("slots", "1"),
    ("slots", "2"),
    ("slots", "9"),
    ("watts", "2.5"),
    ("watts", "40"),
    ("copper_kg", "0.03"),
    ("charge_percent", "6"),
    ("DI-16", "1"),
    ("RACK-4", "1"),
    ("repeat", "4"),
  )
  largest = match field {
    "price" => "92233720368547758.07"
    "watts" | "copper_kg" | "charge_percent" => "922337203685477.5807"
    else => "9223372036854775807"
  }

  catalog = sample_with("\"{field}\": {from}", "\"{field}\": {largest}")
  code = each("RC5-K1D-DXXX-1B", "RC5-C2A-DDMR-1B")
  priced = quote(catalog, code, with_discounts([25])) catch _ { return }
  expect priced.net_price >= priced.discounted_price
}
