// Compares generated orders with a model that prices each controller alone, as the owner did by
// hand.
import random
import ./amounts { Money }
import ./catalog { Catalog }
import ./entries { Entry }
import ./items { Item }
import ./ordering { EmptyOrder, Fault, FaultyOrder, OrderQuote, Row, quote_order, quote_order_text }
import ./parts_list { PartTotal }
import ./quoting { Quote, Terms, quote }
import ./refusal { Refusal }
import ./sample { acme_terms, list_terms, sample }

table Code | text: Str {
  kit      | "RC5-K1D-DRDX-1B"
  bare_kit | "RC5-K1D-XXXX-00"
  motion   | "RC5-C2A-MMRR-1B"
  plain    | "RC5-C1A-DXXX-20"
  direct   | "RC5-C1D-DXXX-00"
}

// A few of these reach either of the example's steps.
type Few = Int where 1 <= it <= 13
type Offer = Int where 0 <= it <= 500_000  // In cents. The largest is more than any code costs.
type Mistake = malformed | unknown | incompatible

fn written(lines: [(Few, Code)?]) -> List<Text> {
  lines.map(line => if line is some((quantity, code)) { "{quantity} {code.text}" } else { "" })
}

data Controller { line: Int, alone: Quote }

fn row_by_hand(same: [Controller], ordered: Int, trade_in: Money) -> Row {
  alone = same[0].alone
  percent = if ordered >= 25 { 6 } else if ordered >= 10 { 3 } else { 0 }
  for_volume = Money.units((alone.discounted_price.units * percent + 50) / 100)
  net_price = max(alone.net_price - for_volume - trade_in, alone.surcharges[0].amount)
  off = alone.net_price - net_price
  Row {
    line: same[0].line,
    quantity: same.size,
    code: alone.configuration.code,
    list_price: alone.list_price,
    discounts: off - alone.discounts.sum(line => line.amount),
    surcharge: alone.surcharges[0].amount,
    net_price,
    total: same.sum(one => one.alone.net_price - off),
  }
}

fn Controller.units(self, matters: fn(Item) -> Bool) -> Int {
  @alone.configuration.items.filter(matters).sum(item => item.quantity)
}

fn parts_by_hand(catalog: Catalog, controllers: [Controller]) -> List<PartTotal> {
  catalog.parts.filter_map((id, part) => {
    users = controllers.filter(one => one.units(item => item.id == id) > 0)
    if users.is_empty() { return none }
    PartTotal {
      id,
      name: part.name,
      units: users.sum(one => one.units(item => item.id == id)),
      included: users.sum(one => one.units(item => item.id == id and item.source == :included)),
      lines: users.chunks_by(one => one.line).map(same => same[0].line),
    }
  })
}

test "an order agrees with its controllers, priced one at a time" (
  lines: [(Few, Code)?; 5],
  is_acme: Bool,
  offer: Offer?,
) {
  catalog = sample()
  terms = if is_acme { acme_terms() } else { list_terms }
  var controllers = List<Controller>()
  for at, line in lines {
    (quantity, code) = line else continue
    controllers.grow_by(quantity, Controller {
      line: at + 1,
      alone: quote(catalog, code.text, terms),
    })
  }

  trade_in = Money.units(offer else 0)
  source = written(lines).join("\n")
  order = quote_order_text(catalog, source, Terms { ..terms, trade_in }) catch EmptyOrder(_) {
    expect controllers.is_empty()
    return
  }

  rows = controllers
    .chunks_by(one => one.line)
    .map(same => row_by_hand(same, controllers.size, trade_in))
  expect order.rows == rows
  expect order.controllers == controllers.size
  expect order.total == rows.sum(row => row.total)
  expect order.surcharge == controllers.sum(one => one.alone.surcharges[0].amount)
  expect order.parts == parts_by_hand(catalog, controllers)
  expect order.quotes.keys() == Set.of(rows.map(row => row.code)).keys()
  for one in controllers {
    priced = order.quotes.get(one.alone.configuration.code) else panic("it's among the keys")
    expect priced.configuration == one.alone.configuration
    expect priced.surcharges == one.alone.surcharges
  }
}

test "just the spoiled lines are reported, in order" (
  lines: [(Few, Code)?; 5],
  mistakes: [Mistake?; 5],
) {
  catalog = sample()
  terms = acme_terms()
  var texts = written(lines), faults = List<Fault>()
  for at, mistake in mistakes {
    if mistake is none { continue }
    if mistake == :malformed {
      texts[at] = "x{texts[at]}"
      faults.push(Fault { line: at + 1, problem: :malformed })
      continue
    }

    code = if mistake == :unknown { "RC5-C1A-DZXX-00" } else { "RC5-K1A-DRDX-1B" }
    texts[at] = "12 {code}"
    _ = quote(catalog, code, terms) catch Refusal(refusal) {
      faults.push(Fault { line: at + 1, problem: :refused(code, refusal) })
    }
  }

  _ = quote_order_text(
    catalog,
    "{texts.join("\n")}\n1 {Code.kit.text}",
    terms,
  ) catch FaultyOrder(e) {
    expect e.faults == faults and not faults.is_empty()
    return
  }

  expect faults.is_empty()
}

fn delivered(order: OrderQuote) -> List<Text> {
  order.parts.map(part => "{part.id} {part.units} {part.included}")
}

test "splitting, merging or reordering entries changes neither the total nor the parts" (
  first: (Few, Code),
  more: [(Few, Code)?; 4],
  seed: u64,
) {
  catalog = sample()
  terms = acme_terms()
  drawn = more.filter_map(entry => entry) + [first]
  entries = drawn.map(((quantity, code)) => Entry { quantity, code: code.text })

  var rng = random.new(seed)
  var split = entries.flat_map(entry => List.filled(entry.quantity, Entry { ..entry, quantity: 1 }))
  rng.shuffle(edit split)
  merged =
    split.group_by(entry => entry.code).map((code, same) => Entry { quantity: same.size, code })

  order = quote_order(catalog, entries, terms)
  for rewritten in [split, merged] {
    other = quote_order(catalog, rewritten, terms)
    expect other.total == order.total and other.surcharge == order.surcharge
    expect delivered(other) == delivered(order)
  }
}
