// Shows that only the number of each code matters to an order, and not how its entries are written,
// and that a larger trade-in never raises its total.
part of ordering

spec fn is_for(line: OrderLine, code: Str) -> Bool { line is :entry(entry) and entry.code == code }

spec fn ordered(lines: [OrderLine], code: Str) -> Int {
  lines.sum(line => if line is :entry(entry) and entry.code == code { entry.quantity } else { 0 })
}

// This is what splitting, merging or reordering the entries leaves true.
spec fn have_same_controllers(a: [OrderLine], b: [OrderLine]) -> Bool {
  every code: Text { ordered(a, code) == ordered(b, code) }
}

pub proof fn rewriting_changes_nothing(
  catalog: Catalog,
  a: [OrderLine],
  b: [OrderLine],
  terms: Terms,
) {
  require have_same_controllers(a, b)
  claim if quote_lines(catalog, a, terms) returns one
      and quote_lines(catalog, b, terms) returns other {
    one.total == other.total and every part in one.parts {
      any same in other.parts { same.id == part.id and same.units == part.units }
    }
  }

  if quote_lines(catalog, a, terms) returns one and quote_lines(catalog, b, terms) returns other {
    sums_agree(a, b, _ => 1, _ => 1)

    // So both orders reach the same volume step, and quote each code alike.
    prove one.controllers == other.controllers
    prove every line in a {
      if line is :entry(entry) {
        identical(one.quotes.get(entry.code), other.quotes.get(entry.code))
      }
    } by {
      if line is :entry(entry) {
        is_ordered(a, entry.code)
        is_ordered(b, entry.code)
      }
    }

    sums_agree(
      a,
      b,
      code => one.quotes.get(code)?.net_price.units else 0,
      code => other.quotes.get(code)?.net_price.units else 0,
    )
    prove every id: Text {
      units_delivered(a, one.quotes, id) == units_delivered(b, other.quotes, id)
    } by {
      sums_agree(
        a,
        b,
        code => units_in(items_of(one.quotes, code), id),
        code => units_in(items_of(other.quotes, code), id),
      )
    }
  }
}

proof fn is_ordered(lines: [OrderLine], code: Str) {
  claim (ordered(lines, code) > 0) == any line in lines { is_for(line, code) }
}

spec fn without_code(lines: [OrderLine], code: Str) -> [OrderLine] {
  lines.filter(line => not is_for(line, code))
}

// It takes one code at a time out of both orders.
proof fn sums_agree(a: [OrderLine], b: [OrderLine], f: fn(Str) -> Int, g: fn(Str) -> Int) {
  require have_same_controllers(a, b)
  require every line in a {
    if line is :entry(entry) { f(entry.code) == g(entry.code) }
  }

  claim sum_over(a, f) == sum_over(b, g)
  decreases a.size

  if a.first_where(line => line is :entry(_)) is some(:entry(entry)) {
    sum_without_code(a, entry.code, f)
    sum_without_code(b, entry.code, g)
    prove every code: Text {
      ordered(without_code(a, entry.code), code) == ordered(without_code(b, entry.code), code)
    } by {
      ordered_without_code(a, entry.code, code)
    }

    sums_agree(without_code(a, entry.code), without_code(b, entry.code), f, g)
  } else {
    prove every line in b { line is not :entry(_) } by {
      if line is :entry(entry) { is_ordered(a, entry.code) }
    }
  }
}

proof fn sum_without_code(lines: [OrderLine], code: Str, figure: fn(Str) -> Int) {
  claim sum_over(lines, figure)
    == sum_over(without_code(lines, code), figure) + ordered(lines, code) * figure(code)
}

proof fn ordered_without_code(lines: [OrderLine], gone: Str, code: Str) {
  claim ordered(without_code(lines, gone), code)
    == if code == gone { 0 } else { ordered(lines, code) }
}

pub proof fn larger_trade_in_never_raises_total(
  catalog: Catalog,
  lines: [OrderLine],
  terms: Terms,
  larger: Price,
) {
  require terms.trade_in <= larger

  spec more = Terms { ..terms, trade_in: larger }

  claim if quote_lines(catalog, lines, terms) returns before
      and quote_lines(catalog, lines, more) returns after {
    after.total <= before.total
  }

  if quote_lines(catalog, lines, terms) returns before
      and quote_lines(catalog, lines, more) returns after
      and with_volume_discount(terms, catalog, before.controllers) returns one
      and with_volume_discount(more, catalog, after.controllers) returns other {
    // Both reach the same volume step, so each code's terms differ only in the trade-in.
    prove before.controllers == after.controllers
    prove identical(other, Terms { ..one, trade_in: larger })
    prove every line in lines {
      if line is :entry(entry) {
        (after.quotes.get(entry.code)?.net_price.units else 0)
          <= (before.quotes.get(entry.code)?.net_price.units else 0)
      }
    }

    sum_is_no_more(
      lines,
      code => after.quotes.get(code)?.net_price.units else 0,
      code => before.quotes.get(code)?.net_price.units else 0,
    )
  }
}

proof fn sum_is_no_more(lines: [OrderLine], f: fn(Str) -> Int, g: fn(Str) -> Int) {
  require every line in lines {
    if line is :entry(entry) { f(entry.code) <= g(entry.code) }
  }

  claim sum_over(lines, f) <= sum_over(lines, g)
}
