// Splits an order code into the options that it selects.
part decoding_rules

import ./catalog { Catalog, Group, Option, can_be_met, has_one_width }
import ./refusal { Refusal, Span }

// One selected option, and the characters that selected it.
pub data Pick { group: Text, code: Text, option: Option, span: Span }

pub fn decode(catalog: Catalog, code: Str) -> List<Pick> fails Refusal {
  claim succeeds == is_well_formed(code, catalog.groups)
  claim if fails refusal { is_first_fault(refusal, code, catalog.groups) }
  claim if succeeds { is_reading_of(result, code, catalog.groups) }
  claim if succeeds {
    every pick in result { can_be_met(pick.option, catalog.parts) }
  }

  var picks = List<Pick>(), at = 0
  for g, group in catalog.groups {
    // The code is right so far, so a fault that's found next is the first.
    invariant spells_groups(code, catalog.groups, g)
    invariant at == group_start(catalog.groups, g) <= code.size
    invariant reads_groups(picks, code, catalog.groups, g)

    more = read_group(group, code, at)
    at = more[more.size - 1].span.end
    picks.append(more)
  }

  if at < code.size {
    fail Refusal { at: span_of_chars(code, at, code.size), reason: :left_over }
  }

  picks
}

fn read_group(group: Group, code: Str, start: Size) -> List<Pick> fails Refusal {
  proved require has_one_width(group) and code.bytes.is_boundary(start)
  claim succeeds == spells(code, group, start, group.repeat)
  claim if fails refusal { is_fault_in(refusal, code, group, start) }
  claim if succeeds {
    result.size == group.repeat and every n, pick in result {
      is_read_from(pick, group, code, option_start(group, start, n))
    }
  }

  var picks = List<Pick>(), at = read_prefix(group, code, start)
  for done in 0..group.repeat {
    invariant at == option_start(group, start, done) <= code.size and picks.size == done
    invariant spells(code, group, start, done)

    pick = read_option(group, code, at)
    at = pick.span.end
    picks.push(pick)
  }

  picks
}

// Returns where the prefix ends.
fn read_prefix(group: Group, code: Str, start: Size) -> Size fails Refusal {
  proved require code.bytes.is_boundary(start)
  claim succeeds == appears_at(code.bytes, group.prefix.bytes, start)
  claim if succeeds {
    result == start + group.prefix.size and code.bytes.is_boundary(result)
  }

  claim if fails refusal { is_prefix_fault(refusal, code, group, start) }

  for offset, expected in group.prefix.bytes {
    at = start + offset
    if code.get(at) != expected {
      fail Refusal { at: Span { start: at, end: at + 1 }, reason: :missing_prefix(group.prefix) }
    }
  }

  proof utf8_match(code.bytes, group.prefix.bytes, start)
  start + group.prefix.size
}

fn read_option(group: Group, code: Str, start: Size) -> Pick fails Refusal {
  proved require has_one_width(group) and code.bytes.is_boundary(start)
  claim if fails refusal { is_option_fault(refusal, code, group, start) }
  claim succeeds == has_option_at(group, code, start)
  claim if succeeds { is_read_from(result, group, code, start) }

  if start >= code.size {
    fail Refusal { at: Span { start, end: start + 1 }, reason: :missing_option(group.name) }
  }

  found = code[start..].first_bytes(group.width())
  prove every key, _ in group.options {
    if appears_at(code.bytes, key.bytes, start) { key == found }
  } by {
    utf8_match(code.bytes, key.bytes, start)
  }

  option = group.options.get(found) else {
    at = span_of_chars(code, start, group.width())
    typed = code[start..].char_list().first_items(group.width()).map(char => "{char}").join("")
    fail Refusal { at, reason: :unknown_option(group.name, typed) }
  }

  Pick { group: group.name, code: found, option, span: Span { start, end: start + found.size } }
}

// Spans at most `count` characters. What's refused may not be ASCII, so its bytes aren't counted.
fn span_of_chars(code: Str, start: Size, count: Size) -> Span {
  Span { start, end: start + min(count, code[start..].char_count()) }
}
