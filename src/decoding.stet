// Splits an order code into the options that it selects.
import ./catalog { Catalog, Group, Option, can_be_met, has_one_width }
import ./refusal { Refusal, Span }

// One selected option, and the characters that selected it.
pub data Pick { group: Text, code: Text, option: Option, span: Span }

// Where the group at index `g` starts in a code. Past the last group, it's the code's length.
spec fn group_start(groups: [Group], g: Int) -> Int {
  groups.first_items(g).sum(group => group.prefix.size + group.repeat * group.width())
}

// Where the option at index `n` starts, in a group that starts at `start`.
spec fn option_start(group: Group, start: Int, n: Int) -> Int {
  start + group.prefix.size + n * group.width()
}

spec fn has_option_at(group: Group, code: Str, at: Int) -> Bool {
  any key, _ in group.options { appears_at(code.bytes, key.bytes, at) }
}

// From `start`, the code has the group's prefix and then `count` of its options.
spec fn spells(code: Str, group: Group, start: Int, count: Int) -> Bool {
  appears_at(code.bytes, group.prefix.bytes, start)
    and every n in 0..count { has_option_at(group, code, option_start(group, start, n)) }
}

spec fn spells_groups(code: Str, groups: [Group], count: Int) -> Bool {
  every g in 0..groups.size {
    g >= count or spells(code, groups[g], group_start(groups, g), groups[g].repeat)
  }
}

// The code is each group in turn, and nothing else.
pub spec fn is_well_formed(code: Str, groups: [Group]) -> Bool {
  spells_groups(code, groups, groups.size) and code.size == group_start(groups, groups.size)
}

// The pick's characters are in the order code from `start`, and name this option of its group.
spec fn is_read_from(pick: Pick, group: Group, code: Str, start: Int) -> Bool {
  pick.span.start == start
    and pick.span.end == start + group.width() <= code.size
    and code.bytes.is_boundary(pick.span.end)
    and code.bytes[pick.span.start..pick.span.end] == pick.code.bytes
    and pick.group == group.name
    and group.options.get(pick.code) is some(option)
    and identical(option, pick.option)
}

spec fn picks_before(groups: [Group], g: Int) -> Int {
  groups.first_items(g).sum(group => group.repeat)
}

// There's one pick for each repeat of each of the first `count` groups, in order, and it's read
// from that repeat's own place in the code.
spec fn reads_groups(picks: [Pick], code: Str, groups: [Group], count: Int) -> Bool {
  picks.size == picks_before(groups, count)
    and every g in 0..groups.size, n in 0..groups[g].repeat {
      g >= count
        or (picks.get(picks_before(groups, g) + n) is some(pick)
          and is_read_from(
            pick,
            groups[g],
            code,
            option_start(groups[g], group_start(groups, g), n),
          ))
    }
}

pub spec fn is_reading_of(picks: [Pick], code: Str, groups: [Group]) -> Bool {
  reads_groups(picks, code, groups, groups.size)
}

// The code is right up to where the refusal starts, and is wrong there for the reason given.
pub spec fn is_first_fault(refusal: Refusal, code: Str, groups: [Group]) -> Bool {
  if refusal.reason is :left_over {
    return spells_groups(code, groups, groups.size)
      and refusal.at.start == group_start(groups, groups.size) < refusal.at.end <= code.size
  }

  any g in 0..groups.size {
    spells_groups(code, groups, g) and is_fault_in(refusal, code, groups[g], group_start(groups, g))
  }
}

spec fn is_fault_in(refusal: Refusal, code: Str, group: Group, start: Int) -> Bool {
  is_prefix_fault(refusal, code, group, start) or any n in 0..group.repeat {
    spells(code, group, start, n)
      and is_option_fault(refusal, code, group, option_start(group, start, n))
  }
}

spec fn is_prefix_fault(refusal: Refusal, code: Str, group: Group, start: Int) -> Bool {
  prefix = group.prefix.bytes
  matched = refusal.at.start - start
  refusal.reason is :missing_prefix(expected)
    and expected == group.prefix
    and 0 <= matched < prefix.size
    and appears_at(code.bytes, prefix[..matched], start)
    and code.get(refusal.at.start) != prefix[matched]
    and refusal.at.end == refusal.at.start + 1
}

spec fn is_option_fault(refusal: Refusal, code: Str, group: Group, start: Int) -> Bool {
  refusal.at.start == start and not has_option_at(group, code, start) and match refusal.reason {
    :missing_option(name) =>
      name == group.name and start == code.size and refusal.at.end == start + 1
    :unknown_option(name, _) =>
      name == group.name and refusal.at.end <= min(start + group.width(), code.size)
    else => false
  }
}

pub fn decode(catalog: Catalog, code: Str) -> List<Pick> fails Refusal {
  claim succeeds == is_well_formed(code, catalog.groups)
  claim if fails refusal { is_first_fault(refusal, code, catalog.groups) }
  claim if succeeds { is_reading_of(result, code, catalog.groups) }
  claim if succeeds {
    every pick in result { can_be_met(pick.option, catalog.parts) }
  }

  var picks = List<Pick>(), at = 0
  for g, group in catalog.groups {
    invariant at == group_start(catalog.groups, g) <= code.size
    invariant code.bytes.is_boundary(at)
    invariant spells_groups(code, catalog.groups, g)
    invariant reads_groups(picks, code, catalog.groups, g)
    invariant every pick in picks { can_be_met(pick.option, catalog.parts) }

    more = read_group(group, code, at)
    at = more[more.size - 1].span.end
    picks.append(more)
  }

  if at < code.size {
    fail Refusal { at: span_of_chars(code, at, code.size), reason: :left_over }
  }

  picks
}

fn read_group(group: Group, code: Str, start: Size) -> List<Pick> fails Refusal {
  proved require has_one_width(group) and code.bytes.is_boundary(start)
  claim succeeds == spells(code, group, start, group.repeat)
  claim if fails refusal { is_fault_in(refusal, code, group, start) }
  claim if succeeds {
    result.size == group.repeat and every n, pick in result {
      is_read_from(pick, group, code, option_start(group, start, n))
    }
  }

  var picks = List<Pick>(), at = read_prefix(group, code, start)
  for done in 0..group.repeat {
    invariant at == option_start(group, start, done) <= code.size and picks.size == done
    invariant code.bytes.is_boundary(at)
    invariant spells(code, group, start, done)
    invariant every n, pick in picks {
      is_read_from(pick, group, code, option_start(group, start, n))
    }

    pick = read_option(group, code, at)
    at = pick.span.end
    picks.push(pick)
  }

  picks
}

// Returns where the prefix ends.
fn read_prefix(group: Group, code: Str, start: Size) -> Size fails Refusal {
  proved require code.bytes.is_boundary(start)
  claim succeeds == appears_at(code.bytes, group.prefix.bytes, start)
  claim if succeeds {
    result == start + group.prefix.size and code.bytes.is_boundary(result)
  }

  claim if fails refusal { is_prefix_fault(refusal, code, group, start) }

  for offset, expected in group.prefix.bytes {
    at = start + offset
    if code.get(at) != expected {
      fail Refusal { at: Span { start: at, end: at + 1 }, reason: :missing_prefix(group.prefix) }
    }
  }

  proof utf8_match(code.bytes, group.prefix.bytes, start)
  start + group.prefix.size
}

fn read_option(group: Group, code: Str, start: Size) -> Pick fails Refusal {
  proved require has_one_width(group) and code.bytes.is_boundary(start)
  claim if fails refusal { is_option_fault(refusal, code, group, start) }
  claim succeeds == has_option_at(group, code, start)
  claim if succeeds { is_read_from(result, group, code, start) }

  if start >= code.size {
    fail Refusal { at: Span { start, end: start + 1 }, reason: :missing_option(group.name) }
  }

  found = code[start..].first_bytes(group.width())
  prove every key, _ in group.options {
    if appears_at(code.bytes, key.bytes, start) { key == found }
  } by {
    utf8_match(code.bytes, key.bytes, start)
    prove key.size == group.width()
    prove found.size == key.size
    prove found.bytes == key.bytes
  }

  option = group.options.get(found) else {
    at = span_of_chars(code, start, group.width())
    typed = code[start..].char_list().first_items(group.width()).map(char => "{char}").join("")
    fail Refusal { at, reason: :unknown_option(group.name, typed) }
  }

  proof utf8_match(code.bytes, found.bytes, start)
  Pick { group: group.name, code: found, option, span: Span { start, end: start + found.size } }
}

// Spans at most `count` characters. What's refused may not be ASCII, so its bytes aren't counted.
fn span_of_chars(code: Str, start: Size, count: Size) -> Span {
  Span { start, end: start + min(count, code[start..].char_count()) }
}
