// What the claims about reading a code mean.
part of decoding

// Where the group at index `g` starts in a code. Past the last group, it's the code's length.
spec fn group_start(groups: [Group], g: Int) -> Int {
  groups.first_items(g).sum(group => group.prefix.size + group.repeat * group.width())
}

// Where the option at index `n` starts, in a group that starts at `start`.
spec fn option_start(group: Group, start: Int, n: Int) -> Int {
  start + group.prefix.size + n * group.width()
}

spec fn has_option_at(group: Group, code: Str, at: Int) -> Bool {
  any key, _ in group.options { appears_at(code.bytes, key.bytes, at) }
}

// From `start`, the code has the group's prefix and then `count` of its options.
spec fn spells(code: Str, group: Group, start: Int, count: Int) -> Bool {
  appears_at(code.bytes, group.prefix.bytes, start)
    and every n in 0..count { has_option_at(group, code, option_start(group, start, n)) }
}

spec fn spells_groups(code: Str, groups: [Group], count: Int) -> Bool {
  every g in 0..groups.size {
    g >= count or spells(code, groups[g], group_start(groups, g), groups[g].repeat)
  }
}

// The code is each group in turn, and nothing else.
pub spec fn is_well_formed(code: Str, groups: [Group]) -> Bool {
  spells_groups(code, groups, groups.size) and code.size == group_start(groups, groups.size)
}

// The pick's characters are in the order code from `start`, and name this option of its group.
spec fn is_read_from(pick: Pick, group: Group, code: Str, start: Int) -> Bool {
  pick.span.start == start
    and pick.span.end == start + group.width() <= code.size
    and code.bytes.is_boundary(pick.span.end)
    and code.bytes[pick.span.start..pick.span.end] == pick.code.bytes
    and pick.group == group.name
    and group.options.get(pick.code) is some(option)
    and identical(option, pick.option)
}

spec fn picks_before(groups: [Group], g: Int) -> Int {
  groups.first_items(g).sum(group => group.repeat)
}

// There's one pick for each repeat of each of the first `count` groups, in order, and it's read
// from that repeat's own place in the code.
spec fn reads_groups(picks: [Pick], code: Str, groups: [Group], count: Int) -> Bool {
  picks.size == picks_before(groups, count)
    and every g in 0..groups.size, n in 0..groups[g].repeat {
      g >= count
        or (picks.get(picks_before(groups, g) + n) is some(pick)
          and is_read_from(
            pick,
            groups[g],
            code,
            option_start(groups[g], group_start(groups, g), n),
          ))
    }
}

pub spec fn is_reading_of(picks: [Pick], code: Str, groups: [Group]) -> Bool {
  reads_groups(picks, code, groups, groups.size)
}

// The code is right up to where the refusal starts, and is wrong there for the reason given.
pub spec fn is_first_fault(refusal: Refusal, code: Str, groups: [Group]) -> Bool {
  if refusal.reason is :left_over {
    return spells_groups(code, groups, groups.size)
      and refusal.at.start == group_start(groups, groups.size) < refusal.at.end <= code.size
  }

  any g in 0..groups.size {
    spells_groups(code, groups, g) and is_fault_in(refusal, code, groups[g], group_start(groups, g))
  }
}

spec fn is_fault_in(refusal: Refusal, code: Str, group: Group, start: Int) -> Bool {
  is_prefix_fault(refusal, code, group, start) or any n in 0..group.repeat {
    spells(code, group, start, n)
      and is_option_fault(refusal, code, group, option_start(group, start, n))
  }
}

spec fn is_prefix_fault(refusal: Refusal, code: Str, group: Group, start: Int) -> Bool {
  prefix = group.prefix.bytes
  matched = refusal.at.start - start
  refusal.reason is :missing_prefix(expected)
    and expected == group.prefix
    and 0 <= matched < prefix.size
    and appears_at(code.bytes, prefix[..matched], start)
    and code.get(refusal.at.start) != prefix[matched]
    and refusal.at.end == refusal.at.start + 1
}

spec fn is_option_fault(refusal: Refusal, code: Str, group: Group, start: Int) -> Bool {
  refusal.at.start == start and not has_option_at(group, code, start) and match refusal.reason {
    :missing_option(name) =>
      name == group.name and start == code.size and refusal.at.end == start + 1
    :unknown_option(name, _) =>
      name == group.name and refusal.at.end <= min(start + group.width(), code.size)
    else => false
  }
}
