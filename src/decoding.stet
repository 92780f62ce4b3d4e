// Splits an order code into the options that it selects.
import ./catalog { Catalog, Group, Option }
import ./refusal { Refusal, Span }

// One selected option, and the characters that selected it.
pub data Pick { group: Text, code: Text, option: Option, span: Span }

// The pick's characters are in the order code, and they name this option of its group.
spec fn is_read_from(pick: Pick, group: Group, code: Str) -> Bool {
  pick.span.end <= code.size
    and code.bytes[pick.span.start..pick.span.end] == pick.code.bytes
    and pick.group == group.name
    and group.options.get(pick.code) is some(option)
    and identical(option, pick.option)
}

pub fn decode(catalog: Catalog, code: Str) -> List<Pick> fails Refusal {
  claim if succeeds {
    every pick in result {
      any group in catalog.groups { is_read_from(pick, group, code) }
    }
  }

  // No group is skipped.
  claim if succeeds { result.size == catalog.groups.sum(group => group.repeat) }

  var picks = List<Pick>(), at = 0
  for group in catalog.groups {
    at = read_prefix(group, code, at)
    for _ in 0..group.repeat {
      pick = read_option(group, code, at)
      at = pick.span.end
      picks.push(pick)
    }
  }

  if at < code.size {
    fail Refusal { at: span_of_chars(code, at, code.size), reason: :left_over }
  }

  picks
}

// Returns where the prefix ends.
fn read_prefix(group: Group, code: Str, start: Size) -> Size fails Refusal {
  for offset, expected in group.prefix.bytes {
    at = start + offset
    if code.get(at) != expected {
      fail Refusal { at: Span { start: at, end: at + 1 }, reason: :missing_prefix(group.prefix) }
    }
  }

  start + group.prefix.size
}

fn read_option(group: Group, code: Str, start: Size) -> Pick fails Refusal {
  claim if succeeds { is_read_from(result, group, code) }

  if start >= code.size {
    fail Refusal { at: Span { start, end: start + 1 }, reason: :missing_option(group.name) }
  }

  found = code[start..].first_bytes(group.width())
  option = group.options.get(found) else {
    at = span_of_chars(code, start, group.width())
    typed = code[start..].char_list().first_items(group.width()).map(char => "{char}").join("")
    fail Refusal { at, reason: :unknown_option(group.name, typed) }
  }

  Pick { group: group.name, code: found, option, span: Span { start, end: start + found.size } }
}

// Spans at most `count` characters. What's refused may not be ASCII, so its bytes aren't counted.
fn span_of_chars(code: Str, start: Size, count: Size) -> Span {
  Span { start, end: start + min(count, code[start..].char_count()) }
}
