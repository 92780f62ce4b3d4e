// Positions in an order code, and the reasons why one gets no price.
import ./amounts { Watts }
import ./warning { Warning }

// The characters `code[start..end]`. It's shown as people count them, from 1.
pub data Span { start: Size, end: Size } where start < end

pub Span is Shown {
  fn text(self) -> Text {
    if @end - @start == 1 { "{@end}" } else { "{@start + 1}-{@end}" }
  }
}

// Sorts the spans from left to right, and drops repeats.
pub fn in_order(spans: [Span]) -> List<Span> {
  claim every span: Span { result.has(span) == spans.has(span) }
  claim every j in 0..result.size, i in 0..j { result[i].start <= result[j].start }

  var sorted = spans.sorted_by(span => span.start)
  sorted.dedup()
  sorted
}

// If the code ends too soon, `at` is the position just after it. There's a `warning` if it's
// refused for lack of room, and a way to fit may have been missed.
pub data Refusal { at: Span, reason: Reason, warning: Warning? = none }

pub type Reason =
  | unknown_option(group: Text, found: Text)
  | missing_option(group: Text)
  | missing_prefix(expected: Text)
  | left_over
  | incompatible(option: Text, other: Text, other_at: Span)
  | needs_option(option: Text, group: Text, codes: List<Text>)
  | no_supply(lacking: Watts)
  | no_rack(part: Text)

pub fn Refusal.message(self) -> Text {
  why = match @reason {
    :unknown_option(group, found) => "\"{found}\" is no option for {group}"
    :missing_option(group) => "the code ends before its option for {group}"
    :missing_prefix(expected) => "expected \"{expected}\""
    :left_over => "the code should have ended here"
    :incompatible(option, other, other_at) =>
      "\"{option}\" can't be combined with \"{other}\" at position {other_at}"
    :needs_option(option, group, codes) => "\"{option}\" needs {group} {codes.join(" or ")}"
    :no_supply(lacking) =>
      "{lacking.text().without_trailing_zeros()} W are lacking, and no supply may be added"
    :no_rack(part) => "there's no room for \"{part}\", and no rack that may be added would hold it"
  }

  "position {@at}: {why}"
}
