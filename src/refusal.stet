// Positions in an order code, and the reasons why one gets no price.

// The characters `code[start..end]`. It's shown as people count them, from 1.
pub data Span { start: Size, end: Size } where start < end

pub Span is Shown {
  fn text(self) -> Text {
    if @end - @start == 1 { "{@end}" } else { "{@start + 1}-{@end}" }
  }
}

// If the code ends too soon, `at` is the position just after it.
pub data Refusal { at: Span, reason: Reason }

pub type Reason =
  | unknown_option(group: Text, found: Text)
  | missing_option(group: Text)
  | missing_prefix(expected: Text)
  | left_over
  | incompatible(option: Text, other: Text, other_at: Span)
  | needs_option(option: Text, group: Text, codes: List<Text>)

pub fn Refusal.message(self) -> Text {
  why = match @reason {
    :unknown_option(group, found) => "\"{found}\" is no option for {group}"
    :missing_option(group) => "the code ends before its option for {group}"
    :missing_prefix(expected) => "expected \"{expected}\""
    :left_over => "the code should have ended here"
    :incompatible(option, other, other_at) =>
      "\"{option}\" can't be combined with \"{other}\" at position {other_at}"
    :needs_option(option, group, codes) => "\"{option}\" needs {group} {codes.join(" or ")}"
  }

  "position {@at}: {why}"
}
