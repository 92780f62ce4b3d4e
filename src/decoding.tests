import ./sample { sample }

fn refusal_of(code: Str) -> Text {
  _ = decode(sample(), code) catch refusal { return refusal.message() }
  "accepted"
}

test "each group of characters selects an option" {
  picks = decode(sample(), "RC5-C2A-DRXM-1B")
  expect picks.map(pick => "{pick.span} {pick.group}: {pick.option.name}") == [
    "5-6 processor: Fast processor",
    "7 voltage: 230 V AC",
    "9 I/O: Digital inputs",
    "10 I/O: Relay outputs",
    "11 I/O: Empty",
    "12 I/O: Motion",
    "14 coating: Conformal coating",
    "15 testing: 48-hour burn-in",
  ]
}

test "an unknown option is refused with its position" {
  expect refusal_of("RC5-C9A-DRXM-1B") == `position 5-6: "C9" is no option for processor`
  expect refusal_of("RC5-C2A-DRQM-1Z") == `position 11: "Q" is no option for I/O`
  expect refusal_of("RC5-c2A-DRXM-1B") == `position 5-6: "c2" is no option for processor`
  expect refusal_of("RC5-C2A-DRX-1B") == `position 12: "-" is no option for I/O`
}

test "a code of the wrong shape is refused where it goes wrong" {
  expect refusal_of("") == `position 1: expected "RC5-"`
  expect refusal_of("RC6-C2A-DRXM-1B") == `position 3: expected "RC5-"`
  expect refusal_of("RC5-C2ADRXM-1B") == `position 8: expected "-"`
  expect refusal_of("RC5-C") == `position 5: "C" is no option for processor`
  expect refusal_of("RC5-C2A-DRXM-1") == "position 15: the code ends before its option for testing"
  expect refusal_of("RC5-C2A-DRXM-1B-7") == "position 16-17: the code should have ended here"
}

test "positions count characters, and not bytes" {
  expect refusal_of("RC5-С2A-DRXM-1B") == `position 5-6: "С2" is no option for processor`
  expect refusal_of("RC5-C2A–DRXM-1B") == `position 8: expected "-"`
  expect refusal_of("RC5-C2A-DRXM-1B€€") == "position 16-17: the code should have ended here"
}

test "a stray character is refused wherever it stands" {
  code = "RC5-C2A-DRXM-1B"
  at = each(0..15)
  expect decode(sample(), code[..at] + each("?", " ", "é", "😀") + code[at + 1..]) fails Refusal {
    ..,
  }

  _ = decode(sample(), code[..at] + "?" + code[at + 1..]) catch refusal {
    expect refusal.at.start <= at < refusal.at.end
    return
  }
}
