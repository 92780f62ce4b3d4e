fn entry(quantity: EntryQuantity, code: Str) -> OrderLine { :entry(Entry { quantity, code }) }

test "a line is a quantity, one space or tab, and the code" {
  expect read_lines("1 A\n1000000\tB\n000000000000000000000007 C\n")
    == [entry(1, "A"), entry(1_000_000, "B"), entry(7, "C")]
}

test "the code isn't trimmed" {
  code = each("", " A", "\tA", "A ", "A\t", "A B", "A\tB", "A\r", "A\r2 B")
  expect read_lines("2{each(" ", "\t")}{code}") == [entry(2, code)]
}

test "a quantity is digits, from 1 to a million" {
  quantity =
    each("", "0", "1000001", "18446744073709551617", "+1", "-1", "1.0", "1,000", "1e3", " 1", "２")
  expect read_lines("{quantity} A") == [:malformed]
}

test "a line with no space or tab is malformed" {
  expect read_lines(each("2", "A", "2,A", "2\u{a0}A", "\u{c}")) == [:malformed]
}

test "lines of spaces and tabs keep their places" {
  expect read_lines("") == []
  expect read_lines("\n \t \n1 A") == [:blank, :blank, entry(1, "A")]
}

test "Windows line endings and a leading byte order mark are accepted" {
  expect read_lines("\u{feff}2\tA\r\n\r\n4\tB") == [entry(2, "A"), :blank, entry(4, "B")]
  expect read_lines("\u{feff}\r\n\u{feff}2 A") == [:blank, :malformed]
}

test "a byte that isn't UTF-8 spoils only its own line" {
  stray: List<u8> = [0xe9]
  expect read_lines(concat(["1 A", stray, "\n", stray, " B\n3 C"]))
    == [entry(1, "A\u{fffd}"), :malformed, entry(3, "C")]
}
