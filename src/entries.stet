// An order as the customer wrote it.

pub type EntryQuantity = Int where 1 <= it <= 1_000_000
pub data Entry { quantity: EntryQuantity, code: Text }

// Lines that hold no entry are kept, so that a line's number is its place in the list, from 1.
pub type OrderLine = entry(Entry) | blank | malformed
pub type LineNumber = Int where it >= 1

// Adds up a figure over all of the order's controllers, given that of one controller by its code.
pub spec fn sum_over(lines: [OrderLine], figure: fn(Str) -> Int) -> Int {
  lines.sum(line => if line is :entry(entry) { entry.quantity * figure(entry.code) } else { 0 })
}

pub spec fn controllers_in(lines: [OrderLine]) -> Int {
  lines.sum(line => if line is :entry(entry) { entry.quantity } else { 0 })
}

const separators = ascii_set(" \t")

// A byte that isn't UTF-8 becomes a character that no catalog has, so only its own line is refused.
pub fn read_lines(source: [u8]) -> List<OrderLine> {
  source.utf8_lossy().lines().map(line => read_line(line))
}

fn read_line(line: Str) -> OrderLine {
  if line.bytes.all(byte => separators.has(byte)) { return :blank }

  at = line.find_in(separators) else return :malformed
  number = line[..at].parse_digits(10) else return :malformed
  quantity = EntryQuantity.of(number) else return :malformed
  :entry(Entry { quantity, code: line[at + 1..] })
}
