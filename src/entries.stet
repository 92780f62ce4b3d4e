// An order as the customer wrote it.

pub type EntryQuantity = Int where 1 <= it <= 1_000_000
pub data Entry { quantity: EntryQuantity, code: Text }

// Lines that hold no entry are kept, so that a line's number is its place in the list, from 1.
pub type OrderLine = entry(Entry) | blank | malformed
pub type LineNumber = Int where it >= 1
