// The example catalog, for the other tests.
import ./catalog { Catalog }

pub const sample_json: Str = embed "../examples/catalog.json"

pub fn sample() -> Catalog {
  Catalog.read(sample_json) catch e { panic("{e.message}") }
}

// The example catalog after one edit to its text.
pub fn sample_with(from: Str, to: Str) -> Catalog {
  expect sample_json.contains(from)
  Catalog.read(sample_json.replace(from, to))
}
