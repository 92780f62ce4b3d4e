import ./catalog { Catalog }
import ./decoding { decode }
import ./sample { sample, sample_json, sample_with }

fn refusal_of(code: Str, catalog: Catalog) -> Text {
  check_compatible(decode(catalog, code)) catch refusal { return refusal.message() }
  "accepted"
}

test "an option is refused beside one that it excludes" {
  expect refusal_of("RC5-C1A-DDXX-20", sample()) == "accepted"
  expect refusal_of("RC5-C1A-DDXR-20", sample())
    == `position 14: "Marine coating" can't be combined with "Relay outputs" at position 12`
}

test "an option is refused without one that it needs" {
  expect refusal_of("RC5-C2A-XMXX-00", sample()) == "accepted"
  expect refusal_of("RC5-C1A-XMXM-00", sample()) == `position 10: "Motion" needs processor C2`

  either = sample_with(`["C2"]`, `["C2", "K1"]`)
  expect refusal_of("RC5-K1D-XMXX-00", either) == "accepted"
  expect refusal_of("RC5-C1D-XMXX-00", either) == `position 10: "Motion" needs processor C2 or K1`
}

test "an option that comes in pairs isn't its own partner" {
  catalog = sample_with(`{"processor": ["C2"]}`, `{"I/O": ["M"]}`)
  expect refusal_of("RC5-C2A-MXMX-00", catalog) == "accepted"
  expect refusal_of("RC5-C2A-XMXX-00", catalog) == `position 10: "Motion" needs I/O M`
}

test "a code is only matched in the group that the rule names" {
  catalog = sample_with(`{"I/O": ["R"]}`, `{"I/O": ["D"]}`)
  expect refusal_of("RC5-C1D-RXXX-20", catalog) == "accepted"
  expect refusal_of("RC5-C1D-MXXX-00", sample_with(`{"processor": ["C2"]}`, `{"I/O": ["D"]}`))
    == `position 9: "Motion" needs I/O D`
}

test "an option is refused beside one that brings a part that it rules out" {
  expect refusal_of("RC5-K1A-XXXX-00", sample())
    == `position 7: "230 V AC" can't be combined with "Starter kit" at position 5-6`
  expect refusal_of("RC5-C1A-XXRX-00", sample_with(`["PS-DC40"]`, `["RO-8"]`))
    == `position 7: "230 V AC" can't be combined with "Relay outputs" at position 11`
}

test "an option that excludes itself can be chosen once" {
  catalog = sample_with(`"Digital inputs",`, `"Digital inputs", "not_with": {"I/O": ["D"]},`)
  expect refusal_of("RC5-C1A-DXXX-00", catalog) == "accepted"
  expect refusal_of("RC5-C1A-DXDX-00", catalog)
    == `position 9: "Digital inputs" can't be combined with "Digital inputs" at position 11`
}

test "a percentage charge can't be chosen twice" {
  catalog = sample_with(`"testing",`, `"testing", "repeat": 2,`)
  expect refusal_of("RC5-C1A-XXXX-0" + each("00", "B0", "0B"), catalog) == "accepted"
  expect refusal_of("RC5-C1A-XXXX-0BB", catalog)
    == `position 15: "48-hour burn-in" can't be combined with "48-hour burn-in" at position 16`
}

test "an option that charges 0% can be chosen twice" {
  twice = sample_json.replace(`"testing",`, `"testing", "repeat": 2,`)
  catalog = Catalog.read(twice.replace(`"Standard test"`, `"Standard test", "charge_percent": 0`))
  expect refusal_of("RC5-C1A-XXXX-000", catalog) == "accepted"
}
