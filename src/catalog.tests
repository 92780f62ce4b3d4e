import ./sample { sample, sample_with }

fn fault_after(from: Str, to: Str) -> Text {
  _ = sample_with(from, to) catch e { return e.message }
  "accepted"
}

test "the example catalog is read" {
  catalog = sample()
  expect catalog.groups.map(group => group.width()) == [2, 1, 1, 1, 1]
  expect catalog.parts.get("RO-8")?.price == 189.50
}

test "a part has to make sense for its kind" {
  expect fault_after(`"slots": 1, "watts": 8`, `"watts": 8`)
    == `"parts.*, line 5": a module takes at least one slot`
  expect fault_after(`"slots": 4`, `"slots": 0`)
    == `"parts.*, line 11": a rack has at least one slot`
  expect fault_after(`"slots": 4`, `"slots": 4, "watts": 1`)
    == `"parts.*, line 11": a rack has no watts`
  expect fault_after(`"watts": 30`, `"watts": 0`)
    == `"parts.*, line 13": a supply has to give some watts`
  expect fault_after(`18.40`, `18.40, "slots": 1`)
    == `"parts.*, line 10": an accessory takes no slots`
}

test "a group's codes have to be readable" {
  expect fault_after(`"K1"`, `"K"`) == "group processor: the code K isn't as long as the first"
  expect fault_after(`"K1"`, `""`) == "group processor: a code is empty"
  expect fault_after(`"K1"`, `"é"`) == "group processor: the code é isn't printable ASCII"
  expect fault_after(`RC5-`, `RC5–`) == "group processor: its prefix isn't printable ASCII"
  expect fault_after(`"testing"`, `"coating"`) == "group coating: its name is used twice"
  expect fault_after(`"groups": [`, `"groups": [{"name": "a", "options": {}},`)
    == "group a: it has no options"
  expect Catalog.read(
    `{"currency": "EUR", "copper_base_per_kg": 0, "parts": {}, "groups": []}`
  ) fails InvalidCatalog { message: "there are no groups" }
}

test "every name has to refer to something" {
  expect fault_after(`"DI-16": 1`, `"DI-61": 1`) == "group I/O, option D: there's no part DI-61"
  expect fault_after(`"RACK-4": 1`, `"R": 1`) == "group processor, option K1: there's no part R"
  expect fault_after(`["PS-DC40"]`, `["PS"]`) == "group voltage, option A: there's no part PS"
  expect fault_after(`["C2"]`, `["C3"]`) == "group I/O, option M: processor has no option C3"
  expect fault_after(`["C2"]`, `[]`) == "group I/O, option M: it lists no codes of processor"
  expect fault_after(`{"I/O"`, `{"IO"`) == "group coating, option 2: there's no group IO"
  expect fault_after(`850.00`, `850.00, "rules_out": ["TB-20"]`)
    == "group processor, option K1: it rules out its own part TB-20"
}

test "a misspelled field, a repeated name or a number out of range is refused" {
  expect fault_after(`"includes"`, `"include"`).contains("include")
  expect fault_after(`"K1"`, `"C1"`).ends_with(`line 22": appears twice`)
  expect fault_after(`640.00`, `-640.00`).contains("price")
  expect fault_after(`640.00`, `640.005`).contains("price")
  expect fault_after(`"percent": 25`, `"percent": 100.01`).contains("percent")
  expect fault_after(`"DI-16": 1`, `"DI-16": 0`).ends_with(`line 29": must be at least 1`)
}

test "a price can't have a third decimal place, even if it's 0" {
  written = each(`1.250`, `"1.250"`, `"1\u002e250"`, `850.000`, `0.000`, `1.250e3`)
  expect fault_after(`850.00`, written)
    == `"groups[0].options.*.price, line 21": must have at most 2 digits after the point`
  expect fault_after(`1180.00`, written)
    == `"parts.*.price, line 6": must have at most 2 digits after the point`
}

test "a price's other spellings are read by their value" {
  written = each(`1250`, `1250.0`, `"1250.00"`, `1.25e3`, `1.25E+0003`, `1250000e-3`)
  expect sample_with(`1180.00`, written).parts["CPU-2"].price == 1250
}

test "watts, weights and percentages may have more decimal places than a price" {
  expect fault_after(`"watts": 2.5`, `"watts": 2.500`) == "accepted"
  expect fault_after(`"copper_kg": 0.05`, `"copper_kg": 0.05000`) == "accepted"
  expect fault_after(`percent": 12.5`, `percent": 12.500`) == "accepted"
}

test "the highest volume step that's reached applies" {
  catalog = sample()
  expect catalog.volume_discount(each(0, 1, 9)) is none
  expect catalog.volume_discount(each(10, 24)) == Discount { name: "Volume discount", percent: 3 }
  expect catalog.volume_discount(each(25, Int.max_value()))?.percent == 6
}

test "a volume step starts at a whole number, at least 2 and above the one before" {
  expect fault_after(`"from": 10`, "\"from\": {each(2, 24)}") == "accepted"
  expect fault_after(`"from": 10`, "\"from\": {each(1, 0, -10)}").ends_with("must be at least 2")
  expect fault_after(`"from": 10,`, each(`"from": 9.5,`, "")).contains("from")
  expect fault_after(`"from": 25`, "\"from\": {each(10, 9)}")
    == "volume_discounts: step 2 doesn't start above the one before"
}

test "a volume step's percentage is from 0 to 100, and no lower than the one before" {
  expect fault_after(`"percent": 3`, "\"percent\": {each(0, 6)}") == "accepted"
  expect fault_after(`"percent": 6`, `"percent": 100`) == "accepted"
  expect fault_after(`"percent": 3`, `"percent": -1`).contains(".percent")
  expect fault_after(`"percent": 6`, `"percent": 100.01`).contains(".percent")
  expect fault_after(`"percent": 6`, `"percent": 2.9999`)
    == "volume_discounts: step 2 has a lower percentage than the one before"
}
