import ./amounts { TooLarge }
import ./decoding { decode }
import ./sample { sample, sample_with }

fn listed(code: Str, catalog: Catalog) -> List<Text> {
  items_for(catalog, decode(catalog, code))
    .map(item => "{item.quantity} {item.id} {item.source.name} by {item.causes}")
}

test "what the options require is added up for each part" {
  expect listed("RC5-C2A-DMXD-00", sample()) == [
    "1 CPU-2 required by [5-6]",
    "2 DI-16 required by [9, 12]",
    "1 AX-2 required by [10]",
    "4 TB-20 required by [9, 10, 12]",
  ]
}

fn connectors(code: Str) -> List<Text> { listed(code, sample()).filter(it => it.contains("TB-20")) }

test "included parts are used up before any is charged" {
  expect connectors(each("RC5-K1D-XXXX-00", "RC5-K1D-DXXX-00", "RC5-K1D-DRXX-00"))
    == ["2 TB-20 included by [5-6]"]
  expect connectors("RC5-K1D-DRDX-00")
    == ["2 TB-20 included by [5-6]", "1 TB-20 required by [9, 10, 11]"]
}

test "a part that's included later in the code counts too" {
  catalog = sample_with(`"48-hour burn-in",`, `"48-hour burn-in", "includes": {"CPU-1": 1},`)
  expect listed("RC5-C1A-XXXX-0B", catalog) == ["1 CPU-1 included by [15]"]
}

test "a count that doesn't fit is refused" {
  catalog = sample_with(`"DI-16": 1`, `"DI-16": 9223372036854775807`)
  expect listed("RC5-C1A-DDXX-00", catalog) fails TooLarge {}
}
