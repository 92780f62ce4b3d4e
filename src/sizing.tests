import ./decoding { decode }
import ./items { items_for }
import ./sample { sample, sample_json, sample_with }

fn added_for(code: Str, catalog: Catalog) -> List<Text> {
  picks = decode(catalog, code)
  sizing = additions_for(catalog, picks, items_for(catalog, picks)) catch Refusal(refusal) {
    return [refusal.message()]
  }

  sizing.added.items.map(item => "{item.quantity} {item.id} by {item.causes}")
}

test "racks and supplies are tied to the modules and the voltage" {
  expect added_for("RC5-C1A-DXRX-00", sample())
    == ["1 RACK-4 by [5-6, 7, 9, 11]", "1 PS-AC30 by [5-6, 7, 9, 11]"]
  expect added_for("RC5-C1D-XXXX-00", sample()) == ["1 RACK-4 by [5-6, 7]", "1 PS-DC40 by [5-6, 7]"]
}

test "the supply's own slot counts" {
  expect added_for("RC5-C1A-DDDX-00", sample())[0].starts_with("1 RACK-9")
}

test "a supply that's exactly enough will do, and one that's just short won't" {
  expect added_for("RC5-C2D-MMXX-00", sample_with(`"watts": 40`, `"watts": 38`))[1]
    .starts_with("1 PS-DC40")
  expect added_for("RC5-C2D-MMXX-00", sample_with(`"watts": 40`, `"watts": 37.9999`))[1]
    .starts_with("2 PS-DC40")
}

test "an included rack and supply are used before any is added" {
  expect added_for("RC5-K1D-DRXX-00", sample()).is_empty()
  expect added_for("RC5-K1D-DRRR-00", sample()) == ["1 RACK-4 by [5-6, 9, 10, 11, 12]"]
}

test "a dearer supply is chosen if it saves more on racks" {
  catalog = sample_with(`"price": 235.00`, `"price": 100.00`)
  expect added_for("RC5-C1A-DXXX-00", catalog)[1].starts_with("1 PS-AC75")
  expect added_for("RC5-C1A-DDXX-00", catalog)[1].starts_with("1 PS-AC30")
}

test "a tie goes to the model that's listed first" {
  expect added_for("RC5-C1A-XXXX-00", sample_with("290.00", "160.00"))[0].starts_with("1 RACK-4")
  expect added_for("RC5-C1A-XXXX-00", sample_with("235.00", "130.00"))[1].starts_with("1 PS-AC30")
}

test "a code is refused if no supply may be added" {
  catalog = sample_with(`"watts": 40`, `"watts": 20, "added_as_needed": false`)
  expect added_for("RC5-K1D-RRXX-00", catalog).is_empty()
  expect added_for("RC5-K1D-RRDX-00", catalog)
    == ["position 11: 2.5 W are lacking, and no supply may be added"]
}

test "a code is refused if no rack would hold a module" {
  expect added_for("RC5-C2A-DMDX-00", sample_with(`2, "watts": 12`, `10, "watts": 12`)) == [
    `position 10: there's no room for "Two-axis motion", and no rack that may be added would hold it`,
  ]

  no_racks = sample_with(`"kind": "rack",`, `"kind": "rack", "added_as_needed": false,`)
  expect added_for("RC5-K1D-DDXX-00", no_racks).is_empty()
  expect added_for("RC5-K1D-DDDX-00", no_racks)[0].contains("there's no room")
}

test "a shortage is blamed on the last option that brings the part, even if it's included" {
  with_kit_cpu = sample_json.replace(`"48-hour burn-in",`, `"Burn-in", "requires": {"CPU-1": 1},`)
  too_wide = Catalog.read(with_kit_cpu.replace(`1, "watts": 8`, `10, "watts": 8`))
  expect added_for("RC5-K1D-XXXX-0B", too_wide)[0].starts_with("position 15: there's no room")

  too_weak = with_kit_cpu.replace(`"watts": 40`, `"watts": 7, "added_as_needed": false`)
  expect added_for("RC5-K1D-XXXX-0B", Catalog.read(too_weak))
    == ["position 15: 1 W are lacking, and no supply may be added"]
}

test "a supply that no rack would hold is blamed on the last option that draws power" {
  expect added_for("RC5-C1D-XXXX-00", sample_with(`1, "watts": 40`, `10, "watts": 40`))[0]
    .starts_with(`position 5-6: there's no room for "40 W supply, 24 V DC"`)
}

test "a module that no rack would hold is blamed, even if some supply wouldn't fit either" {
  wide_module = sample_json.replace(`2, "watts": 12`, `10, "watts": 12`)
  catalog = Catalog.read(wide_module.replace(`2, "watts": 75`, `12, "watts": 75`))
  expect added_for("RC5-C2A-MDDD-00", catalog)[0]
    .starts_with(`position 9: there's no room for "Two-axis motion"`)
}

test "a model whose price wouldn't fit in 64 bits loses to one whose price does" {
  largest = "92233720368547758.07"
  expect added_for("RC5-C2A-DDMR-00", sample_with("160.00", largest))[0].starts_with("1 RACK-9")
  expect added_for("RC5-C2A-DDMR-00", sample_with("130.00", largest))[1].starts_with("1 PS-AC75")
  expect added_for("RC5-C2A-DDMR-00", sample_with("235.00", largest))[1].starts_with("2 PS-AC30")
}
