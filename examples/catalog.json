{
  "currency": "EUR",
  "copper_base_per_kg": 1.50,
  "parts": {
    "CPU-1":   {"name": "Standard processor", "kind": "module", "price": 640.00, "slots": 1, "watts": 8, "copper_kg": 0.05},
    "CPU-2":   {"name": "Fast processor", "kind": "module", "price": 1180.00, "slots": 2, "watts": 14, "copper_kg": 0.08},
    "DI-16":   {"name": "16 digital inputs", "kind": "module", "price": 145.00, "slots": 1, "watts": 2.5, "copper_kg": 0.03},
    "RO-8":    {"name": "8 relay outputs", "kind": "module", "price": 189.50, "slots": 1, "watts": 6, "copper_kg": 0.12},
    "AX-2":    {"name": "Two-axis motion", "kind": "module", "price": 720.00, "slots": 2, "watts": 12, "copper_kg": 0.1},
    "TB-20":   {"name": "20-pin connector", "kind": "accessory", "price": 18.40, "copper_kg": 0.025},
    "RACK-4":  {"name": "4-slot rack", "kind": "rack", "price": 160.00, "slots": 4, "copper_kg": 0.2},
    "RACK-9":  {"name": "9-slot rack", "kind": "rack", "price": 290.00, "slots": 9, "copper_kg": 0.45},
    "PS-AC30": {"name": "30 W supply, 230 V AC", "kind": "supply", "price": 130.00, "slots": 1, "watts": 30, "copper_kg": 0.3},
    "PS-AC75": {"name": "75 W supply, 230 V AC", "kind": "supply", "price": 235.00, "slots": 2, "watts": 75, "copper_kg": 0.6},
    "PS-DC40": {"name": "40 W supply, 24 V DC", "kind": "supply", "price": 150.00, "slots": 1, "watts": 40, "copper_kg": 0.2}
  },
  "groups": [
    {"name": "processor", "prefix": "RC5-", "options": {
      "C1": {"name": "Standard processor", "requires": {"CPU-1": 1}},
      "C2": {"name": "Fast processor", "requires": {"CPU-2": 1}},
      "K1": {"name": "Starter kit", "price": 850.00, "includes": {"CPU-1": 1, "RACK-4": 1, "PS-DC40": 1, "TB-20": 2}}
    }},
    {"name": "voltage", "options": {
      "A": {"name": "230 V AC", "rules_out": ["PS-DC40"]},
      "D": {"name": "24 V DC", "rules_out": ["PS-AC30", "PS-AC75"]}
    }},
    {"name": "I/O", "prefix": "-", "repeat": 4, "options": {
      "X": {"name": "Empty"},
      "D": {"name": "Digital inputs", "requires": {"DI-16": 1, "TB-20": 1}},
      "R": {"name": "Relay outputs", "requires": {"RO-8": 1, "TB-20": 1}},
      "M": {"name": "Motion", "requires": {"AX-2": 1, "TB-20": 2}, "only_with": {"processor": ["C2"]}}
    }},
    {"name": "coating", "prefix": "-", "options": {
      "0": {"name": "No coating"},
      "1": {"name": "Conformal coating", "charge_percent": 6},
      "2": {"name": "Marine coating", "charge_percent": 12.5, "not_with": {"I/O": ["R"]}}
    }},
    {"name": "testing", "options": {
      "0": {"name": "Standard test"},
      "B": {"name": "48-hour burn-in", "charge_percent": 4}
    }}
  ],
  "customers": {
    "acme": [{"name": "Distributor discount", "percent": 25}, {"name": "Project discount", "percent": 5}],
    "brightwater": [{"name": "Framework discount", "percent": 12.5}]
  },
  "volume_discounts": [
    {"name": "Volume discount", "from": 10, "percent": 3},
    {"name": "Volume discount", "from": 25, "percent": 6}
  ]
}
