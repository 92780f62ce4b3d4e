// Tests the command. Its warnings are in warning.tests, and how it reads money in spelling.tests.
import random
import server/scenarios { CommandResult, run_command, write_file }
import ./command { failure, rows_of, run_code, run_order, shows, with_tool }
import ./sample {
  including, module_of, rack, requiring, sample_json, sample_json_with_steps,
  sample_json_with_supply, sample_order, supply,
}

const sample_quote: Str = embed "../examples/quote.txt"
const sample_order_quote: Str = embed "../examples/order_quote.txt"

test "a quote ties each line to its characters" with scenarios {
  with_tool(() => {
    expect run_command("catalog RC5-K1D-DRDX-1B --copper 9.20 --customer acme")
      == CommandResult { stdout: sample_quote }
  })
}

test "without a customer there's no discount" with scenarios {
  with_tool(() => {
    lines = rows_of(run_command("catalog RC5-K1D-DRDX-1B --copper 9.20"))
    expect lines.has("List price 1658.69") and lines.has("Net price 1665.66")
    expect not lines.any(line => line.contains("discount"))
  })
}

test "a new supply is added for any voltage, until an option rules it out" with scenarios {
  listed = sample_json_with_supply("20 W supply, 230 V AC", 20, 100)
  with_tool(() => {
    write_file("listed", listed)
    before = run_command("listed RC5-C1D-XXXX-00 --copper 9.20")
    expect before.stdout.contains("1 PS-NEW at 100.00") and shows(before, "Net price 901.93")

    write_file("ruled_out", listed.replace(`"PS-AC75"]`, `"PS-AC75", "PS-NEW"]`))
    after = run_command("ruled_out RC5-C1D-XXXX-00 --copper 9.20")
    expect after.stdout.contains("1 PS-DC40 at 150.00") and shows(after, "Net price 953.47")
  })
}

test "a rack's row lists a part's included and charged units apart" with scenarios {
  with_tool(() => {
    ran = run_code([rack(4, 100), module_of(1)], [including([("M1", 1)]), requiring([("M1", 3)])])
    expect shows(ran, "Net price 120.00") and shows(ran, "1 R4 3 of 4 slots 1 M1, 2 M1")
  })
}

test "a code that gets no price exits with 1" with scenarios {
  with_tool(() => {
    expect run_command("catalog RC5-C7A-DRDX-1B --copper 9.20") == failure(1, """
      position 5-6: "C7" is no option for processor
        RC5-C7A-DRDX-1B
            ^^
      """)
    expect run_command("huge RC5-C1A-DDXX-00 --copper 9.20")
      == failure(1, "the quote's numbers are too large")
  })
}

test "a code whose watts don't fit exits with 1" with scenarios {
  parts = [rack(4, 1), module_of(1, 600_000_000_000_000), supply(500_000_000_000_000, 1, 1)]
  with_tool(() => {
    expect run_code(parts, [requiring([("M1", 1)])])
      == failure(1, "the quote's numbers are too large")
  })
}

test "a wrong catalog, customer or copper price exits with 2" with scenarios {
  with_tool(() => {
    expect run_command("x RC5 --copper 9") == failure(2, `"x": no such file or folder`)
    write_file("empty", "\{}")
    expect run_command("empty RC5 --copper 9")
      == failure(2, `invalid catalog: "currency": is needed`)
    expect run_command("catalog RC5 --copper 9 --customer ajax")
      == failure(2, "there's no customer ajax")
    expect run_command("catalog RC5") == failure(2, "--copper is needed (see --help)")
    expect run_command("catalog RC5 --copper -1")
      == failure(2, "--copper must be at least 0 (see --help)")
  })
}

test "an order shows its rows, totals, parts and quotes" with scenarios {
  with_tool(() => {
    expect run_order(sample_order, "catalog --customer acme")
      == CommandResult { stdout: sample_order_quote }
  })
}

test "below the first step, an order ends with the text that its code gets alone" with scenarios {
  with_tool(() => {
    expect run_order("{each(1, 9)} RC5-K1D-DRDX-1B", "catalog --customer acme").stdout
      .ends_with("\n\n{sample_quote}")
  })
}

test "--csv prints only the rows" with scenarios {
  order = "\u{feff}2\tRC5-K1D-DRDX-1B\r\n\r\n4\tRC5-C2A-MMRR-1B\r\n4\tRC5-K1D-DRDX-1B"
  rows = """
    line,quantity,code,list,discounts,surcharge,net,total
    1,2,RC5-K1D-DRDX-1B,1658.69,512.32,6.97,1153.34,2306.68
    3,4,RC5-C2A-MMRR-1B,4173.84,1289.20,14.78,2899.42,11597.68
    4,4,RC5-K1D-DRDX-1B,1658.69,512.32,6.97,1153.34,4613.36
    """
  with_tool(() => {
    expect run_order(order, "catalog --customer acme --csv") == CommandResult { stdout: "{rows}\n" }
  })
}

test "--csv quotes just the codes with a comma or a double quote" with scenarios {
  (in_json, prefix, cell) = each(
    (`"R,"`, `R,`, `"R,C1A-DXXX-00"`),
    (`"R\""`, `R"`, `"R""C1A-DXXX-00"`),
    (`" R;'"`, ` R;'`, ` R;'C1A-DXXX-00`),
    (`"-"`, `-`, `-C1A-DXXX-00`),
  )
  with_tool(() => {
    write_file("odd", sample_json.replace(`"RC5-"`, in_json))
    expect run_order("1 {prefix}C1A-DXXX-00", "odd --csv").stdout.lines()[1..]
      == ["1,1,{cell},1093.40,0.00,4.66,1098.06,1098.06"]
  })
}

test "--csv with a single code exits with 2" with scenarios {
  with_tool(() => {
    expect run_command("catalog RC5-K1D-DRDX-1B --copper 9 --csv")
      == failure(2, "--csv needs --order (see --help)")
  })
}

test "every faulty line is reported, and nothing is priced" with scenarios {
  order = """
    2 RC5-K1D-DRDX-1B
    12 RC5-K1A-DRDX-1B

    0 RC5-C1A-DXXX-00
    3 RC5-C1A-DZXX-00
    RC5-C1A-DXXX-00
    """
  malformed = "malformed: expected a quantity from 1 to 1000000, one space or tab, and a code"
  with_tool(() => {
    expect run_order(order, each("catalog", "catalog --csv")) == failure(1, """
      line 2: position 7: "230 V AC" can't be combined with "Starter kit" at position 5-6
        RC5-K1A-DRDX-1B
              ^
      ordercode: line 4: {malformed}
      ordercode: line 5: position 10: "Z" is no option for I/O
        RC5-C1A-DZXX-00
                 ^
      ordercode: line 6: {malformed}
      """)
  })
}

test "an order that's too large exits with 1" with scenarios {
  with_tool(() => {
    arguments = each("huge", "huge --csv")
    expect run_order("2 RC5-C1A-DXXX-00", arguments)
      == failure(1, "the order's totals are too large")
    expect run_order("2 RC5-C1A-DXXX-00\n1 RC5-C1A-DDXX-00", arguments)
      == failure(1, "line 2: the quote's numbers are too large")
  })
}

test "an unreadable or empty order exits with 2" with scenarios {
  with_tool(() => {
    expect run_command("catalog --order x --copper 9") == failure(2, `"x": no such file or folder`)
    expect run_order(each("", "\n\n", " \t\r\n")) == failure(2, "the order has no entries")
  })
}

test "both a code and an order, or neither, exits with 2" with scenarios {
  with_tool(() => {
    expect run_order(sample_order, "catalog RC5-K1D-DRDX-1B")
      == failure(2, "CODE can't be combined with --order (see --help)")
    expect run_command("catalog --copper 9") == failure(2, "CODE or --order is needed (see --help)")
  })
}

test "a flag that's given twice exits with 2, even if its values agree" with scenarios {
  (arguments, flag) = each(
    ("--order order --order more --copper 9.20", "--order"),
    ("--order order --copper 9.20 --order order", "--order"),
    ("--order order --copper 9.20 --csv --csv", "--csv"),
    ("RC5-K1D-DRDX-1B --copper 9.20 --trade-in 100 --trade-in 50", "--trade-in"),
    ("--trade-in 0 RC5-K1D-DRDX-1B --copper 9.20 --trade-in=0", "--trade-in"),
    ("RC5-K1D-DRDX-1B --copper 9.20 --customer acme --customer brightwater", "--customer"),
    ("RC5-K1D-DRDX-1B --copper 9.20 --copper=9.20", "--copper"),
  )
  with_tool(() => {
    write_file("order", sample_order)
    write_file("more", "1 RC5-K1D-XXXX-00")
    expect run_command("catalog {arguments}") == failure(2, "{flag} was given twice (see --help)")
  })
}

test "any flag that --help lists is taken once and refused twice, wherever it stands" (seed: u64)
    with scenarios {
  with_tool(() => {
    var rng = random.new(seed)
    var flags: List<Text> = [
      "--order order", "--copper 9.20", "--customer acme", "--trade-in 100", "--csv",
    ]
    listed = run_command("--help").stdout.lines().filter(line => line.starts_with("  --"))
    expect listed.map(line => line.trim().cut(' ').0) == flags.map(flag => flag.cut(' ').0)

    write_file("order", sample_order)
    rng.shuffle(edit flags)
    expect run_command("catalog {flags.join(" ")}").exit_code == 0

    again = flags[rng.below(flags.size)].replace(" ", if rng.chance(0.5) { "=" } else { " " })
    flags.insert(rng.below(flags.size + 1), again)
    name = again.replace("=", " ").cut(' ').0
    expect run_command("catalog {flags.join(" ")}")
      == failure(2, "{name} was given twice (see --help)")
  })
}

test "a catalog that's named --csv is no second flag" with scenarios {
  with_tool(() => {
    write_file("--csv", sample_json)
    expect run_order(sample_order, "catalog --csv")
      == run_command("--order order --copper 9.20 --csv -- --csv")
  })
}

test "a volume step of 0% still has its line" with scenarios {
  with_tool(() => {
    write_file("nothing_off", sample_json.replace(`"percent": 3`, `"percent": 0`))
    ran = run_order("10 RC5-K1D-XXXX-00", "nothing_off")
    expect shows(ran, "Order total 8538.50 EUR")
    expect shows(ran, "Volume discount 0% of 850.00 0.00 RC5-K1D-XXXX-00@1-15")
  })
}

test "a volume step whose start is written with a point exits with 2" with scenarios {
  with_tool(() => {
    write_file("wrong", sample_json.replace(`10, "percent": 3`, `10.0, "percent": 0`))
    ran = run_order("10 RC5-K1D-XXXX-00", "wrong")
    expect ran.exit_code == 2 and ran.stdout == ""
    expect ran.stderr.contains("volume_discounts[0].from")
  })
}

test "wrong volume steps exit with 2" with scenarios {
  (steps, message) = each(
    (`{"name": "V", "from": 1, "percent": 3}`, "must be at least 2"),
    (
      `{"name": "V", "from": 10, "percent": 3}, {"name": "V", "from": 10, "percent": 6}`,
      "step 2 doesn't start above the one before",
    ),
    (
      `{"name": "V", "from": 10, "percent": 6}, {"name": "V", "from": 25, "percent": 3}`,
      "step 2 has a lower percentage than the one before",
    ),
  )
  with_tool(() => {
    write_file("wrong", sample_json_with_steps(steps))
    ran = run_order(sample_order, "wrong")
    expect ran.exit_code == 2 and ran.stdout == "" and ran.stderr.ends_with("{message}\n")
  })
}

test "a trade-in is a quote's last discount, with or without a customer" with scenarios {
  with_tool(() => {
    for_acme = run_command("catalog RC5-K1D-DRDX-1B --copper 9.20 --customer acme --trade-in 100")
    expect shows(for_acme, """
      List price 1658.69
      Distributor discount 25% of 1658.69 -414.67 RC5-K1D-DRDX-1B@1-15
      Project discount 5% of 1244.02 -62.20 RC5-K1D-DRDX-1B@1-15
      Trade-in discount 100.00 offered -100.00 RC5-K1D-DRDX-1B@1-15
      After discounts 1081.82
      Copper surcharge 0.905 kg at 7.7/kg 6.97 K1@5-6 D@9 R@10 D@11
      Net price 1088.79
      """)

    for_anyone = run_command("catalog RC5-C1A-DXXX-00 --copper 9.20 --trade-in 49.99")
    expect shows(for_anyone, """
      Hardware 1093.40
      Trade-in discount 49.99 offered -49.99 RC5-C1A-DXXX-00@1-15
      After discounts 1043.41
      """)
    expect shows(for_anyone, "Net price 1048.07")
  })
}

test "a trade-in of 0 is the same as none" with scenarios {
  with_tool(() => {
    arguments = "catalog --customer acme --trade-in {each("0", "0.00")}"
    expect run_command("{arguments} RC5-K1D-DRDX-1B --copper 9.20")
      == CommandResult { stdout: sample_quote }
    expect run_order(sample_order, arguments) == CommandResult { stdout: sample_order_quote }
  })
}

test "a refused code is refused alike with a trade-in" with scenarios {
  with_tool(() => {
    expect run_command("catalog RC5-K1A-DRDX-1B --copper 9.20 --trade-in 100") == failure(1, """
      position 7: "230 V AC" can't be combined with "Starter kit" at position 5-6
        RC5-K1A-DRDX-1B
              ^
      """)
  })
}

test "in an order, a trade-in follows the volume discount and leaves the parts" with scenarios {
  with_tool(() => {
    ran = run_order(sample_order, "catalog --customer acme --trade-in 100")
    expect shows(ran, """
      1 6 RC5-K1D-DRDX-1B 1658.69 612.32 6.97 1053.34 6320.04
      2 4 RC5-C2A-MMRR-1B 4173.84 1389.20 14.78 2799.42 11197.68

      Controllers 10
      Order total 17517.72 EUR
      Of which copper surcharge 100.94 EUR
      """)
    expect shows(ran, """
      Volume discount 3% of 1181.82 -35.45 RC5-K1D-DRDX-1B@1-15
      Trade-in discount 100.00 offered -100.00 RC5-K1D-DRDX-1B@1-15
      """)
    expect shows(ran, """
      Volume discount 3% of 2973.86 -89.22 RC5-C2A-MMRR-1B@1-15
      Trade-in discount 100.00 offered -100.00 RC5-C2A-MMRR-1B@1-15
      """)

    parts = sample_order_quote.split_text("\n\n").get(2) else panic("it follows the totals")
    expect parts.starts_with("Part ") and ran.stdout.contains("\n\n{parts}\n\n")
  })
}

test "--csv counts a trade-in among each row's discounts" with scenarios {
  rows = """
    line,quantity,code,list,discounts,surcharge,net,total
    1,6,RC5-K1D-DRDX-1B,1658.69,612.32,6.97,1053.34,6320.04
    2,4,RC5-C2A-MMRR-1B,4173.84,1389.20,14.78,2799.42,11197.68
    """
  with_tool(() => {
    expect run_order(sample_order, "catalog --customer acme --trade-in 100 --csv")
      == CommandResult { stdout: "{rows}\n" }
  })
}

test "the rest of a trade-in isn't moved to another controller" with scenarios {
  with_tool(() => {
    write_file("order", "1 RC5-K1D-XXXX-00\n2 RC5-C2A-MMRR-1B")
    ran = run_command("catalog --order order --copper 1.50 --customer acme --trade-in 700")
    expect shows(ran, """
      1 1 RC5-K1D-XXXX-00 850.00 850.00 0.00 0.00 0.00
      2 2 RC5-C2A-MMRR-1B 4173.84 1899.98 0.00 2273.86 4547.72

      Controllers 3
      Order total 4547.72 EUR
      """)
    expect shows(ran, "Trade-in discount 700.00 offered -605.62 RC5-K1D-XXXX-00@1-15")
    expect shows(ran, "Trade-in discount 700.00 offered -700.00 RC5-C2A-MMRR-1B@1-15")
    expect shows(ran, "Net price 0.00") and shows(ran, "Net price 2273.86")
  })
}
