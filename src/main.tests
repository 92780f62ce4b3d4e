// These tests run the real main on a simulated machine.
import server/scenarios { CommandResult, run_command }
import ./sample { sample_json }

const sample_quote: Str = embed "../examples/quote.txt"

fn with_tool(scene: fn()) {
  huge = sample_json.replace("145.00", "90000000000000000.00")
  files: List<(Str, Str)> = [("catalog", sample_json), ("huge", huge), ("empty", "\{}")]
  scenarios.run(main, autostart: false, files: files.map(x => (x.0, x.1.bytes)), scene)
}

fn failure(exit_code: u8, message: Str) -> CommandResult {
  CommandResult { exit_code, stderr: "ordercode: {message}\n" }
}

test "a quote ties each line to its characters" with scenarios {
  with_tool(() => {
    expect run_command("catalog RC5-K1D-DRDX-1B --copper 9.20 --customer acme")
      == CommandResult { stdout: sample_quote }
  })
}

test "without a customer there's no discount" with scenarios {
  with_tool(() => {
    lines = run_command("catalog RC5-K1D-DRDX-1B --copper 9.20").stdout
      .lines()
      .map(line => line.words().list().join(" "))
    expect lines.has("List price 1658.69") and lines.has("Net price 1665.66")
    expect not lines.any(line => line.contains("discount"))
  })
}

test "a code that gets no price exits with 1" with scenarios {
  with_tool(() => {
    expect run_command("catalog RC5-C7A-DRDX-1B --copper 9.20") == failure(1, """
      position 5-6: "C7" is no option for processor
        RC5-C7A-DRDX-1B
            ^^
      """)
    expect run_command("huge RC5-C1A-DDXX-00 --copper 9.20")
      == failure(1, "the quote's numbers are too large")
  })
}

test "a wrong catalog, customer or copper price exits with 2" with scenarios {
  with_tool(() => {
    expect run_command("x RC5 --copper 9") == failure(2, `"x": no such file or folder`)
    expect run_command("empty RC5 --copper 9")
      == failure(2, `invalid catalog: "currency": is needed`)
    expect run_command("catalog RC5 --copper 9 --customer ajax")
      == failure(2, "there's no customer ajax")
    expect run_command("catalog RC5") == failure(2, "--copper is needed (see --help)")
    expect run_command("catalog RC5 --copper -1")
      == failure(2, "--copper must be at least 0 (see --help)")
  })
}
