// Runs the real main on a simulated machine, and reads what it prints, for the other tests.
import json
import server/scenarios { CommandResult, run_command, write_file }
import ./catalog { Option, Part }
import ./main
import ./sample { code_of, draft_of, sample_json, sample_json_with_weak_supply }

// The disk has the example as `catalog`, as `huge` with a price that only just fits in 64 bits, and
// as `weak` with a 7.5 W supply.
pub fn with_tool(scene: fn()) {
  huge = sample_json.replace("145.00", "90000000000000000.00")
  weak = sample_json_with_weak_supply()
  files = [("catalog", sample_json.bytes), ("huge", huge.bytes), ("weak", weak.bytes)]
  scenarios.run(main.main, autostart: false, files: files, scene)
}

pub fn write_catalog(name: Str, parts: [Part], options: [Option]) {
  write_file(name, json.encode(draft_of(parts, options)))
}

// Quotes the only code of a catalog with these parts and options.
pub fn run_code(parts: [Part], options: [Option]) -> CommandResult {
  write_catalog("built", parts, options)
  run_command("built {code_of(options)} --copper 9.20")
}

pub fn run_order(order: Str, arguments: Str = "catalog") -> CommandResult {
  write_file("order", order)
  run_command("{arguments} --order order --copper 9.20")
}

pub fn failure(exit_code: u8, message: Str) -> CommandResult {
  CommandResult { exit_code, stderr: "ordercode: {message}\n" }
}

// The rows that a command prints, with one space between their words.
pub fn rows_of(ran: CommandResult) -> List<Text> {
  expect ran.exit_code == 0 and ran.stderr == ""
  ran.stdout.lines().map(line => line.words().list().join(" "))
}

pub fn shows(ran: CommandResult, rows: Str) -> Bool {
  "\n{rows_of(ran).join("\n")}\n".contains("\n{rows}\n")
}
