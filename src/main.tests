// These tests run the real main on a simulated machine.
import server/scenarios { CommandResult, run_command }
import ./sample { sample_json }

fn with_tool(scene: fn()) {
  scenarios.run(main, autostart: false, files: [("catalog", sample_json), ("empty", "\{}")], scene)
}

test "a catalog that can't be used exits with 2" with scenarios {
  with_tool(() => {
    expect run_command("catalog") == CommandResult {}
    expect run_command("x")
      == CommandResult { exit_code: 2, stderr: "ordercode: \"x\": no such file or folder\n" }
    expect run_command("empty") == CommandResult {
      exit_code: 2,
      stderr: "ordercode: invalid catalog: \"currency\": is needed\n",
    }
  })
}
