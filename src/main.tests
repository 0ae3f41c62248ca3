// These tests run the real main on a simulated machine.
import server/scenarios { CommandResult, run_command }

const example: [u8] = embed "../example/plant.json"

fn with_tool(scene: fn()) {
  scenarios.run(main, autostart: false, files: [("plant.json", example), ("bad.json", "[]")], scene)
}

test "a bad command line or configuration exits with 2, and sends nothing" with scenarios {
  with_tool(() => {
    expect run_command("x")
      == CommandResult { exit_code: 2, stderr: "chillers: \"x\": no such file or folder\n" }
    bad = run_command("bad.json")
    expect bad.exit_code == 2 and bad.stdout == "" and bad.stderr.contains("bad.json")
    expect run_command("").exit_code == 2
  })
}
