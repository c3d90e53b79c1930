// These tests run the real main on a simulated machine.
import server/scenarios { CommandResult, run_command, write_file }

const example_rules: Str = embed "../examples/rules.txt"
const example_counts: Str = embed "../examples/counts.txt"

fn with_tool(scene: fn()) {
  scenarios.run(
    main,
    autostart: false,
    files: [("rules", example_rules), ("counts", example_counts)],
    scene,
  )
}

fn refused(message: Str) -> CommandResult {
  CommandResult { exit_code: 2, stderr: "closing: {message}\n" }
}

test "a problem is reported with its file and line" with scenarios {
  with_tool(() => {
    expect run_command("rules counts") == CommandResult {}
    expect run_command("absent counts") == refused("absent: no such file or folder")
    write_file("bad", "\npile voted")
    expect run_command("bad counts") == refused("bad, line 2: expected a name, a colon and a value")
    write_file("bad", "")
    expect run_command("bad counts") == refused("bad: there are no equations")
    expect run_command("rules bad") == refused("bad: there are no ballot styles")
  })
}
