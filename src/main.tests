// Runs the real main on a simulated machine. The command line and the exit codes are tested here,
// and end_to_end/ has a file for each other subject.
import server/scenarios { CommandResult, run_command, start_command, write_file }
import ./helpers { example_rules, style_text }

const example_counts: Str = embed "../examples/counts.txt"

pub fn with_tool(scene: fn()) {
  scenarios.run(
    main,
    autostart: false,
    files: [("rules", example_rules), ("counts", example_counts)],
    scene,
  )
}

pub fn refused(message: Str) -> CommandResult {
  CommandResult { exit_code: 2, stderr: "closing: {message}\n" }
}

pub fn expect_run(office: Str, entered: Str, expected: CommandResult, options: Str = "") {
  with_tool(() => {
    write_file("rules", office)
    write_file("counts", entered)
    expect run_command("rules counts {options}") == expected
  })
}

test "the exit code says whether the sheet balances" with scenarios {
  with_tool(() => {
    expect run_command("rules counts").exit_code == 1
    write_file("even", style_text("A") + style_text("B"))
    expect run_command("rules even").exit_code == 0
    write_file("canceling", style_text("A", voted: 61) + style_text("B", voted: 59))
    expect run_command("rules canceling").exit_code == 1
    expect run_command("rules canceling --totals").exit_code == 1
  })
}

test "a wrong command line prints no sheet, and doesn't pass for balanced" with scenarios {
  with_tool(() => {
    ran = run_command(each("", "rules", "rules counts --every"))
    expect ran.exit_code == 2 and ran.stdout == ""
  })
}

test "a problem is reported with its file and line" with scenarios {
  with_tool(() => {
    expect run_command("absent counts") == refused("absent: no such file or folder")
    write_file("bad", "\npile voted")
    expect run_command("bad counts") == refused("bad, line 2: expected a name, a colon and a value")
    write_file("bad", "")
    expect run_command("bad counts") == refused("bad: there are no equations")
    expect run_command("rules bad") == refused("bad: there are no ballot styles")
  })
}

test "a sheet that couldn't be printed is reported" with scenarios {
  with_tool(() => {
    process = start_command("rules counts")
    process.close_output()
    expect process.wait_for_exit(1m) == 3
  })
}
