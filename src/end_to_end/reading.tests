// How the two files' lines are read, and what's refused.
import server/scenarios { run_command, write_file }
import ../helpers { style_text }
import ../main { expect_run, refused, with_tool }
import ../sample_rules { scanner_rules }

test "a note below a pasted remark still counts" with scenarios {
  with_tool(() => {
    write_file("pasted", style_text("A") + "remark: It rained.\u{2028}note: 1 walkout in A\n")
    ran = run_command("rules pasted")
    expect ran.exit_code == 1 and ran.stdout.contains("Voters: OFF BY 1")
  })
}

test "a pile that's in no equation gets no sheet" with scenarios {
  expect_run(
    scanner_rules.replace("equation", "pile emergency: Emergency bin\nequation"),
    "style: A\nscanned: 10\nvoted: 10\nemergency: 40\n",
    refused("rules, line 3: 'emergency' is in no equation, so nothing would check it"),
  )
}

test "1,250 ballots isn't taken for 1 or 250" with scenarios {
  advice = "leave the comma out if it's one number, or put a space after it if it's two"
  expect_run(
    "{scanner_rules}\nmistake: A test deck wasn't cleared\n  too high: scanned\n  ballots: 1,250\n",
    "style: A\nscanned: 260\nvoted: 10\n",
    refused("rules, line 6: a comma before three digits is unclear: {advice}"),
  )
}
