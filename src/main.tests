// These tests run the real main on a simulated machine.
import server/scenarios { CommandResult, run_command }

test "a mirror with no links, and a mirror that isn't there" with scenarios {
  scenarios.run(main, autostart: false, files: [("m/a/f", "")], () => {
    expect run_command("m") == CommandResult { stdout: "Surveyed 2 folders and 0 folder links.\n" }
    expect run_command("x")
      == CommandResult { exit_code: 2, stderr: "linktraps: \"x\": no such file or folder\n" }
    expect run_command("m/a/f").exit_code == 2
    expect run_command("--help").stdout.contains("usage")
  })
}
