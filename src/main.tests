// These tests run the real main on a simulated machine. Here are those of the command line itself.
// The folder command/ has a file for each option, and for the report, incomplete surveys and moves.
import server/scenarios { CommandResult, run_command }
import ./command/mirrors { joint_loop, with_mirror }

pub fn with_machine(scene: fn()) { scenarios.run(main, autostart: false, scene) }

test "a mirror with no loop, and a mirror that isn't there" with scenarios {
  with_mirror([("latest", "releases/v2")], () => {
    expect run_command("m")
      == CommandResult { stdout: "Surveyed 4 folders and 1 folder link.\nThey make no loop.\n" }
    expect run_command("x")
      == CommandResult { exit_code: 2, stderr: "linktraps: \"x\": no such file or folder\n" }
    expect run_command("m/docs/index.html").exit_code == 2
    help = run_command("--help").stdout
    expect help.contains("usage") and help.contains("or a link leads out of the mirror")
    expect help.contains("--follow        also survey")
    expect help.contains("--keep ADDRESS  exclude no link")
    expect help.lines().any(line => line.contains("--counts") and line.contains("can be repeated"))
  })
}

test "bad counts and options give no report" with scenarios {
  stderr = "linktraps: line 2 of the counts: expected a count and then an address, as in \"12 /latest/app.tar\"\n"
  with_mirror(joint_loop, () => {
    expect run_command("m --counts -", input: "1 /a\n/b 2\n")
      == CommandResult { exit_code: 2, stderr }
    for arguments in ["m --counts x", "m --counts m", "m --base pub", "m --top -1", ""] {
      refused = run_command(arguments)
      expect refused.exit_code == 2 and refused.stdout == "" and refused.stderr != ""
    }
  })
}
