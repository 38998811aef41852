// --robots. The other options' tests check the rules that they lead to.
import server/scenarios { CommandResult, run_command }
import ./mirrors { joint_loop, with_mirror }

test "--robots hides the link under each of its addresses" with scenarios {
  stdout = """
    # Links that lead out of the mirror weren't surveyed.
    User-agent: *
    Disallow: /releases/v2/manual/
    Disallow: /docs/download/v2/manual/
    Disallow: /latest/manual/

    """
  stderr = "linktraps: not surveyed: /scratch/ leads out of the mirror\n"
  with_mirror(joint_loop + [("scratch", "/tmp")], () => {
    expect run_command("m --robots") == CommandResult { exit_code: 3, stdout, stderr }
  })
}
