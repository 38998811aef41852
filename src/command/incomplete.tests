// Surveys that meet an unreadable place, or a link that leads out and isn't followed.
import server/scenarios { CommandResult, run_command }
import ./helpers { deny, with_disk }
import ./mirrors { with_mirror }

test "a mirror that's partly unreadable isn't called free of loops" with scenarios {
  stdout = """
    Surveyed 3 folders and 0 folder links.
    INCOMPLETE: 1 place couldn't be read, so there may be loops that aren't shown.

    """
  rules = "# Incomplete: part of the mirror couldn't be read.\nUser-agent: *\nDisallow:\n"
  stderr = "linktraps: not surveyed: \"m/docs\": access is denied\n"
  with_mirror([("docs/up", "..")], () => {
    deny(["m/docs"])
    expect run_command("m") == CommandResult { exit_code: 3, stdout, stderr }
    expect run_command("m --robots") == CommandResult { exit_code: 3, stdout: rules, stderr }
  })
}

test "each unreadable place and each link that leads out is named" with scenarios {
  stdout = """
    Surveyed 1 folder and 0 folder links.
    INCOMPLETE: 2 places couldn't be read, so there may be loops that aren't shown.
    INCOMPLETE: 2 links lead out of the mirror, so there may be loops that aren't shown.

    Not surveyed, because they lead out of the mirror:
      /a/ -> /tmp
      /b/ -> /tmp

    """
  stderr = """
    linktraps: not surveyed: "m/docs": access is denied
    linktraps: not surveyed: "m/releases": access is denied
    linktraps: not surveyed: /a/ leads out of the mirror
    linktraps: not surveyed: /b/ leads out of the mirror

    """
  with_mirror([("a", "/tmp"), ("b", "/tmp")], () => {
    deny(["m/docs", "m/releases"])
    expect run_command("m") == CommandResult { exit_code: 3, stdout, stderr }
  })
}

test "a loop that was found doesn't hide that the survey is incomplete" with scenarios {
  report = """
    Surveyed 3 folders and 1 folder link.
    INCOMPLETE: 1 place couldn't be read, so there may be loops that aren't shown.
    Found 1 region where a crawler can go around forever.
    Exclude 1 link to end every loop that was found.

    Region 1: 2 folders and 1 link
      Endless path: /releases/v2/all/v2/all/v2/...
      It repeats:   all/v2/
      Exclude /releases/v2/all/ -> /releases/

    """
  rules = """
    # Incomplete: part of the mirror couldn't be read.
    User-agent: *
    Disallow: /releases/v2/all/

    """
  stderr = "linktraps: not surveyed: \"m/docs\": access is denied\n"
  with_mirror([("docs/up", ".."), ("releases/v2/all", "..")], () => {
    deny(["m/docs"])
    expect run_command("m") == CommandResult { exit_code: 3, stdout: report, stderr }
    expect run_command("m --robots") == CommandResult { exit_code: 3, stdout: rules, stderr }
  })
}

test "a link to another disk leaves the survey incomplete, whatever is behind it" with scenarios {
  stdout = """
    Surveyed 1 folder and 0 folder links.
    INCOMPLETE: 1 link leads out of the mirror, so there may be loops that aren't shown.

    Not surveyed, because they lead out of the mirror:
      /iso/ -> /here/disk2

    """
  stderr = "linktraps: not surveyed: /iso/ leads out of the mirror\n"
  var links: List<(Str, Str)> = [("iso", "../disk2")]
  if each(true, false) { links.push(("../disk2/home", "../m")) }
  with_disk(["m/readme", "disk2/x.iso"], links, () => {
    expect run_command("m") == CommandResult { exit_code: 3, stdout, stderr }
  })
}

test "a loop that was found doesn't hide that links lead out" with scenarios {
  report = """
    Surveyed 1 folder and 1 folder link.
    INCOMPLETE: 2 links lead out of the mirror, so there may be loops that aren't shown.
    Found 1 region where a crawler can go around forever.
    Exclude 1 link to end every loop that was found.

    Region 1: 1 folder and 1 link
      Endless path: /pub/self/self/...
      It repeats:   self/
      Exclude /pub/self/ -> /pub/

    Not surveyed, because they lead out of the mirror:
      /pub/iso/ -> /here/disk2
      /pub/old/ -> /here/disk2

    """
  rules = """
    # Links that lead out of the mirror weren't surveyed.
    User-agent: *
    Disallow: /pub/self/

    """
  stderr = """
    linktraps: not surveyed: /pub/iso/ leads out of the mirror
    linktraps: not surveyed: /pub/old/ leads out of the mirror

    """
  links = [("iso", "../disk2"), ("old", "../disk2"), ("self", "."), ("../disk2/home", "../m")]
  with_disk(["m/readme", "disk2/x.iso"], links, () => {
    expect run_command("m --base /pub/") == CommandResult { exit_code: 3, stdout: report, stderr }
    expect run_command("m --base /pub/ --robots")
      == CommandResult { exit_code: 3, stdout: rules, stderr }
  })
}
