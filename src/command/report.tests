// The report of a mirror that was read whole: its regions, endless paths and exclusions.
import server/scenarios { CommandResult, run_command }
import ./helpers { exclusions, with_disk }
import ./mirrors { joint_loop, with_mirror }

test "a loop that two links make together" with scenarios {
  stdout = """
    Surveyed 4 folders and 3 folder links.
    Found 1 region where a crawler can go around forever.
    Exclude 1 link to end every loop that was found.

    Region 1: 3 folders and 2 links
      Endless path: /docs/download/v2/manual/download/v2/manual/...
      It repeats:   download/v2/manual/
      Exclude /releases/v2/manual/ -> /docs/

    """
  with_mirror(joint_loop, () => {
    expect run_command("m") == CommandResult { exit_code: 1, stdout }
  })
}

test "each of several regions has its own path and exclusions" with scenarios {
  stdout = """
    Surveyed 4 folders and 4 folder links.
    Found 4 regions where a crawler can go around forever.
    Exclude 4 links to end every loop that was found.

    Region 1: 1 folder and 1 link
      Endless path: /docs/en/en/...
      It repeats:   en/
      Exclude /docs/en/ -> /docs/

    Region 2: 1 folder and 1 link
      Endless path: /releases/all/all/...
      It repeats:   all/
      Exclude /releases/all/ -> /releases/

    Region 3: 1 folder and 1 link
      Endless path: /releases/v2/src/src/...
      It repeats:   src/
      Exclude /releases/v2/src/ -> /releases/v2/

    Region 4: 1 folder and 1 link
      Endless path: /site/m/site/m/...
      It repeats:   site/m/
      Exclude /site/ -> a folder above the mirror

    """
  links = [("docs/en", "."), ("releases/all", "."), ("releases/v2/src", "."), ("site", "..")]
  with_mirror(links, () => {
    expect run_command("m") == CommandResult { exit_code: 1, stdout }
  })
}

test "the endless path is a loop with the fewest links, so that it opens" with scenarios {
  region = """
    Region 1: 60 folders and 119 links
      Endless path: /snap/d0059/latest/latest/...
      It repeats:   latest/
      Exclude /snap/d0059/latest/ -> /snap/d0059/
      Exclude /snap/d0059/previous/ -> /snap/d0058/

    """
  days = List.filled_by(60, day => "d{day.zero_pad(4)}")
  files = days.map(day => "m/snap/{day}/f")
  var links = List<(Text, Text)>()
  for at, day in days {
    links.push(("snap/{day}/latest", "../d0059"))
    if at > 0 { links.push(("snap/{day}/previous", "../{days[at - 1]}")) }
  }

  with_disk(files.map(file => file[..]), links.map(link => (link.0[..], link.1[..])), () => {
    ended = run_command("m")
    expect ended.exit_code == 1 and ended.stdout.ends_with("\n\n{region}")
  })
}

test "the loop with the fewest links is shown, though another has fewer names" with scenarios {
  stdout = """
    Surveyed 6 folders and 3 folder links.
    Found 1 region where a crawler can go around forever.
    Exclude 2 links to end every loop that was found.
    Requests affected: 0 of 5.

    Region 1: 5 folders and 3 links
      Endless path: /b/c/d/e/up/c/d/e/up/c/d/e/...
      It repeats:   up/c/d/e/
      Exclude /b/c/d/e/up/ -> /b/
        It affects no requests.
      Exclude /b/y/ -> /a/
        It affects no requests.

    """
  links = [("a/x", "../b"), ("b/y", "../a"), ("b/c/d/e/up", "../../..")]
  with_disk(["m/a/f", "m/b/c/d/e/f"], links, () => {
    expect run_command("m --counts -", input: "5 /a/x/f\n")
      == CommandResult { exit_code: 1, stdout }
  })
}

test "a link to a file, a broken link and a link that comes back in don't lead out" with scenarios {
  links = [
    ("x.iso", "../disk2/x.iso"),
    ("gone", "../disk3"),
    ("../disk2/back", "../m/a"),
    ("round", "../disk2/back"),
  ]
  with_disk(["m/a/readme", "disk2/x.iso"], links, () => {
    expect run_command("m")
      == CommandResult { stdout: "Surveyed 2 folders and 1 folder link.\nThey make no loop.\n" }
  })
}

test "another disk that no link leads to is no part of the survey" with scenarios {
  with_disk(["m/docs/faq.html", "m/iso/readme", "disk2/x.iso"], [], () => {
    expect run_command("m")
      == CommandResult { stdout: "Surveyed 3 folders and 0 folder links.\nThey make no loop.\n" }
  })
}
