// --follow.
import server/scenarios { CommandResult, run_command }
import ./helpers { deny, exclusions, expect_rules, with_disk }
import ./mirrors { stranding, with_iso_loop, with_parent_link }

test "--follow changes nothing when no link leads out" with scenarios {
  stdout = "Surveyed 3 folders and 0 folder links.\nThey make no loop.\n"
  input = "9000 /pub/docs/faq.html\n40 /robots.txt\n"
  totals = "Requests affected: 0 of 9,040.\nRequests that aren't for an address under /pub/: 40.\n"
  with_disk(["m/docs/faq.html", "m/iso/readme", "disk2/pool/x.iso"], [], () => {
    expect run_command("m --follow") == CommandResult { stdout }
    expect run_command("--follow m --counts - --base /pub/", input: input)
      == CommandResult { stdout: stdout + totals }
    expect run_command("m --follow --robots")
      == CommandResult { stdout: "User-agent: *\nDisallow:\n" }
    expect run_command("gone --follow")
      == CommandResult { exit_code: 2, stderr: "linktraps: \"gone\": no such file or folder\n" }
  })
}

test "--follow surveys each target once, and nothing beside it" with scenarios {
  stdout = """
    Surveyed 4 folders and 3 folder links.
    They make no loop.

    Followed out of the mirror:
      /debian/ -> /here/d1/debian
      /ubuntu/ -> /here/d2/ubuntu

    """
  files = ["m/f", "d1/debian/f", "d2/ubuntu/pool/f", "d2/private/f"]
  links = [
    ("debian", "../d1/debian"),
    ("pool", "../d2/ubuntu/pool"),
    ("ubuntu", "../d2/ubuntu"),
    ("../d2/private/self", "."),
  ]
  if each(true, false) {
    with_disk(files, links, () => { expect run_command("m --follow") == CommandResult { stdout } })
  } else {
    with_disk(files, links[..] + [("../d2/ubuntu/pool/up", "..")], () => {
      expect exclusions("m --follow")
        == ["Exclude /pool/up/ -> /ubuntu/", "Stored at /here/d2/ubuntu/pool/up"]
      expect_rules(["/pub/pool/up/", "/pub/ubuntu/pool/up/"], "m --follow --base /pub/")
    })
  }
}

test "the only way in to another disk isn't excluded" with scenarios {
  with_iso_loop([], () => {
    expect exclusions("m --follow") == [
      "Exclude /docs/iso/doc/ -> /docs/",
      "Stored at /here/disk2/doc",
      "Exclude /docs/iso/help/ -> /docs/",
      "Stored at /here/disk2/help",
    ]
  })
}

test "one of two ways in may be excluded, unless it's the popular link" with scenarios {
  input = "9000 /docs/iso/x.iso\n12 /iso/help/faq.html\n"
  with_iso_loop([("iso", "../disk2")], () => {
    expect exclusions("m --follow") == ["Exclude /docs/iso/ -> /iso/"]
    expect_rules(["/docs/iso/", "/iso/doc/iso/", "/iso/help/iso/"], "m --follow")

    expect exclusions("m --follow --counts -", input) == [
      "Exclude /iso/doc/ -> /docs/",
      "Stored at /here/disk2/doc",
      "Exclude /iso/help/ -> /docs/",
      "Stored at /here/disk2/help",
    ]
    report = run_command("m --follow --counts -", input: input).stdout
    expect report.contains("Requests affected: 12 of 9,012.\n")
    rules = ["/iso/doc/", "/iso/help/", "/docs/iso/doc/", "/docs/iso/help/"]
    expect_rules(rules, "m --follow --counts -", input)
  })
}

test "a link to an unsurveyed folder above it leads back down" with scenarios {
  stdout = """
    Surveyed 2 folders and 2 folder links.
    Found 1 region where a crawler can go around forever.
    Exclude 1 link to end every loop that was found.
    Requests affected: 7 of 7.

    Region 1: 1 folder and 1 link
      Endless path: /debian/parent/debian/parent/debian/...
      It repeats:   parent/debian/
      Exclude /debian/parent/ -> a folder above it
        Stored at /here/data/debian/parent
        It affects 7 requests for 1 address.
          7  /debian/parent/debian/README

    Followed out of the mirror:
      /debian/ -> /here/data/debian

    """
  with_parent_link("..", () => {
    expect run_command("m --follow --counts -", input: "7 /debian/parent/debian/README\n")
      == CommandResult { exit_code: 1, stdout }
  })
}

test "a link from another disk to a folder above the mirror leads back to its top" with scenarios {
  with_parent_link("../..", () => {
    expect run_command("m --follow").stdout.contains("Region 1: 2 folders and 2 links\n")
    expect exclusions("m --follow") == [
      "Exclude /debian/parent/ -> a folder above the mirror",
      "Stored at /here/data/debian/parent",
    ]
  })
}

test "a request that turns sideways after a link above counts for that link alone" with scenarios {
  links = [
    ("debian", "../data/debian"),
    ("ubuntu", "../data/ubuntu"),
    ("../data/debian/parent", ".."),
    ("../data/ubuntu/self", "."),
  ]
  with_disk(["m/f", "data/debian/f", "data/ubuntu/f"], links, () => {
    report = run_command("m --follow --counts -", input: "7 /debian/parent/ubuntu/self/\n").stdout
    expect report.contains("Requests affected: 7 of 7.\n")
    expect report.contains("/data/debian/parent\n    It affects 7 requests")
    expect report.contains("/data/ubuntu/self\n    It affects no requests.")
  })
}

test "a survey that would strand a folder is refused, after any gap is named" with scenarios {
  stderr = "linktraps: can't end every loop and still reach /here/d1\n"
  arguments = "m --follow{each("", " --robots", " --counts -")}"
  with_disk(["m/docs/f", "d1/x/f", "d2/f"], stranding, () => {
    expect run_command(arguments, input: "5 /pub/a/\n") == CommandResult { exit_code: 2, stderr }
    deny(["m/docs"])
    gap = "linktraps: not surveyed: \"m/docs\": access is denied\n"
    expect run_command(arguments) == CommandResult { exit_code: 2, stderr: gap + stderr }
  })
}

test "one more way in ends the refusal" with scenarios {
  with_disk(["m/f", "d1/x/f", "d2/f"], stranding[..] + [("d", "../d2")], () => {
    report = run_command("m --follow").stdout
    expect report.starts_with("Surveyed 4 folders and 4 folder links.\n")
    expect report.ends_with("mirror:\n  /d/c/ -> /here/d1\n  /d/ -> /here/d2\n")
    expect exclusions("m --follow") == ["Exclude /a/b/ -> /d/", "Stored at /here/d1/x/b"]
    expect_rules(["/a/b/", "/d/c/x/b/"], "m --follow")
  })
}

test "an unreadable place on another disk leaves the survey incomplete" with scenarios {
  stdout = """
    Surveyed 2 folders and 1 folder link.
    INCOMPLETE: 1 place couldn't be read, so there may be loops that aren't shown.

    Followed out of the mirror:
      /iso/ -> /here/disk2

    """
  stderr = "linktraps: not surveyed: \"/here/disk2/old\": access is denied\n"
  with_disk(["m/f", "disk2/old/f"], [("iso", "../disk2")], () => {
    deny(["disk2/old"])
    expect run_command("m --follow") == CommandResult { exit_code: 3, stdout, stderr }
  })
}
