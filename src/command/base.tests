// --base, and the warning to check it.
import server/scenarios { CommandResult, run_command }
import ./helpers { base_warning, deny, with_disk }
import ./mirrors { joint_loop, with_iso_loop, with_mirror }

const counts_at_pub = """
  12 /pub/docs/download/v2/app.tar
  9000 /pub/latest/manual/faq.html
  40 /robots.txt

  """

test "--base may have a host, and may be spelled in another way than the counts" with scenarios {
  input = """
    5 http://example.org/a%20b/c%2B%2B/readme
    3 /a%20b/c++
    2 /a%20b/c/
    1 /a%20b/c++/../x

    """
  stdout = """
    Surveyed 1 folder and 0 folder links.
    They make no loop.
    Requests affected: 0 of 11.
    Requests that aren't for an address under /a%20b/c++/: 3.

    """
  with_disk(["m/readme"], [], () => {
    expect run_command("m --base 'http://example.org/a b/c++' --counts -", input: input)
      == CommandResult { stdout }
  })
}

test "a forgotten --base gets a warning, and the same answer" with scenarios {
  report = """
    Surveyed 4 folders and 3 folder links.
    Found 1 region where a crawler can go around forever.
    Exclude 1 link to end every loop that was found.
    Requests affected: 0 of 9,052.

    Region 1: 3 folders and 2 links
      Endless path: /docs/download/v2/manual/download/v2/manual/...
      It repeats:   download/v2/manual/
      Exclude /releases/v2/manual/ -> /docs/
        It affects no requests.

    """
  rules = """
    User-agent: *
    Disallow: /releases/v2/manual/
    Disallow: /docs/download/v2/manual/
    Disallow: /latest/manual/

    """
  input = "{counts_at_pub}{each("", "0 /latest/app.tar\n")}"
  with_mirror(joint_loop, () => {
    expect run_command("m --counts -", input: input)
      == CommandResult { exit_code: 1, stdout: report, stderr: base_warning }
    expect run_command("m --counts - --robots", input: input)
      == CommandResult { exit_code: 1, stdout: rules, stderr: base_warning }
  })
}

test "a wrong --base gets the warning, and the right one spares the popular link" with scenarios {
  with_mirror(joint_loop, () => {
    wrong = run_command("m --counts - --base /pubx/", input: counts_at_pub)
    expect wrong.exit_code == 1 and wrong.stderr == base_warning
    right = run_command("m --counts - --base /pub/", input: counts_at_pub)
    expect right.exit_code == 1 and right.stderr == ""
    expect right.stdout.contains("Exclude /pub/docs/download/ ->")
  })
}

test "there's no warning without requests, or with one through any link" with scenarios {
  (arguments, input) = each(
    ("m", ""),
    ("m --counts -", ""),
    ("m --counts -", "0 /pub/latest/app.tar\n"),
    ("m --counts -", counts_at_pub + "1 /latest/app.tar\n"),
  )
  with_mirror(joint_loop, () => {
    ended = run_command("{arguments}{each("", " --robots")}", input: input)
    expect ended.exit_code == 1 and ended.stderr == ""
  })
}

test "there's no warning when nothing is excluded" with scenarios {
  input = "9000 /pub/docs/faq.html\n40 /robots.txt\n"
  stdout =
    "Surveyed 3 folders and 0 folder links.\nThey make no loop.\nRequests affected: 0 of 9,040.\n"
  elsewhere = "Requests that aren't for an address under /pubx/: 9,040.\n"
  with_disk(["m/docs/faq.html", "m/iso/readme", "disk2/x.iso"], [], () => {
    expect run_command("m --counts -", input: input) == CommandResult { stdout }
    expect run_command("m --counts - --base /pubx/", input: input)
      == CommandResult { stdout: stdout + elsewhere }
    expect run_command("m --counts - --robots", input: input)
      == CommandResult { stdout: "User-agent: *\nDisallow:\n" }
  })
}

test "the warning comes last, and a request that leads out doesn't silence it" with scenarios {
  not_surveyed = """
    linktraps: not surveyed: "m/docs": access is denied
    linktraps: not surveyed: /iso/ leads out of the mirror

    """
  with_mirror([("self", "."), ("iso", "/tmp")], () => {
    deny(["m/docs"])
    ended = run_command("m --counts -", input: "5 /iso/x.iso\n")
    expect ended.exit_code == 3 and ended.stderr == not_surveyed + base_warning
  })
}

test "a request through a followed link silences the warning" with scenarios {
  with_iso_loop([], () => {
    expect run_command("m --follow --counts -", input: "5 /docs/iso/x.iso\n").stderr == ""
    expect run_command("m --follow --counts -", input: "5 /pub/docs/iso/x.iso\n").stderr
      == base_warning
  })
}

test "a kept address doesn't silence the warning about --base, which stays last" with scenarios {
  arguments = "m --counts - --keep /latest/manual/"
  with_mirror(joint_loop, () => {
    ended = run_command(arguments, input: "40 /docs/faq.html\n")
    expect ended.exit_code == 1 and ended.stderr == base_warning
    expect ended.stdout.contains("Exclude /docs/download/ ->")
    expect ended.stdout.contains("Requests affected: 0 of 40.\n")

    idle = "linktraps: warning: /lates/ passes through no folder link\n"
    expect run_command("{arguments} --keep /lates/", input: "40 /docs/faq.html\n")
      == CommandResult { ..ended, stderr: idle + base_warning }
  })
}
