// --keep.
import random
import server/scenarios { CommandResult, run_command }
import ./helpers { exclusions, expect_rules, forbid_listing, with_disk }
import ./mirrors {
  joint_loop, stranding, with_iso_loop, with_mirror, with_parent_link, with_ring,
  with_way_out_and_back,
}

fn expect_clash(arguments: Str, typed: Str) {
  stderr =
    "linktraps: can't keep {typed}: no choice would then end every loop and reach every folder\n"
  for form in ["", " --robots"] {
    expect run_command("{arguments} --keep {typed}{form}") == CommandResult { exit_code: 2, stderr }
  }
}

const places: List<Text> = ["m", "m/a", "m/a/b", "m/a/b/c", "m/d", "m/e", "out", "out/f", "out/f/g"]

// A subfolder or a link, between two of those places.
data Door { from: Text, name: Text, to: Text, is_link: Bool }

fn is_within(folder: Str, path: Str) -> Bool { "{path}/".starts_with("{folder}/") }

// No link leads to a folder above itself, since that one can't be kept.
fn random_doors(edit rng: random.Rng) -> List<Door> {
  var doors = List<Door>()
  for place in places {
    (from, some(name)) = place.cut_last('/') else continue
    doors.push(Door { from, name, to: place, is_link: false })
  }

  for n in 0..16 {
    (from, to) = (places[rng.below(places.size)], places[rng.below(places.size)])
    if not is_within(to, from) { doors.push(Door { from, name: "l{n}", to, is_link: true }) }
  }

  doors
}

// A way from the top of the mirror that comes to no folder twice.
fn random_way(edit rng: random.Rng, doors: [Door]) -> List<Door> {
  var way = List<Door>(), visited: List<Text> = ["m"]
  while rng.choice(doors.filter(door => door.from == visited.last() and not visited.has(door.to)))
      is some(door) {
    way.push(door)
    visited.push(door.to)
  }

  way
}

test "--keep spares a little-used link, and adds to no count" with scenarios {
  input = "9000 /docs/download/v2/app.tar\n12 /latest/manual/faq.html\n"
  stdout = """
    Surveyed 4 folders and 3 folder links.
    Found 1 region where a crawler can go around forever.
    Exclude 1 link to end every loop that was found.
    Requests affected: 9,000 of 9,012.

    Region 1: 3 folders and 2 links
      Endless path: /docs/download/v2/manual/download/v2/manual/...
      It repeats:   download/v2/manual/
      Exclude /docs/download/ -> /releases/
        It affects 9,000 requests for 1 address.
          9,000  /docs/download/v2/app.tar

    """
  rules = ["/docs/download/", "/latest/manual/download/", "/releases/v2/manual/download/"]
  arguments = "m --counts - --keep /latest/manual/"
  with_mirror(joint_loop, () => {
    expect run_command(arguments, input: input) == CommandResult { exit_code: 1, stdout }
    expect_rules(rules, arguments, input)
    expect_rules(rules, "m --keep /latest/manual/")
  })
}

test "the least used link that isn't kept is excluded" with scenarios {
  (keeps, excluded, affected) = each(
    ("--keep /a/next", "/b/next/ -> /c/", 5),
    ("--keep /a/next/next/f", "/c/next/ -> /a/", 9),
    ("--keep /b/n%65xt/ --keep /a/next/", "/c/next/ -> /a/", 9),
    ("--keep /a/next/ --keep /b/n%65xt/", "/c/next/ -> /a/", 9),
  )
  input = "1 /a/next/f\n5 /b/next/f\n9 /c/next/f\n"
  with_ring(() => {
    expect exclusions("m --counts - {keeps}", input) == ["Exclude {excluded}"]
    report = run_command("m --counts - {keeps}", input: input).stdout
    expect report.contains("Requests affected: {affected} of 15.\n")
  })
}

test "a link to another disk can be kept" with scenarios {
  arguments = "m --follow --base /pub/ --keep /pub/docs/iso/x.iso"
  rules = ["/pub/iso/doc/", "/pub/iso/help/", "/pub/docs/iso/doc/", "/pub/docs/iso/help/"]
  with_iso_loop([("iso", "../disk2")], () => {
    expect exclusions(arguments) == [
      "Exclude /pub/iso/doc/ -> /pub/docs/",
      "Stored at /here/disk2/doc",
      "Exclude /pub/iso/help/ -> /pub/docs/",
      "Stored at /here/disk2/help",
    ]
    expect_rules(rules, arguments)
  })
}

test "each kept address that passes through no link gets a warning" with scenarios {
  stdout = "Surveyed 3 folders and 0 folder links.\nThey make no loop.\n"
  keeps = "--keep http://example.org/pub/docs/?C=M --keep /pub/gone/"
  warnings = """
    linktraps: warning: http://example.org/pub/docs/?C=M passes through no folder link
    linktraps: warning: /pub/gone/ passes through no folder link

    """
  with_disk(["m/docs/faq.html", "m/iso/readme", "disk2/x.iso"], [], () => {
    stderr = "linktraps: warning: /docs/faq.html passes through no folder link\n"
    expect run_command("m --keep /docs/faq.html") == CommandResult { stdout, stderr }
    expect run_command("m --counts - --base /pub/ {keeps}", input: "9000 /pub/docs/faq.html\n")
      == CommandResult { stdout: stdout + "Requests affected: 0 of 9,000.\n", stderr: warnings }
  })
}

test "a link that isn't followed can't be kept, and one that's on no loop can" with scenarios {
  warning = "linktraps: warning: /iso/x.iso passes through no folder link\n"
  with_mirror(joint_loop + [("iso", "/tmp")], () => {
    plain = run_command("m")
    expect run_command("m --keep /latest/app.tar") == plain
    expect run_command("m --keep /iso/x.iso")
      == CommandResult { ..plain, stderr: warning + plain.stderr }
  })
}

test "an address that's malformed or outside --base is an error" with scenarios {
  malformed = "linktraps: can't keep docs/faq.html: it isn't an address, such as /latest/manual/\n"
  outside = "linktraps: can't keep /docs/: it isn't under --base\n"
  with_disk(["m/docs/faq.html", "m/iso/readme", "disk2/x.iso"], [], () => {
    expect run_command("m --keep docs/faq.html")
      == CommandResult { exit_code: 2, stderr: malformed }
    expect run_command("m --robots --base /pub/ --keep /docs/ --keep /pub/iso/")
      == CommandResult { exit_code: 2, stderr: outside }
  })
}

test "addresses that keep a whole loop are refused" with scenarios {
  stderr = "linktraps: can't keep /c/next: with the addresses before it, no choice would end every loop and reach every folder\n"
  with_ring(() => {
    expect_clash("m", "/a/next/next/next/")
    expect run_command("m --keep /a/next/next --keep /c/next --keep /b/next")
      == CommandResult { exit_code: 2, stderr }
  })
}

test "a link to its own folder or to one above can't be kept" with scenarios {
  with_mirror([("docs/up", each(".", "..", "../.."))], () => expect_clash("m", "/docs/up/x"))
}

test "a link to an unsurveyed folder above it can't be kept" with scenarios {
  with_parent_link("..", () => expect_clash("m --follow", "/debian/parent/private/f"))
}

test "an address that would cost a folder its last way in is refused" with scenarios {
  with_disk(["m/f", "d1/x/f", "d2/f"], stranding[..] + [("d", "../d2")], () => {
    expect_clash("m --follow", "/a/b/f")
    expect exclusions("m --follow --keep /a/f --keep /d/c/")
      == ["Exclude /a/b/ -> /d/", "Stored at /here/d1/x/b"]
  })
}

test "a folder that's stranded anyway is named, whatever is kept" with scenarios {
  with_disk(["m/f", "d1/x/f", "d2/f"], stranding, () => {
    expect run_command("m --follow --keep /a/b/c/x") == run_command("m --follow")
  })
}

test "an address is kept past a folder that can't be listed" with scenarios {
  links = [
    ("latest", "releases/v2"),
    ("releases/v2/manual", "../../docs"),
    ("docs/help", "../faq"),
    ("faq/docs", "../docs"),
  ]
  stdout = """
    Surveyed 4 folders and 2 folder links.
    INCOMPLETE: 2 places couldn't be read, so there may be loops that aren't shown.
    Found 1 region where a crawler can go around forever.
    Exclude 1 link to end every loop that was found.
    Requests affected: 5 of 5.

    Region 1: 2 folders and 2 links
      Endless path: /docs/help/docs/help/docs/...
      It repeats:   help/docs/
      Exclude /faq/docs/ -> /docs/
        It affects 5 requests for 1 address.
          5  /faq/docs/f

    """
  rules = """
    # Incomplete: part of the mirror couldn't be read.
    User-agent: *
    Disallow: /faq/docs/
    Disallow: /docs/help/docs/

    """
  stderr = """
    linktraps: not surveyed: "m/releases": access is denied
    linktraps: not surveyed: "m/latest": access is denied

    """
  arguments = "m --counts - --keep /latest/manual/help/{each("", " --follow")}"
  input = "5 /faq/docs/f\n"
  with_disk(["m/releases/v2/f", "m/docs/f", "m/faq/f"], links, () => {
    forbid_listing("m/releases")
    expect run_command(arguments, input: input) == CommandResult { exit_code: 3, stdout, stderr }
    expect run_command("{arguments} --robots", input: input)
      == CommandResult { exit_code: 3, stdout: rules, stderr }
    expect run_command("m").stderr == stderr
  })
}

test "an address is kept past a folder on another disk that can't be listed" with scenarios {
  links = [("o", "../d"), ("../d/x/y/z", "../../../m/a"), ("a/to-b", "../b"), ("b/to-a", "../a")]
  (keep, excluded, affected) =
    each((" --keep /o/x/y/z/to-b/", "/b/to-a/ -> /a/", 9), ("", "/a/to-b/ -> /b/", 1))
  with_disk(["m/a/f", "m/b/f", "d/x/y/f"], links, () => {
    forbid_listing("d/x")
    ended = run_command("m --follow --counts -{keep}", input: "1 /a/to-b/f\n9 /b/to-a/f\n")
    expect ended.exit_code == 3
    expect ended.stderr == "linktraps: not surveyed: \"/here/d/x\": access is denied\n"
    expect ended.stdout.starts_with("Surveyed 5 folders and 3 folder links.\n")
    expect ended.stdout.contains("Exclude 1 link") and ended.stdout.contains("Exclude {excluded}\n")
    expect ended.stdout.contains("Requests affected: {affected} of 10.\n")
  })
}

test "an address is kept out of the mirror and back, though counts and rules stop" with scenarios {
  input = "9000 /docs/download/v2/app.tar\n12 /latest/manual/faq.html\n"
  arguments = "m --counts - --keep /iso/stable/manual/"
  with_way_out_and_back(() => {
    ended = run_command(arguments, input: input)
    expect ended.exit_code == 3
    expect ended.stderr == "linktraps: not surveyed: /iso/ leads out of the mirror\n"
    expect ended.stdout.contains("Exclude 1 link")
      and ended.stdout.contains("Exclude /docs/download/")
    expect ended.stdout.contains("Requests affected: 9,000 of 9,012.\n")

    expect run_command(arguments, input: "7 /iso/stable/manual/download/\n").stdout
      .contains("Requests affected: 0 of 7.\n")
    expect run_command("{arguments} --robots") == run_command("m --keep /latest/manual/ --robots")
    expect run_command("m --keep /iso/stable/manual/download/").exit_code == 2
  })
}

test "wherever a kept address goes, just the surveyed links on it are kept" with scenarios {
  var rng = random.new(u64(each(0..300)))
  doors = random_doors(edit rng)
  way = random_way(edit rng, doors)
  unlisted = places[1 + rng.below(places.size - 1)]
  keep = "--keep /{way.map(door => door.name).join("/")}"

  // Without --follow, these are the surveyed links on the way.
  seen = places.filter(place => is_within("m", place) and not place.starts_with("{unlisted}/"))
  surveyed = way.filter(door => {
    door.is_link and seen.has(door.from) and door.from != unlisted and seen.has(door.to)
  })

  keep_each = surveyed.map(door => " --keep {door.from.trim_prefix("m")}/{door.name}").join("")

  files = places.map(place => "{place}/file")
  links = doors
    .filter(door => door.is_link)
    .map(door => ("../{door.from}/{door.name}", "/here/{door.to}"))
  with_disk(files.map(file => file[..]), links.map(link => (link.0[..], link.1[..])), () => {
    forbid_listing(unlisted)
    ended = run_command("m {keep}")
    expect ended.stdout == run_command("m{keep_each}").stdout
    expect ended.stderr.contains("passes through no folder link") == surveyed.is_empty()

    for run in [ended, run_command("m --follow {keep}")] {
      expect run.exit_code != 101 and not run.stderr.contains("changed")
      for line in run.stdout.lines().filter(line => line.starts_with("  Exclude ")) {
        expect not way.any(door => line.contains("/{door.name}/ -> "))
      }
    }
  })
}
