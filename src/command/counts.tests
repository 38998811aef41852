// --counts and --top.
import server/scenarios { CommandResult, run_command }
import ./helpers { exclusions, with_disk }
import ./mirrors { joint_loop, with_mirror }

// How the report begins for a mirror with one subfolder and no link.
const two_folders = "Surveyed 2 folders and 0 folder links.\nThey make no loop.\n"

table Source | argument: Str {
  monday     | "mon"
  tuesday    | "tue"
  piped      | "-"
}

table Asked | path: Str {
  download  | "/pub/docs/download/v2/app.tar"
  manual    | "/pub/latest/manual/faq.html"
  both      | "/pub/docs/download/v2/manual/"
  plain     | "/pub/docs/"
  elsewhere | "/robots.txt"
}

data CountsLine { source: Source, count: u8, asked: Asked }

test "counts spare the popular link, and show what the other's exclusion affects" with scenarios {
  input = """
       9000 /pub/latest/manual/index.html
       1200 /pub/docs/download/v2/app.tar
         30 /pub/docs/download/
          4 /pub/docs/download/v2/
          7 /favicon.ico
    """
  stdout = """
    Surveyed 4 folders and 4 folder links.
    INCOMPLETE: 1 link leads out of the mirror, so there may be loops that aren't shown.
    Found 1 region where a crawler can go around forever.
    Exclude 2 links to end every loop that was found.
    Requests affected: 1,234 of 10,241.
    Requests that aren't for an address under /pub/: 7.

    Region 1: 3 folders and 3 links
      Endless path: /pub/docs/en/en/...
      It repeats:   en/
      Exclude /pub/docs/download/ -> /pub/releases/
        It affects 1,234 requests for 3 addresses.
          1,200  /pub/docs/download/v2/app.tar
             30  /pub/docs/download/
      Exclude /pub/docs/en/ -> /pub/docs/
        It affects no requests.

    Not surveyed, because they lead out of the mirror:
      /pub/scratch/ -> /tmp

    """
  stderr = "linktraps: not surveyed: /pub/scratch/ leads out of the mirror\n"
  with_mirror(joint_loop + [("docs/en", "."), ("scratch", "/tmp")], () => {
    expect run_command("m --counts - --base /pub --top 2", input: input)
      == CommandResult { exit_code: 3, stdout, stderr }
  })
}

test "links that are on no loop once the doomed ones go don't spoil the choice" with scenarios {
  (way_back, shown_target, keep) = each(
    (("docs/download", "../releases"), "/releases/", " --keep /latest/manual/"),
    (("docs/home", ".."), "/", ""),
  )
  var files: List<Text> = ["m/docs/f"], input = ""
  var links: List<(Text, Text)> = [("latest", "releases/v2"), (way_back.0, way_back.1)]
  for n in 1..=9 {
    files.push("m/releases/v{n}/f")
    links.push(("releases/v{n}/manual", "../../docs"))
  }

  for (from, to, count) in [(1, 2, 800), (1, 4, 100), (2, 4, 600), (4, 1, 700), (4, 2, 700)] {
    links.push(("releases/v{from}/v{to}", "../v{to}"))
    input.add("{count} /releases/v{from}/v{to}/f\n")
  }

  arguments = "m --counts -{keep}"
  with_disk(files.map(file => file[..]), links.map(link => (link.0[..], link.1[..])), () => {
    expect exclusions(arguments, input) == [
      "Exclude /{way_back.0}/ -> {shown_target}",
      "Exclude /releases/v1/v4/ -> /releases/v4/",
      "Exclude /releases/v2/v4/ -> /releases/v4/",
    ]
    expect run_command(arguments, input: input).stdout
      .contains("Requests affected: 700 of 2,900.\n")
  })
}

test "a request may go above a mirror that's named through a link" with scenarios {
  stdout = """
    Surveyed 1 folder and 1 folder link.
    Found 1 region where a crawler can go around forever.
    Exclude 1 link to end every loop that was found.
    Requests affected: 7 of 7.

    Region 1: 1 folder and 1 link
      Endless path: /up/m/up/m/...
      It repeats:   up/m/
      Exclude /up/ -> a folder above the mirror
        It affects 7 requests for 2 addresses.
          4  /up/m/up/f

    """

  // The links are given from the folder m, which has no other part in this.
  with_disk(["m/f", "www/m/f"], [("../site", "www/m"), ("../www/m/up", "..")], () => {
    expect run_command("site --counts - --top 1", input: "4 /up/m/up/f\n3 /up/other/\n")
      == CommandResult { exit_code: 1, stdout }
  })
}

test "blank lines are skipped, and an address that makes no sense is tallied" with scenarios {
  input = "5 /docs/\r\n\r\n  7\t/docs/faq.html\r\n3 -\n2 /docs/%zz\n4 /../x\n1\n"
  totals = "Requests affected: 0 of 22.\nRequests that aren't for an address under /: 10.\n"
  with_disk(["m/docs/faq.html"], [], () => {
    expect run_command("m --counts -", input: input)
      == CommandResult { stdout: two_folders + totals }
  })
}

test "a file that's named twice counts twice, and one may be empty" with scenarios {
  with_disk(["m/docs/faq.html", "empty"], [], () => {
    scenarios.write_file("mon", "600 /docs/faq.html")
    expect run_command("m --counts mon --counts empty --counts mon")
      == CommandResult { stdout: two_folders + "Requests affected: 0 of 1,200.\n" }
  })
}

test "a bad line gives no rules, and its number allows for skipped ones" with scenarios {
  with_disk(["m/docs/faq.html"], [], () => {
    scenarios.write_file("mon", "5 /docs/\n")
    ended = run_command("m --robots --counts mon --counts -", input: "# Tuesday\n\n-1 /docs/\n")
    expect ended.exit_code == 2 and ended.stdout == ""
    expect ended.stderr.starts_with("linktraps: line 3 of standard input: ")
  })
}

test "a missing file of counts is named before the mirror is read" with scenarios {
  with_disk(["m/docs/faq.html"], [], () => {
    expect run_command("gone --counts missing")
      == CommandResult { exit_code: 2, stderr: "linktraps: \"missing\": no such file or folder\n" }
  })
}

test "several files of counts are added up" with scenarios {
  stdout = """
    Surveyed 4 folders and 3 folder links.
    Found 1 region where a crawler can go around forever.
    Exclude 1 link to end every loop that was found.
    Requests affected: 12 of 9,012.

    Region 1: 3 folders and 2 links
      Endless path: /docs/download/v2/manual/download/v2/manual/...
      It repeats:   download/v2/manual/
      Exclude /releases/v2/manual/ -> /docs/
        It affects 12 requests for 1 address.
          12  /latest/manual/faq.html

    """
  with_mirror(joint_loop, () => {
    scenarios.write_file("mon", "9000 /docs/download/v2/app.tar{each("", "\n")}")
    scenarios.write_file("tue", "12 /latest/manual/faq.html\n")
    expect run_command("m --counts mon --counts tue") == CommandResult { exit_code: 1, stdout }
  })
}

test "standard input is read once, however often it's named" with scenarios {
  input = "7 /pub/docs/faq.html\n5 /other/x\n"
  stdout = """
    Surveyed 2 folders and 0 folder links.
    They make no loop.
    Requests affected: 0 of 44.
    Requests that aren't for an address under /pub/: 7.

    """
  with_disk(["m/docs/faq.html"], [], () => {
    scenarios.write_file("tue", "# Tuesday\n30 /pub/docs/\n2 /other/y\n")
    expect run_command("m --base /pub/ --counts - --counts tue --counts -", input: input)
      == CommandResult { stdout }
  })
}

test "among several files of counts, a bad line is named by its file" with scenarios {
  no_count = "expected a count and then an address, as in \"12 /latest/app.tar\""
  (first, second, message) = each(
    ("monday", "tue", "line 2 of \"monday\": {no_count}"),
    ("tue", "monday", "line 2 of \"monday\": {no_count}"),
    ("tue", "-", "line 1 of standard input: {no_count}"),
    ("-", "-", "line 1 of the counts: {no_count}"),
    ("most", "tue", "line 1 of \"tue\": the counts add up to more than 2^63 - 1"),
    ("gone", "tue", "\"gone\": no such file or folder"),
  )
  with_disk(["m/docs/faq.html"], [], () => {
    scenarios.write_file("monday", "5 /docs/\nfaq.html 3\n")
    scenarios.write_file("tue", "1 /docs/faq.html\n")
    scenarios.write_file("most", "9223372036854775807 /docs/\n")
    expect run_command("m --counts {first} --counts {second}", input: "x\n")
      == CommandResult { exit_code: 2, stderr: "linktraps: {message}\n" }
  })
}

test "files of counts, in any order, give the answer of one file with all their lines" (
  lines: List<CountsLine>,
  order: List<Source>,
  ends_last_line: Bool,
) with scenarios {
  text_of = Map.of(Source.all, source => {
    own = lines.filter(line => line.source == source)
    (source, own.map(line => "{line.count} {line.asked.path}").join("\n"))
  })

  // A file counts each time that it's named, but standard input can only be read once.
  var options = "", whole = "", has_piped = false
  for source in [Source.monday] + order {
    options.add(" --counts {source.argument}")
    if source is :piped and replace(edit has_piped, true) { continue }
    whole.add("{text_of[source]}\n")
  }

  ending = if ends_last_line { "\n" } else { "" }
  with_mirror(joint_loop, () => {
    scenarios.write_file("mon", text_of[:monday] + ending)
    scenarios.write_file("tue", text_of[:tuesday] + ending)
    scenarios.write_file("whole", whole)
    expect run_command("m --base /pub/{options}", input: text_of[:piped] + ending)
      == run_command("m --base /pub/ --counts whole")
  })
}
