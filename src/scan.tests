import system { FakeDisk }
import unix { FileControl }

with Fs, Disk, FileInfo, FileControl = FakeDisk.new()

// Each line is a folder, or a link as it's stored, as in "m/a/up -> ..".
fn make(lines: [Str]) {
  for line in lines {
    (path, stored) = line.cut_text(" -> ")
    target = stored else {
      io.make_folders(system.any_path(path))
      continue
    }

    file_details.with_parent(system.any_path(path), (folder, name) => {
      expect FileControl.any_link_in(target, folder.handle, name) is :done
    })
  }
}

// Lists the links, each with the real path of its target.
fn Scan.links(self) -> List<Text> {
  @mirror.edges.filter(edge => edge.is_link()).map(edge => {
    path = @mirror.path_to(edge.from) + edge.names()
    "{path.join("/")} -> /{@mirror.path_to(edge.to).join("/")}"
  })
}

test "links are resolved as Linux resolves them" {
  make([
    "m/a/deep",
    "m/z",
    "m/absolute -> /here/m/z",
    "m/chain -> short",
    "m/out-and-in -> ../m/./z//",
    "m/parent -> short/..",
    "m/short -> a/deep",
  ])

  found = scan("m")
  expect found.mirror.folder_count() == 4 and found.gaps.is_empty()
  expect found.links() == [
    "absolute -> /z",
    "chain -> /a/deep",
    "out-and-in -> /z",
    "parent -> /a",
    "short -> /a/deep",
  ]
}

test "links to files and broken links lead nowhere" {
  make(["m", "m/to-file -> f", "m/gone -> x", "m/past-file -> f/x", "m/p -> q", "m/q -> p"])
  io.save("m/f", "")
  found = scan("m")
  expect found.links().is_empty() and found.outside_links.is_empty() and found.gaps.is_empty()
}

test "a link above the mirror leads back in, and one beside it leaves" {
  make(["m/a", "m2", "m/a/root -> /", "m/a/beside -> ../../m2", "m/up -> .."])
  found = scan("m")
  expect found.links() == ["a/root/here/m -> /", "up/m -> /"]
  expect found.outside_links == [OutsideLink { path: ["a", "beside"], target: "/here/m2" }]
}

test "the mirror may be named through a link" {
  make(["disk/m/a", "disk/m/a/top -> /here/disk/m", "m -> disk/m"])
  expect scan("m").links() == ["a/top -> /"]
}

test "what can't be read is a gap, and the rest is still surveyed" {
  make(["m/closed/inner", "m/open", "m/open/in -> ../closed/inner", "m/open/up -> .."])
  file_details.chmod("m/closed", each(0o000, 0o100))
  found = scan("m")
  expect found.links() == ["open/up -> /"]
  expect found.gaps.size == 2 and found.gaps[0].reason is :denied
}

test "hidden folders and deep ones are surveyed too" {
  deep = "d/".repeat(200)
  make(["m/.cache", "m/.cache/.up -> ..", "m/{deep}", "m/{deep}top -> /here/m"])
  found = scan("m")
  expect found.links() == [".cache/.up -> /", "{deep}top -> /"] and found.gaps.is_empty()
}

const sample = [
  "m/a/b",
  "m/c",
  "m/a/b/on -> ../../c",
  "m/c/back -> ../a",
  "m/out -> /tmp",
  "m/up -> ..",
]

fn Scan.has_whole_sample(self) -> Bool {
  @mirror.folder_count() == 4
    and @links() == ["a/b/on -> /c", "c/back -> /a", "up/m -> /"]
    and @outside_links.size == 1
}

test "whichever call the disk fails, a reading is whole or says that it isn't" {
  make(sample)
  calls_before = each(0..=40)
  Fs.failing_calls = [calls_before]
  found = read_once("m").found catch _ { return }
  is_whole = found.has_whole_sample()
  expect is_whole == found.gaps.is_empty()

  // The last run meets no fault, so each of the reading's calls has had its turn.
  if calls_before == 40 { expect is_whole and not Fs.failing_calls.is_empty() }
}

test "the scan gets past one failed call, unless it can't open the mirror" {
  make(sample)
  calls_before = each(0..=80)
  Fs.failing_calls = [calls_before]
  found = scan("m") catch e {
    expect e.path == "m"
    return
  }

  expect found.has_whole_sample() and found.gaps.is_empty()
  if calls_before == 80 { expect not Fs.failing_calls.is_empty() }
}

test "a mirror whose links keep changing is a gap" {
  make(["m/a", "m/b", "m/latest -> a"])
  for target in ["a", "b", "a", "b"] {
    Disk.real_path.answer_next(:ok("/here/m"))
    Disk.real_path.answer_next(:ok("/here/m/{target}"))
  }

  found = scan("m")
  expect found.links() == ["latest -> /b"] and found.gaps == [io.error("m", :changed)]
}

test "new files and plain folders don't make readings disagree, but a new gap does" {
  make(sample)
  earlier = read_once("m")
  make(["m/a/a", "m/a/to-file -> file"])
  io.save("m/a/file", "")
  expect read_once("m").agrees_with(earlier)

  file_details.chmod("m/a/a", 0o000)
  expect not read_once("m").agrees_with(earlier)
}

test "a folder that can be listed but not entered is a gap" {
  make(["m/closed", each("m/closed/inner", "m/closed/up -> ..")])
  file_details.chmod("m/closed", 0o400)
  expect scan("m").gaps.map(gap => gap.reason) == [:denied]
}
