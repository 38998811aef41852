import file_details
import system { At, FakeDisk, OpenFile }
import unix { FileControl, FileInfo }
import ./fake_disk { make, rename }

with Fs, Disk, FileInfo, FileControl = FakeDisk.new()

// A complete scan, for the tests of other modules.
pub fn scan_of(take mirror: Mirror) -> Scan { Scan { mirror } }

// Lists the links, each with its target. A folder outside the mirror has its real path.
fn Scan.links(self) -> List<Text> {
  @mirror.edges.filter(edge => edge.is_link()).map(edge => {
    "{@place(edge.from)}/{edge.names().join("/")} -> {@place(edge.to)}"
  })
}

fn Scan.place(self, folder: Size) -> Text {
  tree = @mirror.outside_tops.get(@mirror.top_of(folder)) else "m"
  (["{tree}"] + @mirror.path_to(folder)).join("/")
}

test "links are resolved as Linux resolves them" {
  make([
    "m/a/deep",
    "m/z",
    "m/absolute -> /here/m/z",
    "m/chain -> short",
    "m/out-and-in -> ../m/./z//",
    "m/parent -> short/..",
    "m/short -> a/deep",
  ])

  found = scan("m")
  expect found.mirror.folder_count() == 4 and found.gaps.is_empty()
  expect found.links() == [
    "m/absolute -> m/z",
    "m/chain -> m/a/deep",
    "m/out-and-in -> m/z",
    "m/parent -> m/a",
    "m/short -> m/a/deep",
  ]
}

test "links to files and broken links lead nowhere" {
  make(["m", "m/to-file -> f", "m/gone -> x", "m/past-file -> f/x", "m/p -> q", "m/q -> p"])
  io.save("m/f", "")
  found = scan("m")
  expect found.links().is_empty() and found.outside_links.is_empty() and found.gaps.is_empty()
}

test "a link above the mirror leads back in, and one beside it leaves" {
  make(["m/a", "m2", "m/a/root -> /", "m/a/beside -> ../../m2", "m/up -> .."])
  found = scan("m")
  expect found.links() == ["m/a/root/here/m -> m", "m/up/m -> m"]
  expect found.outside_links == [OutsideLink { path: ["a", "beside"], target: "/here/m2" }]
}

test "the mirror may be named through a link" {
  make(["disk/m/a", "disk/m/a/top -> /here/disk/m", "m -> disk/m"])
  expect scan("m").links() == ["m/a/top -> m"]
}

test "what can't be read is a gap, and the rest is still surveyed" {
  make(["m/closed/inner", "m/open", "m/open/in -> ../closed/inner", "m/open/up -> .."])
  file_details.chmod("m/closed", each(0o000, 0o100))
  found = scan("m")
  expect found.links() == ["m/open/up -> m"]
  expect found.gaps.size == 2 and found.gaps[0].reason is :denied
}

test "hidden folders and deep ones are surveyed too" {
  deep = "d/".repeat(200)
  make(["m/.cache", "m/.cache/.up -> ..", "m/{deep}", "m/{deep}top -> /here/m"])
  found = scan("m")
  expect found.links() == ["m/.cache/.up -> m", "m/{deep}top -> m"] and found.gaps.is_empty()
}

const sample = [
  "m/a/b",
  "m/c",
  "m/a/b/on -> ../../c",
  "m/c/back -> ../a",
  "m/out -> /tmp",
  "m/up -> ..",
]

fn Scan.has_whole_sample(self) -> Bool {
  @mirror.folder_count() == 4
    and @links() == ["m/a/b/on -> m/c", "m/c/back -> m/a", "m/up/m -> m"]
    and @outside_links.size == 1
}

test "whichever call the disk fails, a reading is whole or says that it isn't" {
  make(sample)
  calls_before = each(0..=40)
  Fs.failing_calls = [calls_before]
  found = read_once("m").found catch _ { return }
  is_whole = found.has_whole_sample()
  expect is_whole == found.gaps.is_empty()

  // The last run meets no fault, so each of the reading's calls has had its turn.
  if calls_before == 40 { expect is_whole and not Fs.failing_calls.is_empty() }
}

test "the scan gets past one failed call, unless it can't open the mirror" {
  make(sample)
  calls_before = each(0..=80)
  Fs.failing_calls = [calls_before]
  found = scan("m") catch e {
    expect e.path == "m"
    return
  }

  expect found.has_whole_sample() and found.gaps.is_empty()
  if calls_before == 80 { expect not Fs.failing_calls.is_empty() }
}

test "a mirror whose links keep changing is a gap" {
  make(["m/a", "m/b", "m/latest -> a"])
  for target in ["a", "b", "a", "b"] {
    Disk.real_path.answer_next(:ok("/here/m"))
    Disk.real_path.answer_next(:ok("/here/m/{target}"))
  }

  found = scan("m")
  expect found.links() == ["m/latest -> m/b"] and found.gaps == [io.error("m", :changed)]
}

test "new files and plain folders don't make readings disagree, but a new gap does" {
  make(sample)
  earlier = read_once("m")
  make(["m/a/a", "m/a/to-file -> file"])
  io.save("m/a/file", "")
  expect read_once("m").agrees_with(earlier)

  file_details.chmod("m/a/a", 0o000)
  expect not read_once("m").agrees_with(earlier)
}

test "a folder that can be listed but not entered is a gap" {
  make(["m/closed", each("m/closed/inner", "m/closed/up -> ..")])
  file_details.chmod("m/closed", 0o400)
  expect scan("m").gaps.map(gap => gap.reason) == [:denied]
}

test "a folder that's followed to counts once, whichever target is met first" {
  (first, second) = each(("disk", "disk/a/b"), ("disk/a/b", "disk"))
  make(["m", "disk/a/b/c", "disk/a/b/c/on -> /here/far", "far", "disk2"])
  make(["m/1 -> ../{first}", "m/2 -> ../{second}", "m/3 -> ../{first}"])
  found = scan("m", follow: true)
  expect found.is_complete() and found.mirror.folder_count() == 6
  expect found.mirror.outside_tops.values() == ["/here/disk", "/here/far"]
  expect found.links() == [
    "m/1 -> /here/{first}",
    "m/2 -> /here/{second}",
    "m/3 -> /here/{first}",
    "/here/disk/a/b/c/on -> /here/far",
  ]
}

test "a link above itself or above the mirror adds nothing, and leads back down" {
  make(["m", "data/set/a/b", "data/private", "m/b -> ../data/set/a/b", "m/z -> ../data/set/a"])
  make(["data/set/a/b/1 -> ..", "data/set/a/b/2 -> ../../..", "data/set/a/b/3 -> /"])
  found = scan("m", follow: true)
  expect found.is_complete() and found.mirror.folder_count() == 3
  expect found.links()[2..] == [
    "/here/data/set/a/b/1 -> /here/data/set/a",
    "/here/data/set/a/b/2/set/a -> /here/data/set/a",
    "/here/data/set/a/b/3/here/m -> m",
  ]
}

test "an unreadable place outside is one gap, with its real path" {
  make(["m", "disk/closed/inner", "disk/open", "disk/open/self -> ."])
  make(
    each(["m/a -> ../disk", "m/b -> ../disk/closed"], ["m/a -> ../disk/closed", "m/b -> ../disk"])
  )
  file_details.chmod("disk/closed", each(0o000, 0o100))
  found = scan("m", follow: true)
  expect found.gaps.map(gap => "{gap}") == [`"/here/disk/closed": access is denied`]
  expect found.mirror.folder_count() == 4 and found.mirror.link_count() == 3
}

test "a target is surveyed even if a folder above it can't be listed" {
  make(["m", "disk/a/b", "disk/a/b/up -> ../..", "m/a -> ../disk", "m/b -> ../disk/a/b"])
  file_details.chmod("disk", 0o100)
  found = scan("m", follow: true)
  expect found.gaps.map(gap => gap.path) == ["/here/disk"]
  expect found.links().has("/here/disk/a/b/up/a/b -> /here/disk/a/b")
}

test "a link from outside to a folder that the walk didn't see is a gap, with its real path" {
  make(["m/closed/inner", "disk", "m/out -> ../disk", "disk/in -> ../m/closed/inner"])
  file_details.chmod("m/closed", 0o100)
  expect scan("m", follow: true).gaps.map(gap => gap.path) == ["m/closed", "/here/disk/in"]
}

const two_disks = ["m", "d1/a", "d2", "m/out -> ../d1", "d1/a/on -> ../../d2", "d2/back -> ../m"]

test "whichever call the disk fails, a reading that follows links is whole or says that it isn't" {
  make(two_disks)
  calls_before = each(0..=40)
  Fs.failing_calls = [calls_before]
  found = read_once("m", follow: true).found catch _ { return }
  is_whole = found.mirror.folder_count() == 4 and found.mirror.link_count() == 3
  expect is_whole or not found.gaps.is_empty()
  expect found.outside_links.is_empty()
  if calls_before == 40 {
    expect found.is_complete() and not Fs.failing_calls.is_empty()
  }
}

test "a new link outside makes readings disagree, and a new folder there doesn't" {
  make(two_disks)
  earlier = read_once("m", follow: true)
  make(["d2/new"])
  expect read_once("m", follow: true).agrees_with(earlier)
  make(["d2/new/self -> ."])
  expect not read_once("m", follow: true).agrees_with(earlier)
}

// A rename, and how many listings and lookups of the survey come before it.
data Move { after: Int, from: Text, to: Text }

// Passes the survey's calls on to the disk, and makes each move when its turn comes.
shared type Mover { moves: List<Move>, calls: Int = 0 }

Mover is FileInfo {
  fn stat(edit self, at: At, follow: Bool) -> FileInfo.stat {
    answer = FileInfo.stat(at, follow)
    @count_call()
    answer
  }

  fn read_names(edit self, folder: OpenFile, start: Bool) -> FileInfo.read_names {
    answer = FileInfo.read_names(folder, start)
    if answer is :ok([]) { @count_call() }
    answer
  }

  forward stat_of,
    id_of,
    open_parent,
    read_folder,
    read_link_in,
    disk_space,
    get_attribute,
    read_attributes,
    check_access,
    has_writer_in,
    real_path_of,
    take_cause,
    forget_causes,
    are_new_files_private
}

fn Mover.count_call(edit self) {
  @calls += 1
  for move in @moves {
    if move.after == @calls {
      rename(move.from, move.to) catch e { panic("can't move: {e}") }
    }
  }
}

fn scan_during(take moves: List<Move>, follow: Bool = false) -> Scan {
  with FileInfo = Mover { moves } { scan("m", follow) }
}

test "a folder that's renamed twice doesn't hide its loop" {
  make(["m/a/1", "m/a/2", "m/z", "m/z/self -> ."])
  first = each(1..=25)
  found = scan_during([
    Move { after: first, from: "m/z", to: "m/z1" },
    Move { after: first + each(1..=25), from: "m/z1", to: "m/z2" },
  ])

  expect found.mirror.link_count() == 1 or not found.is_complete()
}

test "a file that keeps changing above a deep folder leaves the survey complete" {
  make(["m/pub/old/{"d/".repeat(70)}", "m/pub/z", "m/pub/z/self -> ."])
  io.save("m/pub/0", "")
  found = scan_during(List.filled_by(100, n => Move {
    after: 10 * n + 5,
    from: "m/pub/{n}",
    to: "m/pub/{n + 1}",
  }))

  expect found.is_complete() and found.links() == ["m/pub/z/self -> m/pub/z"]
}

type Pause = Int where 1 <= it <= 20
type Pauses = List<Pause> where it.size <= 12

test "however often a folder is renamed, a survey that's complete has every link" (pauses: Pauses) {
  make(["m/a/b/c", "m/a/b/self -> .", "m/z", "m/z/gone -> x"])
  make(["disk/x/y", "disk/x/y/up -> ..", "m/out -> ../disk"])
  folder = each("m/a", "m/a/b", "m/a/b/c", "m/z", "disk/x", "disk/x/y")
  moves = List.filled_by(pauses.size, n => Move {
    after: pauses[..n + 1].sum(),
    from: "{folder}{"+".repeat(n)}",
    to: "{folder}{"+".repeat(n + 1)}",
  })

  found = scan_during(moves, follow: true)
  expect found.mirror.link_count() == 3 or not found.is_complete()
  if pauses.size <= 1 { expect found.is_complete() }
}

test "a survey that keeps finding listed folders gone is incomplete" {
  make(["m/0"])
  found =
    scan_during(List.filled_by(100, n => Move { after: n + 1, from: "m/{n}", to: "m/{n + 1}" }))

  expect found.gaps == [io.error("m", :changed)]
}

test "a folder that's deleted, along with what it holds, leaves the survey complete" {
  make(["m/a", "m/a/self -> .", "m/old/inner", "m/old/link -> ../a", "m/z", "bin"])
  var after = 0
  moves = ["old/link", "old/inner", "old"].map(path => {
    after += each(1..=12)
    Move { after, from: "m/{path}", to: "bin/{after}" }
  })

  found = scan_during(moves)
  expect found.is_complete() and found.links().has("m/a/self -> m/a")
}

test "files and links to them may keep coming and going" {
  make(["m/a/b", "m/a/self -> ."])
  io.save("m/file", "")
  if each(true, false) {
    io.save("m/a/0", "")
  } else {
    make(["m/a/0 -> {each("../file", "gone")}"])
  }

  pause = each(1..=5)
  found = scan_during(List.filled_by(100, n => Move {
    after: pause * n + 1,
    from: "m/a/{n}",
    to: "m/a/{n + 1}",
  }))

  expect found.is_complete() and found.links() == ["m/a/self -> m/a"]
}
