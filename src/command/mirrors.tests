// The mirrors that the tests of the whole command share.
import server/scenarios { run_command }
import ./helpers { with_disk }

// Runs a scene on a machine with the mirror m, which has these links.
pub fn with_mirror(links: [(Str, Str)], scene: fn()) {
  with_disk(["m/docs/index.html", "m/releases/v2/app.tar"], links, scene)
}

// The links of README.md's example.
pub const joint_loop = [
  ("latest", "releases/v2"),
  ("docs/download", "../releases"),
  ("releases/v2/manual", "../../docs"),
]

// Three folders, each with a link to the next.
pub fn with_ring(scene: fn()) {
  links = [("a/next", "../b"), ("b/next", "../c"), ("c/next", "../a")]
  with_disk(["m/a/f", "m/b/f", "m/c/f"], links, scene)
}

const iso_loop = [
  ("docs/iso", "../../disk2"),
  ("../disk2/doc", "../m/docs"),
  ("../disk2/help", "../m/docs"),
]

// A loop through another disk, which has two links back.
pub fn with_iso_loop(more_links: [(Str, Str)], scene: fn()) {
  with_disk(["m/docs/f", "disk2/f"], iso_loop[..] + more_links, () => {
    report = run_command("m --follow").stdout
    expect report.contains("Found 1 region") and report.contains("Region 1: 2 folders and 3 links")
    scene()
  })
}

// Another disk, with a link to a folder above it.
pub fn with_parent_link(target: Str, scene: fn()) {
  links = [("debian", "../data/debian"), ("../data/debian/parent", target)]
  with_disk(["m/f", "data/debian/README", "data/private/f"], links, scene)
}

// The only way to d1 is from below it.
pub const stranding = [("a", "../d1/x"), ("../d1/x/b", "../../d2"), ("../d2/c", "../d1")]

// README.md's example, with a way through another disk that comes back in.
pub fn with_way_out_and_back(scene: fn()) {
  links = joint_loop[..] + [("iso", "../disk2"), ("../disk2/stable", "../m/releases/v2")]
  with_disk(["m/docs/f", "m/releases/v2/f", "disk2/f"], links, scene)
}
