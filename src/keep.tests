import ./samples { links_named, mirror_of }
import ./scan { scan_of }

const ring = ["a/x -> /b", "b/y -> /c", "c/z -> /a", "é -> /a", "self -> /"]

fn keeps(arguments: [Text], names: [Str]) -> Bool {
  mirror = mirror_of(ring)
  kept_links(scan_of(mirror), read_kept(arguments, ["pub"])) == links_named(mirror, names)
}

test "an address is read as in the counts" {
  typed =
    each("/pub/é/x", "/pub/%c3%A9/x/f?q", `/pub/\xC3\xA9/x/`, " https://h//pub/b/y/../../é/./x ")
  expect keeps([typed], ["é", "x"])
}

test "each link on the way is kept, and none below or beside it" {
  expect keeps(["/pub/a/x/y/gone/z/"], ["x", "y"])
  expect keeps(["/pub/c/z", "/pub/a/x/", "/pub/c/z"], ["x", "z"])
  expect keeps([each("/pub", "/pub/a/", "/pub/a/xy", "/pub/x")], [])
}

test "an address that's malformed or outside the base is refused" {
  bad = each("", "pub/a", "/pub/%zz", "/../pub/a")
  expect read_kept(["/pub/a", bad], ["pub"]) fails CantKeep { problem: :malformed, .. }
  outside = each("/", "/a/x", "/public/a", "/pub/../a")
  expect read_kept([outside], ["pub"]) fails CantKeep { problem: :outside_base, .. }
}

test "the first address that leaves no choice is named" {
  scan = scan_of(mirror_of(ring))
  expect first_clash(scan, read_kept(["/a/x", "/self/", "/b/y/z"], []))
    == CantKeep { typed: "/self/", problem: :clashes }
  expect first_clash(scan, read_kept(["/a/x", "/é", "/b/y/z", "/self/"], []))
    == CantKeep { typed: "/b/y/z", problem: :clashes_with_earlier }
}
