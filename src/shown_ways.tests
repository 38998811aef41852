import ./samples { mirror_of }

// Shows the folder that the first line's link leads to.
fn shown(lines: [Str], excluded_name: Str = "") -> Text {
  mirror = mirror_of(lines)
  link = mirror.edges.first_where(edge => edge.is_link()) else panic("the first line is a link")
  last_edges = shown_ways(mirror, mirror.edges.map(edge => edge.name == excluded_name))
  mirror.path_by(last_edges, link.to).join("/")
}

test "fewer links come before fewer names, and fewer names before byte order" {
  expect shown(["short -> /x/y/z", "out -> @disk"]) == "x/y/z"
  expect shown(["@via/a -> @disk", "a -> @via", "x/y/z -> @disk"]) == "x/y/z"
  expect shown(["z -> @disk/pool", "a -> @disk"]) == "z"
}

test "byte order goes name by name, wherever the links are, and before escaping" {
  expect shown(["a-b/c -> @disk", "a/d -> @disk"]) == "a/d"
  expect shown(["b/a -> @disk/z", "a -> @disk"]) == "a/z"
  expect shown(["a/z -> @disk/a", "b -> @disk"]) == "a/z"
  expect shown(["é -> @disk", "z -> @disk"]) == "z"

  stray = system.decode_file_name([0x80])
  expect shown(["é -> @disk", "{stray} -> @disk"]) == stray
}

test "no way crosses an excluded link" {
  expect shown(["a -> @disk", "x/y -> @disk"], excluded_name: "a") == "x/y"
}
