import ./samples { disks, flags_of, good_choices, links_named, mirror_of }

fn doomed_by_keeping(lines: [Str], names: [Str]) -> List<Text> {
  mirror = mirror_of(lines)
  entrances = Entrances.new(mirror, links_named(mirror, names))
  var doomed = List<Text>()
  for edge, is_doomed in doomed_links(mirror, entrances) {
    if is_doomed { doomed.push(mirror.edges[edge].name) }
  }

  doomed
}

test "a link is doomed if it makes a loop with kept ones" {
  ring = ["a/x -> /b", "b/deep/y -> /c", "c/z -> /a"]
  expect doomed_by_keeping(ring, ["x"]) == []
  expect doomed_by_keeping(ring, ["x", "y"]) == ["z"]
}

test "a link is doomed if each way in to its disk comes after its target" {
  lines = ["a/x -> /b", "a/y -> /c", "b/in -> @disk", "c/in -> @disk", "@disk/back -> /a"]
  expect doomed_by_keeping(lines, ["x"]) == []
  expect doomed_by_keeping(lines, ["x", "y"]) == ["back"]
}

test "the doomed links are those that every choice excludes, whatever is kept" {
  mirror = disks(u64(each(0..300)), 10)
  choices = good_choices(mirror)
  for kept in 0..1 << mirror.link_count() {
    sparing = choices.filter(choice => (choice & kept) == 0)
    var in_all = sparing.first() else continue
    for choice in sparing { in_all &= choice }
    entrances = Entrances.new(mirror, flags_of(mirror, kept))
    expect doomed_links(mirror, entrances) == flags_of(mirror, in_all)
  }
}
