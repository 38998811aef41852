import ./samples { disks, flags_of, good_choices, links_named, loops, mirror_of, reaches_all, ways }

fn named_in(mirror: Mirror) -> Text? {
  refuse_if_stranded(mirror, mirror.no_edges()) catch Stranded { real_path } { return real_path }
  none
}

const trap = ["a -> @d1/x", "@d1/x/b -> @d2", "@d2/c -> @d1"]

test "a folder that's only reached from below itself is stranded, until another link leads there" {
  expect named_in(mirror_of(trap)) == "/d1"
  expect named_in(mirror_of(trap + [each("d -> @d1", "d -> @d2")])) is none
}

test "the cause is named, and not a folder on the way to it or behind it" {
  expect named_in(mirror_of(["@d0", "@d2", "@d1/on -> @d0"] + trap)) == "/d1"
}

test "of two folders that can't both be reached, one is named, unless a third never can be" {
  pair = ["p -> @p/x", "q -> @q/y", "@p/x/on -> @q", "@q/y/on -> @p"]
  expect named_in(mirror_of(pair)) is some("/p" | "/q")
  expect named_in(mirror_of(pair[..] + trap)) == "/d1"
}

test "a survey is refused just when no choice works, with a folder that none reaches if there is one" {
  var refusals = 0
  for seed in 0..5000 {
    mirror = disks(u64(seed), 8)
    if not reaches_all(mirror, _ => true) { continue }

    var has_choice = false, never_reached = Set.of(mirror.outside_tops.keys())
    for choice in 0..1 << mirror.link_count() {
      is_excluded = flags_of(mirror, choice)
      if loops(mirror, edge => not is_excluded[edge]) { continue }
      if reaches_all(mirror, edge => not is_excluded[edge]) { has_choice = true }
      leads = ways(mirror, edge => not is_excluded[edge])
      never_reached.retain(folder => not leads[top][folder])
    }

    named = named_in(mirror)
    expect (named is none) == has_choice
    expect never_reached.is_empty() or never_reached.any(folder => named == "/d{folder}")
    if not has_choice { refusals += 1 }
  }

  expect refusals > 20
}

fn refuse_keeping(lines: [Str], names: [Str]) {
  mirror = mirror_of(lines)
  refuse_if_stranded(mirror, links_named(mirror, names))
}

test "links that make a loop can't all be kept" {
  lines = ["a/x -> /b", "b/c/y -> /a", "a/self -> /a", "b/home -> /"]
  refuse_keeping(lines, [each("x", "y")])
  expect refuse_keeping(lines, ["x", "y"]) fails TooMuchKept {}
  expect refuse_keeping(lines, [each("self", "home")]) fails TooMuchKept {}
}

test "a link can't be kept if the only way in to a folder would then make a loop" {
  expect refuse_keeping(trap + ["d -> @d2"], ["a", "b"]) fails TooMuchKept {}
  refuse_keeping(trap + ["d -> @d1"], ["a", "b"])

  // Without another way in, the kept links aren't to blame.
  expect refuse_keeping(trap, ["a", "b"]) fails Stranded { real_path: "/d1" }
}

test "any set of links can be kept just when some choice that works spares it" {
  mirror = disks(u64(each(0..300)), 8)
  choices = good_choices(mirror)
  for kept in 0..1 << mirror.link_count() {
    expect leaves_no_choice(mirror, flags_of(mirror, kept))
      == choices.all(choice => (choice & kept) != 0)
  }
}
