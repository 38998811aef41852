import ./samples { Sketch, flags_of, loops, mirror_of, reaches_all }

test "a list that leaves a loop, excludes a real folder or excludes too much is refused" {
  mirror = mirror_of(["a", "b", "a/to-b -> /b", "b/to-a -> /a"])
  expect check(mirror, [false, false, true, false]) and check(mirror, [false, false, false, true])
  expect not check(mirror, [false, false, false, false])
  expect not check(mirror, [false, false, true, true])
  expect not check(mirror_of(["a/up -> /"]), [true, false])
}

test "a list that excludes the last way in to an outside folder is refused" {
  mirror = mirror_of(["docs/iso -> @disk", "@disk/doc -> /docs"])
  expect check(mirror, [false, false, true]) and not check(mirror, [false, true, false])
}

// The claim only says that a bad list is refused. This shows that no good one is.
test "the check agrees with the spec's words, for every choice of the first links" (
  sketch: Sketch,
) {
  mirror = Sketch { ..sketch, links: copy sketch.links.first_items(6) }.with_outside_tops(
    each(List<Int>(), [1], [2, 3])
  )
  for choice in 0..1 << mirror.link_count() {
    is_excluded = flags_of(mirror, choice)
    var is_good = not loops(mirror, edge => not is_excluded[edge])
      and reaches_all(mirror, edge => not is_excluded[edge])
    for restored, was_excluded in is_excluded {
      if was_excluded and not loops(mirror, edge => edge == restored or not is_excluded[edge]) {
        is_good = false
      }
    }

    expect check(mirror, is_excluded) == is_good
  }
}

test "a list that excludes a kept link is refused" {
  expect check_kept([false, true], [true, false]) and not check_kept([false, true], [true, true])
}
