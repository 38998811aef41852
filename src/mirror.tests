import ./real_paths { names_in }
import ./samples { mirror_of }

test "a folder is found by its real path, and not through a link" {
  mirror = mirror_of(["a/b", "c/to-a -> /a"])
  expect mirror.folder_count() == 4 and mirror.link_count() == 1
  expect mirror.real_folder_at([]) == top
  expect mirror.real_folder_at(["a", "b"]) == 2
  expect mirror.real_folder_at(["a", "c"]) is none
  expect mirror.real_folder_at(["c", "to-a"]) is none
}

test "paths are made of real folders" {
  mirror = mirror_of(["short -> /a/b", "a/b/back -> /"])
  expect mirror.path_to(top).is_empty()
  expect mirror.path_to(2) == names_in("a/b")
  expect mirror.path_of(3) == names_in("a/b/back")
}

test "a link above the mirror is crossed by coming back down" {
  up = Edge { from: top, name: "up", to: top, kind: :link_above(["www", "mirror"]) }
  expect up.is_link() and up.names() == names_in("up/www/mirror")
}

test "an outside tree has a top of its own" {
  mirror = mirror_of(["a", "a/out -> @disk/b/c"])
  expect mirror.folder_count() == 5 and mirror.link_count() == 1
  expect mirror.outside_tops == Map.of_pairs([(2, "/disk")])
  expect mirror.top_of(1) == top and mirror.top_of(4) == 2 and mirror.path_to(4) == names_in("b/c")
}
