import ./samples { mirror_of }

// The claim says which routes are found. This shows that each comes once, and when it gives up.
test "the routes are found if they have no more edges than the limit" {
  mirror = mirror_of(["a/b", "short -> /a/b", "a/b/up -> /a", "self -> /"])
  is_excluded = [false, false, false, true, true]
  expect find_routes(mirror, is_excluded, max_edges: 6) == [[0, 1, 3], [2, 3], [4]]
  expect find_routes(mirror, is_excluded, max_edges: 5) is none
}
