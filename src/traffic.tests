import ./counts { traffic_of }
import ./mirror { Edge }
import ./samples { Sketch, aliased_pair, mirror_of }

test "a request counts once for each link on its way, by any address" {
  traffic = traffic_of(aliased_pair(), """
    # a comment, and then a blank line

          1 /a/file
         10 /a/to-b
    100\t/alias/to-b/file
    1000 /a/to-b/to-a/to-b/to-a/
    10000 /a/gone/to-b/
    """)
  expect traffic.counts(aliased_pair()) == [0, 0, 1110, 1000, 100]
  expect traffic.total == 11111 and traffic.elsewhere == 0
  expect traffic.affected([false, false, true, true, false]) == 1110
}

test "addresses are merged, and ranked by count and then by name" {
  traffic =
    traffic_of(aliased_pair(), "2 /alias/z\n2 /alias/y\n1 /alias/x?q\n2 /alias/%78\n0 /alias/w")
  usage = traffic.usage([false, false, true, false, true])
  expect usage.keys() == [4] and usage[4].count == 7
  expect usage[4].addresses.map(row => "{row.count} {row.address}")
    == ["3 /alias/x", "2 /alias/y", "2 /alias/z"]
}

test "only addresses below the base are the mirror's" {
  traffic =
    traffic_of(aliased_pair(), "1 /pub/alias\n2 /alias\n4 /public/alias\n8 -\n16\n32 /pub", ["pub"])
  expect traffic.counts(aliased_pair()) == [0, 0, 0, 0, 1] and traffic.elsewhere == 30
}

test "a request can come back down through a link above the mirror" {
  var mirror = mirror_of(["alias -> /a"])
  mirror.add_link(Edge { from: top, name: "up", to: top, kind: :link_above(["m"]) })
  expect traffic_of(mirror, "1 /up/m/alias/\n10 /up/alias/\n100 /up").counts(mirror) == [0, 1, 111]
}

test "the counts match the links that the visitors took" (
  sketch: Sketch,
  visitors: List<List<u8>>,
) {
  mirror = sketch.mirror()
  var lines = "", expected = List.filled(mirror.edges.size, 0)
  for at, turns in visitors {
    var folder: Int = top, path = "", taken = Set<Int>()
    for turn in turns {
      exits = List.filled_by(mirror.edges.size, e => e).filter(e => mirror.edges[e].from == folder)
      if exits.is_empty() { break }
      exit = exits[Int(turn) % exits.size]
      if mirror.edges[exit].is_link() { taken.add(exit) }
      path.add("/{mirror.edges[exit].name}")
      folder = mirror.edges[exit].to
    }

    lines.add("{at + 1} {path}/file\n")
    for link in taken { expected[link] += at + 1 }
  }

  expect traffic_of(mirror, lines).counts(mirror) == expected
}
