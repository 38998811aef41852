import system
import ./mirror { Edge }
import ./samples { Sketch, mirror_of }

fn traffic_of(mirror: Mirror, lines: Str, base: List<Text> = []) -> Traffic {
  var traffic = Traffic.new(base)
  for line in lines.lines() { traffic.add_line(mirror, line) }
  traffic
}

// Edges 0 and 1 are folders, and 2 to 4 are links.
fn sample() -> Mirror {
  mirror_of(["a", "b", "a/to-b -> /b", "b/to-a -> /a", "alias -> /a"])
}

test "a request counts once for each link on its way, by any address" {
  traffic = traffic_of(sample(), """
    # a comment, and then a blank line

          1 /a/file
         10 /a/to-b
    100\t/alias/to-b/file
    1000 /a/to-b/to-a/to-b/to-a/
    10000 /a/gone/to-b/
    """)
  expect traffic.counts(sample()) == [0, 0, 1110, 1000, 100]
  expect traffic.total == 11111 and traffic.elsewhere == 0
  expect traffic.affected([false, false, true, true, false]) == 1110
}

test "addresses are merged, and ranked by count and then by name" {
  traffic = traffic_of(sample(), "2 /alias/z\n2 /alias/y\n1 /alias/x?q\n2 /alias/%78\n0 /alias/w")
  usage = traffic.usage([false, false, true, false, true])
  expect usage.keys() == [4] and usage[4].count == 7
  expect usage[4].addresses.map(row => "{row.count} {row.address}")
    == ["3 /alias/x", "2 /alias/y", "2 /alias/z"]
}

test "a request counts when the log has escaped its bytes" {
  mirror = mirror_of(["é/alias -> /a"])
  expect traffic_of(mirror, `900 /\xC3\xA9/alias/app.tar`).counts(mirror) == [0, 0, 900]
}

type Server = nginx | apache

// How an access log shows one byte of a name, which the client may have percent-encoded.
fn logged(byte: u8, is_encoded: Bool, server: Server) -> Text {
  hex = Int(byte).hex(2)
  if is_encoded or byte <= ' ' or "%?#".has(byte) { return "%{hex}" }
  if byte is '"' | '\\' and server is :apache { return "\\{Char(byte)}" }
  if byte is '"' | '\\' or byte > '~' {
    return "\\x{if server is :nginx { hex.upper_ascii() } else { hex.lower_ascii() }}"
  }

  "{Char(byte)}"
}

test "a request counts for its link, whatever bytes it has and however they're sent and logged" {
  // What comes after the byte would make an escape with it, if a backslash were read twice.
  raw = concat([[u8(each(1..=255))], each("x41", "\\", "\"")])
  if raw.has('/') { return }

  is_encoded = each(false, true)
  server = each(Server.all)
  mirror = mirror_of(["{system.decode_file_name(raw)} -> /"])
  name = raw.map(byte => logged(byte, is_encoded, server)).join("")
  expect traffic_of(mirror, "7 /{name}/file").counts(mirror) == [7]
}

test "only addresses below the base are the mirror's" {
  traffic =
    traffic_of(sample(), "1 /pub/alias\n2 /alias\n4 /public/alias\n8 -\n16\n32 /pub", ["pub"])
  expect traffic.counts(sample()) == [0, 0, 0, 0, 1] and traffic.elsewhere == 30
}

test "a request can come back down through a link above the mirror" {
  var mirror = mirror_of(["alias -> /a"])
  mirror.add_link(Edge { from: top, name: "up", to: top, kind: :link_above(["m"]) })
  expect traffic_of(mirror, "1 /up/m/alias/\n10 /up/alias/\n100 /up").counts(mirror) == [0, 1, 111]
}

test "a line needs a count that fits" {
  expect traffic_of(
    sample(),
    each("/a 1", "-1 /a", "+1 /a", "1.5 /a", "1/a"),
  ) fails BadLine.no_count
  expect traffic_of(
    sample(),
    each("9223372036854775808 /a", "9223372036854775807 /a\n1 -"),
  ) fails BadLine.too_many
}

test "any line is taken or refused, without a panic" (start: Bool, rest: List<u8>) {
  var traffic = Traffic.new([])
  traffic.add_line(sample(), concat([if start { "1 /alias/" } else { "" }, rest])) catch _ {}
  expect traffic.elsewhere <= traffic.total
}

test "the counts match the links that the visitors took" (
  sketch: Sketch,
  visitors: List<List<u8>>,
) {
  mirror = sketch.mirror()
  var lines = "", expected = List.filled(mirror.edges.size, 0)
  for at, turns in visitors {
    var folder: Int = top, path = "", taken = Set<Int>()
    for turn in turns {
      exits = List.filled_by(mirror.edges.size, e => e).filter(e => mirror.edges[e].from == folder)
      if exits.is_empty() { break }
      exit = exits[Int(turn) % exits.size]
      if mirror.edges[exit].is_link() { taken.add(exit) }
      path.add("/{mirror.edges[exit].name}")
      folder = mirror.edges[exit].to
    }

    lines.add("{at + 1} {path}/file\n")
    for link in taken { expected[link] += at + 1 }
  }

  expect traffic_of(mirror, lines).counts(mirror) == expected
}
