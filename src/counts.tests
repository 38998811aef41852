import system
import ./samples { aliased_pair, mirror_of }

pub fn traffic_of(mirror: Mirror, lines: Str, base: List<Text> = []) -> Traffic {
  var traffic = Traffic.new(base)
  for line in lines.lines() { add_line(edit traffic, mirror, line) }
  traffic
}

type Server = nginx | apache

// How an access log shows one byte of a name, which the client may have percent-encoded.
fn logged(byte: u8, is_encoded: Bool, server: Server) -> Text {
  hex = Int(byte).hex(2)
  if is_encoded or byte <= ' ' or "%?#".has(byte) { return "%{hex}" }
  if byte is '"' | '\\' and server is :apache { return "\\{Char(byte)}" }
  if byte is '"' | '\\' or byte > '~' {
    return "\\x{if server is :nginx { hex.upper_ascii() } else { hex.lower_ascii() }}"
  }

  "{Char(byte)}"
}

test "a request counts when the log has escaped its bytes" {
  mirror = mirror_of(["é/alias -> /a"])
  expect traffic_of(mirror, `900 /\xC3\xA9/alias/app.tar`).counts(mirror) == [0, 0, 900]
}

test "a request counts for its link, whatever bytes it has and however they're sent and logged" {
  // What comes after the byte would make an escape with it, if a backslash were read twice.
  raw = concat([[u8(each(1..=255))], each("x41", "\\", "\"")])
  if raw.has('/') { return }

  is_encoded = each(false, true)
  server = each(Server.all)
  mirror = mirror_of(["{system.decode_file_name(raw)} -> /"])
  name = raw.map(byte => logged(byte, is_encoded, server)).join("")
  expect traffic_of(mirror, "7 /{name}/file").counts(mirror) == [7]
}

test "a line needs a count that fits" {
  expect traffic_of(
    aliased_pair(),
    each("/a 1", "-1 /a", "+1 /a", "1.5 /a", "1/a"),
  ) fails BadLine.no_count
  expect traffic_of(
    aliased_pair(),
    each("9223372036854775808 /a", "9223372036854775807 /a\n1 -"),
  ) fails BadLine.too_many
}

test "any line is taken or refused, without a panic" (start: Bool, rest: List<u8>) {
  var traffic = Traffic.new([])
  add_line(
    edit traffic,
    aliased_pair(),
    concat([if start { "1 /alias/" } else { "" }, rest]),
  ) catch _ {}
  expect traffic.elsewhere <= traffic.total
}
