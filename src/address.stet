// The addresses by which visitors ask for the mirror's folders.
import system

// What Apache leaves unescaped in a listing, apart from `*` and `$`, which are wildcards in
// robots.txt.
const plain_bytes = ascii_set_where(c => c.is_letter() or c.is_digit() or "-._~!&'()+,=:@".has(c))

// What nginx leaves unescaped.
const unreserved_bytes = ascii_set_where(c => c.is_letter() or c.is_digit() or "-._~".has(c))

pub type Spelling = plain | escaped

pub spec fn spelled_name(name: [u8], spelling: Spelling) -> [u8] {
  kept = if spelling is :plain { plain_bytes } else { unreserved_bytes }
  system.unescaped_name(name).percent_encoded(kept, false)
}

pub spec fn spelled(names: [[u8]], spelling: Spelling) -> [u8] {
  names.flat_map(name => spelled_name(name, spelling) + "/")
}

// Returns a path such as "a/b%20c/". It's printable ASCII, whatever bytes the names have.
pub fn spell(names: [Text], spelling: Spelling = :plain) -> Text {
  claim result == spelled(names, spelling)

  kept = if spelling is :plain { plain_bytes } else { unreserved_bytes }
  var path = ""
  for name in names {
    path.add("{system.raw_name_bytes(name).percent_encode(kept)}/")
  }

  path
}

expect spell([]) == ""
expect spell(["c++", "a b", "50%*$?#\n", "é"]) == "c++/a%20b/50%25%2A%24%3F%23%0A/%C3%A9/"
expect spell(["c++", "a-b_c.d~", "(x,y)"], :escaped) == "c%2B%2B/a-b_c.d~/%28x%2Cy%29/"

pub fn has_one_spelling(name: Str) -> Bool {
  claim result == (spelled_name(name, :plain) == spelled_name(name, :escaped))

  raw = system.raw_name_bytes(name)
  raw.percent_encode(plain_bytes) == raw.percent_encode(unreserved_bytes)
}

expect has_one_spelling("a b.é") and not has_one_spelling("c++")

pub data Address { names: List<Text>, ends_in_slash: Bool }

// Reads an address from a log as a web server would. It drops the host and the query, decodes
// escapes, and resolves `.`, `..` and doubled slashes. Returns none for what a server would refuse.
pub fn parse(logged: [u8]) -> Address? {
  target = logged.cut('?').0.cut('#').0
  path = try (try without_host(target)).percent_decode()
  var address = Address { names: [], ends_in_slash: true }
  for part in path.split('/') {
    address.ends_in_slash = part == "".bytes or part == ".".bytes or part == "..".bytes
    if part == "..".bytes {
      _ = try address.names.pop()
    } else if not address.ends_in_slash {
      address.names.push(system.decode_file_name(part))
    }
  }

  address
}

// Reads an address as the counts have it.
pub fn parse_logged(logged: [u8]) -> Address? { parse(without_log_escapes(logged.trim())) }

pub fn Address.is_under(self, base: [Text]) -> Bool { @names.first_items(base.size) == base }

fn without_host(target: [u8]) -> [u8]? {
  if target.starts_with("/") { return target }
  rest = try (target.strip_prefix("http://") else target.strip_prefix("https://"))
  rest[rest.find_or_end('/')..]
}

// Returns what the client sent. An access log shows some bytes as \xC3, \" or \\.
fn without_log_escapes(logged: [u8]) -> List<u8> {
  var sent = List<u8>(), at = 0
  while at < logged.size {
    (byte, size) = log_escape(logged[at..]) else (logged[at], 1)
    sent.push(byte)
    at += size
  }

  sent
}

// If the text begins with an escape, returns the byte that it stands for, and its size.
fn log_escape(text: [u8]) -> (u8, Int)? {
  match text {
    ['\\', '\\' | '"', ..] => (text[1], 2)
    ['\\', 'x', _, _, ..] => (u8(try text[2..4].parse_digits(16)), 4)
    else => none
  }
}

// One spelling for all the ways to write the same address.
pub fn Address.text(self) -> Text {
  path = spell(@names)
  if @ends_in_slash { "/{path}" } else { "/{path.trim_suffix("/")}" }
}
