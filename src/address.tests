fn respelled(logged: Str) -> Text? { parse(logged)?.text() }

test "the spellings of an address are read as one" {
  expect respelled(each("/a/c++/f", "//a/./x/../c%2b%2B/f?C=N;O=D", "https://h/%61%2Fc++/f#top"))
    == "/a/c++/f"
  expect respelled(each("/a/", "/a/.", "/a/b/..", "/a/?x=/y")) == "/a/"
  expect respelled(each("/", "http://h", "/a/..")) == "/"
  expect respelled("/%ff%3f%25") == "/%FF%3F%25"
}

test "what isn't an address is refused" {
  expect parse(each("", "-", "*", "a/b", "h:443", "/%", "/%zz", "/..", "/a/%2e%2e/../b")) is none
}

test "any file's name reads back" (raw: List<u8>) {
  name = system.decode_file_name(raw.filter(byte => byte != '/'))
  if name == "" or name == "." or name == ".." { return }
  expect parse("/{spell([name])}") == Address { names: [name], ends_in_slash: true }
}
