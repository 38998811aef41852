fn respelled(logged: Str) -> Text? { parse(logged)?.text() }

test "the spellings of an address are read as one" {
  expect respelled(each("/a/c++/f", "//a/./x/../c%2b%2B/f?C=N;O=D", "https://h/%61%2Fc++/f#top"))
    == "/a/c++/f"
  expect respelled(each("/a/", "/a/.", "/a/b/..", "/a/?x=/y")) == "/a/"
  expect respelled(each("/", "http://h", "/a/..")) == "/"
  expect respelled("/%ff%3f%25") == "/%FF%3F%25"
}

test "what isn't an address is refused" {
  expect parse(each("", "-", "*", "a/b", "h:443", "/%", "/%zz", "/..", "/a/%2e%2e/../b")) is none
}

test "a backslash that begins no escape stands for itself" {
  logged = each(`/a\b`, `/a\`, `/\x`, `/\x4`, `/\x4g`, `/\x+4`, `/%5Cx41`)
  expect without_log_escapes(logged) == logged.bytes
}

test "punctuation has its two spellings" {
  name = ` !"#$%&'()*+,-.09:;<=>?@AZ[\]^_az{|}~`
  expect spell([name]) == "%20!%22%23%24%25&'()%2A+,-.09:%3B%3C=%3E%3F@AZ%5B%5C%5D%5E_az%7B%7C%7D~/"
  expect spell([name], :escaped)
    == "%20%21%22%23%24%25%26%27%28%29%2A%2B%2C-.09%3A%3B%3C%3D%3E%3F%40AZ%5B%5C%5D%5E_az%7B%7C%7D~/"
}

test "any file's name reads back" (raw: List<u8>) {
  name = system.decode_file_name(raw.filter(byte => byte != '/'))
  if name == "" or name == "." or name == ".." { return }
  expect parse("/{spell([name])}") == Address { names: [name], ends_in_slash: true }
}
