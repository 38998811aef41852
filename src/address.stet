// The addresses by which visitors ask for the mirror's folders.
import system

// What a URL's path may hold unescaped, apart from `*` and `$`, which are wildcards in robots.txt.
const plain_bytes = ascii_set_where(c => c.is_letter() or c.is_digit() or "-._~!&'()+,;=:@".has(c))

// Returns a path such as "a/b%20c/". It's printable ASCII, whatever bytes the names have.
pub fn spell(names: [Text]) -> Text {
  names.map(name => "{system.raw_name_bytes(name).percent_encode(plain_bytes)}/").join("")
}

expect spell([]) == ""
expect spell(["c++", "a b", "50%*$?#\n", "é"]) == "c++/a%20b/50%25%2A%24%3F%23%0A/%C3%A9/"
