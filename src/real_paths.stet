// Real paths, as Linux gives them: absolute, and with no link, `.`, `..` or spare slash.

pub fn names_in(path: Str) -> List<Text> {
  path.split('/').filter(name => not name.is_empty()).map(name => "{name}")
}

// Returns the way down from `folder` to `path`, such as "a/b". It's empty if they're the same, and
// none if `path` is elsewhere.
pub fn way_down(folder: Str, path: Str) -> Str? {
  rest = try path.strip_prefix(folder)
  if rest.is_empty() or folder == "/" { rest } else { rest.strip_prefix("/") }
}

test way_down {
  "/m", "/m/a/b" => "a/b"
  "/m", "/m"     => ""
  "/", "/m/a"    => "m/a"
  "/", "/"       => ""
  "/m", "/m2"    => none
  "/m/a", "/m"   => none
}

// A path with one name has an empty parent.
pub fn parent_and_name(path: Str) -> (Str, Str) {
  (parent, some(name)) = path.cut_last('/') else return ("", path)
  (parent, name)
}
