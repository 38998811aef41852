// Mirrors for the other tests to use.
import ./mirror { Edge, Mirror, top }

pub fn names_in(path: Str) -> List<Text> {
  path.split('/').filter(name => not name.is_empty()).map(name => "{name}")
}

fn make_folders(edit mirror: Mirror, names: [Text]) -> Size {
  var folder: Size = top
  for name in names {
    folder = match mirror.edge_named(folder, name) {
      some(edge) => mirror.edges[edge].to
      none => mirror.add_folder(folder, name)
    }
  }

  folder
}

// Each line is a folder, such as "a/b", or a link with its target from the top, such as
// "a/b/back -> /a". Every folder that's mentioned is made.
pub fn mirror_of(lines: [Str]) -> Mirror {
  var mirror = Mirror.new()
  for line in lines {
    (path, target) = line.cut_text(" -> ")
    var names = names_in(path)
    if target is some(target_path) {
      name = names.pop() else panic("a link has a name")
      from = make_folders(edit mirror, names)
      to = make_folders(edit mirror, names_in(target_path))
      mirror.add_link(Edge { from, name, to, kind: :link })
    } else {
      _ = make_folders(edit mirror, names)
    }
  }

  mirror
}
