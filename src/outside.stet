// Reads the folders outside the mirror that its links lead to, for --follow.
import ./folder_link { FolderLink }
import ./walk { Snags, walk_outside }

// Follows each link that leads out, and adds the links that it finds there to `links`, to be
// followed in turn. Returns the real paths of the folders. They can't be numbered as they're met,
// since a later link may lead to an earlier one's parent.
pub fn read_outside(edit links: List<FolderLink>, real_root: Str, edit snags: Snags) -> List<Text> {
  var folders = Set<Text>(), followed = 0
  while followed < links.size {
    if links[followed].lead(real_root) is :out {
      links.append(read_tree(links[followed].target, edit folders, edit snags))
    }

    followed += 1
  }

  folders.keys()
}

// Reads a folder and all that's below it, apart from the `folders` that have been read already.
fn read_tree(real_path: Str, edit folders: Set<Text>, edit snags: Snags) -> List<FolderLink> {
  var links = List<FolderLink>()
  if not folders.add(real_path) { return links }

  walk_outside(real_path, edit snags, entry => {
    path = "{real_path}/{entry.path}"
    target = entry.target else return folders.add(path)
    links.push(FolderLink { place: :outside(path), target })
    false
  })

  links
}
