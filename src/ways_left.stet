// Tells whether a link is a folder's last way in, as links are excluded and restored.
import ./mirror { Mirror }

// How many edges still lead to each folder. With no loop, it's enough that each has one, since
// going back by those can only end at the top.
pub type WaysLeft {
  targets: List<Size>,  // for each edge
  counts: List<Int>,    // for each folder
}

pub fn WaysLeft.new(mirror: Mirror, is_excluded: [Bool]) -> WaysLeft {
  var counts = List.filled(mirror.folder_count(), 0)
  for at, edge in mirror.edges {
    if not is_excluded[at] { counts[edge.to] += 1 }
  }

  WaysLeft { targets: mirror.edges.map(edge => edge.to), counts }
}

pub fn WaysLeft.is_last(self, link: Int) -> Bool { @counts[@targets[link]] == 1 }

pub fn WaysLeft.exclude(edit self, link: Int) { @counts[@targets[link]] -= 1 }

pub fn WaysLeft.restore(edit self, link: Int) { @counts[@targets[link]] += 1 }
