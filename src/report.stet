// The survey's findings, written for the mirror's maintainer.
import printf
import ./address
import ./scan { Scan }

pub fn report(scan: Scan) -> Text {
  folders = scan.mirror.folder_count().with_noun("folder", "folders")
  links = scan.mirror.link_count().with_noun("folder link", "folder links")
  var out = "Surveyed {folders} and {links}.\n"
  if not scan.gaps.is_empty() {
    places = scan.gaps.size.with_noun("place", "places")
    out.add("INCOMPLETE: {places} couldn't be read, so there may be loops that aren't shown.\n")
  }

  out + outside_section(scan)
}

fn outside_section(scan: Scan) -> Text {
  if scan.outside_links.is_empty() { return "" }

  var out = "\nNot surveyed, because they lead out of the mirror:\n"
  for link in scan.outside_links {
    out.add("  /{address.spell(link.path)} -> {printf.replace_control_chars(link.target)}\n")
  }

  out
}
