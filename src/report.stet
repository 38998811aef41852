// The survey's findings, written for the mirror's maintainer.
import printf
import ./address
import ./mirror { Mirror }
import ./regions { Region }
import ./scan { Scan }

pub fn report(scan: Scan, regions: [Region]) -> Text {
  folders = scan.mirror.folder_count().with_noun("folder", "folders")
  links = scan.mirror.link_count().with_noun("folder link", "folder links")
  var out = "Surveyed {folders} and {links}.\n"
  if not scan.gaps.is_empty() {
    places = scan.gaps.size.with_noun("place", "places")
    out.add("INCOMPLETE: {places} couldn't be read, so there may be loops that aren't shown.\n")
  }

  if not regions.is_empty() {
    count = regions.size.with_noun("region", "regions")
    out.add("Found {count} where a crawler can go around forever.\n")
  } else if scan.gaps.is_empty() {
    out.add("They make no loop.\n")
  }

  for at, region in regions { out.add(region_section(scan.mirror, at + 1, region)) }
  out + outside_section(scan)
}

fn region_section(mirror: Mirror, number: Int, region: Region) -> Text {
  folders = region.folder_count.with_noun("folder", "folders")
  links = region.links.size.with_noun("link", "links")
  start = address.spell(mirror.path_to(mirror.edges[region.example[0]].from))
  lap = address.spell(region.example.flat_map(edge => mirror.edges[edge].names()))
  var out = "\nRegion {number}: {folders} and {links}\n"
  out.add("  Endless path: /{start}{lap}{lap}...\n")
  out.add("  It repeats:   {lap}\n")
  out
}

fn outside_section(scan: Scan) -> Text {
  if scan.outside_links.is_empty() { return "" }

  var out = "\nNot surveyed, because they lead out of the mirror:\n"
  for link in scan.outside_links {
    out.add("  /{address.spell(link.path)} -> {printf.replace_control_chars(link.target)}\n")
  }

  out
}
