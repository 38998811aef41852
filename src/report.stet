// The survey's findings, written for the mirror's maintainer.
import printf
import ./address
import ./regions { Region }
import ./survey { Survey }

pub fn report(survey: Survey) -> Text {
  var out = summary(survey)
  for at, region in survey.regions { out.add(region_section(survey, at + 1, region)) }
  out + outside_section(survey)
}

fn summary(survey: Survey) -> Text {
  folders = survey.scan.mirror.folder_count().with_noun("folder", "folders")
  links = survey.scan.mirror.link_count().with_noun("folder link", "folder links")
  var out = "Surveyed {folders} and {links}.\n"
  if not survey.scan.gaps.is_empty() {
    places = survey.scan.gaps.size.with_noun("place", "places")
    out.add("INCOMPLETE: {places} couldn't be read, so there may be loops that aren't shown.\n")
  }

  if not survey.regions.is_empty() {
    regions = survey.regions.size.with_noun("region", "regions")
    excluded = survey.is_excluded.count(is_excluded => is_excluded).with_noun("link", "links")
    out.add("Found {regions} where a crawler can go around forever.\n")
    out.add("Exclude {excluded} to end every loop that was found.\n")
  } else if survey.scan.gaps.is_empty() {
    out.add("They make no loop.\n")
  }

  out
}

fn region_section(survey: Survey, number: Int, region: Region) -> Text {
  mirror = survey.scan.mirror
  folders = region.folder_count.with_noun("folder", "folders")
  links = region.links.size.with_noun("link", "links")
  start = address.spell(mirror.path_to(mirror.edges[region.example[0]].from))
  lap = address.spell(region.example.flat_map(edge => mirror.edges[edge].names()))
  var out = "\nRegion {number}: {folders} and {links}\n"
  out.add("  Endless path: /{start}{lap}{lap}...\n")
  out.add("  It repeats:   {lap}\n")
  for link in region.links {
    if survey.is_excluded[link] { out.add(exclusion_section(survey, link)) }
  }

  out
}

fn exclusion_section(survey: Survey, link: Int) -> Text {
  mirror = survey.scan.mirror
  target = match mirror.edges[link].kind {
    :link_above(_) => "a folder above the mirror"
    :link | :subfolder => "/{address.spell(mirror.path_to(mirror.edges[link].to))}"
  }

  "  Exclude /{address.spell(mirror.path_of(link))} -> {target}\n"
}

fn outside_section(survey: Survey) -> Text {
  if survey.scan.outside_links.is_empty() { return "" }

  var out = "\nNot surveyed, because they lead out of the mirror:\n"
  for link in survey.scan.outside_links {
    out.add("  /{address.spell(link.path)} -> {printf.replace_control_chars(link.target)}\n")
  }

  out
}
