// The survey's findings, written for the mirror's maintainer.
import printf
import ./address
import ./mirror { Mirror, top }
import ./regions { Region }
import ./survey { Survey }
import ./traffic { Usage }

part proofs/report

pub data Style {
  has_counts: Bool,
  max_addresses: Size,  // for each exclusion
}

pub fn report(survey: Survey, style: Style) -> Text {
  // No region's endless path is left out, and no exclusion.
  claim every at, region in survey.regions {
    result.contains(region_heading(survey, at + 1, region))
  }

  claim every link in 0..survey.is_excluded.size {
    if survey.is_excluded[link] { result.contains(exclusion_line(survey, link)) }
  }

  parts = report_parts(survey, style)
  proof joined_has_each_part(parts)
  parts.join("")
}

fn report_parts(survey: Survey, style: Style) -> List<Text> {
  claim every at, region in survey.regions { result.has(region_heading(survey, at + 1, region)) }
  claim every link in 0..survey.is_excluded.size {
    if survey.is_excluded[link] { result.has(exclusion_line(survey, link)) }
  }

  usage_by_link = survey.traffic.usage(survey.is_excluded)
  var parts: List<Text> = [summary(survey)]
  if style.has_counts { parts.push(traffic_summary(survey)) }
  for at, region in survey.regions {
    // Each region so far has its heading, and a line for each of its exclusions.
    invariant every done in 0..at {
      parts.has(region_heading(survey, done + 1, survey.regions[done]))
    }

    invariant every done in 0..at {
      every link in survey.regions[done].links {
        if survey.is_excluded.get(link) == true { parts.has(exclusion_line(survey, link)) }
      }
    }

    parts.push(region_heading(survey, at + 1, region))
    parts.append(exclusion_parts(survey, region, usage_by_link, style))
  }

  parts.push(outside_section(survey))
  parts.push(followed_section(survey))
  parts
}

fn exclusion_parts(
  survey: Survey,
  region: Region,
  usage_by_link: Map<Int, Usage>,
  style: Style,
) -> List<Text> {
  claim every link in region.links {
    if survey.is_excluded.get(link) == true { result.has(exclusion_line(survey, link)) }
  }

  var parts = List<Text>()
  for link in region.links {
    if not survey.is_excluded[link] { continue }
    parts.push(exclusion_line(survey, link))
    if style.has_counts {
      parts.push(usage_lines(usage_by_link.get(link) else Usage {}, style.max_addresses))
    }
  }

  parts
}

fn summary(survey: Survey) -> Text {
  folders = survey.scan.mirror.folder_count().with_noun("folder", "folders")
  links = survey.scan.mirror.link_count().with_noun("folder link", "folder links")
  var out = "Surveyed {folders} and {links}.\n"
  if not survey.scan.gaps.is_empty() {
    places = survey.scan.gaps.size.with_noun("place", "places")
    out.add("INCOMPLETE: {places} couldn't be read, so there may be loops that aren't shown.\n")
  }

  if not survey.scan.outside_links.is_empty() {
    lead = survey.scan.outside_links.size.with_noun("link leads", "links lead")
    out.add("INCOMPLETE: {lead} out of the mirror, so there may be loops that aren't shown.\n")
  }

  if not survey.regions.is_empty() {
    regions = survey.regions.size.with_noun("region", "regions")
    excluded = survey.is_excluded.count(is_excluded => is_excluded).with_noun("link", "links")
    out.add("Found {regions} where a crawler can go around forever.\n")
    out.add("Exclude {excluded} to end every loop that was found.\n")
  } else if survey.scan.is_complete() {
    out.add("They make no loop.\n")
  }

  out
}

fn traffic_summary(survey: Survey) -> Text {
  affected = survey.traffic.affected(survey.is_excluded).with_commas()
  var out = "Requests affected: {affected} of {survey.traffic.total.with_commas()}.\n"
  if survey.traffic.elsewhere > 0 {
    elsewhere = survey.traffic.elsewhere.with_commas()
    out.add("Requests that aren't for an address under {survey.address_of([])}: {elsewhere}.\n")
  }

  out
}

fn region_heading(survey: Survey, number: Int, region: Region) -> Text {
  mirror = survey.scan.mirror
  folders = region.folder_count.with_noun("folder", "folders")
  links = region.links.size.with_noun("link", "links")
  start = survey.folder_address(mirror.edges[region.example[0]].from)
  lap = address.spell(region.example.flat_map(edge => mirror.edges[edge].names()))
  var out = "\nRegion {number}: {folders} and {links}\n"
  out.add("  Endless path: {start}{lap}{lap}...\n")
  out.add("  It repeats:   {lap}\n")
  out
}

fn exclusion_line(survey: Survey, link: Int) -> Text {
  edge = survey.scan.mirror.edges[link]
  target = match edge.kind {
    :link_above(_) if edge.to == top => "a folder above the mirror"
    :link_above(_) => "a folder above it"
    :link | :subfolder => survey.folder_address(edge.to)
  }

  place = "{survey.folder_address(edge.from)}{address.spell([edge.name])}"
  "  Exclude {place} -> {target}\n{stored_line(survey.scan.mirror, link)}"
}

// An address doesn't say where to find a link that's stored outside the mirror.
fn stored_line(mirror: Mirror, link: Int) -> Text {
  tree = mirror.outside_tops.get(mirror.top_of(mirror.edges[link].from)) else return ""
  path = "{tree}/{mirror.path_of(link).join("/")}"
  "    Stored at {printf.replace_control_chars(path)}\n"
}

fn usage_lines(usage: Usage, max_addresses: Size) -> Text {
  if usage.count == 0 { return "    It affects no requests.\n" }

  requests = usage.count.with_noun("request", "requests")
  addresses = usage.addresses.size.with_noun("address", "addresses")
  var out = "    It affects {requests} for {addresses}.\n"
  width = usage.addresses[0].count.with_commas().size
  for row in usage.addresses.first_items(max_addresses) {
    out.add("      {row.count.with_commas().pad_start(width)}  {row.address}\n")
  }

  out
}

fn outside_section(survey: Survey) -> Text {
  if survey.scan.outside_links.is_empty() { return "" }

  var out = "\nNot surveyed, because they lead out of the mirror:\n"
  for link in survey.scan.outside_links {
    out.add("  {survey.address_of(link.path)} -> {printf.replace_control_chars(link.target)}\n")
  }

  out
}

// The scan adds the trees in byte order of their real paths.
fn followed_section(survey: Survey) -> Text {
  if survey.scan.mirror.outside_tops.is_empty() { return "" }

  var out = "\nFollowed out of the mirror:\n"
  for folder, real_path in survey.scan.mirror.outside_tops {
    out.add("  {survey.folder_address(folder)} -> {printf.replace_control_chars(real_path)}\n")
  }

  out
}
