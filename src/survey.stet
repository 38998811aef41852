// All that a survey finds out about a mirror.
import ./address
import ./choose { choose }
import ./keep { KeptAddress, first_clash, is_on_a_kept_address, kept_links }
import ./mirror { has_distinct_names }
import ./promises { has_a_choice, has_loop, keeps_promises, none_excluded }
import ./regions { Region, covers_every_loop, exclusions_are_in_regions, find_regions }
import ./scan { Scan }
import ./shown_ways { shown_ways }
import ./stranded { TooMuchKept }
import ./traffic { Traffic }

pub type Survey {
  pub readonly scan: Scan,
  pub readonly traffic: Traffic,
  pub readonly kept: List<KeptAddress>,
  pub readonly regions: List<Region>,
  pub readonly is_excluded: List<Bool>,  // for each edge
  last_edges: List<Size?>,               // of the way by which each folder is shown
}
  // So no output can be made from exclusions that break a promise.
  claim keeps_promises(@scan.mirror, @is_excluded)

  // Nor from any that a kept address passes through.
  claim if has_distinct_names(@scan.mirror.edges) {
    every link in 0..@is_excluded.size {
      not (@is_excluded[link] and is_on_a_kept_address(@kept, @scan, link))
    }
  }

  // Nor from regions that leave out a loop or an exclusion.
  claim covers_every_loop(@regions, @scan.mirror.edges)
  claim (@regions.size > 0) == has_loop(@scan.mirror.edges, none_excluded(@scan.mirror.edges))
  claim every link in 0..@is_excluded.size {
    if @is_excluded[link] {
      any region in @regions { region.links.has(link) }
    }
  }

pub fn Survey.new(take scan: Scan, take traffic: Traffic, take kept: List<KeptAddress>) -> Survey {
  claim fails == not has_a_choice(scan.mirror, kept_links(scan, kept))

  // The choice knows which links are kept, and nothing else of the addresses, such as their order.
  claim if succeeds {
    result.is_excluded
      == choose(scan.mirror, result.regions, traffic.counts(scan.mirror), kept_links(scan, kept))
  }

  regions = find_regions(scan.mirror)
  is_kept = kept_links(scan, kept)
  is_excluded = choose(
    scan.mirror,
    regions,
    traffic.counts(scan.mirror),
    is_kept,
  ) catch TooMuchKept {} {
    fail first_clash(scan, kept)
  }

  // An exclusion is on a loop, and so it's in a region.
  proof exclusions_are_in_regions(scan.mirror, regions, is_excluded)
  last_edges = shown_ways(scan.mirror, is_excluded)
  Survey { scan, traffic, kept, regions, is_excluded, last_edges }
}

// The address of the folder at these names below the top of the mirror.
pub fn Survey.address_of(self, names: [Text]) -> Text {
  "/{address.spell(@traffic.base)}{address.spell(names)}"
}

// An address of a folder that crosses no excluded link.
pub fn Survey.folder_address(self, folder: Int) -> Text {
  @address_of(@scan.mirror.path_by(@last_edges, folder))
}

// Whether links were excluded though none had a request, which is what a wrong base looks like.
pub fn Survey.counts_missed_every_link(self) -> Bool {
  @traffic.total > 0
    and @is_excluded.has(true)
    and @traffic.counts(@scan.mirror).all(count => count == 0)
}
