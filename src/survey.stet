// All that a survey finds out about a mirror.
import ./choose { choose }
import ./promises
import ./regions { Region, find_regions }
import ./scan { Scan }

pub type Survey {
  pub readonly scan: Scan,
  pub readonly regions: List<Region>,
  pub readonly is_excluded: List<Bool>,  // for each edge
}
  // So no output can be made from exclusions that break a promise.
  claim promises.keeps_promises(@scan.mirror, @is_excluded)

pub fn Survey.new(take scan: Scan) -> Survey {
  regions = find_regions(scan.mirror)
  is_excluded = choose(scan.mirror, regions, List.filled(scan.mirror.edges.size, 0))
  Survey { scan, regions, is_excluded }
}
