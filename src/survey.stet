// All that a survey finds out about a mirror.
import ./address
import ./choose { choose }
import ./promises
import ./regions { Region, find_regions }
import ./scan { Scan }
import ./traffic { Traffic }

pub type Survey {
  pub readonly scan: Scan,
  pub readonly traffic: Traffic,
  pub readonly regions: List<Region>,
  pub readonly is_excluded: List<Bool>,  // for each edge
}
  // So no output can be made from exclusions that break a promise.
  claim promises.keeps_promises(@scan.mirror, @is_excluded)

pub fn Survey.new(take scan: Scan, take traffic: Traffic) -> Survey {
  regions = find_regions(scan.mirror)
  is_excluded = choose(scan.mirror, regions, traffic.counts(scan.mirror))
  Survey { scan, traffic, regions, is_excluded }
}

// The address of the folder at these names below the top of the mirror.
pub fn Survey.address_of(self, names: [Text]) -> Text {
  "/{address.spell(@traffic.base)}{address.spell(names)}"
}
