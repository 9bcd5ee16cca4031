// The tests' own picture of where links are, and what follows from that.
import ./directory { Roster, Rosters }
import ./graph { Link }
import ./plan { WorkerId }

// Which worker each link is on.
pub type Layout = Map<Link, WorkerId>

pub fn links_on(layout: Layout, worker: WorkerId) -> List<Link> {
  layout.filter((_, owner) => owner == worker).keys()
}

// Only the holders are filled in.
pub fn rosters_of(layout: Layout) -> Rosters {
  var rosters: Rosters = Map()
  for link, worker in layout {
    for end in link.ends() {
      empty = Roster { master: worker, holders: [], links: 0, fit: 0 }
      rosters.get_or_insert(end, empty).holders.push_unique(worker)
    }
  }

  rosters
}

pub fn mirrors(layout: Layout) -> Int {
  rosters_of(layout).values().sum(roster => roster.holders.size - 1)
}
