// One worker's part of the directory, which says who holds each endpoint. An endpoint is listed on
// just one worker, its home, so just one worker appoints its master.
import ./graph { Endpoint }
import ./pins { Pin, Pinned }
import ./plan { WorkerId }
import ./shard { Holding }

// An endpoint across all the workers. The holders include the master, and the others are mirrors.
pub data Roster { master: WorkerId, holders: List<WorkerId>, links: Int, fit: Int }

pub type Rosters = Map<Endpoint, Roster>

data Holder { worker: WorkerId, holding: Holding }

pub type Directory {
  holders: Map<Endpoint, List<Holder>> = Map(),
  pub readonly pins: Pinned = Map(),  // These needn't have any holders.
  changed: Set<Endpoint> = Set(),
}
  // A holder is listed once, and only while it has a link.
  claim every _, holders in @holders {
    holders.all_distinct(holder => holder.worker)
      and every holder in holders { holder.holding.links > 0 }
  }

spec fn Directory.listed(self, endpoint: Endpoint) -> [Holder] { @holders.get(endpoint) else [] }

pub fn Directory.new() -> Directory { Directory {} }

pub fn Directory.record(edit self, endpoint: Endpoint, worker: WorkerId, holding: Holding) {
  // The news replaces what was on record for that worker and endpoint, and nothing else.
  claim @listed(endpoint)
    == (old self).listed(endpoint).filter(holder => holder.worker != worker)
      + if holding.links > 0 { [Holder { worker, holding }] } else { [] }
  claim every other: Endpoint {
    other == endpoint or @listed(other) == (old self).listed(other)
  }

  claim every other: Endpoint {
    @changed.has(other) == (other == endpoint or (old @changed).has(other))
  }

  claim identical(@pins, old @pins)

  edit holders = @holders.get_or_insert(endpoint, [])
  holders.retain(holder => holder.worker != worker)
  if holding.links > 0 { holders.push(Holder { worker, holding }) }
  if holders.is_empty() { @holders.swap_remove(endpoint) }
  @changed.add(endpoint)
}

pub fn Directory.set_pin(edit self, pin: Pin) {
  // Only that endpoint's pin changes, and its master will be appointed again.
  claim every end: Endpoint {
    @pins.get(end) == if end == pin.endpoint { pin.worker } else { (old @pins).get(end) }
  }

  claim every end: Endpoint {
    @changed.has(end) == (end == pin.endpoint or (old @changed).has(end))
  }

  claim identical(@holders, old @holders)

  pins.apply(edit @pins, pin)
  @changed.add(pin.endpoint)
}

// Returns none if nobody holds the endpoint.
pub fn Directory.roster(self, endpoint: Endpoint) -> Roster? {
  claim (result is none) == @listed(endpoint).is_empty()
  claim if result is some(roster) { is_roster_of(roster, @listed(endpoint), @pins.get(endpoint)) }

  // Whatever is pinned, the master has one of the endpoint's links, and nobody is sent its score
  // twice.
  claim if result is some(roster) {
    roster.holders.all_distinct(worker => worker) and any holder in @listed(endpoint) {
      holder.worker == roster.master and holder.holding.links > 0
    }
  }

  appoint(try @holders.get(endpoint), @pins.get(endpoint))
}

// Returns the rosters that have changed since the last call.
pub fn Directory.take_changes(edit self) -> List<(Endpoint, Roster)> {
  claim every change in result {
    (old @changed).has(change.0) and is_roster_of(change.1, @listed(change.0), @pins.get(change.0))
  }

  claim every endpoint in old @changed {
    @listed(endpoint).is_empty() or any change in result { change.0 == endpoint }
  }

  claim @changed.is_empty() and identical(@holders, old @holders) and identical(@pins, old @pins)

  changes = @changed.filter_map(endpoint => (endpoint, try @roster(endpoint)))
  @changed.clear()
  changes
}

pub fn Directory.shrink_to_fit(edit self) {
  claim self == old self

  @holders.shrink_to_fit()
  @pins.shrink_to_fit()
  @changed.shrink_to_fit()
}

// The holders and totals are those on record, and the master is the pinned worker if that's a
// holder. Otherwise it's the holder with the most links, and a tie goes to the lowest number.
spec fn is_roster_of(roster: Roster, holders: [Holder], pinned: WorkerId?) -> Bool {
  roster.holders == holders.map(holder => holder.worker)
    and roster.links == holders.sum(holder => holder.holding.links)
    and roster.fit == holders.sum(holder => holder.holding.fit)
    and roster.holders.has(roster.master)
    and if pinned is some(worker) and roster.holders.has(worker) {
      roster.master == worker
    } else {
      any chosen in holders {
        chosen.worker == roster.master and every other in holders {
          other.holding.links < chosen.holding.links
            or (other.holding.links == chosen.holding.links and other.worker >= chosen.worker)
        }
      }
    }
}

fn appoint(holders: [Holder], pinned: WorkerId?) -> Roster? {
  claim (result is none) == holders.is_empty()
  claim if result is some(roster) { is_roster_of(roster, holders, pinned) }

  master =
    try holders.max_by(holder => (holder.worker == pinned, holder.holding.links, -holder.worker))
  Roster {
    master: master.worker,
    holders: holders.map(holder => holder.worker),
    links: holders.sum(holder => holder.holding.links),
    fit: holders.sum(holder => holder.holding.fit),
  }
}
