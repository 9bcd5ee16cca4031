// One worker's part of the directory, which says who holds each endpoint. An endpoint is listed on
// just one worker, its home, so just one worker appoints its master.
import ./graph { Endpoint }
import ./plan { WorkerId }
import ./shard { Holding }

// An endpoint across all the workers. The holders include the master, and the others are mirrors.
pub data Roster { master: WorkerId, holders: List<WorkerId>, links: Int, fit: Int }

data Holder { worker: WorkerId, holding: Holding }

pub type Directory { holders: Map<Endpoint, List<Holder>> = Map(), changed: Set<Endpoint> = Set() }

pub fn Directory.new() -> Directory { Directory {} }

pub fn Directory.record(edit self, endpoint: Endpoint, worker: WorkerId, holding: Holding) {
  edit holders = @holders.get_or_insert(endpoint, [])
  holders.retain(holder => holder.worker != worker)
  if holding.links > 0 { holders.push(Holder { worker, holding }) }
  @changed.add(endpoint)
}

// Returns none if nobody holds the endpoint.
pub fn Directory.roster(self, endpoint: Endpoint) -> Roster? { appoint(try @holders.get(endpoint)) }

// Returns the rosters that have changed since the last call.
pub fn Directory.take_changes(edit self) -> List<(Endpoint, Roster)> {
  changes = @changed.filter_map(endpoint => (endpoint, try @roster(endpoint)))
  @changed.clear()
  changes
}

// The master is the holder with the most links. A tie goes to the lowest number.
fn appoint(holders: [Holder]) -> Roster? {
  claim (result is none) == holders.is_empty()
  claim if result is some(roster) {
    roster.holders.has(roster.master) and any chosen in holders {
      chosen.worker == roster.master
        and every other in holders { other.holding.links <= chosen.holding.links }
    }
  }

  master = try holders.max_by(holder => (holder.holding.links, -holder.worker))
  Roster {
    master: master.worker,
    holders: holders.map(holder => holder.worker),
    links: holders.sum(holder => holder.holding.links),
    fit: holders.sum(holder => holder.holding.fit),
  }
}
