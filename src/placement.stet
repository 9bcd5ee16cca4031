// Chooses a worker for each arriving link.
import ./directory { Roster }
import ./graph { Endpoint, Link }
import ./moving { Load, room_on }
import ./plan { WorkerId }

// An endpoint is popular once it has more than this many links for each worker.
const popular_links_per_worker = 2

// Where an endpoint is held, and how many links it has in all.
data Spread { holders: Set<WorkerId> = Set(), links: Int = 0 }

// What the worker that places a wave of links knows. Only one worker places at a time, and it
// records its own choices, so this is never out of date.
pub type Placer { limit: Int, loads: List<Load>, spreads: Map<Endpoint, Spread> }

pub fn Placer.new(limit: Int, take loads: List<Load>, rosters: [(Endpoint, Roster)]) -> Placer {
  // It knows just what it was told, given one roster for each endpoint.
  claim result.limit == limit and result.loads == old loads
  claim every end, _ in result.spreads {
    any told in rosters { told.0 == end }
  }

  claim if rosters.all_distinct(told => told.0) {
    every told in rosters {
      result.links_of(told.0) == told.1.links
        and every worker: WorkerId { result.holds(worker, told.0) == told.1.holders.has(worker) }
    }
  }

  var spreads = Map<Endpoint, Spread>()
  for (endpoint, roster) in rosters {
    spreads[endpoint] = Spread { holders: Set.of(roster.holders), links: roster.links }
  }

  Placer { limit, loads, spreads }
}

pub spec fn Placer.room(self, worker: WorkerId) -> Int { room_on(@loads, @limit, worker) }

spec fn Placer.holds(self, worker: WorkerId, endpoint: Endpoint) -> Bool {
  @spreads.get(endpoint) is some(spread) and spread.holders.has(worker)
}

spec fn Placer.links_of(self, endpoint: Endpoint) -> Int { @spreads.get(endpoint)?.links else 0 }

spec fn Placer.holds_both(self, worker: WorkerId, link: Link) -> Bool {
  @holds(worker, :seeker(link.seeker)) and @holds(worker, :vacancy(link.vacancy))
}

pub fn Placer.place(edit self, link: Link) -> WorkerId {
  // The chosen worker had room, and holds both endpoints if any worker with room did.
  claim any load in old @loads { load.worker == result and load.links < @limit }
  claim every load in old @loads {
    if load.links < @limit and (old self).holds_both(load.worker, link) {
      (old self).holds_both(result, link)
    }
  }

  // The next link sees this one.
  claim @holds_both(result, link)

  // It's counted in the chosen worker's load, and no other load changes.
  claim @limit == old @limit
  claim any at, load in old @loads {
    load.worker == result
      and load.links < @limit
      and @loads == (old @loads).with_item_at(at, Load { ..load, links: load.links + 1 })
  }

  claim every worker: WorkerId {
    @room(worker) == (old self).room(worker) - Int(worker == result)
  }

  // It's counted at its two endpoints, and nothing else is learned or forgotten.
  claim every end: Endpoint {
    @links_of(end) == (old self).links_of(end) + Int(link.touches(end))
  }

  claim every end: Endpoint {
    every worker: WorkerId {
      @holds(worker, end)
        == ((old self).holds(worker, end) or (worker == result and link.touches(end)))
    }
  }

  [seeker, vacancy] = link.ends()
  unheld = Spread {}
  at = choose(@loads, @limit, @spreads.get(seeker) else unheld, @spreads.get(vacancy) else unheld)
    else panic("the limit leaves room for every link")
  worker = @loads[at].worker
  @loads[at].links += 1
  @record(seeker, worker)
  @record(vacancy, worker)
  worker
}

fn Placer.record(edit self, endpoint: Endpoint, worker: WorkerId) {
  edit spread = @spreads.get_or_insert(endpoint, Spread {})
  spread.holders.add(worker)
  spread.links += 1
}

// Returns a position in `loads`, or none if no worker has room.
fn choose(loads: [Load], limit: Int, seeker: Spread, vacancy: Spread) -> Int? {
  // The link is only refused if nobody has room, and never goes to a worker that has none.
  claim (result is none) == every load in loads { load.links >= limit }
  claim if result is some(at) { 0 <= at < loads.size and loads[at].links < limit }

  // If a worker with room holds both endpoints, then so does the chosen one.
  claim every load in loads {
    if load.links < limit and seeker.holders.has(load.worker) and vacancy.holders.has(load.worker) {
      result is some(at)
        and seeker.holders.has(loads[at].worker)
        and vacancy.holders.has(loads[at].worker)
    }
  }

  popular = popular_links_per_worker * loads.size
  at = try loads.find_min_by(load => {
    (load.links >= limit, rank(load.worker, seeker, vacancy, popular), load.links, load.worker)
  })

  if loads[at].links < limit { at } else { none }
}

// A lower rank is better. When an endpoint has to be mirrored, it should be the more popular one,
// since later links will reuse that mirror. A popular endpoint attracts nothing by itself, or its
// links would fill one worker after another.
fn rank(worker: WorkerId, seeker: Spread, vacancy: Spread, popular: Int) -> Int {
  match (seeker.holders.has(worker), vacancy.holders.has(worker)) {
    (true, true) => 0
    (true, false) if seeker.links <= popular => if seeker.links <= vacancy.links { 1 } else { 2 }
    (false, true) if vacancy.links <= popular => if vacancy.links < seeker.links { 1 } else { 2 }
    else => 3
  }
}
