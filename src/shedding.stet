// Decides which links to move so that there are fewer mirrors.
//
// In each pass the workers are split into givers and takers. A taker gives nothing up, so a replica
// that a giver is counting on can't vanish meanwhile. That's why moves that were planned at the
// same time can't undo each other, and save at least as many mirrors as each giver expected.
import ./balance { Move, Offer }
import ./directory { Roster }
import ./graph { Endpoint, Link }
import ./plan { Plan, WorkerId }

// The givers of one pass are the takers of the other.
pub type Pass = first | second

// The sides follow one bit of a worker's position, and a different bit each round. So any two
// workers are on opposite sides within a few rounds.
fn givers(plan: Plan, pass: Pass) -> List<WorkerId> {
  var bits = 1
  while (plan.members.size - 1) >> bits > 0 { bits += 1 }
  bit = plan.round % bits
  var chosen = List<WorkerId>()
  for at, member in plan.members {
    if (at >> bit) % 2 == Int(pass) { chosen.push(member) }
  }

  chosen
}

// Splits a taker's room among the givers, as pairs of a giver and its part. A giver offers nothing.
pub fn split_room(plan: Plan, pass: Pass, worker: WorkerId, load: Int) -> List<(WorkerId, Int)> {
  giving = givers(plan, pass)
  var parts = List<(WorkerId, Int)>()
  if giving.has(worker) { return parts }

  var room = plan.limit - load
  for turn in 0..giving.size {
    part = room.ceil_div(giving.size - turn)
    if part > 0 {
      parts.push((giving[(plan.round + turn) % giving.size], part))
    }

    room -= part
  }

  parts
}

// A giver's picture of things, as they'll be after the moves that it has chosen so far.
type Outlook {
  rosters: read Map<Endpoint, Roster>,
  room: Map<WorkerId, Int>,
  links_here: Map<Endpoint, Int> = Map(),
  sent_links: Set<Link> = Set(),
  sent_ends: Set<(Endpoint, WorkerId)> = Set(),
}

// Gives up one replica at a time, by sending all its links to a taker that holds the endpoint too.
// It does so only if that removes more replicas here than it adds there.
pub fn moves(links: [Link], rosters: Map<Endpoint, Roster>, offers: [Offer]) -> List<Move> {
  var chosen = List<Move>()
  if offers.is_empty() { return chosen }

  var outlook = Outlook { rosters, room: Map.of(offers, offer => (offer.worker, offer.room)) }
  var mirrored = Map<Endpoint, List<Link>>()
  for link in links {
    for end in link.ends() {
      outlook.links_here.increment(end)
      if rosters[end].holders.size > 1 { mirrored.get_or_insert(end, []).push(link) }
    }
  }

  // The replicas with the fewest links are the cheapest to give up.
  for (endpoint, its_links) in mirrored.into_list().sorted_by(((_, group)) => group.size) {
    bundle = its_links.filter(link => not outlook.sent_links.has(link))
    to = outlook.best_taker(endpoint, bundle) else continue
    for link in bundle {
      outlook.send(link, to)
      chosen.push(Move { link, to })
    }
  }

  chosen
}

fn Outlook.best_taker(self, endpoint: Endpoint, bundle: [Link]) -> WorkerId? {
  if bundle.is_empty() { return none }
  able = @rosters[endpoint].holders.filter(
    worker => @room.get(worker) is some(room) and room >= bundle.size
  )
  best = try able.max_by(worker => (@saving(endpoint, bundle, worker), @room[worker]))
  if @saving(endpoint, bundle, best) > 0 { best } else { none }
}

// How many fewer replicas there would be if the bundle went to a worker that holds its endpoint.
fn Outlook.saving(self, endpoint: Endpoint, bundle: [Link], to: WorkerId) -> Int {
  var saved = 1
  for link in bundle {
    [seeker, vacancy] = link.ends()
    other = if seeker == endpoint { vacancy } else { seeker }
    if @links_here[other] == 1 { saved += 1 }
    if not @rosters[other].holders.has(to) and not @sent_ends.has((other, to)) { saved -= 1 }
  }

  saved
}

fn Outlook.send(edit self, link: Link, to: WorkerId) {
  @room[to] -= 1
  @sent_links.add(link)
  for end in link.ends() {
    @links_here[end] -= 1
    @sent_ends.add((end, to))
  }
}
