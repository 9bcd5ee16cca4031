// Decides which links to move so that there are fewer mirrors.
//
// In each pass the workers are split into givers and takers. A taker gives nothing up, so a replica
// that a giver is counting on can't vanish meanwhile. That's why moves that were planned at the
// same time can't undo each other, and save at least as many mirrors as each giver expected.
part proofs/shedding

import ./directory { Rosters }
import ./graph { Endpoint, Link }
import ./moving { Move, Offer, are_moves_of, offered_by, sent_to }
import ./plan { Plan, WorkerId }

// The givers of one pass are the takers of the other.
pub type Pass = first | second

// The number of bits in a worker's position, which is how many rounds pass before the sides repeat.
fn cycle_length(plan: Plan) -> Int {
  var bits = 1
  while (plan.members.size - 1) >> bits > 0 { bits += 1 }
  bits
}

// The sides follow one bit of a worker's position, and a different bit each round. So any two
// workers are on opposite sides within a few rounds.
fn givers(plan: Plan, pass: Pass) -> List<WorkerId> {
  bit = plan.round % cycle_length(plan)
  var chosen = List<WorkerId>()
  for at, member in plan.members {
    if (at >> bit) % 2 == Int(pass) { chosen.push(member) }
  }

  chosen
}

// Splits a taker's room among the givers, as pairs of a giver and its part. A giver offers nothing.
pub fn split_room(plan: Plan, pass: Pass, worker: WorkerId, load: Int) -> List<(WorkerId, Int)> {
  // No worker both gives and takes in a pass.
  claim every part in result {
    givers(plan, pass).has(part.0) and not givers(plan, pass).has(worker)
  }

  // Even if every part is used, the taker stays within the limit.
  claim every part in result { part.1 > 0 }
  claim result.sum(part => part.1) <= max(plan.limit - load, 0)

  giving = givers(plan, pass)
  var parts = List<(WorkerId, Int)>()
  if giving.has(worker) { return parts }

  // The room may not go around, so another giver is first each time that these sides meet.
  first = plan.round / cycle_length(plan)
  var room = plan.limit - load
  for turn in 0..giving.size {
    invariant parts.sum(part => part.1) + max(room, 0) == max(plan.limit - load, 0)

    part = room.ceil_div(giving.size - turn)
    if part > 0 { parts.push((giving[(first + turn) % giving.size], part)) }

    room -= part
  }

  parts
}

spec fn is_holder(rosters: Rosters, end: Endpoint, worker: WorkerId) -> Bool {
  rosters.get(end) is some(roster) and roster.holders.has(worker)
}

spec fn is_moved(moves: [Move], link: Link) -> Bool {
  any move in moves { move.link == link }
}

// Whether some moves bring one of an endpoint's links to a worker.
spec fn brings(moves: [Move], end: Endpoint, worker: WorkerId) -> Bool {
  any move in moves { move.to == worker and move.link.touches(end) }
}

// How many of an endpoint's links a giver has left after some moves.
spec fn links_left(links: [Link], moves: [Move], end: Endpoint) -> Int {
  links.count(link => link.touches(end) and not is_moved(moves, link))
}

// How many more replicas some moves remove from the giver than they add to the takers.
spec fn gain(links: [Link], rosters: Rosters, moves: [Move]) -> Int {
  last = moves.last() else return 0
  earlier = moves[..moves.size - 1]
  gain(links, rosters, earlier)
    + gain_at(links, rosters, earlier, :seeker(last.link.seeker), last.to)
    + gain_at(links, rosters, earlier, :vacancy(last.link.vacancy), last.to)
}

// A move frees a replica if it takes the endpoint's last link, and adds one if it brings its first.
spec fn gain_at(
  links: [Link],
  rosters: Rosters,
  earlier: [Move],
  end: Endpoint,
  to: WorkerId,
) -> Int {
  Int(links_left(links, earlier, end) == 1)
    - Int(not is_holder(rosters, end, to) and not brings(earlier, end, to))
}

// A giver's picture of things, as they'll be after the moves that it has chosen so far.
type Shedder {
  links: [Link],
  rosters: read Rosters,
  room: Map<WorkerId, Int>,
  links_here: Map<Endpoint, Int>,
  chosen: List<Move> = [],
  sent_links: Set<Link> = Set(),
  sent_ends: Set<(Endpoint, WorkerId)> = Set(),
}
  claim @links.all_distinct(link => link) and are_moves_of(@chosen, @links)
  claim every end: Endpoint {
    (@links_here.get(end) else 0) == links_left(@links, @chosen, end)
  }
  claim every link: Link { @sent_links.has(link) == is_moved(@chosen, link) }
  claim every sent: (Endpoint, WorkerId) { @sent_ends.has(sent) == brings(@chosen, sent.0, sent.1) }

spec fn Shedder.gain(self) -> Int { gain(@links, @rosters, @chosen) }

// The room on a taker that has been used, and that's still free.
spec fn Shedder.allowance(self, worker: WorkerId) -> Int {
  sent_to(@chosen, worker) + max(@room.get(worker) else 0, 0)
}

// The links that a giver still has of an endpoint.
spec fn Shedder.bundle(self, endpoint: Endpoint) -> [Link] {
  @links.filter(link => link.touches(endpoint) and not is_moved(@chosen, link))
}

// Gives up one replica at a time, by sending all its links to a taker that holds the endpoint too.
// It does so only if that removes more replicas here than it adds there.
pub fn moves(links: [Link], rosters: Rosters, offers: [Offer]) -> List<Move> {
  proved require links.all_distinct(link => link)
  claim are_moves_of(result, links)
  claim result.is_empty() or gain(links, rosters, result) > 0
  claim every worker: WorkerId { sent_to(result, worker) <= offered_by(offers, worker) }

  if offers.is_empty() { return [] }
  room = Map.of(offers, offer => (offer.worker, offer.room))
  var shedder = Shedder { links, rosters, room, links_here: count_ends(links) }
  for (endpoint, its_links) in mirrored(links, rosters) {
    invariant shedder.links == links and identical(shedder.rosters, rosters)
    invariant shedder.gain() >= min(shedder.chosen.size, 1)
    invariant every worker: WorkerId { shedder.allowance(worker) <= offered_by(offers, worker) }

    bundle = its_links.filter(link => not shedder.sent_links.has(link))
    prove bundle == shedder.bundle(endpoint) by {
      filter_twice(
        links,
        link => link.touches(endpoint),
        link => not shedder.sent_links.has(link),
        link => link.touches(endpoint) and not is_moved(shedder.chosen, link),
      )
    }

    to = shedder.best_taker(endpoint, bundle) else continue
    shedder.send_bundle(endpoint, bundle, to)
  }

  take shedder.chosen
}

fn count_ends(links: [Link]) -> Map<Endpoint, Int> {
  claim every end: Endpoint {
    (result.get(end) else 0) == links.count(link => link.touches(end))
  }

  var counts = Map<Endpoint, Int>()
  for at, link in links {
    invariant every end: Endpoint {
      (counts.get(end) else 0) == links[..at].count(link => link.touches(end))
    }

    [seeker, vacancy] = link.ends()
    counts.increment(seeker)
    counts.increment(vacancy)
  }

  counts
}

// The endpoints that have other holders, each with its links here. Those with the fewest links come
// first, since they're the cheapest to give up.
fn mirrored(links: [Link], rosters: Rosters) -> List<(Endpoint, List<Link>)> {
  claim every group in result { group.1 == links.filter(link => link.touches(group.0)) }

  var groups = Map<Endpoint, List<Link>>()
  for at, link in links {
    invariant every end: Endpoint {
      if rosters.get(end) is some(roster) and roster.holders.size > 1 {
        (groups.get(end) else []) == links[..at].filter(link => link.touches(end))
      } else {
        not groups.has(end)
      }
    }

    [seeker, vacancy] = link.ends()
    if rosters[seeker].holders.size > 1 { groups.get_or_insert(seeker, []).push(link) }
    if rosters[vacancy].holders.size > 1 { groups.get_or_insert(vacancy, []).push(link) }
  }

  groups.into_list().sorted_by(((_, group)) => group.size)
}

fn Shedder.best_taker(self, endpoint: Endpoint, bundle: [Link]) -> WorkerId? {
  claim if result is some(to) {
    @can_take(endpoint, bundle, to) and @side_gains(endpoint, bundle, to) >= 0
  }

  if bundle.is_empty() { return none }
  able = @rosters[endpoint].holders.filter(
    worker => @room.get(worker) is some(room) and room >= bundle.size
  )
  best = try able.max_by(worker => (@saving(endpoint, bundle, worker), @room[worker]))
  if @saving(endpoint, bundle, best) > 0 { best } else { none }
}

// How many fewer replicas there would be if the bundle went to a worker that holds its endpoint.
fn Shedder.saving(self, endpoint: Endpoint, bundle: [Link], to: WorkerId) -> Int {
  claim result == 1 + @side_gains(endpoint, bundle, to)

  var saved = 1
  for at, link in bundle {
    invariant saved == 1 + @side_gains(endpoint, bundle[..at], to)

    [seeker, vacancy] = link.ends()
    other = if seeker == endpoint { vacancy } else { seeker }
    if @links_here[other] == 1 { saved += 1 }
    if not @rosters[other].holders.has(to) and not @sent_ends.has((other, to)) { saved -= 1 }
  }

  saved
}

// What a bundle's links would gain at their other ends, if each were the next to move.
spec fn Shedder.side_gains(self, endpoint: Endpoint, bundle: [Link], to: WorkerId) -> Int {
  bundle.sum(link => gain_at(@links, @rosters, @chosen, other_end(link, endpoint), to))
}

spec fn other_end(link: Link, end: Endpoint) -> Endpoint {
  if end == :seeker(link.seeker) { :vacancy(link.vacancy) } else { :seeker(link.seeker) }
}

spec fn Shedder.can_take(self, endpoint: Endpoint, bundle: [Link], to: WorkerId) -> Bool {
  is_holder(@rosters, endpoint, to) and @room.get(to) is some(room) and room >= bundle.size > 0
}

fn Shedder.send_bundle(edit self, endpoint: Endpoint, bundle: [Link], to: WorkerId) {
  proved require bundle == @bundle(endpoint) and @can_take(endpoint, bundle, to)
  claim @links == old @links and identical(@rosters, old @rosters)
  claim @gain() >= (old self).gain() + 1 + (old self).side_gains(endpoint, bundle, to)
  claim every worker: WorkerId { @allowance(worker) == (old self).allowance(worker) }

  spec start = self
  prove bundle.all_distinct(link => link)
  for at, link in bundle {
    invariant every other: Link {
      is_moved(@chosen, other) == (is_moved(start.chosen, other) or bundle[..at].has(other))
    }

    invariant links_left(@links, @chosen, endpoint) == bundle.size - at
    invariant every end: Endpoint {
      links_left(@links, @chosen, end) <= links_left(@links, start.chosen, end)
    }

    invariant @gain()
      >= start.gain() + Int(at == bundle.size) + start.side_gains(endpoint, bundle[..at], to)
    invariant @room.get(to) is some(room) and room >= bundle.size - at
    invariant every worker: WorkerId { @allowance(worker) == start.allowance(worker) }

    prove @links.has(link) and link.touches(endpoint) and not is_moved(@chosen, link)
    prove links_left(@links, @chosen, other_end(link, endpoint)) >= 1
    @send(link, to)
  }
}

fn Shedder.send(edit self, link: Link, to: WorkerId) {
  proved require @links.has(link) and not is_moved(@chosen, link)
  claim @links == old @links and identical(@rosters, old @rosters)
  claim @chosen == old @chosen + [Move { link, to }]
  claim every end: Endpoint {
    links_left(@links, @chosen, end)
      == links_left(@links, old @chosen, end) - Int(link.touches(end))
  }

  claim every worker: WorkerId {
    (@room.get(worker) else 0) == ((old @room).get(worker) else 0) - Int(worker == to)
  }

  claim @room.has(to)

  prove every end: Endpoint {
    links_left(@links, @chosen + [Move { link, to }], end)
      == links_left(@links, @chosen, end) - Int(link.touches(end))
  } by {
    one_link_leaves(@links, @chosen, Move { link, to }, end)
  }

  [seeker, vacancy] = link.ends()
  @chosen.push(Move { link, to })
  @room[to] -= 1
  @sent_links.add(link)
  @links_here[seeker] -= 1
  @links_here[vacancy] -= 1
  @sent_ends.add((seeker, to))
  @sent_ends.add((vacancy, to))
}
