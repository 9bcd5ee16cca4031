// Decides which links a worker gives away when the limit has fallen below its load.
//
// It picks one link at a time: the one that adds the fewest mirrors, given those picked before.
import ./directory { Rosters }
import ./graph { Endpoint, Link }
import ./moving { Move, Offer, are_moves_of, offered_by, sent_to }
import ./plan { WorkerId }

// Where an endpoint is held, which links it had on the giver, and how many of those are left.
data HeldEnd { holders: Set<WorkerId>, links: List<Link> = [], left: Int = 0 }

// The mirrors that a move adds, and then how many links its endpoints have on the giver. The fewer
// those are, the sooner later moves free a replica.
type Cost = (Int, Int)

data Candidate { move: Move, cost: Cost }

fn is_cheaper(a: Candidate, b: Candidate) -> Bool { a.cost < b.cost }

// A giver's picture of things, as they'll be after the moves that it has chosen so far.
type Trimmer {
  staying: Set<Link>,
  room: Map<WorkerId, Int>,  // Only the takers that still have some.
  ends: Map<Endpoint, HeldEnd>,
  // Each link that's staying is in here, with no more mirrors than it would now add.
  queue: Heap<Candidate> = Heap(),
}
  claim every _, room in @room { room > 0 }

spec fn Trimmer.room_on(self, worker: WorkerId) -> Int { @room.get(worker) else 0 }

spec fn Trimmer.can_send(self, move: Move) -> Bool {
  @staying.has(move.link) and @room.has(move.to)
}

pub fn moves(links: [Link], rosters: Rosters, offers: [Offer], excess: Size) -> List<Move> {
  // Exactly the excess leaves, and no taker is sent more than it has room for.
  claim are_moves_of(result, links) and result.size == excess
  claim every worker: WorkerId { sent_to(result, worker) <= offered_by(offers, worker) }

  var trimmer = Trimmer {
    staying: Set.of(links),
    room: Map.of(offers.filter(offer => offer.room > 0), offer => (offer.worker, offer.room)),
    ends: held_ends(links, rosters),
  }

  var chosen = List<Move>()
  for link in links { trimmer.enqueue(link) }
  while chosen.size < excess {
    invariant are_moves_of(chosen, links)
    invariant every link in trimmer.staying { links.has(link) }
    invariant every move in chosen { not trimmer.staying.has(move.link) }
    invariant every worker: WorkerId {
      sent_to(chosen, worker) + trimmer.room_on(worker) <= offered_by(offers, worker)
    }

    move = trimmer.cheapest()
    trimmer.send(move)
    chosen.push(move)
  }

  chosen
}

fn held_ends(links: [Link], rosters: Rosters) -> Map<Endpoint, HeldEnd> {
  var ends = Map<Endpoint, HeldEnd>()
  for link in links {
    for end in link.ends() {
      edit held =
        ends.get_or_insert_by(end, () => HeldEnd { holders: Set.of(rosters[end].holders) })
      held.links.push(link)
      held.left += 1
    }
  }

  ends
}

// A link would go to the taker that holds more of its endpoints, and then to the one with the most
// room. Returns none if all the room is used.
fn Trimmer.candidate(self, link: Link) -> Candidate? {
  claim if result is some(candidate) {
    candidate.move.link == link and @room.has(candidate.move.to)
  }

  (seeker, vacancy) = (@ends[:seeker(link.seeker)], @ends[:vacancy(link.vacancy)])
  (added, _, to) = try @room
    .map((taker, room) => {
      (Int(not seeker.holders.has(taker)) + Int(not vacancy.holders.has(taker)), -room, taker)
    })
    .min()
  freed = Int(seeker.left == 1) + Int(vacancy.left == 1)
  Candidate { move: Move { link, to }, cost: (added - freed, seeker.left + vacancy.left) }
}

fn Trimmer.enqueue(edit self, link: Link) {
  if @candidate(link) is some(candidate) { @queue.push(candidate, is_cheaper) }
}

fn Trimmer.cheapest(edit self) -> Move {
  claim @can_send(result) and identical(self, Trimmer { ..old self, queue: @queue })

  loop {
    queued = @queue.pop(is_cheaper) else panic("the excess is no more than the load")
    if not @staying.has(queued.move.link) { continue }

    // The taker that made it cheap may have filled up since.
    current = @candidate(queued.move.link) else panic("the limit leaves room for every link")
    if not is_cheaper(queued, current) { return current.move }
    @queue.push(current, is_cheaper)
  }
}

fn Trimmer.send(edit self, move: Move) {
  proved require @can_send(move)
  claim every link: Link {
    @staying.has(link) == (link != move.link and (old @staying).has(link))
  }

  claim every worker: WorkerId {
    @room_on(worker) == (old self).room_on(worker) - Int(worker == move.to)
  }

  @staying.swap_remove(move.link)
  @room[move.to] -= 1
  if @room[move.to] == 0 { @room.swap_remove(move.to) }
  for end in move.link.ends() { @ends[end].left -= 1 }
  for end in move.link.ends() { @bring(end, move.to) }
}

// An endpoint's other links add fewer mirrors once it has a new holder, or only one link left.
// Short of that they're only priced again each time half are gone, or a popular one would take
// quadratic time.
fn Trimmer.bring(edit self, end: Endpoint, to: WorkerId) {
  edit held = @ends[end]
  if held.holders.add(to) or 2 * held.left <= held.links.size {
    held.links.retain(link => @staying.has(link))
    for link in copy held.links { @enqueue(link) }
  }
}
