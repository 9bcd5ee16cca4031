// Decides which links move when workers have joined. Every worker above an even share gives its
// excess to those below it.
import ./directory { Roster }
import ./graph { Endpoint, Link }
import ./placement { Load }
import ./plan { WorkerId }

// Leave for one worker to send up to `room` links to another.
pub data Offer { worker: WorkerId, room: Int }

pub data Move { link: Link, to: WorkerId }

// Says where `giver`'s excess goes. Every worker works out the same matching from the same loads,
// so two givers never count on the same room.
pub fn allot(loads: [Load], share: Int, giver: WorkerId) -> List<Offer> {
  var vacant = Deque.of(
    loads
      .filter(load => load.links < share)
      .sorted_by(load => load.links)
      .map(load => Offer { worker: load.worker, room: share - load.links })
  )

  var offers = List<Offer>()
  for load in loads {
    var excess = load.links - share
    while excess > 0 {
      edit taker = vacant.first() else panic("the shares add up to at least all the links")
      room = min(excess, taker.room)
      if load.worker == giver { offers.push(Offer { worker: taker.worker, room }) }
      excess -= room
      taker.room -= room
      if taker.room == 0 { vacant.pop_front() }
    }
  }

  offers
}

// Fills each offer. Links that share their quieter endpoint go together, so that it isn't mirrored.
pub fn moves(links: [Link], rosters: Map<Endpoint, Roster>, offers: [Offer]) -> List<Move> {
  groups = links.group_by(link => {
    [seeker, vacancy] = link.ends()
    if rosters[seeker].links <= rosters[vacancy].links { seeker } else { vacancy }
  })

  in_order = groups.values().flat_map(group => group)
  var chosen = List<Move>()
  for offer in offers {
    for _ in 0..offer.room {
      chosen.push(Move { link: in_order[chosen.size], to: offer.worker })
    }
  }

  chosen
}
