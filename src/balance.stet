// Decides which links move when workers have joined. Every worker above an even share gives its
// excess to those below it.
part proofs/balance

import ./directory { Rosters }
import ./graph { Link }
import ./moving { Load, Move, Offer, are_moves_of, offered_by, room_on, sent_to }
import ./plan { WorkerId }

// One worker's leave to send some of its excess to another.
data Transfer { giver: WorkerId, offer: Offer }

spec fn given_by(transfers: [Transfer], worker: WorkerId) -> Int {
  transfers.sum(transfer => if transfer.giver == worker { transfer.offer.room } else { 0 })
}

spec fn taken_by(transfers: [Transfer], worker: WorkerId) -> Int {
  transfers.sum(transfer => if transfer.offer.worker == worker { transfer.offer.room } else { 0 })
}

spec fn passed(transfers: [Transfer], giver: WorkerId, taker: WorkerId) -> Int {
  transfers.sum(transfer => {
    if transfer.giver == giver and transfer.offer.worker == taker { transfer.offer.room } else { 0 }
  })
}

spec fn excess_on(loads: [Load], share: Int, worker: WorkerId) -> Int {
  loads.sum(load => if load.worker == worker { max(load.links - share, 0) } else { 0 })
}

// Says where `giver`'s excess goes. Every worker works out the same matching from the same loads,
// so two givers never count on the same room.
pub fn allot(loads: [Load], share: Int, giver: WorkerId) -> List<Offer> {
  claim result.sum(offer => offer.room) == excess_on(loads, share, giver)
  claim every taker: WorkerId {
    offered_by(result, taker) == passed(matching(loads, share), giver, taker)
  }

  matching(loads, share).filter(transfer => transfer.giver == giver).map(transfer => transfer.offer)
}

fn matching(loads: [Load], share: Int) -> List<Transfer> {
  // Each worker gives exactly its excess, and takes no more than it lacks from all givers together.
  claim every transfer in result { transfer.offer.room > 0 }
  claim every worker: WorkerId { given_by(result, worker) == excess_on(loads, share, worker) }
  claim every worker: WorkerId { taken_by(result, worker) <= room_on(loads, share, worker) }

  var vacant = spare_room(loads, share), transfers = List<Transfer>()
  for at, load in loads {
    var excess = max(load.links - share, 0)
    while excess > 0 {
      invariant every worker: WorkerId {
        given_by(transfers, worker) + (if worker == load.worker { excess } else { 0 })
          == excess_on(loads[..at + 1], share, worker)
      }

      invariant every worker: WorkerId {
        taken_by(transfers, worker) + offered_by(vacant.items(), worker)
          == room_on(loads, share, worker)
      }

      offer = take_room(edit vacant, excess)
      transfers.push(Transfer { giver: load.worker, offer })
      excess -= offer.room
    }
  }

  transfers
}

// The room on the workers that are below the share, emptiest first.
fn spare_room(loads: [Load], share: Int) -> Deque<Offer> {
  claim every offer in result { offer.room > 0 }
  claim every worker: WorkerId {
    offered_by(result.items(), worker) == room_on(loads, share, worker)
  }

  Deque.of(
    loads
      .filter(load => load.links < share)
      .sorted_by(load => load.links)
      .map(load => Offer { worker: load.worker, room: share - load.links })
  )
}

// Takes up to `wanted` from the first worker's room.
fn take_room(edit vacant: Deque<Offer>, wanted: Int) -> Offer {
  proved require wanted > 0 and every offer in vacant { offer.room > 0 }
  claim 0 < result.room <= wanted and every offer in vacant { offer.room > 0 }
  claim every worker: WorkerId {
    offered_by(vacant.items(), worker) + offered_by([result], worker)
      == offered_by((old vacant).items(), worker)
  }

  taker = vacant.pop_front() else panic("the shares add up to at least all the links")
  if taker.room <= wanted { return taker }
  vacant.push_front(Offer { ..taker, room: taker.room - wanted })
  Offer { ..taker, room: wanted }
}

// Links that share their quieter endpoint go together, so that it isn't mirrored.
fn leaving_order(links: [Link], rosters: Rosters) -> List<Link> {
  proved require links.all_distinct(link => link)
  claim result.all_distinct(link => link) and every link in result { links.has(link) }

  groups = links.group_by(link => {
    [seeker, vacancy] = link.ends()
    if rosters[seeker].links <= rosters[vacancy].links { seeker } else { vacancy }
  })

  prove every end, group in groups {
    group.all_distinct(link => link) and every other, others in groups {
      end == other or every link in group { not others.has(link) }
    }
  }

  proof groups_repeat_nothing(groups.values())
  groups.values().flat_map(group => group)
}

// Fills each offer.
pub fn moves(links: [Link], rosters: Rosters, offers: [Offer]) -> List<Move> {
  proved require links.all_distinct(link => link)
  claim are_moves_of(result, links)
  claim every worker: WorkerId { sent_to(result, worker) == offered_by(offers, worker) }

  in_order = leaving_order(links, rosters)
  var chosen = List<Move>()
  for at, offer in offers {
    for filled in 0..offer.room {
      invariant every worker: WorkerId {
        sent_to(chosen, worker)
          == offered_by(offers[..at], worker) + if worker == offer.worker { filled } else { 0 }
      }

      invariant every i, move in chosen { in_order.get(i) == move.link }

      chosen.push(Move { link: in_order[chosen.size], to: offer.worker })
    }
  }

  chosen
}
