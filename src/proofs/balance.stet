// What the workers' allotments come to when they're all made at once.
part of balance

// If every worker follows its own allotment, nobody is left with more than an even share.
pub proof fn nobody_ends_above_the_share(
  loads: [Load],
  share: Int,
  allotments: [List<Offer>],
  at: Int,
) {
  require loads.all_distinct(load => load.worker), 0 <= at < loads.size
  require allotments.size == loads.size
  require every load in loads { allot(loads, share, load.worker) returns _ }
  require every i, load in loads { allot(loads, share, load.worker) == allotments[i] }
  claim loads[at].links
      - allotments[at].sum(offer => offer.room)
      + allotments.sum(offers => offered_by(offers, loads[at].worker))
    <= share

  transfers = matching(loads, share)
  worker = loads[at].worker
  givers_add_up(transfers, loads, allotments, worker)
  prove allotments.sum(offers => offered_by(offers, worker)) <= taken_by(transfers, worker)
}

proof fn givers_add_up(
  transfers: [Transfer],
  givers: [Load],
  allotments: [List<Offer>],
  taker: WorkerId,
) {
  require givers.all_distinct(giver => giver.worker), allotments.size == givers.size
  require every i, giver in givers {
    offered_by(allotments[i], taker) == passed(transfers, giver.worker, taker)
  }

  claim allotments.sum(offers => offered_by(offers, taker)) == transfers.sum(transfer => {
    if transfer.offer.worker == taker and givers.any(giver => giver.worker == transfer.giver) {
      transfer.offer.room
    } else {
      0
    }
  })

  last = givers.size - 1
  if last >= 0 {
    givers_add_up(transfers, givers[..last], allotments[..last], taker)
  }
}

proof fn groups_repeat_nothing(groups: [List<Link>]) {
  require every group in groups { group.all_distinct(link => link) }
  require every at, group in groups {
    every earlier in 0..at {
      every link in group { not groups[earlier].has(link) }
    }
  }

  claim groups.flat_map(group => group).all_distinct(link => link)

  if groups.size > 0 { groups_repeat_nothing(groups[..groups.size - 1]) }
}
