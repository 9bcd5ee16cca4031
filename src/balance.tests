import ./directory { Roster }

test "no worker ends above its share, and none gives more than its excess" (sizes: List<u8>) {
  if sizes.is_empty() { return }
  loads = List.filled_by(sizes.size, worker => Load { worker, links: sizes[worker] })
  share = loads.sum(load => load.links).ceil_div(loads.size)
  var after = loads.map(load => load.links)
  for giver in 0..loads.size {
    offers = allot(loads, share, giver)
    expect offers.sum(offer => offer.room) == max(loads[giver].links - share, 0)
    for offer in offers {
      after[giver] -= offer.room
      after[offer.worker] += offer.room
    }
  }

  expect after.all(links => links <= share)
}

test "a seeker's links move together" {
  links =
    [(1, 1), (2, 1), (3, 1), (1, 2)].map(((seeker, vacancy)) => Link { seeker, vacancy, fit: 1 })
  var rosters: Rosters = Map()
  for link in links {
    for end in link.ends() {
      rosters[end] = Roster {
        master: 1,
        holders: [1],
        links: if end is :seeker(_) { 2 } else { 9 },
        fit: 9,
      }
    }
  }

  expect moves(links, rosters, [Offer { worker: 7, room: 2 }, Offer { worker: 8, room: 1 }]) == [
    Move { link: links[0], to: 7 },
    Move { link: links[3], to: 7 },
    Move { link: links[1], to: 8 },
  ]
}
