import ./layout { Layout, links_on, mirrors, rosters_of }

type Few = Int where 0 <= it <= 3

fn link(seeker: Few, vacancy: Few) -> Link { Link { seeker, vacancy, fit: 1 } }

test "a stray link joins its endpoints, if there's room" {
  layout: Layout =
    Map.of_pairs([(link(1, 1), 0), (link(1, 2), 1), (link(2, 1), 1), (link(3, 3), 0)])
  expect moves(links_on(layout, 0), rosters_of(layout), [Offer { worker: 1, room: 1 }])
    == [Move { link: link(1, 1), to: 1 }]
  expect moves(links_on(layout, 0), rosters_of(layout), [Offer { worker: 1, room: 0 }]).is_empty()
}

test "a link stays if moving it would only trade one mirror for another" {
  layout: Layout = Map.of_pairs([(link(1, 1), 0), (link(2, 1), 0), (link(1, 2), 1)])
  expect moves(links_on(layout, 0), rosters_of(layout), [Offer { worker: 1, room: 9 }]).is_empty()
}

test "givers that plan at the same time leave fewer mirrors, and overfill nobody" (
  owners: [Few?; 16],
  round: Few,
  pass: Pass,
  spare: Few,
) {
  var before: Layout = Map()
  for at, owner in owners {
    if owner is some(worker) { before[link(at / 4, at % 4)] = worker }
  }

  members: List<WorkerId> = [0, 1, 2, 3]
  limit = spare + (members.map(worker => links_on(before, worker).size).max() else 0)
  plan = Plan { round, members: Frozen.of(members), share: limit, limit }
  var offers = List.filled(4, List<Offer>())
  for worker in members {
    for (giver, room) in split_room(plan, pass, worker, links_on(before, worker).size) {
      offers[giver].push(Offer { worker, room })
    }
  }

  var after = copy before, everyone = List<Member>()
  for giver in members {
    links = links_on(before, giver)
    known = rosters_of(before).filter((_, roster) => roster.holders.has(giver))
    chosen = moves(links, known, offers[giver])
    for move in chosen { after[move.link] = move.to }
    everyone.push(Member { id: giver, links, rosters: known, moves: chosen })
  }

  // Real passes meet the proof's conditions, and what it counts are their replicas.
  rosters = rosters_of(before)
  slots = rosters.keys().flat_map(end => members.map(worker => (end, worker)))
  claim is_fair_pass(everyone, slots)
  claim replicas(everyone, 0, slots) == rosters.size + mirrors(before)
  claim replicas(everyone, everyone.size, slots) == rosters.size + mirrors(after)

  expect after == before or mirrors(after) < mirrors(before)
  expect members.all(worker => links_on(after, worker).size <= limit)
}

test "every worker gets a turn to give to every other, however little room there is" {
  members = List.filled_by(each(2..=17), at => 3 * at)
  room = each(1, 2, 3, 100)
  first = each(1, 1000)

  // If there isn't room for all the givers at once, they have to wait their turns.
  rounds = (members.size - 1).to_radix(2).size * if room >= members.size { 1 } else { members.size }
  var turns = Set<(WorkerId, WorkerId)>()
  for round in first..first + rounds {
    plan = Plan(round, members, room * members.size, 0)
    for pass in Pass.all {
      for taker in members {
        for (giver, _) in split_room(plan, pass, taker, 0) { turns.add((giver, taker)) }
      }
    }
  }

  expect turns.size == members.size * (members.size - 1)
}
