import ./layout { Layout, links_on, mirrors, rosters_of }

fn layout_of(links: [(Int, Int, WorkerId)]) -> Layout {
  Map.of(links, ((seeker, vacancy, worker)) => (Link { seeker, vacancy, fit: 1 }, worker))
}

// Worker 0 is the giver.
fn givers_links(layout: Layout) -> List<Link> { links_on(layout, 0) }

fn after(take layout: Layout, made: [Move]) -> Layout {
  for move in made { layout[move.link] = move.to }
  layout
}

fn trimmed(layout: Layout, offers: [Offer], excess: Size) -> Layout {
  after(layout, moves(givers_links(layout), rosters_of(layout), offers, excess))
}

test "a link goes to the taker that holds its endpoints, and not to the emptiest" {
  layout = layout_of([(1, 1, 0), (2, 1, 0), (2, 2, 0), (1, 2, 0), (2, 3, 2), (3, 2, 2)])
  offers = [Offer { worker: 1, room: 9 }, Offer { worker: 2, room: 1 }]
  expect moves(givers_links(layout), rosters_of(layout), offers, 1)
    == [Move { link: Link { seeker: 2, vacancy: 2, fit: 1 }, to: 2 }]
}

test "one vacancy is split, and not each of many" {
  layout = layout_of(List.filled_by(200, seeker => (seeker, seeker % 10, 0)))
  expect mirrors(trimmed(layout, [Offer { worker: 1, room: 99 }], 40)) == 0
  expect mirrors(trimmed(layout, [Offer { worker: 1, room: 99 }], 50)) == 1
}

test "a small group leaves whole, and a large one stays" {
  large = List.filled_by(25, at => (at / 5, at % 5, 0))
  layout = layout_of(large + [(8, 8, 0), (9, 9, 0), (8, 9, 0), (9, 8, 0)])
  offers = [Offer { worker: 1, room: 3 }, Offer { worker: 2, room: 4 }]
  expect mirrors(trimmed(layout, offers, 4)) == 0
}

type Few = Int where 0 <= it <= 3

test "no other move would have added fewer mirrors than each that's made" (
  owners: [Few?; 20],
  given: [Bool; 20],
  rooms: [Few; 3],
) {
  var layout: Layout = Map()
  for at, owner in owners {
    link = Link { seeker: at / 4, vacancy: at % 4, fit: 1 }
    if owner is some(worker) {
      layout[link] = if given[at] { 0 } else { worker }
    }
  }

  var offers = List.filled_by(3, at => Offer { worker: at + 1, room: 2 * rooms[at] })
  excess = min(givers_links(layout).size, offers.sum(offer => offer.room))
  made = moves(givers_links(layout), rosters_of(layout), offers, excess)
  expect made.size == excess
  for move in made {
    possible = offers.filter(offer => offer.room > 0).flat_map(offer => {
      givers_links(layout).map(link => Move { link, to: offer.worker })
    })

    expect possible.has(move)
    expect possible.map(other => mirrors(after(layout, [other]))).min()
      == mirrors(after(layout, [move]))
    layout[move.link] = move.to
    offers[move.to - 1].room -= 1
  }
}
