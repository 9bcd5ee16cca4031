import ./protocol { Entry }

const link = Link { seeker: 1, vacancy: 1, fit: 50 }

// What a worker reports if it has gained `link`, and scored its seeker 7 and its vacancy 8.
fn reports_from(worker: WorkerId) -> Reports {
  entries: List<Entry> = [
    :verdict(:seeker(1), Verdict { score: 7, links: 1, mirrors: 0 }),
    :verdict(:vacancy(1), Verdict { score: 8, links: 1, mirrors: 0 }),
    :receipt(link),
  ]

  var reports = Reports()
  reports.read(Letter { step: 1, from: worker, batch: Frozen.of(entries) })
  reports
}

test "an arriving link carries its endpoints' published scores" {
  var ledger = Ledger()
  ledger.add(link)
  expect ledger.unplaced([3]) == [Parcel { link, seeker_score: 10_000, vacancy_score: 10_000 }]
  expect ledger.commit(reports_from(3), [3]) == Changes { placed: 1 }
  expect ledger.owners[link] == 3

  next = Link { ..link, seeker: 2 }
  ledger.add(next)
  expect ledger.unplaced([3]) == [Parcel { link: next, seeker_score: 10_000, vacancy_score: 8 }]
}

test "a link is offered again once its worker is gone" {
  var ledger = Ledger()
  ledger.add(link)
  _ = ledger.commit(reports_from(3), [3])
  expect ledger.unplaced([2, 3]).is_empty()
  expect ledger.unplaced([2]) == [Parcel { link, seeker_score: 7, vacancy_score: 8 }]
  expect ledger.commit(reports_from(2), [2]) == Changes { recovered: 1 }
}

test "a link only counts as moved if it ends the round on another worker" {
  var ledger = Ledger()
  ledger.add(link)
  _ = ledger.commit(reports_from(3), [2, 3])
  expect ledger.commit(reports_from(3), [2, 3]) == Changes {}
  expect ledger.commit(reports_from(2), [2, 3]) == Changes { moved: 1 }
}

// A ledger that has finished a round with `link` on worker 3.
fn ledger_with_link() -> Ledger {
  var ledger = Ledger()
  ledger.add(link)
  _ = ledger.commit(reports_from(3), [3])
  ledger
}

test "a removed link isn't recovered from a worker that's gone" {
  var ledger = ledger_with_link()
  ledger.amend(Amendment { pair: link.pair(), fit: none })
  ledger.settle()
  expect ledger.link_count() == 0 and ledger.unplaced([2]).is_empty()
  expect ledger.commit(Reports(), [2]) == Changes { removed: 1 }
  expect ledger.commit(Reports(), [2]) == Changes {}
}

test "a refitted link is recovered at its new fit" {
  var ledger = ledger_with_link()
  ledger.amend(Amendment { pair: link.pair(), fit: 9 })
  ledger.settle()
  expect ledger.unplaced([3]).is_empty()
  expect ledger.unplaced([2])
    == [Parcel { link: Link { ..link, fit: 9 }, seeker_score: 7, vacancy_score: 8 }]
}

type Seeker = Int where 1 <= it <= 3
type FewFits = Int where 49 <= it <= 50

// Each step links, refits or removes a seeker's link to vacancy 1.
test "only the difference from the last round counts" (steps: List<(Seeker, FewFits?)>) {
  var ledger = ledger_with_link(), links: List<Link> = [link]
  for (seeker, wanted) in steps {
    pair = Pair { seeker, vacancy: 1 }
    match (links.find_where(known => known.seeker == seeker), wanted) {
      (none, none) => {}
      (none, some(fit)) => {
        links.push(Link { ..link, seeker, fit })
        ledger.add(Link { ..link, seeker, fit })
      }
      (some(at), none) => {
        links.remove(at)
        ledger.amend(Amendment { pair, fit: none })
      }
      (some(at), some(fit)) => {
        links[at].fit = fit
        ledger.amend(Amendment { pair, fit })
      }
    }
  }

  ledger.settle()
  now = links.first_where(known => known.seeker == 1).map(known => known)
  expect ledger.owners.into_list() == if now is some(kept) { [(kept, 3)] } else { [] }
  expect ledger.revisions == if now == link { [] } else { [(3, Revision { was: link, now })] }
  expect ledger.unplaced([3]).map(parcel => parcel.link) == links.filter(known => known.seeker != 1)
}
