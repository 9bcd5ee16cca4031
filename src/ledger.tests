import ./protocol { Entry }

const link = Link { seeker: 1, vacancy: 1, fit: 50 }

// What a worker reports if it has gained `link`, and scored its seeker 7 and its vacancy 8.
fn reports_from(worker: WorkerId) -> Reports {
  entries: List<Entry> = [
    :verdict(:seeker(1), Verdict { score: 7, links: 1, mirrors: 0 }),
    :verdict(:vacancy(1), Verdict { score: 8, links: 1, mirrors: 0 }),
    :receipt(link),
  ]

  var reports = Reports()
  reports.read(Letter { step: 1, from: worker, batch: Frozen.of(entries) })
  reports
}

test "an arriving link carries its endpoints' published scores" {
  var ledger = Ledger()
  ledger.add(link)
  expect ledger.unplaced([3]) == [Parcel { link, seeker_score: 10_000, vacancy_score: 10_000 }]
  expect ledger.commit(reports_from(3), [3]) == Changes { placed: 1 }
  expect ledger.owners[link] == 3

  next = Link { ..link, seeker: 2 }
  ledger.add(next)
  expect ledger.unplaced([3]) == [Parcel { link: next, seeker_score: 10_000, vacancy_score: 8 }]
}

test "a link is offered again once its worker is gone" {
  var ledger = Ledger()
  ledger.add(link)
  _ = ledger.commit(reports_from(3), [3])
  expect ledger.unplaced([2, 3]).is_empty()
  expect ledger.unplaced([2]) == [Parcel { link, seeker_score: 7, vacancy_score: 8 }]
  expect ledger.commit(reports_from(2), [2]) == Changes { recovered: 1 }
}

test "a link only counts as moved if it ends the round on another worker" {
  var ledger = Ledger()
  ledger.add(link)
  _ = ledger.commit(reports_from(3), [2, 3])
  expect ledger.commit(reports_from(3), [2, 3]) == Changes {}
  expect ledger.commit(reports_from(2), [2, 3]) == Changes { moved: 1 }
}
