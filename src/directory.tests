const popular = Endpoint.vacancy(1)

test "the master is the holder with the most links, and then the lowest number" {
  var directory = Directory()
  expect directory.roster(popular) is none
  directory.record(popular, 3, Holding { links: 2, fit: 20 })
  directory.record(popular, 1, Holding { links: 1, fit: 5 })
  expect directory.roster(popular) == Roster { master: 3, holders: [3, 1], links: 3, fit: 25 }
  directory.record(popular, 1, Holding { links: 2, fit: 6 })
  expect directory.roster(popular) == Roster { master: 1, holders: [3, 1], links: 4, fit: 26 }
}

test "a master that gives up its last link is replaced, and that is reported once" {
  var directory = Directory()
  directory.record(popular, 1, Holding { links: 5, fit: 50 })
  directory.record(popular, 2, Holding { links: 1, fit: 7 })
  expect directory.take_changes().size == 1
  directory.record(popular, 1, Holding {})
  expect directory.take_changes()
    == [(popular, Roster { master: 2, holders: [2], links: 1, fit: 7 })]
  expect directory.take_changes().is_empty()
}

test "an endpoint that nobody holds any more is forgotten" {
  var directory = Directory()
  directory.record(popular, 1, Holding { links: 5, fit: 50 })
  directory.record(popular, 1, Holding {})
  expect directory.take_changes().is_empty() and directory.holders.is_empty()
}

// The master of each roster that has changed.
fn Directory.new_masters(edit self) -> List<WorkerId> {
  @take_changes().map(change => change.1.master)
}

test "a pinned holder is master however few links it has, until it's replaced or unpinned" {
  var directory = Directory()
  for worker in 1..=3 {
    directory.record(popular, worker, Holding { links: worker, fit: 10 })
  }

  expect directory.new_masters() == [3]
  directory.set_pin(Pin { endpoint: popular, worker: 1 })
  expect directory.take_changes()
    == [(popular, Roster { master: 1, holders: [1, 2, 3], links: 6, fit: 30 })]
  directory.set_pin(Pin { endpoint: popular, worker: 2 })
  expect directory.new_masters() == [2]
  directory.set_pin(Pin { endpoint: popular, worker: none })
  expect directory.new_masters() == [3]
}

test "a pin waits while its worker holds none of the endpoint's links" {
  var directory = Directory()
  directory.set_pin(Pin { endpoint: popular, worker: 2 })
  for _ in 0..2 {
    expect directory.new_masters().is_empty() and directory.roster(popular) is none
    directory.record(popular, 1, Holding { links: 5, fit: 50 })
    expect directory.new_masters() == [1]
    directory.record(popular, 2, Holding { links: 1, fit: 7 })
    expect directory.new_masters() == [2]
    directory.record(popular, 2, Holding {})
    expect directory.new_masters() == [1]
    directory.record(popular, 1, Holding {})
  }
}
